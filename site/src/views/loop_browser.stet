// The results, and the filters that narrow them.
import ./filter_bar { FilterBar }
import ./result_table { ResultTable }
import ../fitting/narrowing { Filter }
import ../state/results
import ../state/selection

pub view LoopBrowser() {
  var filter = Filter { instrument: :bass }
  live shown = results.found.filter(fit => @filter.passes(fit))
  live best_id = @shown.first()?.pattern.id

  task suggest_best {
    restart on @best_id

    selection.suggest(@best_id)
  }

  <section class="browser" aria-label="Results" tabindex="-1">
    <FilterBar filter={edit @filter}/>
    if results.found.is_empty() {
      <p class="empty">"No loop reaches this tempo within the stretch limit. Raise it a little."</p>
    } else if @shown.is_empty() {
      <div class="empty">
        <p>"No loop within your limits passes these filters."</p>
        <button on.click={@filter = Filter {}}>"Clear the filters"</button>
      </div>
    } else {
      <ResultTable fits={@shown}/>
    }
  </section>
}

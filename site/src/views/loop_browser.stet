// The results, and the filters that narrow them.
import ./filter_bar { FilterBar }
import ./result_table { ResultTable }
import ../fitting/narrowing { Filter }
import ../state/results

pub view LoopBrowser() {
  var filter = Filter { instrument: :bass }
  live shown = results.found.filter(fit => @filter.passes(fit))

  <section class="browser" aria-label="Results" tabindex="-1">
    <FilterBar filter={edit @filter}/>
    <ResultTable fits={@shown}>
      if results.found.is_empty() {
        <p>"No loop reaches this tempo within the stretch limit. Raise it a little."</p>
      } else {
        <p>"No loop within your limits passes these filters."</p>
        <button on.click={@filter = Filter {}}>"Clear the filters"</button>
      }
    </ResultTable>
  </section>
}

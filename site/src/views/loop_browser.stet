// The results, and the filters that narrow them.
import ./filter_bar { FilterBar }
import ./result_table { ResultTable }
import ../fitting/narrowing { Filter }
import ../state/desk
import ../state/results

pub view LoopBrowser() {
  var filter = Filter { instrument: :bass }
  live shown = results.found.filter(fit => @filter.passes(fit))

  <section class="browser" aria-label="Results" tabindex="-1" aria-busy={results.is_behind}>
    <div class="stack">
      <FilterBar filter={edit @filter}/>
      if not desk.limits.allows_recut and @filter.has_only_clashes(results.found) { <RecutOffer/> }
    </div>
    <ResultTable fits={@shown}>
      if results.found.is_empty() {
        <p>"No loop reaches this tempo within the stretch limit. Raise it a little."</p>
      } else {
        <p>"No loop within your limits passes these filters."</p>
        <button on.click={@filter = Filter {}}>"Clear the filters"</button>
      }
    </ResultTable>
    if results.is_behind {
      <p class="out-of-date"><span class="spinner"></span>"Out of date. Searching…"</p>
    }
  </section>
}

view RecutOffer() {
  <div class="offer">
    <p>"None of these is clash-free. Recutting reorders a loop’s bars to follow your chords."</p>
    <button class="small" on.click={desk.allow_recut(true)}>"Turn on recutting"</button>
  </div>
}

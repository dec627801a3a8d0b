// The results, and the filters that narrow them.
import ./filter_bar { FilterBar }
import ./result_table { ResultTable }
import ../fitting/narrowing { Filter }
import ../state/desk
import ../state/last_search

pub view LoopBrowser() {
  var filter = Filter { instrument: :bass }
  live shown = last_search.fits.filter(fit => @filter.passes(fit))

  <section
    class="browser"
    aria-label="Results"
    tabindex="-1"
    aria-busy={last_search.is_out_of_date}
  >
    <div class="stack">
      <FilterBar filter={edit @filter}/>
      if not desk.limits.allows_recut and @filter.has_only_clashes(last_search.fits) {
        <RecutOffer/>
      }
    </div>
    <ResultTable fits={@shown}>
      if last_search.fits.is_empty() {
        <p>"No loop reaches this tempo within the stretch limit. Raise it a little."</p>
      } else {
        <p>"No loop within your limits passes these filters."</p>
        <button on.click={@filter = Filter {}}>"Clear the filters"</button>
      }
    </ResultTable>
    if last_search.is_out_of_date {
      <p class="out-of-date"><span class="spinner"></span>"Out of date. Searching…"</p>
    }
  </section>
}

view RecutOffer() {
  <div class="offer">
    <p>"None of these is clash-free. Recutting reorders a loop’s bars to follow your chords."</p>
    <button class="small" on.click={desk.allow_recut(true)}>"Turn on recutting"</button>
  </div>
}

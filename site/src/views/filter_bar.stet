// The controls that narrow the results.
import widgets/range_slider { Range }
import ./switch { Switch }
import ../fitting/narrowing { Filter, busiest }
import ../music/patterns { Instrument }
import ../state/last_search
import ../state/library

pub view FilterBar(edit filter: Filter) {
  <div class="filters">
    <div class="segmented" role="group" aria-label="Instrument">
      <InstrumentButton instrument={none} filter={edit @filter}/>
      for instrument in Instrument.all {
        <InstrumentButton instrument={instrument} filter={edit @filter}/>
      }
    </div>
    <Busyness range={edit @filter.busyness}/>
    <Switch
      label="Clash-free"
      is_on={@filter.is_clash_free}
      on.flip={@filter.is_clash_free = value}
    />
    <p class="count muted" role="status">
      "{count_passing(@filter)} of {library.loops.size} loops"
    </p>
  </div>
}

fn count_passing(filter: Filter) -> Int { last_search.fits.count(fit => filter.passes(fit)) }

// Its number is how many results a press would show.
view InstrumentButton(instrument: Instrument?, edit filter: Filter) {
  label = instrument?.label else "All"

  <button
    aria-label={label}
    aria-pressed={@filter.instrument == instrument}
    on.click={@filter.instrument = instrument}
  >
    "{label} "
    <small>"{count_passing(Filter { ..@filter, instrument })}"</small>
  </button>
}

view Busyness(edit range: Range) {
  <div class="busyness">
    <span>"Busyness"</span>
    <range_slider.Slider
      aria-label="Busyness"
      min={1}
      max={busiest}
      value={edit @range}
      low_label="Least busy"
      high_label="Most busy"
    />
    <output>
      "{@range.low}–{@range.high}" if @range.high == busiest { "+" } " hits a bar"
    </output>
  </div>
}

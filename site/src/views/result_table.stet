// The table of loops that fit.
import fields
import extra/data_table { column }
import ./finalist_tray { StarButton }
import ./transport { AuditionButton }
import ./wording { clashes_text, origin_text, shifted_key, signed, stretch_text }
import ../fitting/fits { Fit }
import ../state/last_search
import ../state/selection

// What the table sorts by. A stretch or a shift sorts by its size, whichever way it goes.
pub data Row { id: Int, name: Text, clashes: Int, points: Int, stretch: Int, shift: Int, hits: Int }
pub Row is fields.Fields

fn row_of(fit: Fit) -> Row {
  Row {
    id: fit.pattern.id,
    name: fit.pattern.name,
    clashes: fit.score.clashes,
    points: fit.score.points(),
    stretch: fit.stretch_in_tenths().abs(),
    shift: fit.version.shift.abs(),
    hits: fit.part.hits_per_bar(),
  }
}

const columns = [
  column("name", "Loop", width: 226),
  column("points", "Fit", width: 60, cell_class: "card-top"),
  column("clashes", "Strong beats", width: 130),
  column("stretch", "Stretch", width: 92),
  column("shift", "Pitch", width: 90),
  column("hits", "Hits", width: 64, cell_class: "wide-only"),
  data_table.actions_column("Finalist", width: 48),
]

// Its children are drawn in its place when there's nothing to list.
pub view ResultTable(fits: [Fit], children: view()) {
  live rows = fits.map(fit => row_of(fit))
  live table =
    data_table.table(@rows, row => "{row.id}", columns, default_sort: "-points", is_paged: false)
  live ids_in_order = @table.matching_rows().map(row => row.id)

  task share_order {
    restart on @ids_in_order

    selection.set_table_ids(@ids_in_order)
  }

  if fits.is_empty() {
    <div class="empty">children()</div>
    return
  }

  <data_table.Table id="results" table={@table} label="Loops that fit" class="results">
    view cell(row, field) {
      if fits.first_where(it => it.pattern.id == row.id) is some(fit) {
        <Cell fit={fit} field={field}/>
      }
    }
  </data_table.Table>
}

view Cell(fit: Fit, field: Str) {
  <div class="cell">
    match field {
      "name" => <LoopName fit={fit}/>
      "points" => <b class="points" class.clean={fit.score.clashes == 0}>"{fit.score.points()}"</b>
      "clashes" => <StrongBeats fit={fit}/>
      "stretch" => {
        <span class="stretch">{stretch_text(fit.stretch_in_tenths())}</span>
        if fit.version.feel != :normal { <small class="feel">{fit.version.feel.label}</small> }
      }
      "shift" => {
        <span class="shift">"{signed(fit.version.shift)} st"</span>
        if last_search.pick_of(fit.pattern.id) == fit.version {
          <small class="picked">"your pick"</small>
        } else {
          <small>{shifted_key(fit)}</small>
        }
      }
      "hits" => {
        <span class="hits">"{fit.part.hits_per_bar()}"</span>
        <small>"a bar"</small>
      }
      else => <StarButton pattern={fit.pattern.value} label="Star {fit.pattern.name}"/>
    }
  </div>
}

view LoopName(fit: Fit) {
  pattern = fit.pattern.value

  <div class="name">
    <AuditionButton pattern={pattern}/>
    <div class="cell">
      <div class="title">
        <button
          class="plain row-link"
          aria-current={selection.open_id == pattern.id}
          on.click={selection.choose(pattern.id)}
        >
          {pattern.name}
        </button>
        if fit.version.is_recut { <small class="recut">"Recut"</small> }
      </div>
      <small class="origin">{origin_text(fit)}</small>
    </div>
  </div>
}

view StrongBeats(fit: Fit) {
  <span class="lamps" aria-hidden="true">
    for beat, verdict in fit.score.strong_beats key beat { <i class="is-{verdict.name}"></i> }
  </span>
  <small class="clashes">{clashes_text(fit.score.clashes)}</small>
}

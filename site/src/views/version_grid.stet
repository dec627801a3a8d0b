// Shows every version of a loop that was tried, and lets another be picked.
import ./wording { clashes_text, signed, stretch_text }
import ../fitting/fits { Fit, try_every_version }
import ../fitting/versions { Feel, Version, shifts, stretch_in_tenths }
import ../state/last_search
import ../state/picks
import ../state/selection

pub view VersionGrid(fit: Fit) {
  live tried = try_every_version(fit.pattern, fit.brief)

  fn pick(version: Version?) {
    selection.choose(fit.pattern.id)
    picks.set(fit.pattern.id, version)
  }

  <section class="versions" tabindex="-1">
    <header>
      <h3>"{@tried.size.with_noun("version", "versions")} tried"</h3>
      if last_search.pick_of(fit.pattern.id) is not none {
        <p>
          "Numbers are clashes. Striped ones aren’t allowed. "
          if last_search.replaces_pick(fit) { "Nor is your pick. " } else { "This is your pick. " }
          <button class="link" on.click={pick(none)}>"Back to the best"</button>
        </p>
      } else {
        <p>"Numbers are clashes. Choose any to use it instead. Striped ones aren’t allowed."</p>
      }
    </header>
    <div class="cells">
      <small class="corner">"Semitones"</small>
      for shift in shifts { <small>{signed(shift)}</small> }
      for feel in Feel.all {
        <span class="feel" class.muted={not @tried.any(it => it.version.feel == feel)}>
          "{feel.label} "
          <small>
            {stretch_text(stretch_in_tenths(fit.pattern.value, fit.brief.song.tempo, feel))}
          </small>
        </span>
        <VersionRow fit={fit} tried={@tried} feel={feel} is_recut={false} on.pick={pick(value)}/>
        if @tried.any(it => it.version.feel == feel and it.version.is_recut) {
          <span class="feel recut">"↳ Recut"</span>
          <VersionRow fit={fit} tried={@tried} feel={feel} is_recut={true} on.pick={pick(value)}/>
        }
      }
    </div>
  </section>
}

view VersionRow(fit: Fit, tried: [Fit], feel: Feel, is_recut: Bool, on.pick: Version) {
  for shift in shifts {
    version = Version { feel, shift, is_recut }
    if tried.first_where(it => it.version == version) is some(other) {
      <VersionButton fit={other} is_open={version == fit.version} on.pick={on.pick(version)}/>
    } else {
      <span class="barred" data-tip={why_barred(fit, shift)}></span>
    }
  }
}

// With no loop open there's no grid, and the focus stays where it is.
pub fn focus_open_version() { Window.focus_match(".version[aria-pressed=true]", 0) }

fn why_barred(fit: Fit, shift: Int) -> Text {
  if fit.pattern.instrument == :drums and shift != 0 { return "Drums are never shifted" }
  "Outside your limits"
}

view VersionButton(fit: Fit, is_open: Bool, on.pick) {
  clashes = fit.score.clashes
  kind = if fit.version.is_recut { ", recut" } else { "" }
  label = "{fit.version.feel.label}{kind}, {signed(fit.version.shift)} st: {clashes_text(clashes)}"
  heat = 0.12 + 0.6 * F64(clashes) / F64(fit.score.strong_beats.size)

  <button
    class="plain version"
    class.clean={clashes == 0}
    style.background-color="rgb(255 107 125 / {heat})"
    aria-label={label}
    aria-pressed={is_open}
    data-tip="{label} in {fit.part.bars.with_noun("bar", "bars")}, and a fit of {fit.score.points()}"
    on.click={on.pick()}
  >
    "{clashes}"
  </button>
}

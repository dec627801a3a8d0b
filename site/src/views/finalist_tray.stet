// The finalists, side by side for quick comparison.
import icons { Icon }
import ./wording { clashes_text }
import ../music/patterns { Pattern }
import ../state/finalists
import ../state/last_search
import ../state/library
import ../state/playback
import ../state/selection

pub view FinalistTray() {
  <ul class="tray" aria-label="Finalists" tabindex="-1">
    if finalists.ids.is_empty() {
      <li class="hint">
        <Icon name={icons.star}/>
        "Star your finalists, and switch between them here without losing the beat."
      </li>
    }
    for index, id in finalists.ids key id {
      <Finalist pattern={library.loops[id].value} number={index + 1}/>
    }
  </ul>
}

view Finalist(pattern: Pattern, number: Int) {
  live fit = last_search.fit_of(pattern.id)

  <li class="finalist" class.open={selection.open_id == pattern.id}>
    <button
      class="plain hear"
      aria-label="Hear {pattern.name}"
      aria-pressed={playback.is_auditioning(pattern.id)}
      disabled={@fit is none}
      on.click={playback.toggle_loop(pattern.id)}
    >
      <span class="place">"{number}"</span>
      <b>{pattern.name}</b>
      <small>
        if @fit is some(fit) {
          "{fit.score.points()} · {clashes_text(fit.score.clashes)}"
          if fit.version.is_recut { " · Recut" }
          if last_search.replaces_pick(fit) {
            " · " <span class="not-picked">"Not the version you picked"</span>
          }
        } else {
          "Outside your limits"
        }
      </small>
    </button>
    <button
      class="ghost icon small"
      aria-label="Layer {pattern.name}"
      aria-pressed={finalists.layered_ids.has(pattern.id)}
      data-tip="Keep it playing under other loops"
      on.click={finalists.toggle_layer(pattern.id)}
    >
      <Icon name={icons.layers}/>
    </button>
    <button
      class="ghost icon small"
      aria-label="Remove {pattern.name}"
      on.click={finalists.toggle(pattern.id)}
    >
      <Icon name={icons.x}/>
    </button>
  </li>
}

pub view StarButton(pattern: Pattern, label: Str) {
  <button
    class="ghost icon small star"
    aria-label={label}
    aria-pressed={finalists.ids.has(pattern.id)}
    on.click={finalists.toggle(pattern.id)}
  >
    <Icon name={icons.star}/>
  </button>
}

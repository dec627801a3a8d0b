// Says where a version lost its points.
import ./wording { signed, stretch_text }
import ../fitting/fits { Fit }

pub view ScoreSheet(fit: Fit) {
  (score, lost, song) = (fit.score, fit.score.penalties, fit.brief.song)

  <section class="score-sheet">
    <h3>"Why it scores {score.points()} of 100"</h3>
    <dl>
      if fit.pattern.instrument != :drums {
        <Entry
          name="Clashes"
          amount="{score.clashes} of {score.strong_beats.size}"
          penalty={lost.clashes}
          meaning="Strong beats on which a note clashes with the chord"
        />
        <Entry
          name="Off chord"
          amount="{score.percent_off_chord}%"
          penalty={lost.off_chord}
          meaning="Time spent on notes outside the chord"
        />
        <Entry
          name="Off key"
          amount="{score.percent_off_key}%"
          penalty={lost.off_key}
          meaning="Time spent outside both the chord and {song.naming.of_key(song.scale)}"
        />
        if fit.pattern.instrument == :bass {
          <Entry
            name="Roots missed"
            amount="{score.percent_roots_missed}%"
            penalty={lost.roots}
            meaning="Chords whose bass note is never played"
          />
        }
        <Entry
          name="Shift"
          amount="{signed(fit.version.shift)} st"
          penalty={lost.shift}
          meaning="Semitones by which every note is moved"
        />
      }
      if fit.version.is_recut {
        <Entry
          name="Recut"
          amount="Yes"
          penalty={lost.recut}
          meaning="Every recut costs the same, even if no piece has moved"
        />
      }
      <Entry
        name="Stretch"
        amount={stretch_text(fit.stretch_in_tenths())}
        penalty={lost.stretch}
        meaning="The change of speed, after any halving or doubling"
      />
    </dl>
  </section>
}

view Entry(name: Str, amount: Str, penalty: Int, meaning: Str) {
  <div tabindex="0" data-tip={meaning}>
    <dt>{name}</dt>
    <dd>{amount}</dd>
    <dd class="cost" class.free={penalty == 0}>"costs {penalty}"</dd>
  </div>
}

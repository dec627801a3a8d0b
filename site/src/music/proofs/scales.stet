// Why the likely key moves with the chords. Each scale is as likely as its moved self, and no two
// scales tie.
part of scales

pub proof fn likeliest_moves(before: Chart, after: Chart, step: Int) {
  require step.abs() == 1 and has_moved(before, after, step)

  claim likely_scale(after) == likely_scale(before).shifted(step)

  (was, now) = (likely_scale(before), likely_scale(after))
  likelihood_moves(was, was.shifted(step), before, after, step)
  likelihood_moves(now.shifted(-step), now, before, after, step)

  // Neither can be likelier than the other, and only one scale has that likelihood.
  prove was.shifted(step).likelihood(after) == now.likelihood(after)
}

proof fn likelihood_moves(scale: Scale, moved: Scale, before: Chart, after: Chart, step: Int) {
  require step.abs() == 1 and has_moved(before, after, step) and moved == scale.shifted(step)

  claim moved.likelihood(after) == scale.likelihood(before)

  prove every beat in 0..before.beats.size {
    moved.notes_shared_with(after.beats[beat]) == scale.notes_shared_with(before.beats[beat])
      and moved.is_home(after.beats[beat]) == scale.is_home(before.beats[beat])
  } by {
    chord_suits_alike(scale, moved, before.beats[beat], after.beats[beat], step)
  }
}

proof fn chord_suits_alike(scale: Scale, moved: Scale, was: Chord, now: Chord, step: Int) {
  require step.abs() == 1 and moved == scale.shifted(step)
  require (now.root - was.root - step) % 12 == 0 and now.tones.size == was.tones.size
  require every i in 0..was.tones.size { (now.tones[i] - was.tones[i] - step) % 12 == 0 }

  claim moved.notes_shared_with(now) == scale.notes_shared_with(was)
  claim moved.is_home(now) == scale.is_home(was)
}

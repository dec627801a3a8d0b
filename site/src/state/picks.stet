// The versions that the engineer has picked by ear, which take the place of their loops' best.
import storage
import ./desk
import ./library
import ./saved_picks { Picked }
import ../fitting/carrying { within_reach }
import ../fitting/searching { Picks }
import ../fitting/versions { Version }
import ../music/charts { Chart }
import ../music/sounds { sound_of }
import ../music/transposing { KeyStep }

// As with the finalists, every tab shares these.
live saved = storage.slot("picks", Picked {})

live song_sound = sound_of(desk.chart.beats)
live as_saved: Picks = @saved.value.by_chords.get(@song_sound) else Map()

// The picks for the chords that are on the desk now.
pub live for_song: Picks = Map.of_pairs(@as_saved.map((id, version) => (id, within_reach(version))))

// With no version, the loop's pick is dropped, which brings its best back.
pub fn set(id: Int, version: Version?) {
  // A grid that's out of date may offer a version that's now ruled out.
  pattern = library.loops[id]
  if version is some(chosen) and not desk.limits.allow(pattern.value, desk.tempo, chosen) { return }

  heard_over = @song_sound
  @saved.change(it => {
    edit versions = it.by_chords.get_or_insert(heard_over, Map())
    if version is some(chosen) { versions[id] = chosen } else { _ = versions.swap_remove(id) }
  })
}

// The chords that the song is leaving keep their own picks.
pub fn carry(from: Chart, to: Chart, step: KeyStep) {
  (old_sound, new_sound, loops) = (sound_of(from.beats), sound_of(to.beats), library.loops)
  @saved.change(it => {
    left = it.by_chords.get(old_sound) else return
    already = it.by_chords.get(new_sound) else Map()
    it.by_chords[new_sound] = carrying.carry(left, already, step, loops)
  })
}

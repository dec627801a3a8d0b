// The loops that fit the song.
import json { Json }
import storage
import ./desk
import ./pacing
import ../fitting/carrying { carry, within_reach }
import ../fitting/fits { Brief, Fit }
import ../fitting/searching { Picks, search }
import ../fitting/versions { Version }
import ../library/catalog
import ../music/charts { Chart }
import ../music/chords { parse_chord }
import ../music/sounds { Sound, sound_of }
import ../music/transposing { KeyStep }

// Picks apply only to the chords that they were heard over, however those are spelled.
data Picked { by_chords: Map<Sound, Picks> = Map() }

Picked is Json {
  is_saved = true
  version = 3
  fn upgrade(take old: PickedV2) -> Picked {
    var picked = Picked {}
    for names, versions in old.by_chords {
      // No chart can have a chord that's now refused, so its picks were out of reach already.
      words = names.split(' ').list()
      beats = words.filter_map(word => parse_chord(word))
      if beats.size < words.size { continue }

      edit shared = picked.by_chords.get_or_insert(sound_of(beats), Map())
      for id, version in versions { shared[id] = version }
    }

    picked
  }
}

// These were kept under the name of each beat's chord.
data PickedV2 { by_chords: Map<Text, Picks> = Map() }

PickedV2 is Json {
  version = 2
  fn upgrade(take old: PickedV1) -> PickedV2 {
    var picked = PickedV2 {}
    picked.by_chords[old.chords] = old.versions
    picked
  }
}

data PickedV1 is Json { chords: Text = "", versions: Picks = Map() }

// As with the finalists, every tab shares these.
live saved = storage.slot("picks", Picked {})

live chords = sound_of(desk.chart.beats)
live saved_picks: Picks = @saved.value.by_chords.get(@chords) else Map()
live picks: Picks = Map.of_pairs(@saved_picks.map((id, version) => (id, within_reach(version))))

pub live library = catalog.generate()

// The last search that was finished. It can lag behind the desk, so it's only for drawing.
data Listing { brief: Brief, picks: Picks, fits: List<Fit> }

var listing = Listing {
  brief: desk.brief,
  picks: @picks,
  fits: search(@library, desk.brief, picks: @picks),
}

pub live found = @listing.fits
pub live is_behind = @listing.brief != desk.brief or @listing.picks != @picks

// A change drops the search that's under way, so however many come, there's one left to wait for.
task catch_up {
  run while @is_behind
  restart on desk.brief, @picks

  (brief, wanted) = (desk.brief, @picks)
  fits = await search(@library, brief, picks: wanted, pause: () => await pacing.give_way())
  @listing = Listing { brief, picks: wanted, fits }
}

pub fn listed_fit(id: Int) -> Fit? { @found.first_where(fit => fit.pattern.id == id) }

pub fn listed_pick(id: Int) -> Version? { @listing.picks.get(id) }

// Whether the loop has a pick that the limits or the tempo don't allow, so that this is its best.
pub fn replaces_pick(fit: Fit) -> Bool {
  listed_pick(fit.pattern.id) is some(picked) and picked != fit.version
}

// Scores a loop for the desk as it is now, to be played, starred or downloaded. This is none if no
// version of it is within the limits.
pub fn fresh_fit(id: Int) -> Fit? { search([@library[id]], desk.brief, picks: @picks).first() }

// The version takes the place of the loop's best everywhere, and none brings the best back.
pub fn pick(id: Int, version: Version?) {
  // A grid that's out of date may offer a version that's now ruled out.
  if version is some(chosen) and not desk.limits.allow(@library[id].value, desk.tempo, chosen) {
    return
  }

  heard_over = @chords
  @saved.change(it => {
    edit versions = it.by_chords.get_or_insert(heard_over, Map())
    if version is some(chosen) { versions[id] = chosen } else { _ = versions.swap_remove(id) }
  })
}

// The chords that the song is leaving keep their own picks.
pub fn carry_picks(from: Chart, to: Chart, step: KeyStep) {
  loops = @library
  @saved.change(it => {
    left = it.by_chords.get(sound_of(from.beats)) else return
    it.by_chords[sound_of(to.beats)] =
      carry(left, it.by_chords.get(sound_of(to.beats)) else Map(), step, loops)
  })
}

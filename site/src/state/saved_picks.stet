// The format that picks are saved in, and the two earlier ones that it's upgraded from.
import json { Json }
import ../fitting/searching { Picks }
import ../music/chords { parse_chord }
import ../music/sounds { Sound, sound_of }

// Picks apply only to the chords that they were heard over, however those are spelled.
pub data Picked { by_chords: Map<Sound, Picks> = Map() }

pub Picked is Json {
  is_saved = true
  version = 3
  fn upgrade(take old: PickedV2) -> Picked {
    var picked = Picked {}
    for names, versions in old.by_chords {
      // No chart can have a chord that's now refused, so its picks were out of reach already.
      words = names.split(' ').list()
      beats = words.filter_map(word => parse_chord(word))
      if beats.size < words.size { continue }

      edit shared = picked.by_chords.get_or_insert(sound_of(beats), Map())
      for id, version in versions { shared[id] = version }
    }

    picked
  }
}

// These were kept under the name of each beat's chord.
data PickedV2 { by_chords: Map<Text, Picks> = Map() }

pub PickedV2 is Json {
  version = 2
  fn upgrade(take old: PickedV1) -> PickedV2 {
    var picked = PickedV2 {}
    picked.by_chords[old.chords] = old.versions
    picked
  }
}

data PickedV1 { chords: Text = "", versions: Picks = Map() }

pub PickedV1 is Json

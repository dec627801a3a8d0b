import ./charts { parse_chart }
import ./chords { split_note }
import ./scales { likely_scale }

// These two are for other tests, which have no song to go by.
pub fn note_name(pitch: Int) -> Text {
  shown_name(class_of(pitch), usual_spelling(class_of(pitch)))
}

pub fn key_name(key: Scale) -> Text { usual_key_name(key) }

expect note_name(60) == "C" and note_name(70) == "B♭" and note_name(-1) == "B"

fn naming_for(chords: Str) -> Naming {
  chart = parse_chart(chords)
  Naming(chart, likely_scale(chart))
}

// The likely key, and the five black notes.
fn names_over(chords: Str) -> Text {
  naming = naming_for(chords)
  black = [61, 63, 66, 68, 70].map(pitch => naming.of_note(pitch)).join(" ")
  "{naming.of_key(naming.likely_key)}: {black}"
}

test names_over {
  "Am F C G"       => "A minor: C♯ E♭ F♯ A♭ B♭"
  "G#m E B F#"     => "G♯ minor: C♯ D♯ F♯ G♯ A♯"
  "Abm E B Gb"     => "A♭ minor: D♭ E♭ G♭ A♭ B♭"
  "Db Ab Bbm Gb"   => "D♭ major: D♭ E♭ G♭ A♭ B♭"
  "c♯ g♯ a♯m f♯"   => "C♯ major: C♯ D♯ F♯ G♯ A♯"
  "Ebm7 Ab7"       => "D♭ major: D♭ E♭ G♭ A♭ B♭"
  "D#m7 G#7"       => "D♭ major: D♭ D♯ G♭ G♯ B♭"
  "Dm A7"          => "D minor: C♯ E♭ F♯ A♭ B♭"
  "Fm Cm"          => "F minor: D♭ E♭ F♯ A♭ B♭"
  "E E/Ab G#m"     => "E major: C♯ D♯ F♯ A♭ B♭"
  "E G#m/Ab"       => "E major: C♯ D♯ F♯ G♯ B♭"
  "Cb Fb C(b5)/A#" => "B major: C♯ D♯ F♯ G♯ A♯"
}

test "only the likely key is named by the chords" {
  keys = [(1, Mode.major), (1, Mode.minor), (8, Mode.major), (8, Mode.minor), (10, Mode.minor)]
  naming = naming_for("C# G# A#m F#")
  expect keys.map(((tonic, mode)) => naming.of_key(Scale { tonic, mode }))
    == ["C♯ major", "C♯ minor", "A♭ major", "G♯ minor", "B♭ minor"]
  expect naming_for("C").of_key(Scale { tonic: 1, mode: :major }) == "D♭ major"
}

test "a key's black notes each have the letter of their degree" {
  // The keys that have at most five sharps or flats, and so no E♯ or C♭.
  for tonic in "C G D A E B F Bb Eb Ab Db Am Em Bm F#m C#m G#m Dm Gm Cm Fm Bbm".words() {
    naming = naming_for(tonic)
    letters =
      List.filled_by(7, degree => naming.of_note(naming.likely_key.pitch_at(degree))[..1] + "")
    expect (tonic, "ABCDEFGABCDEFG".contains(letters.join(""))) == (tonic, true)
  }
}

const written = ["C", "C#", "Db", "D#", "Eb", "Fb", "E#", "F#", "Gb", "G", "G#", "Ab", "A#", "Bb"]

type Slashes = List<(u8, u8, Bool)> where 1 <= it.size <= 8

test "every name is its note's, and a black one is the first that was typed" (slashes: Slashes) {
  notes = slashes.flat_map(it => [written[Int(it.0) % 14], written[Int(it.1) % 14]])
  words = List.filled_by(
    slashes.size,
    i => "{notes[2 * i]}{if slashes[i].2 { "m" } else { "" }}/{notes[2 * i + 1]}",
  )
  naming = naming_for(words.join(" "))
  for pitch in 0..12 {
    name = naming.of_note(pitch)
    expect split_note(name)?.0 == pitch
    if [0, 2, 4, 5, 7, 9, 11].has(pitch) {
      expect name.size == 1
    } else if notes.first_where(it => split_note(it)?.0 == pitch) is some(first) {
      expect name == first.replace("#", "♯").replace("b", "♭")
    }
  }
}

// The library of loops. It's the same on every visit, since finalists are saved by their ids.
import random { Rng }
import ./composing { choose_harmony, compose }
import ./drumming { compose_drums, drum_bars }
import ./styles { Groove, Style }
import ../music/patterns { Pattern }

const seed = 1
const loops_per_style = 20

const moods: List<Text> = [
  "Amber", "Attic", "Basement", "Bramble", "Canyon", "Cedar", "Chrome", "Cobalt", "Copper", "Dusty",
  "Ember", "Ferry", "Garnet", "Gravel", "Harbor", "Honey", "Indigo", "Juniper", "Lantern", "Lunar",
  "Marble", "Midnight", "Motel", "Neon", "Orchard", "Paper", "Rooftop", "Rusty", "Saffron", "Satin",
  "Slate", "Sunday", "Tinsel", "Tundra", "Uptown", "Velvet", "Willow",
]

// A loop's id is its place in the list.
pub fn generate() -> List<Frozen<Pattern>> {
  var rng = random.new(seed), library = List<Frozen<Pattern>>()
  for style in Style.all {
    for (mood, tempo) in moods_and_tempos(style.slowest, style.fastest, edit rng) {
      library.push(Frozen.of(pitched_loop(library.size, mood, tempo, style, edit rng)))
    }
  }

  for groove in Groove.all {
    for (mood, tempo) in moods_and_tempos(groove.slowest, groove.fastest, edit rng) {
      library.push(Frozen.of(drum_loop(library.size, mood, tempo, groove, edit rng)))
    }
  }

  library
}

// Each loop of a style has a name of its own, and their tempos are spread over the style's range.
fn moods_and_tempos(slowest: Int, fastest: Int, edit rng: Rng) -> List<(Text, Int)> {
  chosen = rng.sample(moods, loops_per_style)
  List.filled_by(
    loops_per_style,
    i => (chosen[i], slowest + (fastest - slowest) * i / (loops_per_style - 1)),
  )
}

fn pitched_loop(id: Int, mood: Str, tempo: Int, style: Style, edit rng: Rng) -> Pattern {
  harmony = choose_harmony(tempo, edit rng)
  Pattern {
    id,
    name: "{mood} {style.label}",
    instrument: style.instrument,
    tempo,
    scale: harmony.scale,
    bars: harmony.bars(),
    notes: compose(style, harmony, edit rng),
  }
}

fn drum_loop(id: Int, mood: Str, tempo: Int, groove: Groove, edit rng: Rng) -> Pattern {
  Pattern {
    id,
    name: "{mood} {groove.label}",
    instrument: :drums,
    tempo,
    scale: none,
    bars: drum_bars,
    notes: compose_drums(groove, edit rng),
  }
}

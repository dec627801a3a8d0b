// The playing styles from which the library's loops are composed.
import ../music/patterns { Instrument, steps_per_bar }

// One bar, with a sign for each sixteenth note. A dot is a rest, and a dash holds a note.
pub type Figure = Text where it.size == steps_per_bar

// In these figures, a digit is that degree above the chord's root, ? is any note of the chord, ~ is
// any note of the scale, and > leads into the next chord. T is a triad, S is a seventh chord, and P
// is a power chord.
pub table Style | instrument: Instrument | label: Str | slowest: Int | fastest: Int
    | figure: Figure {
  anchor    | :bass   | "Anchor"    | 56  | 180 | "1---------------"
  two_step  | :bass   | "Two-Step"  | 70  | 190 | "1-----..5-----.."
  heartbeat | :bass   | "Heartbeat" | 60  | 140 | "1----.1-1-----.."
  walk      | :bass   | "Walk"      | 84  | 200 | "1---3---5--->---"
  pump      | :bass   | "Pump"      | 90  | 190 | "1-1-1-1-1-1-1->-"
  octaves   | :bass   | "Octaves"   | 92  | 136 | "1-8.1-8.1-8.1-8."
  offbeat   | :bass   | "Offbeat"   | 100 | 150 | "..1-..1-..1-..?-"
  tresillo  | :bass   | "Tresillo"  | 76  | 130 | "1----.?----.5--."
  pocket    | :bass   | "Pocket"    | 70  | 112 | "1--1..8.?-.~5->-"
  slap      | :bass   | "Slap"      | 84  | 124 | "1-.81.?8.1?.5~8>"
  dub       | :bass   | "Dub"       | 60  | 96  | "1-1.?-5-....~-1-"
  gallop    | :bass   | "Gallop"    | 90  | 170 | "1-111-111-11?-5>"
  climb     | :bass   | "Climb"     | 80  | 176 | "1-3-5-6-8-6-5-3-"
  sub       | :bass   | "Sub"       | 60  | 176 | "1-----1---?-~-.."
  ballad    | :keys   | "Ballad"    | 56  | 110 | "T---T---T---T---"
  stabs     | :keys   | "Stabs"     | 96  | 136 | "T-.T-.T-..T-.T-."
  lounge    | :keys   | "Lounge"    | 66  | 170 | "S-----S-------.."
  cascade   | :keys   | "Cascade"   | 60  | 140 | "1358135813585~3?"
  broken    | :keys   | "Ripple"    | 70  | 190 | "1-5-3-5-?-5-~-5-"
  waves     | :keys   | "Tide"      | 60  | 180 | "T-----?-8---~-?-"
  strum     | :guitar | "Strum"     | 70  | 160 | "T---T-T---T-T-T-"
  skank     | :guitar | "Skank"     | 64  | 170 | "..T...T...T...T."
  chug      | :guitar | "Chug"      | 96  | 200 | "P-P.P.P-P.P.P-P."
  picking   | :guitar | "Picking"   | 60  | 150 | "1-5-8-?-3-5-~-5-"
  scratch   | :guitar | "Scratch"   | 84  | 126 | "S.SS.S..S.SS.S.S"
  jangle    | :guitar | "Jangle"    | 84  | 170 | "8--5--3-?--5--~-"
  hook      | :lead   | "Hook"      | 80  | 150 | "?--~--?-?---~-.."
  call      | :lead   | "Call"      | 60  | 180 | "?-~-?-------...."
  runner    | :lead   | "Runner"    | 70  | 140 | "?~?~?-5-?~?~3-.."
  anthem    | :lead   | "Anthem"    | 70  | 196 | "?-----~-?---?---"
  answer    | :lead   | "Answer"    | 64  | 160 | "....?-~-?--~?->-"
  wash      | :pad    | "Wash"      | 56  | 180 | "T---------------"
  haze      | :pad    | "Haze"      | 56  | 180 | "S---------------"
  swell     | :pad    | "Swell"     | 60  | 170 | "P-------T-------"
}

// In a drum's figure, X is a hard hit, x is a soft one, and o is an open hi-hat. A ? is a soft hit
// that only some loops have.
pub table Groove | label: Str | slowest: Int | fastest: Int | kick: Figure | snare: Figure
    | hat: Figure {
  backbeat  | "Backbeat"  | 70  | 170 | "X.....?.X.?....." | "....X.......X..?" | "X.x.X.x.X.x.X.x."
  floor     | "Floor"     | 108 | 140 | "X...X...X...X..?" | "....X..?....X..." | "x?o.x?o.x?o.x?o."
  boom_bap  | "Boom Bap"  | 76  | 102 | "X..?...x.?X....." | "....X.......X..." | "X.x.X.x?X.x.X.o."
  breaks    | "Breaks"    | 124 | 190 | "X.?.......X?...." | "....X..x.?..X..?" | "X.x.X.x.X.x.X.x."
  dembow    | "Dembow"    | 84  | 112 | "X...X...X...X..." | "...X..X....X..X." | "x.?.x.?.x.?.x.?."
  slow_burn | "Slow Burn" | 56  | 100 | "X.....?...?....." | "........X......." | "x...x...x...x..."
}

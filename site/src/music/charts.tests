fn beats_of(text: Str) -> Text { parse_chart(text).beats.map(chord => chord.name).join(" ") }

test "without bar lines, each chord has a bar" {
  typed = each("Am F", " am   f ", "Am, F", "Am - F", "Am-F", "Am–F", "Am\u{a0}F", "| Am || F |")
  expect beats_of(typed) == "Am Am Am Am F F F F"
}

test "a dash inside a chord means minor" {
  expect beats_of("C-7 F-") == "C-7 C-7 C-7 C-7 F- F- F- F-"
}

test "a comma inside a chord's brackets doesn't begin another chord" {
  chart = parse_chart(each("G7(b9,b13) Cm", "G7(b9, b13), Cm"))
  expect chart.changes(chart.bars()).map(it => it.chord.tones) == [[7, 11, 2, 5, 8, 3], [0, 3, 7]]
}

test "chords between bar lines share the bar" {
  expect beats_of("C G | C F G | C D E F") == "C C G G C C F G C D E F"
}

test "a slash holds a chord, and a percent sign repeats a bar" {
  expect beats_of("C / / G/B | % | / F") == "C C C G/B C C C G/B G/B G/B F F"
}

test "mistakes are named" {
  expect parse_chart(each("", " | | ")) fails :empty
  expect parse_chart("C Hm G") fails :not_a_chord("Hm")
  expect parse_chart("C | C D E F G") fails :crowded_bar(2)
  expect parse_chart(each("% C", "/ C |")) fails :nothing_to_repeat
  expect parse_chart("C ".repeat(32)).bars() == 32
  expect parse_chart("C ".repeat(33)) fails :too_long
}

fn advice_on(text: Str) -> Text? {
  _ = parse_chart(text) catch mistake { return mistake.advice() }
  none
}

test "a slash without bar lines is refused, since how long it holds is a guess" {
  expect advice_on(each("C / / / G / / /", "Am / F / C / G"))
    == "A lone / needs bar lines. Add them, as in C / / / | G, or use % to repeat a bar."
  expect parse_chart(each("C / / / | G / / /", "C/E G", "C6/9 %", "C | | F")).bars() == 2
}

test "an alteration that's come away from its chord isn't read as a B" {
  expect advice_on("Cm7 b5")
    == "Join “b5” to its chord, or write a capital B if it’s a chord itself."
  expect parse_chart(each("Cm7 B5", "Cm7b5 G7(b9, b13)", "b7 bb9")).bars() == 2
  expect parse_chart("am f c g").bars() == 4
}

test "changes hold a chord to the end of its bar, and go round again" {
  changes = parse_chart("C | C / / G").changes(3)
  expect changes.map(it => "{it.chord.name} {it.beat}+{it.beats}")
    == ["C 0+4", "C 4+3", "G 7+1", "C 8+4"]
}

test "any text is either a chart or a mistake with advice" (text: Text) {
  chart = parse_chart(text) catch mistake {
    expect not mistake.advice().is_empty()
    return
  }

  expect chart.bars() >= 1
}

const stems = ["C7", "F#m7", "Bb9", "Emaj7", "A-7"]
const endings = ["b5", "#5", "b9", "#9", "#11", "b13", "sus4"]

type Style = plain | each_in_brackets | commas | commas_and_spaces | spaces
type Endings = List<u8> where it.size <= 3
data Symbol { stem: u8, endings: Endings, style: Style }

fn Symbol.written(self, style: Style) -> Text {
  stem = stems[Int(@stem) % stems.size]
  added = @endings.map(choice => endings[Int(choice) % endings.size])
  if added.is_empty() { return stem }
  match style {
    :plain => "{stem}{added.join("")}"
    :each_in_brackets => "{stem}({added.join(")(")})"
    :commas => "{stem}({added.join(",")})"
    :commas_and_spaces => "{stem}({added.join(", ")})"
    :spaces => "{stem}({added.join(" ")})"
  }
}

type Symbols = List<Symbol> where 1 <= it.size <= 8

test "a line has just the chords that were written, however they're punctuated" (symbols: Symbols) {
  separator = each(" ", ",", ", ", "-", " – ", " | ")
  chart = parse_chart(symbols.map(it => it.written(it.style)).join(separator))
  expect chart.changes(chart.bars()).map(it => it.chord.tones)
    == symbols.filter_map(it => parse_chord(it.written(:plain))?.tones)
}

// What a player might write after a chord, and which isn't another chord.
const marks = "/ b5 #5 b9 #9 #11 b13 ♭ ♭5 ♭6 ♭7 ♭9 ♭13 ♯9 (b9) b13) 7 sus4 add9".words().list()

test "a stray mark is refused, or else adds no bar and no root to the song" (
  symbols: Symbols,
  place: u8,
) {
  (mark, gap) = (marks[each(0..marks.size)], each(" ", ", ", " - "))
  words = symbols.map(it => it.written(it.style))
  var marked = copy words
  marked[Int(place) % words.size] += "{gap}{mark}"

  separator = each(" ", " | ")
  chart = parse_chart(marked.join(separator) + separator) catch _ { return }
  expect chart.beats.map(chord => chord.root)
    == parse_chart(words.join(separator)).beats.map(chord => chord.root)
}

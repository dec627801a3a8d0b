fn read_back(text: Str) -> Text? { parse_tempo(text).map(tempo => tempo_text(tempo)) }

test "a tempo may have decimals, after a point or a comma" {
  typed = each("30", "100", "300", "92.5", "117.45")
  expect read_back(typed) == typed
  expect read_back(" 92,50 ") == "92.5"
  expect read_back("120.0000") == "120"
}

test "other tempos are refused" {
  expect parse_tempo(each("", "fast", "0", "-90", "29.99", "300.01", "1e99")) is none
}

fn read_back(text: Str) -> Text { format_tempo(parse_tempo(text)) }

fn advice_on_tempo(text: Str) -> Text? {
  _ = parse_tempo(text) catch mistake { return mistake.advice() }
  none
}

test "a tempo may have decimals, after a point or a comma" {
  typed = each("30", "100", "300", "92.5", "117.45")
  expect read_back(typed) == typed
  expect read_back(" 92,50 ") == "92.5"
  expect read_back("120.0000") == "120"
}

test "other tempos are refused" {
  expect parse_tempo(each("", "fast", "0", "-90", "29.99", "300.01", "1e99")) fails :out_of_range
}

type TenThousandths = Int where 0 <= it <= 4_000_000

test "advice on a tempo names a rule that it breaks" (number: TenThousandths) {
  typed = "{number / 10_000}{each(".", ",")}{(number % 10_000).zero_pad(4)}"
  expect advice_on_tempo(typed)
    == if not (300_000 <= number <= 3_000_000) {
      some("Enter a tempo from 30 to 300.")
    } else if number % 100 != 0 {
      some("Use at most two decimals.")
    } else {
      none
    }
}

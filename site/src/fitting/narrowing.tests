import ./samples { brief_for, line_of }
import ./searching

fn passes_with_hits(low: Int, high: Int, steps: Int, tempo: Int = 100) -> Bool {
  pattern = line_of(List.filled(16 / steps, 36), steps: steps, tempo: tempo)
  fit = fits.best_fit(Frozen.of(pattern), brief_for("C")) else panic("it needs no stretch")
  Filter { busyness: Range { low, high } }.passes(fit)
}

test "the range of busyness includes both its ends" {
  expect passes_with_hits(4, 4, 4)
  expect not passes_with_hits(1, 3, 4) and not passes_with_hits(5, 16, 4)
}

test "the top of the range lets in sixteenth notes in double time" {
  expect passes_with_hits(16, 16, 1, tempo: 200) and not passes_with_hits(1, 15, 1, tempo: 200)
}

test "only the chosen instrument's results decide whether all of them clash" {
  lines = [line_of([37]), line_of([61], instrument: :lead), line_of([60], instrument: :lead)]
  found = searching.search(lines.map(line => Frozen.of(line)), brief_for("C", shift: 0))
  narrow = Filter { busyness: Range { low: 9, high: 9 }, is_clash_free: true }
  filter = each(Filter {}, narrow)
  expect Instrument.all.filter(it => Filter { ..filter, instrument: it }.has_only_clashes(found))
    == [:bass]
  expect not filter.has_only_clashes(found) and not filter.has_only_clashes([])
}

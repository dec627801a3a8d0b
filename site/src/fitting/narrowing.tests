import ./samples { brief_for, line_of }

fn passes_with_hits(low: Int, high: Int, steps: Int, tempo: Int = 100) -> Bool {
  pattern = line_of(List.filled(16 / steps, 36), steps: steps, tempo: tempo)
  fit = fits.best_fit(Frozen.of(pattern), brief_for("C")) else panic("it needs no stretch")
  Filter { busyness: Range { low, high } }.passes(fit)
}

test "the range of busyness includes both its ends" {
  expect passes_with_hits(4, 4, 4)
  expect not passes_with_hits(1, 3, 4) and not passes_with_hits(5, 16, 4)
}

test "the top of the range lets in sixteenth notes in double time" {
  expect passes_with_hits(16, 16, 1, tempo: 200) and not passes_with_hits(1, 15, 1, tempo: 200)
}

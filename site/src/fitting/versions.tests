import ./samples { line_of }

const limits = Limits { stretch: 10, shift: 2 }

fn feels_at(tempo: Tempo) -> List<Feel> {
  Feel.all.filter(feel => limits.allow(line_of([36]), tempo, Version { feel, shift: 0 }))
}

test "a loop at 100 stretches right up to the limit, and not a hair past it" {
  expect feels_at(each(90, 110)) == [:normal]
  expect feels_at(each(180, 220)) == [:half]
  expect feels_at(each(45, 55)) == [:double]
  expect feels_at(each(89.99, 110.01, 179.99, 220.01, 44.99, 55.01)).is_empty()
}

test "a loop shifts up to the limit either way, unless it's drums" {
  shifts = [-3, -2, 0, 2, 3]
  (bass, drums) = (line_of([36]), line_of([36], instrument: :drums))
  expect shifts.filter(shift => limits.allow(bass, 100, Version { feel: :normal, shift }))
    == [-2, 0, 2]
  expect shifts.filter(shift => limits.allow(drums, 100, Version { feel: :normal, shift })) == [0]
}

test "the stretch is what's left after halving or doubling" {
  expect stretch_in_tenths(line_of([36], tempo: 90), 96, :normal) == 67
  expect stretch_in_tenths(line_of([36], tempo: 72), 140, :half) == -28
  expect stretch_in_tenths(line_of([36], tempo: 170), 85, :double) == 0
}

test "a recut needs its switch as well as the other limits, and is never of drums" {
  (bass, drums) = (line_of([36]), line_of([36], instrument: :drums))
  recut = Version { feel: :normal, shift: 0, is_recut: true }
  switched_on = Limits { ..limits, allows_recut: true }
  expect switched_on.allow(bass, 100, recut) and not limits.allow(bass, 100, recut)
  expect not switched_on.allow(drums, 100, recut) and not switched_on.allow(bass, 111, recut)
  expect not switched_on.allow(bass, 100, Version { ..recut, shift: 3 })
}

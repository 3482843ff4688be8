import ./reading { max_reading }

// Where two nodes end, if these are the lowest and highest unrounded values.
fn rounded(
  unrounded: (Reading, Reading),
  readings: (Reading, Reading),
  step: Step,
  tolerance: Tolerance = 1,
) -> (Reading, Reading)? {
  multiples = try safe_multiples(
    Range { low: unrounded.0, high: unrounded.1 },
    Range { low: readings.0, high: readings.1 },
    step,
    tolerance,
  )

  (nearest_in(multiples, unrounded.0, step), nearest_in(multiples, unrounded.1, step))
}

test "a value takes the nearest multiple, and the lower of two, below zero too" {
  expect rounded((7.25, 7.250001), (0, 14), 0.1) == (7.2, 7.3)
  expect rounded((-7.25, -7.249999), (-14, 0), 0.1) == (-7.3, -7.2)
  expect rounded((-0.05, 0.05), (-1, 1), 0.1) == (-0.1, 0)
  expect rounded((0.000001, 0.000002), (0, 1), 0.000003) == (0, 0.000003)
}

test "a multiple outside the honest readings gives way to the one on the other side" {
  expect rounded((7.225, 7.225), (7.2, 7.4), 0.1) == (7.2, 7.2)
  expect rounded((7.225, 7.225), (7.200001, 7.4), 0.1) == (7.3, 7.3)
  expect rounded((7.275, 7.275), (7, 7.299999), 0.1) == (7.2, 7.2)
  expect rounded((7.225, 7.225), (7.200001, 7.299999), 0.1) is none
}

test "if the nearest multiples are too far apart, the one that was further off gives way" {
  expect rounded((7.1, 7.45), (0, 14), 0.25, tolerance: 0.5) == (7, 7.5)
  expect rounded((7.1, 7.45), (0, 14), 0.25, tolerance: 0.499999) == (7.25, 7.5)
  expect rounded((7, 7.45), (0, 14), 0.25, tolerance: 0.45) == (7, 7.25)
  expect rounded((7.24, 7.26), (0, 14), 0.1, tolerance: 0.06) == (7.2, 7.2)
}

test "no node is rounded if one would move by more than both half a step and the tolerance" {
  expect rounded((7.24, 7.26), (0, 14), 0.1, tolerance: each(0.02, 0.059999)) is none
  expect rounded((7.25, 7.25), (7.01, 9), 0.5, tolerance: 0.1) == (7.5, 7.5)
  expect rounded((7.249999, 7.3), (7.01, 9), 0.5, tolerance: 0.1) is none
  expect rounded((7.2, 7.250001), (0, 7.49), 0.5, tolerance: 0.1) is none
}

test "the step may be any amount, with readings as large as the limit" {
  widest: (Reading, Reading) = (-max_reading, max_reading)
  largest: Step = Amount.units(Int.max_value())
  expect rounded(widest, widest, largest, tolerance: largest) == (0, 0)
  expect rounded(widest, widest, 0.000001, tolerance: largest) == widest
  expect rounded(widest, widest, 600_000_000_000, tolerance: largest)
    == (-600_000_000_000, 600_000_000_000)
  expect rounded((1, 1), (1, max_reading), largest) is none
  expect rounded((-1, -1), (-max_reading, -1), largest) is none
}

// The nearest multiple, or the lower of two equally near, found by a search.
fn nearest_by_search(value: Int, step: Int) -> Int {
  multiples = List.filled_by(41, index => (index - 20) * step)
  multiples.min_by(multiple => ((multiple - value).abs(), multiple)) else panic("there are some")
}

fn millionths(low: Int, high: Int) -> Range {
  Range { low: Amount.units(low), high: Amount.units(high) }
}

fn expect_rules_kept(low: Int, high: Int, readings: Range, step: Int, tolerance: Int) {
  unrounded = millionths(low, high)
  found = safe_multiples(unrounded, readings, Amount.units(step), Amount.units(tolerance))
  (least, most) = (readings.low.units, readings.high.units)
  honest =
    List.filled_by(most - least + 1, offset => least + offset).filter(value => value % step == 0)
  values = List.filled_by(high - low + 1, offset => low + offset)

  // They're rounded just if each is near one of some multiples that are within the tolerance.
  expect (found is not none) == honest.any(lowest => {
    choices = honest.filter(multiple => lowest <= multiple <= lowest + tolerance)
    values.all(value => choices.any(multiple => is_near(value, multiple, step, tolerance)))
  })

  multiples = found else return
  taken = values.map(value => nearest_in(multiples, Amount.units(value), Amount.units(step)).units)
  for at, value in values {
    expect taken[at] % step == 0 and (taken[at] - value).abs() < step
    expect is_near(value, taken[at], step, tolerance)
  }

  expect is_safe(taken, readings, tolerance)
  nearest = values.map(value => nearest_by_search(value, step))
  if is_safe(nearest, readings, tolerance) { expect taken == nearest }
}

fn is_near(a: Int, b: Int, step: Int, tolerance: Int) -> Bool {
  2 * (a - b).abs() <= max(step, 2 * tolerance)
}

fn is_safe(values: [Int], readings: Range, tolerance: Int) -> Bool {
  values.all(a => readings.has(Amount.units(a)) and values.all(b => a - b <= tolerance))
}

test "every small case keeps the rules, and takes the nearest multiples wherever that's safe" {
  step = each(1..=6)
  for low in -6..=6 {
    for high in low..=low + 7 {
      for tolerance in max(high - low, 1)..=high - low + 6 {
        for (below, above) in [(0, 0), (0, 2), (1, 0), (1, 1), (2, 6), (6, 1), (6, 6)] {
          expect_rules_kept(low, high, millionths(low - below, high + above), step, tolerance)
        }
      }
    }
  }
}

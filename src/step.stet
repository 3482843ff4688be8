// Turns the nodes' unrounded values into final ones, on the steps that the pump is set in. Each
// takes the nearest multiple, unless that would leave the honest readings or part two nodes by more
// than the tolerance. If the multiple on the other side is too far for any node, none is rounded.
import ./plan { Step, Tolerance }
import ./reading { Amount, Range, Reading }

pub spec fn is_multiple(value: Amount, step: Step) -> Bool {
  value.units.floor_mod(step.units) == 0
}

// Whether rounding moved a value by at most half a step or the tolerance, whichever is larger.
pub spec fn is_small_move(from: Reading, to: Reading, step: Step?, tolerance: Tolerance) -> Bool {
  size = step else return from == to
  distance = (to.units - from.units).abs()
  2 * distance <= size.units or distance <= tolerance.units
}

// In millionths. It's at most half a step below the value, and less than half a step above.
pub spec fn nearest_multiple(value: Reading, step: Step) -> Int {
  claim result.floor_mod(step.units) == 0
  claim -step.units <= 2 * (result - value.units) < step.units

  (value.units + (step.units - 1) / 2).floor_div(step.units) * step.units
}

// Whether small moves can take the lowest and highest unrounded values to multiples that are within
// the honest readings, and within the tolerance of each other.
pub spec fn can_round(unrounded: Range, readings: Range, step: Step, tolerance: Tolerance) -> Bool {
  any low: Reading, high: Reading {
    is_multiple(low, step)
      and is_multiple(high, step)
      and readings.has(low)
      and readings.has(high)
      and high - low <= tolerance
      and is_small_move(unrounded.low, low, step, tolerance)
      and is_small_move(unrounded.high, high, step, tolerance)
  }
}

// Returns the multiples that the nodes may choose among, or none if they can't safely be rounded.
// `unrounded` is the range of all the honest nodes' values after the last round.
pub fn safe_multiples(
  unrounded: Range,
  readings: Range,
  step: Step,
  tolerance: Tolerance,
) -> Range? {
  require readings.has(unrounded.low), readings.has(unrounded.high), unrounded.width() <= tolerance
  claim (result is not none) == can_round(unrounded, readings, step, tolerance)
  claim if result is some(safe) {
    is_multiple(safe.low, step)
      and is_multiple(safe.high, step)
      and readings.has(safe.low)
      and readings.has(safe.high)
      and safe.width() <= tolerance
  }

  // No node has to move by a whole step, or by more than both half a step and the tolerance.
  claim if result is some(safe) {
    move = max(safe.low.units - unrounded.low.units, unrounded.high.units - safe.high.units)
    move < step.units and (2 * move <= step.units or move <= tolerance.units)
  }

  // One that's already on a multiple doesn't have to move at all.
  claim every value: Reading {
    if unrounded.has(value) and is_multiple(value, step) {
      result is some(safe) and safe.has(value)
    }
  }

  // It only departs from the nearest multiples if they aren't safe.
  spec lowest = nearest_multiple(unrounded.low, step)
  spec highest = nearest_multiple(unrounded.high, step)
  claim if readings.low.units <= lowest
      and highest <= readings.high.units
      and highest - lowest <= tolerance.units {
    result is some(safe) and safe.low.units == lowest and safe.high.units == highest
  }

  honest = try multiples_in(readings, step)
  var low = nearest_in(honest, unrounded.low, step), high = nearest_in(honest, unrounded.high, step)
  if high - low > tolerance {
    // They're only ever one step too far apart. The end that was rounded further outward gives way,
    // so it's never one that was already a multiple.
    if high - unrounded.high >= unrounded.low - low { high -= step } else { low += step }
  }

  // A value between the two moves by half a step at most, so only those outside can go too far.
  longest_move = max(Amount.units(step.units / 2), tolerance)
  if low - unrounded.low > longest_move or unrounded.high - high > longest_move { return none }
  prove is_multiple(low, step) and is_small_move(unrounded.low, low, step, tolerance)
  prove is_multiple(high, step) and is_small_move(unrounded.high, high, step, tolerance)
  Range { low, high }
}

// Returns the lowest and highest multiples in a range, if it has any.
fn multiples_in(range: Range, step: Step) -> Range? {
  claim every value: Reading {
    if range.has(value) and is_multiple(value, step) { result is some(found) and found.has(value) }
  }

  claim if result is some(found) {
    is_multiple(found.low, step)
      and is_multiple(found.high, step)
      and 0 <= found.low.units - range.low.units < step.units
      and 0 <= range.high.units - found.high.units < step.units
  }

  low = range.low.units.ceil_div(step.units) * step.units
  high = range.high.units.floor_div(step.units) * step.units
  if low > high { return none }
  Range { low: Amount.units(low), high: Amount.units(high) }
}

// Returns the multiple in the range that's nearest to the value, or the lower of two equally near.
pub fn nearest_in(multiples: Range, value: Reading, step: Step) -> Reading {
  proved require is_multiple(multiples.low, step), is_multiple(multiples.high, step)
  claim is_multiple(result, step)
  claim if multiples.has(value) and is_multiple(value, step) { result == value }
  claim result.units
    == nearest_multiple(value, step).clamp(multiples.low.units, multiples.high.units)

  if value <= multiples.low { return multiples.low }
  if value >= multiples.high { return multiples.high }

  excess = Amount.units(value.units.floor_mod(step.units))
  if excess <= step - excess { value - excess } else { value - excess + step }
}

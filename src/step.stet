// Moves the nodes' final values onto the steps that the pump is set in. Each takes the nearest
// multiple, unless that would leave the honest readings or part two nodes by more than the
// tolerance.
import ./plan { Step, Tolerance }
import ./reading { Amount, Range, Reading }

// Returns the multiples that the nodes may choose among, or none if the honest readings have none.
// `finals` is the range of all the honest nodes' final values.
pub fn safe_multiples(finals: Range, readings: Range, step: Step, tolerance: Tolerance) -> Range? {
  require readings.has(finals.low), readings.has(finals.high), finals.width() <= tolerance

  honest = try multiples_in(readings, step)
  (low, high) = (nearest_in(honest, finals.low, step), nearest_in(honest, finals.high, step))
  if high - low <= tolerance { return Range { low, high } }

  // They're only ever one step too far apart. The end that was rounded further outward gives way,
  // so it's never one that was already a multiple.
  if high - finals.high >= finals.low - low {
    Range { low, high: high - step }
  } else {
    Range { low: low + step, high }
  }
}

// Returns the lowest and highest multiples in a range, if it has any.
fn multiples_in(range: Range, step: Step) -> Range? {
  low = range.low.units.ceil_div(step.units) * step.units
  high = range.high.units.floor_div(step.units) * step.units
  if low > high { return none }
  Range { low: Amount.units(low), high: Amount.units(high) }
}

// Returns the multiple in the range that's nearest to the value, or the lower of two equally near.
pub fn nearest_in(multiples: Range, value: Reading, step: Step) -> Reading {
  if value <= multiples.low { return multiples.low }
  if value >= multiples.high { return multiples.high }

  excess = Amount.units(value.units.floor_mod(step.units))
  if excess <= step - excess { value - excess } else { value - excess + step }
}

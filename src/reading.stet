// Readings, and the arithmetic that brings them together: trimming, and moving to the middle.

// An exact decimal, so that no rounding error can carry a value out of the honest range.
pub type Amount = Decimal(6)

// The limit is the largest round one at which the gap between two readings still fits an Amount.
pub const max_reading: Amount = 1_000_000_000_000
pub type Reading = Amount where -max_reading <= it <= max_reading

pub data Range { low: Reading, high: Reading } where low <= high

pub fn Range.has(self, value: Reading) -> Bool { @low <= value <= @high }

pub fn Range.width(self) -> Amount { @high - @low }

// Rounds down, if the middle falls between two millionths.
pub fn Range.middle(self) -> Reading {
  claim @low <= result <= @high
  claim 0 <= @low.units + @high.units - 2 * result.units <= 1

  @low + Amount.units(@width().units / 2)
}

// Returns the range of what's left after dropping the `count` lowest and `count` highest values.
pub fn trim(values: [Reading], count: Size) -> Range {
  require values.size > 2 * count
  claim values.count(value => value < result.low) <= count
  claim values.count(value => value <= result.low) > count
  claim values.count(value => value > result.high) <= count
  claim values.count(value => value >= result.high) > count

  sorted = values.sorted()
  Range { low: sorted[count], high: sorted[sorted.size - 1 - count] }
}

pub fn shown(amount: Amount) -> Text { amount.text().without_trailing_zeros() }

// Why a reading is far from the middle of a sample just when it's far from most of the readings.
part of drift

// Whether the range's ends are the lower and the upper median of the readings.
spec fn is_middle(range: Range, readings: [Reading]) -> Bool {
  2 * readings.count(value => value < range.low) < readings.size
    and 2 * readings.count(value => value <= range.low) >= readings.size
    and 2 * readings.count(value => value > range.high) < readings.size
    and 2 * readings.count(value => value >= range.high) >= readings.size
}

proof fn far_from_middle_stands_apart(readings: [Reading], baseline: Range?, drift: Drift) {
  claim if baseline is some(middle) and is_middle(middle, readings) {
    every value: Reading {
      stands_apart(value, readings, drift)
        == (value - middle.high > drift or middle.low - value > drift)
    }
  }

  if baseline is some(middle) and is_middle(middle, readings) {
    prove every value: Reading {
      stands_apart(value, readings, drift)
        == (value - middle.high > drift or middle.low - value > drift)
    } by {
      spec below = readings.count(other => value - other > drift)
      spec above = readings.count(other => other - value > drift)

      // Most readings are at or below the middle's high end, and at most half are below it. So a
      // value is far above most of them just if it's far above that end.
      prove if value - middle.high > drift {
        below >= readings.count(other => other <= middle.high)
      } else {
        below <= readings.count(other => other < middle.high)
      }

      // The low end is the mirror image.
      prove if middle.low - value > drift {
        above >= readings.count(other => other >= middle.low)
      } else {
        above <= readings.count(other => other > middle.low)
      }
    }
  }
}

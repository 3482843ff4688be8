expect trim([7.2, -50, 7.0, 900, 7.1], 1) == Range { low: 7.0, high: 7.2 }
expect trim([3, 1, 2], 0) == Range { low: 1, high: 3 }

// Equal values are dropped one at a time, and not all together.
expect trim([5, 5, 5, 9], 1) == Range { low: 5, high: 5 }
expect trim([1, 1, 9, 9], 1) == Range { low: 1, high: 9 }

// The middle is halfway between the ends, whatever lies between them.
expect trim([0, 1, 1, 1, 10], 0).middle() == 5
expect Range { low: -0.000003, high: 0 }.middle() == -0.000002
expect Range { low: -max_reading, high: max_reading }.middle() == 0

test "trimming leaves no trace of that many lies" (
  first: Reading,
  others: List<Reading>,
  lies: List<Reading>,
) {
  var honest = others + [first]
  honest.grow_to(max(honest.size, lies.size + 1), first)
  kept = trim(honest + lies, lies.size)
  expect honest.any(value => value <= kept.low) and honest.any(value => value >= kept.high)
}

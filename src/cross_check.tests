// These use seven nodes, of which two may be faulty.

test "only the origin's first value is echoed" {
  var check = CrossCheck(7)
  expect check.hear_origin(7.1)
  expect not check.hear_origin(9)
  expect check.echoed == 7.1
  expect check.vouched is none and check.confirmed is none
}

test "it takes five matching echoes to vouch" {
  var check = CrossCheck(7)
  for from in 0..4 { expect not check.hear_echo(from, 7.1) }
  expect not check.hear_echo(4, 9)
  expect check.hear_echo(5, 7.1)
  expect not check.hear_echo(6, 7.1)
  expect check.vouched == 7.1 and check.confirmed is none
}

test "three vouches win a node over, and five confirm" {
  var check = CrossCheck(7)
  for from in 0..5 {
    expect check.confirmed is none
    expect check.hear_vouch(from, 7.1) == (from == 2)
  }

  expect check.vouched == 7.1 and check.confirmed == 7.1
}

test "two liars get nowhere by repeating themselves" {
  var check = CrossCheck(7)
  for _ in 0..10 {
    for liar in [5, 6] {
      expect not check.hear_echo(liar, 9)
      expect not check.hear_vouch(liar, 9)
    }
  }

  expect check.vouched is none and check.confirmed is none
}

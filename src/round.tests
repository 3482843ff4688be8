import ./reading { Amount }

// These use four nodes, of which one may be faulty.

// Has three nodes vouch for the origin's value, and returns the replies.
fn Round.confirm(edit self, origin: NodeId, value: Reading) -> List<(Topic, Reading)> {
  var replies = List<(Topic, Reading)>()
  for from in 0..3 { replies += @hear(from, :vouch(origin), value) }
  replies
}

test "a value is echoed, and then vouched for" {
  var round = Round(4)
  expect round.hear(2, :value, 7.1) == [(:echo(2), 7.1)]
  expect round.hear(0, :echo(2), 7.1) == []
  expect round.hear(1, :echo(2), 7.1) == []
  expect round.hear(3, :echo(2), 7.1) == [(:vouch(2), 7.1)]
}

test "the estimate is made once, from the first three confirmed values" {
  var round = Round(4)
  expect round.confirm(0, 7) == [(:vouch(0), 7)]
  expect round.confirm(3, 900) == [(:vouch(3), 900)]
  expect round.confirm(1, 8) == [(:vouch(1), 8), (:estimate, 8)]
  expect round.confirm(2, 6) == [(:vouch(2), 6)]
}

test "a node that lacks a value which its peers used waits for it" {
  var round = Round(4)
  for (origin, value) in [(0, 7), (1, 8), (3, 900)] { _ = round.confirm(origin, Amount(value)) }

  // Nodes 1 and 2 confirmed 6, 7 and 8. Ending now, at 8, would bring this node no closer to them.
  _ = round.hear(0, :estimate, 8)
  _ = round.hear(1, :estimate, 7)
  _ = round.hear(2, :estimate, 7)
  expect round.outcome is none

  _ = round.confirm(2, 6)
  expect round.outcome == Range { low: 7, high: 8 }
}

test "a repeated estimate doesn't end a round, and a late value doesn't reopen it" {
  var round = Round(4)
  for (origin, value) in [(0, 7), (1, 8), (3, 900)] { _ = round.confirm(origin, Amount(value)) }
  for from in [0, 3, 3, 0] { _ = round.hear(from, :estimate, 8) }
  expect round.outcome is none

  _ = round.hear(1, :estimate, 8)
  expect round.outcome == Range { low: 8, high: 8 }

  _ = round.confirm(2, 6)
  expect round.outcome == Range { low: 8, high: 8 }
}

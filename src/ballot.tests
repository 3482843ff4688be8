expect [1, 3, 4, 6, 7, 10].map(size => max_faulty(size)) == [0, 0, 1, 1, 2, 3]
expect [1, 3, 4, 6, 7, 10].map(size => quorum(size)) == [1, 3, 3, 5, 5, 7]

test "a node has one voice, and can't take it back" {
  var ballot = Ballot(4)
  expect ballot.cast(2, 7.5)
  expect not ballot.cast(2, 7.5)
  expect not ballot.cast(2, 9)
  expect ballot.support(7.5) == 1 and ballot.support(9) == 0

  expect ballot.cast(0, 7.5)
  expect ballot.support(7.5) == 2
}

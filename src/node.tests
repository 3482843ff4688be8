// Delivers every message to every node in the order that it was sent, this many times in a row.
// There's one node for each reading, and the plan's other nodes never speak.
fn unrounded_values(plan: Plan, readings: [Reading], copies: Size = 1) -> List<Reading?> {
  var nodes = readings.map(reading => Node(plan, reading))
  var queue = Deque<(NodeId, Message)>()
  for id, node in nodes { queue.push_back((id, node.first_message())) }
  while queue.pop_front() is some((from, message)) {
    for id in 0..nodes.size {
      for _ in 0..copies {
        for reply in nodes[id].hear(from, message) { queue.push_back((id, reply)) }
      }
    }
  }

  nodes.map(node => node.unrounded_value())
}

expect unrounded_values(Plan(1, 14, 0.1), [7.2]) == [7.2]

// With three nodes none may be faulty, so nothing is trimmed.
expect unrounded_values(Plan(3, 14, 0.1), [7, 7.1, 8]) == [7.5, 7.5, 7.5]
expect unrounded_values(Plan(4, 14, 0.1), [1, 7, 8, 13]) == [7.5, 7.5, 7.5, 7.5]

test "three nodes of four finish without the other" {
  expect unrounded_values(Plan(4, 14, 0.1), [7, 7.1, 8]) == [7.1, 7.1, 7.1]
}

test "two nodes of four never finish, however often they repeat themselves" {
  expect unrounded_values(Plan(4, 14, 0.1), [7, 8], copies: 5) == [none, none]
}

test "a vote from an earlier round doesn't count in a later one" {
  var node = Node(Plan(4, 14, 0.1), 7)
  echo = Message { round: 1, topic: :echo(2), value: 8 }
  expect node.hear(0, echo) == [] and node.hear(1, echo) == []
  expect node.hear(2, Message { ..echo, round: 0 }) == []
  expect node.hear(2, echo) == [Message { ..echo, topic: :vouch(2) }]
}

test "a message about a round or a node that doesn't exist is ignored" {
  fresh = Node(Plan(4, 8, 1), 7)
  var node = copy fresh
  expect node.hear(3, Message { round: 3, topic: :value, value: 9 }) == []
  expect node.hear(3, Message { round: 0, topic: :echo(4), value: 9 }) == []
  expect node.hear(3, Message { round: 0, topic: :vouch(4), value: 9 }) == []
  expect node == fresh
}

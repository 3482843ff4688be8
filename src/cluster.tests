import random
import ./reading { max_reading }

expect Cluster(Plan(3, 14, 1), [7, 7, 7], [false, true, false]) fails Refusal.too_many_faulty
expect Cluster(Plan(2, 1, 1), [7, 8.000001], [false, false]) fails Refusal.wider_than_span

test "a faulty node's reading needn't be within the span" {
  cluster = Cluster(Plan(4, 1, 1), [7, 8, 900, 7], [false, false, true, false])
  expect cluster.honest_range() == Range { low: 7, high: 8 }
}

data Delivery { from: NodeId, to: NodeId, message: Message }

// Plays the network and all the liars, who tell each node a different story.
type Adversary { cluster: Cluster, waiting: List<Delivery> = [], rng: random.Rng }

fn Adversary.start(take cluster: Cluster, seed: u32) -> Adversary {
  var adversary = Adversary { cluster, rng: random.new(seed) }
  for id in 0..adversary.cluster.plan.size {
    adversary.send(id, adversary.cluster.nodes[id].first_message())
  }

  adversary
}

// A liar's message may be dropped, or changed. It has few values to choose from, so that the liars
// often back each other up.
fn Adversary.send(edit self, from: NodeId, message: Message) {
  lies: [Reading; 4] = [message.value, message.value, -max_reading, max_reading]
  for to in 0..@cluster.plan.size {
    if not @cluster.faulty[from] {
      @waiting.push(Delivery { from, to, message })
    } else if @rng.chance(0.8) {
      value = lies[@rng.below(lies.size)]
      @waiting.push(Delivery { from, to, message: Message { ..message, value } })
    }
  }
}

// Delivers everything that's waiting, and the replies, in a random order and sometimes again. It
// favors recent messages, so that some old ones arrive many rounds late.
fn Adversary.deliver_all(edit self) {
  while not @waiting.is_empty() {
    at = @waiting.size - 1 - @rng.below(1 + @rng.below(@waiting.size))
    delivery = if @rng.chance(0.2) { @waiting[at] } else { @waiting.remove(at) }
    for reply in @cluster.deliver(delivery.from, delivery.to, delivery.message) {
      @send(delivery.to, reply)
    }
  }
}

type SmallSize = Int where 1 <= it <= 10

test "honest nodes finish in range and in tolerance, whatever the order and the lies" (
  size: SmallSize,
  seed: u32,
) {
  var rng = random.new(seed)
  readings: List<Reading> = List.filled_by(size, _ => Amount(8 * rng.below(2)))
  var faulty = List.filled_by(size, id => id < (size - 1) / 3)
  rng.shuffle(edit faulty)

  var adversary = Adversary.start(Cluster(Plan(size, 8, 1), readings, faulty), seed)
  adversary.deliver_all()

  unrounded = adversary.cluster.unrounded_values()
  honest = List.filled_by(size, id => id).filter(id => not faulty[id])
  expect adversary.cluster.is_finished()
  for id in honest {
    value = unrounded[id] else panic("every honest node has finished")
    expect honest.any(other => readings[other] <= value)
    expect honest.any(other => readings[other] >= value)
    expect honest.all(other => unrounded[other] is some(theirs) and value - theirs <= 1)
  }
}

// The worst order for four nodes. Nodes 0 and 1 end each round without node 3's value, while node 2
// is kept waiting until it has it.
fn lateness(delivery: Delivery) -> Int {
  match delivery.message.topic {
    :vouch(3) if delivery.to < 2 => 2
    :estimate if delivery.to == 2 => 1
    else => 0
  }
}

test "an adversary can hold the gap to a halving, so every round is needed" {
  var cluster = Cluster(Plan(4, 8, 1), [0, 0, 8, 8], [false, false, false, true])
  var waiting = List<Delivery>()
  for from, node in cluster.nodes {
    for to in 0..4 {
      waiting.push(Delivery { from, to, message: node.first_message() })
    }
  }

  while waiting.find_min_by(delivery => lateness(delivery)) is some(at) {
    Delivery { from, to, message } = waiting.remove(at)

    // The liar pulls node 2 up with its value, and agrees with the others in its estimate.
    told = match message.topic {
      :value if from == 3 => Message { ..message, value: 900 }
      :estimate if from == 3 => Message { ..message, value: 0 }
      else => message
    }

    for reply in cluster.deliver(from, to, told) {
      for peer in 0..4 {
        waiting.push(Delivery { from: to, to: peer, message: reply })
      }
    }
  }

  expect [0, 1, 2, 3].map(rounds => cluster.nodes[2].value_after(rounds)) == [8, 4, 2, 1]
  expect cluster.unrounded_values() == [0, 0, 1, none]
}

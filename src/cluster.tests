import random
import ./reading { max_reading }

expect Cluster(Plan(3, 14, 1), [7, 7, 7], [false, true, false]) fails Refusal.too_many_faulty
expect Cluster(Plan(2, 1, 1), [7, 8.000001], [false, false]) fails Refusal.wider_than_span

test "a faulty node's reading needn't be within the span" {
  cluster = Cluster(Plan(4, 1, 1), [7, 8, 900, 7], [false, false, true, false])
  expect cluster.honest_range(0) == Range { low: 7, high: 8 }
}

data Delivery { from: NodeId, to: NodeId, message: Message }

// Plays the network and all the liars, who tell each node a different story.
type Adversary { cluster: Cluster, waiting: List<Delivery> = [], rng: random.Rng }

fn Adversary.start(take cluster: Cluster, seed: u32) -> Adversary {
  var adversary = Adversary { cluster, rng: random.new(seed) }
  for id in 0..adversary.cluster.plan.size {
    adversary.send(id, adversary.cluster.nodes[id].first_message())
  }

  adversary
}

// A liar's message may be dropped, or changed. It has few values to choose from, so that the liars
// often back each other up.
fn Adversary.send(edit self, from: NodeId, message: Message) {
  lies: [Reading; 4] = [message.value, message.value, -max_reading, max_reading]
  for to in 0..@cluster.plan.size {
    if not @cluster.faulty[from] {
      @waiting.push(Delivery { from, to, message })
    } else if @rng.chance(0.8) {
      value = lies[@rng.below(lies.size)]
      @waiting.push(Delivery { from, to, message: Message { ..message, value } })
    }
  }
}

// Delivers everything that's waiting, and the replies, in a random order and sometimes again. It
// favors recent messages, so that some old ones arrive many rounds late.
fn Adversary.deliver_all(edit self) {
  while not @waiting.is_empty() {
    at = @waiting.size - 1 - @rng.below(1 + @rng.below(@waiting.size))
    delivery = if @rng.chance(0.2) { @waiting[at] } else { @waiting.remove(at) }
    for reply in @cluster.deliver(delivery.from, delivery.to, delivery.message) {
      @send(delivery.to, reply)
    }
  }
}

type SmallSize = Int where 1 <= it <= 10

test "honest nodes finish in range and in tolerance, whatever the order and the lies" (
  size: SmallSize,
  seed: u32,
) {
  var rng = random.new(seed)
  readings: List<Reading> = List.filled_by(size, _ => Amount(8 * rng.below(2)))
  var faulty = List.filled_by(size, id => id < (size - 1) / 3)
  rng.shuffle(edit faulty)

  var adversary = Adversary.start(Cluster(Plan(size, 8, 1), readings, faulty), seed)
  adversary.deliver_all()

  finals = adversary.cluster.final_values()
  honest = List.filled_by(size, id => id).filter(id => not faulty[id])
  expect adversary.cluster.is_finished()
  for id in honest {
    value = finals[id] else panic("every honest node has finished")
    expect honest.any(other => readings[other] <= value)
    expect honest.any(other => readings[other] >= value)
    expect honest.all(other => finals[other] is some(theirs) and value - theirs <= 1)
  }
}

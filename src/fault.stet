// The ways in which a node can be faulty. A faulty node works out what an honest one would say, and
// then tells each peer whatever its fault makes of that.
import random
import ./ballot { ClusterSize, NodeId }
import ./node { Message }
import ./reading { Amount, Reading, max_reading }
import ./round { Topic }

pub table Fault | word: Str {
  dead          | "dead"  // It never says anything.
  crash         | "crash"  // It follows the rules, and then stops for good.
  stuck         | "stuck"  // It gives its first reading as its value in every round.
  two_faced     | "two-faced"  // It tells peers the lowest or the highest value, by turns.
  parrot        | "parrot"  // It says its reading on every topic, over and over, and for old rounds.
  babble        | "babble"  // It adds random messages, some about rounds and nodes that don't exist.
}

// Returns what a node with this fault and reading tells `to`, in place of the honest message.
pub fn Fault.distort(
  self,
  honest: Message,
  reading: Reading,
  to: NodeId,
  size: ClusterSize,
  edit rng: random.Rng,
) -> List<Message> {
  match self {
    :dead | :crash => [honest]  // crashes.stet says when these stop sending.
    :stuck => [if honest.topic is :value { Message { ..honest, value: reading } } else { honest }]
    :two_faced => [
      Message { ..honest, value: if to % 2 == 0 { -max_reading } else { max_reading } },
    ]
    :parrot => parrot(honest, reading, to, size)
    :babble => [random_message(honest, size, edit rng), honest]
  }
}

// If repeats counted, this would be enough to make `to` take the lie for its own value.
fn parrot(honest: Message, reading: Reading, to: NodeId, size: ClusterSize) -> List<Message> {
  lie = Message { ..honest, value: reading }
  var lies = List.filled(if honest.topic == :vouch(to) { size } else { 1 }, lie)
  if honest.round > 0 { lies.push(Message { ..lie, round: honest.round - 1 }) }
  lies
}

fn random_message(honest: Message, size: ClusterSize, edit rng: random.Rng) -> Message {
  origin = rng.between(0, size)
  topics: [Topic; 4] = [:value, :echo(origin), :vouch(origin), :estimate]
  Message {
    round: Size.of(rng.between(0, honest.round + 2)) else panic("a plan has under 64 rounds"),
    topic: topics[rng.below(topics.size)],
    value: Amount.units(rng.between(-max_reading.units, max_reading.units)),
  }
}

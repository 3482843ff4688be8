// The rules that each node follows. A node takes in one message at a time, and returns the messages
// that it should send to every node, itself included. It has no clock, and assumes nothing about
// the order of messages or how often they arrive.
import ./ballot { ClusterSize, NodeId }
import ./plan { Plan }
import ./reading { Reading }
import ./round { Round, Topic }

// Rounds count from 0.
pub data Message { round: Size, topic: Topic, value: Reading }

// A node takes part in all the rounds at once. So a message that's early isn't lost, and a node
// that has moved on, or finished, still helps those that haven't.
pub type Node {
  pub readonly size: ClusterSize,
  pub readonly reading: Reading,
  pub readonly rounds: List<Round>,
}
  claim every round in @rounds { round.size == @size }

pub fn Node.new(plan: Plan, reading: Reading) -> Node {
  claim result.size == plan.size and result.rounds.size == plan.rounds and result.reading == reading
  claim result.is_starting() and result.unrounded_value() is none

  Node { size: plan.size, reading, rounds: List.filled(plan.rounds, Round(plan.size)) }
}

pub fn Node.first_message(self) -> Message { Message { round: 0, topic: :value, value: @reading } }

// The node's value after this many rounds, or none if the last of them hasn't ended.
pub fn Node.value_after(self, rounds: Size) -> Reading? {
  if rounds == 0 { return @reading }
  (try (try @rounds.get(rounds - 1)).outcome).middle()
}

// The value that the last round ended on, before any step rounds it. A node that has one has
// finished.
pub fn Node.unrounded_value(self) -> Reading? { @value_after(@rounds.size) }

pub fn Node.has_said(self, message: Message) -> Bool {
  round = @rounds.get(message.round) else return false
  if message.topic is :value { return @value_after(message.round) == message.value }
  round.has_replied(message.topic, message.value)
}

// Whether the node has only its reading to say, and has heard nothing.
pub spec fn Node.is_starting(self) -> Bool {
  (every said: Message { @has_said(said) == (said == @first_message()) })
    and every voice: Int, heard: Message { not @has_heard(voice, heard) }
}

// Whether the node counts this message as the voice of `from`.
pub spec fn Node.has_heard(self, from: Int, message: Message) -> Bool {
  message.round < @rounds.size
    and @rounds[message.round].has_heard(from, message.topic, message.value)
}

// `from` is the node at the other end of the wire, which a message can't lie about.
pub fn Node.hear(edit self, from: NodeId, message: Message) -> List<Message> {
  require from < @size

  claim @size == old @size and @reading == old @reading and @rounds.size == old @rounds.size

  // A node never changes its unrounded value, or takes back anything that it has said.
  claim if (old self).unrounded_value() is some(value) { @unrounded_value() == value }
  claim every said: Message {
    if (old self).has_said(said) { @has_said(said) }
  }

  // A message counts only as its sender's voice, and only in its own round and on its own topic.
  claim every voice: Int, heard: Message {
    if @has_heard(voice, heard) {
      (old self).has_heard(voice, heard) or (voice == from and heard == message)
    }
  }

  // The first message from a peer on a topic does count, and a voice that's counted stays counted.
  claim if message.round < @rounds.size and message.topic.exists_among(@size) {
    @has_heard(from, message) or any earlier: Reading {
      (old self).has_heard(from, Message { ..message, value: earlier })
    }
  }

  claim every voice: Int, heard: Message {
    if (old self).has_heard(voice, heard) { @has_heard(voice, heard) }
  }

  // The replies are just what the node has newly said, so none is left unsent.
  claim every said: Message {
    result.has(said) == (@has_said(said) and not (old self).has_said(said))
  }

  // A repeat, or a second message on the same topic, changes nothing and gets no reply.
  claim every earlier: Reading {
    if (old self).has_heard(from, Message { ..message, value: earlier }) {
      self == old self and result.is_empty()
    }
  }

  Message { round, topic, value } = message

  // Only a liar speaks of a round or a node that doesn't exist.
  if round >= @rounds.size or not topic.exists_among(@size) { return [] }

  had_ended = @rounds[round].outcome is not none
  answers = @rounds[round].hear(from, topic, value)
  var replies = answers.map(answer => Message { round, topic: answer.0, value: answer.1 })
  prove every said: Message {
    replies.has(said) == (said.round == round and answers.has((said.topic, said.value)))
  }

  next = round + 1
  if not had_ended and next < @rounds.size and @value_after(next) is some(middle) {
    replies.push(Message { round: next, topic: :value, value: middle })
  }

  replies
}

// One round, as one node sees it.
//
// The node cross-checks each peer's value, and trims the confirmed ones. It can't wait for them
// all, and two nodes that moved on with different quorums might never get closer. So each node
// announces an estimate, the middle of its first trimmed range, and the round ends for a node once
// a quorum of estimates lie in its own trimmed range. Two quorums share an honest node, so the
// ranges that any two honest nodes end with overlap, and their middles are at most half as far
// apart as the honest values were.
//
// That wait ends, because a trimmed range only widens as more values are confirmed, and what one
// honest node has confirmed, they all will.
import ./ballot { Ballot, ClusterSize, NodeId, max_faulty, quorum }
import ./cross_check { CrossCheck }
import ./reading { Range, Reading, trim }

// What a node is speaking about. It only has one thing to say on each topic in a round.
pub type Topic =
  | value                  // "This is my value."
  | echo(origin: NodeId)   // "The origin told me that this is its value."
  | vouch(origin: NodeId)  // "Enough nodes were told that this is the origin's value."
  | estimate               // "This is the middle of my first trimmed range."

pub fn Topic.exists_among(self, size: ClusterSize) -> Bool {
  match self {
    :echo(origin) | :vouch(origin) => origin < size
    :value | :estimate => true
  }
}

pub type Round {
  pub readonly size: ClusterSize,
  pub readonly checks: List<CrossCheck>,  // There's one for each origin.
  pub readonly estimates: Ballot,
  pub readonly trimmed: Range? = none,  // It's none until a quorum of values are confirmed.
  pub readonly estimate: Reading? = none,
  pub readonly outcome: Range? = none,  // The trimmed range that the round ended with.
}
  claim @checks.size == @size and @estimates.votes.size == @size
  claim every check in @checks { check.size == @size }

  claim is_trimmed_range(@trimmed, @checks, @size)

  // What a node goes on with is backed by enough confirmed values, and by a quorum of estimates.
  claim if @estimate is some(value) { survives_trim(value, value, @checks, @size) }
  claim if @outcome is some(range) { survives_trim(range.low, range.high, @checks, @size) }
  claim if @outcome is some(range) { @estimates.support_within(range) >= quorum(@size) }

  // A node never holds back once it has heard enough.
  claim if @trimmed is some(range) {
    @estimate is not none
      and (@outcome is not none or @estimates.support_within(range) < quorum(@size))
  }

pub spec fn count_confirmed(checks: [CrossCheck], passes: fn(Reading) -> Bool) -> Int {
  checks.count(check => check.confirmed is some(value) and passes(value))
}

// Whether each end has more confirmed values at or beyond it than there could be lies.
pub spec fn survives_trim(
  low: Reading,
  high: Reading,
  checks: [CrossCheck],
  size: ClusterSize,
) -> Bool {
  count_confirmed(checks, value => value <= low) > max_faulty(size)
    and count_confirmed(checks, value => value >= high) > max_faulty(size)
}

pub spec fn is_trimmed_range(trimmed: Range?, checks: [CrossCheck], size: ClusterSize) -> Bool {
  range = trimmed else return count_confirmed(checks, _ => true) < quorum(size)
  survives_trim(range.low, range.high, checks, size)
    and count_confirmed(checks, value => value < range.low) <= max_faulty(size)
    and count_confirmed(checks, value => value > range.high) <= max_faulty(size)
}

pub fn Round.new(size: ClusterSize) -> Round {
  claim result.size == size

  Round { size, checks: List.filled(size, CrossCheck(size)), estimates: Ballot(size) }
}

pub spec fn Round.has_heard(self, from: Int, topic: Topic, value: Reading) -> Bool {
  0 <= from < @size and match topic {
    :value => @checks[from].echoed == value
    :echo(origin) => origin < @size and @checks[origin].echoes.votes[from] == value
    :vouch(origin) => origin < @size and @checks[origin].vouches.votes[from] == value
    :estimate => @estimates.votes[from] == value
  }
}

// A node's value isn't said here, since it comes from the round before.
pub fn Round.has_replied(self, topic: Topic, value: Reading) -> Bool {
  match topic {
    :value => false
    :echo(origin) => origin < @size and @checks[origin].echoed == value
    :vouch(origin) => origin < @size and @checks[origin].vouched == value
    :estimate => @estimate == value
  }
}

// Returns what the node should now tell everyone.
pub fn Round.hear(edit self, from: NodeId, topic: Topic, value: Reading) -> List<(Topic, Reading)> {
  require from < @size, topic.exists_among(@size)
  claim @size == old @size
  claim if old @outcome is some(range) { @outcome == range }
  claim @has_heard(from, topic, value)
    or any earlier: Reading { (old self).has_heard(from, topic, earlier) }
  claim every subject: Topic, said: Reading {
    @has_replied(subject, said)
      == ((old self).has_replied(subject, said) or result.has((subject, said)))
  }

  claim every reply in result { not (old self).has_replied(reply.0, reply.1) }
  claim every voice: Int, subject: Topic, heard: Reading {
    if (old self).has_heard(voice, subject, heard) { @has_heard(voice, subject, heard) }
  }

  claim every voice: Int, subject: Topic, heard: Reading {
    if @has_heard(voice, subject, heard) {
      (old self).has_heard(voice, subject, heard)
        or (voice == from and subject == topic and heard == value)
    }
  }

  var replies = List<(Topic, Reading)>()
  match topic {
    :value => {
      if @checks[from].hear_origin(value) { replies.push((:echo(from), value)) }
      return replies
    }
    :echo(origin) => {
      if @checks[origin].hear_echo(from, value) { replies.push((:vouch(origin), value)) }
      return replies
    }
    :vouch(origin) => {
      was_confirmed = @checks[origin].confirmed is not none
      if @checks[origin].hear_vouch(from, value) { replies.push((:vouch(origin), value)) }
      if was_confirmed or @checks[origin].confirmed is none { return replies }
      @trimmed = trim_confirmed(@checks, @size)
    }
    :estimate => if not @estimates.cast(from, value) { return replies }
  }

  // There's a new confirmed value or a new estimate, so the round may be able to move on.
  range = @trimmed else return replies
  if @estimate is none {
    @estimate = range.middle()
    replies.push((:estimate, range.middle()))
  }

  if @outcome is none and @estimates.support_within(range) >= quorum(@size) { @outcome = range }
  replies
}

fn trim_confirmed(checks: [CrossCheck], size: ClusterSize) -> Range? {
  claim is_trimmed_range(result, checks, size)

  confirmed = checks.filter_map(check => check.confirmed)
  proof counts_agree(checks, _ => true)
  if confirmed.size < quorum(size) { return none }
  range = trim(confirmed, max_faulty(size))
  proof counts_agree(checks, value => value <= range.low)
  proof counts_agree(checks, value => value >= range.high)
  proof counts_agree(checks, value => value < range.low)
  proof counts_agree(checks, value => value > range.high)
  range
}

proof fn counts_agree(checks: [CrossCheck], passes: fn(Reading) -> Bool) {
  claim checks.filter_map(check => check.confirmed).count(passes) == count_confirmed(checks, passes)
}

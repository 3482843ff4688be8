// One round, as one node sees it.
//
// The node cross-checks each peer's value, and trims the confirmed ones. It can't wait for them
// all, and two nodes that moved on with different quorums might never get closer. So each node
// announces an estimate, the middle of its first trimmed range, and the round ends for a node once
// a quorum of estimates lie in its own trimmed range. Two quorums share an honest node, so the
// ranges that any two honest nodes end with overlap, and their middles are at most half as far
// apart as the honest values were.
//
// That wait ends, because a trimmed range only widens as more values are confirmed, and what one
// honest node has confirmed, they all will.
import ./ballot { Ballot, ClusterSize, NodeId, max_faulty, quorum }
import ./cross_check { CrossCheck }
import ./reading { Range, Reading, trim }

// What a node is speaking about. It only has one thing to say on each topic in a round.
pub type Topic =
  | value                  // "This is my value."
  | echo(origin: NodeId)   // "The origin told me that this is its value."
  | vouch(origin: NodeId)  // "Enough nodes were told that this is the origin's value."
  | estimate               // "This is the middle of my first trimmed range."

pub fn Topic.exists_among(self, size: ClusterSize) -> Bool {
  match self {
    :echo(origin) | :vouch(origin) => origin < size
    :value | :estimate => true
  }
}

pub type Round {
  pub readonly size: ClusterSize,
  pub readonly checks: List<CrossCheck>,  // There's one for each origin.
  pub readonly estimates: Ballot,
  pub readonly estimate: Reading? = none,
  pub readonly outcome: Range? = none,  // The trimmed range that the round ended with.
}
  claim @checks.size == @size and @estimates.votes.size == @size
  claim every check in @checks { check.size == @size }

  claim if @outcome is some(range) { is_backed(range, @checks, max_faulty(@size)) }
  claim if @outcome is some(range) { @estimates.support_within(range) >= quorum(@size) }

// Whether each end of the range has more confirmed values at or beyond it than there could be lies.
pub spec fn is_backed(range: Range, checks: [CrossCheck], lies: Int) -> Bool {
  checks.count(check => check.confirmed is some(value) and value <= range.low) > lies
    and checks.count(check => check.confirmed is some(value) and value >= range.high) > lies
}

pub fn Round.new(size: ClusterSize) -> Round {
  claim result.size == size

  Round { size, checks: List.filled(size, CrossCheck(size)), estimates: Ballot(size) }
}

pub spec fn Round.has_heard(self, from: Int, topic: Topic, value: Reading) -> Bool {
  0 <= from < @size and match topic {
    :value => @checks[from].echoed == value
    :echo(origin) => origin < @size and @checks[origin].echoes.votes[from] == value
    :vouch(origin) => origin < @size and @checks[origin].vouches.votes[from] == value
    :estimate => @estimates.votes[from] == value
  }
}

// Returns what the node should now tell everyone.
pub fn Round.hear(edit self, from: NodeId, topic: Topic, value: Reading) -> List<(Topic, Reading)> {
  require from < @size, topic.exists_among(@size)

  var replies = List<(Topic, Reading)>()
  match topic {
    :value => if @checks[from].hear_origin(value) { replies.push((:echo(from), value)) }
    :echo(origin) => {
      if @checks[origin].hear_echo(from, value) { replies.push((:vouch(origin), value)) }
    }
    :vouch(origin) => {
      was_confirmed = @checks[origin].confirmed is not none
      if @checks[origin].hear_vouch(from, value) { replies.push((:vouch(origin), value)) }
      if not was_confirmed and @checks[origin].confirmed is not none {
        if @make_estimate() is some(estimate) { replies.push((:estimate, estimate)) }
        @try_to_end()
      }
    }
    :estimate => if @estimates.cast(from, value) { @try_to_end() }
  }

  replies
}

// Returns none until a quorum of values have been confirmed.
fn Round.trimmed_range(self) -> Range? {
  claim if result is some(range) { is_backed(range, @checks, max_faulty(@size)) }

  confirmed = @checks.filter_map(check => check.confirmed)
  if confirmed.size < quorum(@size) { return none }
  range = trim(confirmed, max_faulty(@size))
  proof counts_confirmed(@checks, value => value <= range.low)
  proof counts_confirmed(@checks, value => value >= range.high)
  range
}

proof fn counts_confirmed(checks: [CrossCheck], passes: fn(Reading) -> Bool) {
  claim checks.filter_map(check => check.confirmed).count(passes)
    == checks.count(check => check.confirmed is some(value) and passes(value))
}

// Returns the estimate only when it's new.
fn Round.make_estimate(edit self) -> Reading? {
  if @estimate is not none { return none }
  @estimate = (try @trimmed_range()).middle()
  @estimate
}

fn Round.try_to_end(edit self) {
  if @outcome is not none { return }
  range = @trimmed_range() else return
  if @estimates.support_within(range) >= quorum(@size) { @outcome = range }
}

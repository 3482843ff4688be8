// One node's check of what one peer, the origin, told everyone in one round. This is Bracha's
// reliable broadcast:
//
//   1. A node echoes to everyone the first value that the origin tells it.
//   2. It vouches for a value that a quorum has echoed. Two quorums share an honest node, so only
//      one value can get that far, whatever the origin told to whom.
//   3. It also vouches for a value that more nodes vouch for than could be faulty.
//   4. It confirms a value that more than twice that many vouch for. Enough of those are honest
//      that step 3 will bring every honest node to confirm it too.
import ./ballot { Ballot, ClusterSize, NodeId, max_faulty, quorum }
import ./reading { Reading }

pub type CrossCheck {
  pub readonly size: ClusterSize,
  pub readonly echoes: Ballot,
  pub readonly vouches: Ballot,
  pub readonly echoed: Reading? = none,
  pub readonly vouched: Reading? = none,
  pub readonly confirmed: Reading? = none,
}
  claim @echoes.votes.size == @size and @vouches.votes.size == @size

  // The liars can't make a node vouch for a value, or confirm one, by themselves.
  claim if @vouched is some(value) {
    @echoes.support(value) >= quorum(@size) or @vouches.support(value) > max_faulty(@size)
  }
  claim if @confirmed is some(value) { @vouches.support(value) > 2 * max_faulty(@size) }

  // A node never holds back once it has heard enough.
  claim every value: Reading {
    if @echoes.support(value) >= quorum(@size) or @vouches.support(value) > max_faulty(@size) {
      @vouched is not none
    }
  }
  claim every value: Reading {
    if @vouches.support(value) > 2 * max_faulty(@size) { @confirmed is not none }
  }

pub fn CrossCheck.new(size: ClusterSize) -> CrossCheck {
  claim result.size == size

  CrossCheck { size, echoes: Ballot(size), vouches: Ballot(size) }
}

// Returns true if the node should now echo the value.
pub fn CrossCheck.hear_origin(edit self, value: Reading) -> Bool {
  if @echoed is not none { return false }
  @echoed = value
  true
}

// Returns true if the node should now vouch for the value.
pub fn CrossCheck.hear_echo(edit self, from: NodeId, value: Reading) -> Bool {
  require from < @size

  if not @echoes.cast(from, value) or @vouched is not none { return false }
  if @echoes.support(value) < quorum(@size) { return false }
  @vouched = value
  true
}

// Returns true if the node should now vouch for the value.
pub fn CrossCheck.hear_vouch(edit self, from: NodeId, value: Reading) -> Bool {
  require from < @size

  if not @vouches.cast(from, value) or @confirmed is not none { return false }
  voices = @vouches.support(value)
  if voices > 2 * max_faulty(@size) { @confirmed = value }
  if @vouched is not none or voices <= max_faulty(@size) { return false }
  @vouched = value
  true
}

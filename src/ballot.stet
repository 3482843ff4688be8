// Counting voices. A ballot has one place for each node, so nobody can be counted twice.
import ./reading { Range, Reading }

// A node's position in the cluster, counting from 0.
pub type NodeId = Size

// Every node checks every peer with every other, so memory grows with the cube of their number.
pub const max_nodes = 100
pub type ClusterSize = Size where 1 <= it <= max_nodes

// The most nodes that are still fewer than a third.
pub fn max_faulty(size: ClusterSize) -> Size {
  claim 3 * result < size <= 3 * (result + 1)

  (size - 1) / 3
}

// The most voices that a node can wait for, since the faulty ones may never speak.
pub fn quorum(size: ClusterSize) -> Size { size - max_faulty(size) }

pub type Ballot { pub readonly votes: List<Reading?> }

pub fn Ballot.new(size: ClusterSize) -> Ballot {
  claim result.votes.size == size
  claim every vote in result.votes { vote is none }

  Ballot { votes: List.filled(size, none) }
}

// Records a node's first vote. Returns false, and changes nothing, if it has voted already.
pub fn Ballot.cast(edit self, voter: NodeId, value: Reading) -> Bool {
  require voter < @votes.size
  claim result == (old @votes[voter] is none)
  claim @votes == if result { (old @votes).with_item_at(voter, value) } else { old @votes }

  if @votes[voter] is not none { return false }
  @votes[voter] = value
  true
}

pub fn Ballot.support(self, value: Reading) -> Size { @votes.count(vote => vote == value) }

pub fn Ballot.support_within(self, range: Range) -> Size {
  @votes.count(vote => vote is some(value) and range.has(value))
}

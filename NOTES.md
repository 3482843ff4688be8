# Notes

## Open questions about the spec
- **Is a sensor that has drifted, but follows the rules, honest?** It's taken to be. Its reading
  then widens the honest range. Mark it `stuck` to count it as faulty.
- **May a crashed node come back?** Here it never does, and it counts as one of the faulty nodes. A
  node that came back with its memory would be the same as one whose messages were lost for a while.
- **Can a liar pose as another node?** It's taken that it can't: a node knows which wire a message
  came in on. Without that, one liar could be every voice, and no rules could help.
- **How many nodes is "several"?** It's taken to be up to a few dozen, and there's no limit. A large
  cluster with long delays is slow, and may run out of memory (the README has figures). The
  alternative is to refuse such runs, or to rework the simulation for them.

## Rules that must always hold
While fewer than a third of the nodes are faulty:
1. An honest node's final value is within the range of the honest starting readings, whatever the
   liars send.
2. Any two honest nodes' final values are within the tolerance of each other.
3. Every honest node finishes once enough messages get through.
4. A repeated or stale message never counts as another voice.
5. A node never changes its final value once it has one.
6. The verdict is "Agreed", and the exit code 0, only once every honest node has finished.

## Other rules
- A reading has at most six decimal places, and is within a trillion of zero. One with more places
  is refused, and not rounded. A middle that falls between two millionths is rounded down.
- The tolerance has to be more than zero. A gap that equals it is within it.
- Nodes always trim as many values as could be faulty, even if none is. With three nodes or fewer,
  that's none, and so none may be faulty.
- The number of rounds is fixed before the start, and is at least one. Nodes don't stop early when
  they seem to agree, since a node can't tell that from a lie.
- A faulty node's reading may be outside the span.
- A node that has finished goes on answering its peers. The run ends when every honest one has.
- A node that lags can end a round on its peers' values, before it has ended the one before. So even
  a run that agrees may have a round with no row in the table.
- A node hears its own messages at once, and they're never lost.
- `--loss 100` is refused without a `--deadline`, since that run would never end.
- If the deadline comes first, the verdict is "Do not dose", even if some nodes have finished. A
  node that finishes on the deadline's own tick is in time.

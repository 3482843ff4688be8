# Notes

## Open questions about the spec
None.

## Rules that must always hold
While fewer than a third of the nodes are faulty:
1. An honest node's final value is within the range of the honest starting readings, whatever the
   liars send.
2. Any two honest nodes' final values are within the tolerance of each other.
3. Every honest node finishes once enough messages get through.
4. A repeated or stale message never counts as another voice.
5. A node never changes its final value once it has one.
6. The verdict is "Agreed", and the exit code 0, only once every honest node has finished.

In a log:

7. Nothing sent during one sample counts in another, whoever sent it and however late it arrives.
8. Each sample keeps every rule of a single run, with its own honest nodes and readings. The exit
   code is 0 only if every sample agreed.
9. `--drift` adds the `Check` lines, and changes nothing else.

With `--step`, rules 1 to 9 hold of the values that are shown, and:

10. A run without it answers as if there were no such option.
11. With the same seed, it changes no count of rounds, ticks or packets.
12. A final value that's already a multiple of the step stays as it is.
13. It never moves a final value by more than half a step or the tolerance, whichever is larger.
14. It never changes the `Check` lines.

With `:crash` nodes:

15. When a run or a sample agrees, every one of them has crashed, at an earlier tick.

## Other rules
- A sensor that has drifted, but follows the rules, is honest, and its reading widens the honest
  range. Mark it `stuck` to count it as faulty.
- A crashed node counts as faulty, and returns only at a new sample.
- A `:crash` node sends its first packets, and stops at a tick that the seed draws, from 1 to four
  times `--max-delay`. It stops sooner if an honest node gives its last round's estimate first. In a
  run that misses its deadline, it may still be up.
- A node knows which wire a packet came in on, and in which sample it was sent. A liar can forge
  neither.
- A reading has at most six decimal places, and is within a trillion of zero. One with more places
  is refused, and not rounded. A middle that falls between two millionths is rounded down.
- The tolerance has to be more than zero. A gap that equals it is within it.
- Nodes always trim as many values as could be faulty, even if none is. With three nodes or fewer,
  that's none, and so none may be faulty.
- The number of rounds is fixed before the start, and is at least one. Nodes don't stop early when
  they seem to agree, since a node can't tell that from a lie.
- A faulty node's reading may be outside the span.
- A node that has finished goes on answering its peers. The run ends when every honest one has.
- A node that lags can end a round on its peers' values, before it has ended the one before. So even
  a run that agrees may have a round with no row in the table.
- A node hears its own messages at once, and they're never lost.
- `--loss 100` is refused without a `--deadline`, since that run would never end.
- If the deadline comes first, the verdict is "Do not dose", even if some nodes have finished. A
  node that finishes on the deadline's own tick is in time.
- A log's first sample runs just as it would alone with that seed. Later ones carry on with the same
  random numbers, so their ticks and values may differ from a run of their own.
- A sample that isn't run leaves the network as it was, so the packets in flight are stale in the
  next one that takes any ticks. Those still in flight when the log ends aren't counted.
- A sample with both too many faulty nodes and too wide a span is reported as having too many.
- In a log, a cell with a fault but no reading, such as `:dead`, is refused. Only an empty cell is
  empty.
- A log is in UTF-8. Names that differ only in case are different, and labels may repeat. A line of
  only commas isn't blank. A control character in a name or a label is shown as U+FFFD.
- A first line with more than 100 names is refused for that, whatever is wrong with the names.
- A line is compared with the first as text, so `1.0` isn't the same as `1`. Spaces around a cell,
  and a byte-order mark at the start of either line, make no difference.
- A node with a reading, even `7:dead`, is off or not by that reading. One that's exactly `--drift`
  outside the agreed range isn't off.
- A spell's count, and its first and last labels, leave out samples that missed the deadline.
- With `--step`, a node takes the multiple that's nearest to its last round's value, of those within
  the honest readings. Of two equally near it takes the lower, below zero too.
- If those multiples are further apart than the tolerance, the nodes at one end come in by a step.
  It's the end that was rounded further outward, or the high one if they're level.
- A node that finished before a missed deadline shows the value that it would with no deadline,
  so that rule 5 holds. To find that, a copy of the run goes on to its end, unreported.
- The step may be more than the tolerance, and needn't divide it.

# Notes

## Open questions about the spec
None.

## Rules that must always hold
These hold while fewer than a third of the nodes are faulty, in a single run and in each sample of a
log, which has its own honest nodes and readings. A final value is the one that's shown, after any
rounding by `--step`.

1. An honest node's final value is within the range of the honest starting readings, whatever the
   liars send.
2. Any two honest nodes' final values are within the tolerance of each other.
3. Every honest node finishes once enough messages get through.
4. A repeated or stale message never counts as another voice, and nothing sent during one sample
   counts in another, whoever sent it and however late it arrives.
5. A node never changes its final value once it has one.
6. The verdict is "Agreed" only once every honest node has finished, and the exit code is 0 only if
   the run, or every sample of the log, agreed.
7. When the nodes agree, every `:crash` node has crashed, at an earlier tick.
8. `--step` never moves a value that's already a multiple of the step, and moves no other by more
   than half a step or the tolerance, whichever is larger.
9. With the same seed, `--step` changes no `Check` line, and no count of rounds, ticks or packets.
10. `--drift` adds the `Check` lines, and changes nothing else.

## Other rules
Readings:
- A reading has at most six decimal places, and is within a trillion of zero. One with more places
  is refused, and not rounded. A middle that falls between two millionths is rounded down.
- The tolerance has to be more than zero. A gap that equals it is within it.

Rounds:
- There's always at least one round. Nodes don't stop early when they seem to agree, since a node
  can't tell that from a lie.
- A node that lags can end a round on its peers' values, before it has ended the one before. So even
  a run that agrees may have a round with no row in the table.
- A node that has finished goes on answering its peers. The run ends when every honest one has.

Ticks and packets:
- A node hears its own messages at once, and they're never lost.
- `--loss 100` is refused without a `--deadline`, since that run would never end.
- A node that finishes on the deadline's own tick is in time.
- A `:crash` node sends its first packets, and stops at a tick that the seed draws, from 1 to four
  times `--max-delay`. It stops sooner if an honest node gives its last round's estimate first. In a
  run that misses its deadline, it may still be up.

Reading a log:
- A log is in UTF-8. Names that differ only in case are different, and labels may repeat. A line of
  only commas isn't blank. A control character in a name or a label is shown as U+FFFD.
- A cell with a fault but no reading, such as `:dead`, is refused. Only an empty cell is empty.
- A first line with more than 100 names is refused for that, whatever is wrong with the names.
- A line is compared with the first as text, so `1.0` isn't the same as `1`. Spaces around a cell,
  and a byte-order mark at the start of either line, make no difference.

Running a log:
- Samples after the first carry on with the same random numbers, so their ticks and values may
  differ from a run of their own.
- A sample that isn't run leaves the network as it was, so the packets in flight are stale in the
  next one that takes any ticks. Those still in flight when the log ends aren't counted.
- A sample with both too many faulty nodes and too wide a span is reported as having too many.

With `--drift`:
- A node with a reading, even `7:dead`, is off or not by that reading.

With `--step`:
- The step may be more than the tolerance, and needn't divide it.
- If the nodes' nearest multiples within the honest readings are further apart than the tolerance,
  the nodes at one end come in by a step. It's the end that was rounded further outward, or the high
  one if they're level.

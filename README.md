# dose

At a water treatment plant, several sensors measure the same water, and they have to settle on
nearly the same reading before chemicals are dosed. Some of them may have crashed, or be lying. This
program lets an engineer try that out. It simulates a node for each sensor, on a network that loses,
delays and repeats their messages, and reports either the value to dose by or "Do not dose".

A node is *honest* unless you give it a fault, and fewer than a third of the nodes may be faulty.
The *honest range* runs from the lowest honest starting reading to the highest. Every honest node
ends on a *final value* in that range, and within your *tolerance* of the others.

## Running it
`stet build` writes the program to tmp/main. Give it a tolerance, which is the only option that's
required, and one reading for each node. Here the fourth node is stuck on 14:

    $ tmp/main --tolerance 0.1 --span 2 --loss 60 --seed 86 6.2 6.4 7.8 14:stuck
    4 nodes, with 1 faulty. The rules bear up to 1, and run 5 rounds.

    round  lowest  highest  gap
    start  6.2     7.8      1.6
    1      7.1     7.8      0.7
    2      7.1     7.45     0.35
    3-5    7.1     7.1      0

    node  reading  final  status
    1     6.2      7.1    finished at tick 204
    2     6.4      7.1    finished at tick 220
    3     7.8      7.1    finished at tick 215
    4     14       -      faulty: stuck

    220 ticks, 439 packets: 260 lost, 21 repeated.
    Agreed on 7.1.

The nodes draw together in rounds, and the first table shows the honest nodes' values after each
round that all of them have ended. Time is counted in *ticks*, which are the steps of the simulated
clock. A packet takes at least one tick to arrive. The last line is the verdict, with the *agreed
range*, from the lowest honest final value to the highest. Here that's a single value.

The program exits with 0 if the honest nodes agreed, and with 1 if the deadline came first. It exits
with 2 if it refuses the command line, as it does if a third or more of the nodes are faulty, or if
the honest readings differ by more than `--span`.

To make a node faulty, add one of these to its reading:

| After a reading | The node |
|-|-|
| `:dead` | never says anything |
| `:crash` | follows the rules, and then stops for good, before the run agrees |
| `:stuck` | gives that reading as its value in every round |
| `:two-faced` | tells nodes 1, 3, 5 and so on the lowest possible value, and the rest the highest |
| `:parrot` | says that reading on every topic, repeats itself, and replays it in old rounds |
| `:babble` | adds random messages, some about rounds and nodes that don't exist |

| Option | Meaning | Default |
|-|-|-|
| `-t`, `--tolerance` | how far apart the honest nodes may end | |
| `--step` | end on whole multiples of this, where that's safe | no rounding |
| `--span` | the most that honest readings can differ by, such as 14 for pH, which saves rounds | any gap |
| `--loss` | the percentage of packets that are lost | 20 |
| `--repeat` | the percentage of the rest that arrive twice | 10 |
| `--max-delay` | the most ticks that a packet takes, up to 1,000 | 5 |
| `--seed` | the same seed gives the same run | 1 |
| `--deadline` | give up after this many ticks | never |
| `--log` | a log of samples to run in place of the readings, or `-` for standard input | |
| `--drift` | with a log, how far out a reading may be before its sensor is off | no checks |

## Warnings and limits
**Unmarked sensors stay honest, however many are wrong.** A sensor that has drifted widens the
honest range, until you mark it with a fault such as `:stuck`. So `0 0 7.2 7.2` can agree on 3.6,
unless a `--span` below 7.2 refuses it.

**Fewer than four nodes can't outvote a bad reading.** None of them may be faulty, so they trim
nothing, and `7 7 900` agrees on 453.5, unless a `--span` refuses it.

**There may be at most 100 nodes.** More are refused at once, in a single run or a log, with exit
code 2. Every node checks every peer with every other, so the cost grows steeply. On the default
network, 31 nodes take about half a second, and 100 take about half a minute and 1.5 GB. Long delays
cost more. With `--max-delay 1000`, 100 nodes need 7 GB or more, and 31 nodes at `--loss 99` take
two minutes.

## Ending on a value that the pump can take
A dosing pump is set in steps. With `--step`, in a single run or a log, each honest node takes the
multiple of the step that's nearest to the value it would have ended on, or the lower of two equally
near. With a step of 0.1, 7.25 becomes 7.2, and -7.25 becomes -7.3. The `final` column and the
verdict show the rounded values, and the rest of the report is the same as without it.

The honest range and the tolerance come first. Where the nearest multiple would break either, a node
takes the one on its other side. But no value moves by more than half a step or the tolerance,
whichever is larger. If any would, or the honest range holds no multiple, no node of that run or
sample is rounded. **It still says "Agreed" and counts for exit code 0, though the pump may not take
the value.** These are the values that are agreed with `-t 0.1 --loss 0 --max-delay 1`:

| Readings | Step | Without it | With it | Why |
|-|-|-|-|-|
| `7.2 7.22 7.23 7.24` | 0.1 | 7.225 | 7.2 | it's the nearest |
| `7.21 7.22 7.23 7.3` | 0.1 | 7.225 | 7.3 | 7.2 is below every honest reading |
| `7.21 7.22 7.23 7.24` | 0.1 | 7.225 | 7.225 | 7.2 is below them all, and 7.3 above |
| `7.01 7.01 7.01 9` | 0.5 | 7.01 | 7.01 | 7 is below them all, and 7.5 is too far |

**A real node couldn't tell whether a multiple is safe.** The simulator chooses, knowing who's
honest and where they all end. If only some nodes have finished by the deadline, it runs a copy on
to the end to find that out, so they show the values that they would with no deadline. That takes as
long as a run with no deadline, and up to twice the memory.

## Running a log of samples
A *sample* is one reading from each sensor, and a log has a line for each sample. It's
comma-separated, without quoting. Its first line has a title and the nodes' names. Each later line
has a label and the nodes' readings, with any faults, which last for that sample alone. An empty
reading is a dead node. Blank lines and spaces around cells are ignored. Give `--log` the name of a
file, or `-` to read standard input:

    $ tmp/main -t 0.1 --span 14 --drift 0.5 --log - <<END
    time,A,B,C,D
    08:00,7.1,7.2,7.3,9
    08:05,7.1,,7.3,9:stuck
    08:10,7.1,7.2,7.3,
    08:15,7.1,7.2,7.3,90
    08:20,7.2,7.3,7.4,12
    END
    4 nodes. The rules bear up to 1, and run 8 rounds.

    sample  faulty  ticks  stale  verdict
    08:00   0       111    0      Agreed on 7.25.
    08:05   2       0      0      Too many faulty nodes. Do not dose.
    08:10   1       302    1      Agreed on 7.2.
    08:15   0       0      0      Readings wider than the span. Do not dose.
    08:20   0       100    2      Agreed on 7.35.

    Check D: off from 08:00 to 08:20, 5 samples.
    Agreed on 3 of 5 samples.

The samples run in order over one network, and the first runs just as it would alone. The nodes
start afresh for each, and deadlines and crashes count from its start. Packets in flight stay in
flight. Each copy that arrives during a later sample is counted there as *stale*, and dropped. A
sample with a third or more faulty, or with honest readings wider than the span, isn't run, and the
log goes on. Each sample costs about what a single run does: a day's 1,440 samples from four nodes,
with the options above, take a quarter of a second.

The program exits with 0 if every sample agreed, and otherwise with 1. A bad log is refused whole,
with 2, and its first bad line is named. A first line is bad if its names are all valid readings,
with or without faults, and any has a decimal point. So is a later line whose cells, label included,
are all the same as the first line's. **Some damage can't be seen:** a first sample of whole numbers
can pass for the names, and a last cell that's cut short is read as it stands.

### Finding the sensors to inspect
With `--drift`, a node is *off* in a sample if its cell is empty, or if its reading is more than
that amount outside the agreed range, before any rounding by `--step`. A sample that isn't run has
no agreed range, so it uses the middle one of its readings, or the range between the middle two.
Faulty readings count toward the middle, and empty cells don't.

A *spell* is three or more samples in a row in which a node is off, and each spell gets a `Check`
line. A sample that misses the deadline is passed over: it doesn't start, lengthen or end a spell.

## The rules that a node follows
With n nodes, f is the most that are fewer than a third, and a quorum is n - f. In each round:

1. **Cross-check.** A node tells everyone its value, and they echo and vouch for what they heard. A
   liar can't get two different values confirmed (src/cross_check.stet).
2. **Trim.** Once it has confirmed a quorum of values, it drops the f lowest and the f highest, and
   announces the middle of the rest as its estimate.
3. **Move.** It goes on confirming and trimming until a quorum of estimates lie in its trimmed
   range, and then moves to the middle of that range (src/round.stet).

Each round at least halves the gap between honest nodes, so they stop after enough rounds to halve
the span down to the tolerance (src/plan.stet). Messages are sent again until they're acknowledged
(src/link.stet). src/node.stet puts the rounds together, src/station.stet joins a node to its links,
and src/simulation.stet runs them all on one sample. src/verdict.stet reads off the result, with any
rounding by src/step.stet, and src/log_run.stet does all that for each sample in a log.

## What's proved
These hold for 1 to 100 nodes, with fewer than a third faulty, whatever the faulty ones say, and
however messages are lost, reordered or repeated. A simulated liar chooses only its messages: it
can't forge a packet's sender, sample or numbering. `stet prove` checks the claims, and the longer
arguments are in src/proofs/. Each promise holds in a single run and in each sample of a log, with
or without `--step`, unless it says otherwise.

**The value to dose by** (src/cluster.stet, src/verdict.stet, src/log_run.stet)
- The honest nodes' final values, and so the agreed range, lie within the honest range, and within
  the tolerance of each other. That covers the nodes that finished before a missed deadline.
- The agreed range runs from the lowest honest final value to the highest.
- Without `--step`, a node never changes its final value.

**Rounding to a step** (src/step.stet, src/cluster.stet, src/verdict.stet)
- Neither end of the agreed range moves by more than half a step or the tolerance, whichever is
  larger. In a single run, nor does any node's final value. One that's already a multiple stays as
  it is, and so do all of them if there's no step.
- In a single run that agrees, every honest node ends on a multiple if there's any way to do that
  within the limits above. Otherwise no value is rounded. None moves by as much as a step.
- In such a run, every honest node takes its nearest multiple, or the lower of two, unless that
  would take one outside the honest range, or part two by more than the tolerance.

**Whose voice counts** (src/node.stet, src/simulation.stet)
- A message counts only as its sender's voice, in its own round and on its own topic. A repeat, or a
  second message on that topic, changes nothing.
- Nobody poses as an honest node: what's delivered in its name, it really said.
- Nothing sent during one sample counts in another, even if a liar sent it. A stale packet changes
  nothing but the count of stale packets.

**Finishing** (src/link.stet, src/station.stet, src/cluster.stet, src/simulation.stet)
- A link hands over what was queued at its other end, once and in order, with no gaps. A message is
  kept for resending until it really has been handed over.
- A link that has a message waiting sends the oldest one within a fixed number of ticks. Given a
  packet, a link hands over all its new messages, and acknowledges them at its next tick.
- All that an honest node says is queued for every peer, and a node hears all that its links hand
  over from honest peers.
- Once all that the honest nodes have said has reached every honest node, they have all finished. So
  none is unfinished unless a link between two of them has a message to resend.
- A run ends with an honest node unfinished only on the deadline's tick, and never goes past that.
- When the nodes agree, every `:crash` node has crashed, at an earlier tick.

**The command** (src/main.stet, src/admission.stet, src/report.stet, src/drift.stet)
- What's reported was run with the tolerance, span, loss, repeats, delay and deadline that were read
  from the command line. A single run also has the readings, faults and step that were read.
- No cluster has more than 100 nodes. One within that limit is refused just when a third or more of
  its nodes are faulty, or its honest readings differ by more than the span. In a log, such a sample
  takes no ticks.
- A single run's verdict is "Agreed", and its exit code 0, just when every honest node has finished.
  Otherwise they're "Do not dose" and 1. A log's exit code is 0 if every sample agreed, and
  otherwise 1.
- A round's range, for a single run's first table, runs from the lowest honest value to the highest,
  and leaves out no honest node.
- Each spell that `--drift` finds has three or more samples, counts them rightly, and has its node
  off in every one. That leaves out any that missed the deadline.
- The program's own code never indexes out of range, overflows a reading or breaks a precondition.
  That leaves out its libraries, running out of memory, and a count of ticks, packets, messages,
  rounds or samples that passes 2^53.

## What's only tested
`stet test --scripts` runs the tests. Each module's are beside it, the whole command's are in
src/main.tests and src/end_to_end/, and the scripts in test/ run the built program on large inputs.

**It isn't proved that a run ends.** The proofs under "Finishing" need the simulation to tick every
link, and to give enough of its packets to the other end. That's tested with up to 100 nodes, and in
a small cluster with up to 99 packets in 100 lost.

**Less is proved of a log's rows than of its samples.** A row's agreed range is proved to keep the
limits above on where it lies, how wide it is and how far a step moves its ends. It's only tested
that the row has the very verdict, agreed range, ticks and stale packets of its sample's run, and so
that it's rounded as a single run is.

The tests alone also cover these:
- **Input.** The options, their defaults, the readings and the log are read rightly from text. A
  valid command is accepted, and a damaged log is refused.
- **The network.** It loses, repeats and delays packets as much as it's set to, and the seed decides
  the run.
- **Faults.** Each liar follows its tactics, and its lies reach the honest nodes. A `:crash` node
  gets to speak first, and then falls silent.
- **Logs.** The first sample runs as it would alone, and packets stay in flight from one sample to
  the next. A late sample costs no more than an early one, in logs of up to 300,000.
- **Drift.** Every spell is found, whole and in order, by the `--drift` that was given, and
  `--drift` changes nothing else.
- **The step.** It changes no `Check` line, and no count of rounds, ticks or packets. If the nearest
  multiples are too far apart, the end that NOTES.md names gives way. A node that finished before a
  missed deadline shows the value that it would with no deadline, and the copy of the run that finds
  that value ends.
- **The report.** The verdict's line gives the agreed range, and the tables, the finishing and crash
  times, the `Check` lines and the numbers are written and printed rightly.

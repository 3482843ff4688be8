# dose

A simulated cluster of water sensors that settles on nearly the same reading, within the range of
the honest ones, though just under a third of the nodes crash or lie, and the network loses, delays
and repeats their messages.

## Running it
`stet build` writes the program to tmp/main. Give it a tolerance, and one reading for each node:

    $ tmp/main --tolerance 0.1 --span 2 --loss 60 --seed 86 6.2 6.4 7.8 14:stuck
    4 nodes, with 1 faulty. The rules bear up to 1, and run 5 rounds.

    round  lowest  highest  gap
    start  6.2     7.8      1.6
    1      7.1     7.8      0.7
    2      7.1     7.45     0.35
    3-5    7.1     7.1      0

    node  reading  final  status
    1     6.2      7.1    finished at tick 204
    2     6.4      7.1    finished at tick 220
    3     7.8      7.1    finished at tick 215
    4     14       -      faulty: stuck

    220 ticks, 439 packets: 260 lost, 21 repeated.
    Agreed on 7.1.

The first table shows the honest nodes' values after each round that all of them have ended. Only
`--tolerance` is required:

    $ tmp/main -t 0.01 7.1 7.4 6.9 7.25 7 12:crash 7:two-faced

| After a reading | The node |
|-|-|
| `:dead` | never says anything |
| `:crash` | follows the rules, and then stops for good, early in the run |
| `:stuck` | gives that reading as its value in every round |
| `:two-faced` | tells nodes 1, 3, 5 and so on the lowest possible value, and the rest the highest |
| `:parrot` | says that reading on every topic, repeats itself, and replays it in old rounds |
| `:babble` | adds random messages, some about rounds and nodes that don't exist |

| Option | Meaning | Default |
|-|-|-|
| `-t`, `--tolerance` | how far apart the honest nodes may end | |
| `--span` | the most that honest readings can differ by, such as 14 for pH, which saves rounds | any gap |
| `--loss` | the percentage of packets that are lost | 20 |
| `--repeat` | the percentage of the rest that arrive twice | 10 |
| `--max-delay` | the most ticks that a packet takes, up to 1,000 | 5 |
| `--seed` | the same seed gives the same run | 1 |
| `--deadline` | give up after this many ticks | never |

It exits with 0 if the honest nodes agreed, with 1 if the deadline came first, and with 2 if the
command line is refused.

**Fewer than four nodes trim nothing.** A cluster may be of any size, but a sensor that has drifted
still counts as honest. So `7 7 900` agrees on 453.5, unless a `--span` refuses it.

Every node checks every peer with every other, so the cost grows steeply. On the default network, 31
nodes take about half a second, and 100 take about half a minute and 1.5 GB. Long delays cost more.
With `--max-delay 1000`, 100 nodes need 7 GB or more, and 31 nodes at `--loss 99` take two minutes.

## The rules that a node follows
With n nodes, f is the most that are fewer than a third, and a quorum is n - f. In each round:

1. **Cross-check.** A node tells everyone its value, and they echo and vouch for what they heard. A
   liar can't get two different values confirmed (src/cross_check.stet).
2. **Trim.** Once it has confirmed a quorum of values, it drops the f lowest and the f highest, and
   announces the middle of the rest as its estimate.
3. **Move.** It goes on confirming and trimming until a quorum of estimates lie in its trimmed
   range, and then moves to the middle of that range (src/round.stet).

Each round at least halves the gap between honest nodes, so they stop after enough rounds to halve
the span down to the tolerance (src/plan.stet). Messages are sent again until they're acknowledged
(src/link.stet). src/node.stet puts the rounds together, src/station.stet joins a node to its links,
and src/simulation.stet runs them all.

## What's proved
These hold for any number of nodes with fewer than a third faulty, for anything that the faulty ones
send, and however messages are lost, reordered or repeated. The longer arguments are in src/proofs/.

**The nodes** (src/cluster.stet, src/node.stet)
- An honest node's final value is within the range of the honest starting readings.
- Any two honest nodes' final values are within the tolerance of each other.
- Once all that the honest nodes have said has reached every honest node, they have all finished.
- A message counts only as its sender's voice, in its own round and on its own topic. A repeat, or a
  second message on that topic, changes nothing.
- A node never changes its final value.
- A cluster is refused just when a third or more of its nodes are faulty, or its honest readings
  differ by more than the span.

**Retransmission** (src/link.stet, src/station.stet, src/simulation.stet)
- A link hands over what was queued at its other end, once and in order, with no gaps. A message is
  kept for resending until it really has been handed over.
- A link that has a message waiting sends the oldest one within a fixed number of ticks. Given a
  packet, a link hands over all its new messages, and acknowledges them at its next tick.
- All that an honest node says is queued for every peer, and a node hears all that its links hand
  over from honest peers.
- So the honest nodes have all finished, unless a link between two of them has a message to resend.
- Nobody poses as an honest node: what's delivered in its name, it really said.

**The command** (src/main.stet, src/simulation.stet, src/report.stet)
- The run that's reported has the readings, faults, tolerance and span that were read from the
  command line, and its network is set to the loss, repeats and delay that were.
- A run ends with an honest node unfinished only at the deadline, and never goes past that.
- A run's verdict is "Agreed", and its exit code 0, just when every honest node has finished.
  Otherwise they're "Do not dose" and 1.
- The agreed range runs from the lowest honest final value to the highest. It lies within the honest
  readings, and is no wider than the tolerance.
- A round's range, for the first table, runs from the lowest honest value to the highest, and leaves
  out no honest node.
- The program's own code never indexes out of range, overflows a reading or breaks a precondition.
  That leaves out its libraries, running out of memory, and a count of ticks, packets, messages,
  rounds or nodes that passes 2^53.

## Where the proofs stop
It isn't proved that a run ends. The proofs show that a link wastes no packet that it's given, and
that the nodes have finished once there's nothing left to resend. That the simulation ticks every
link, and gives enough of its packets to the other end, is only tested, with up to 100 nodes, and in
a small cluster with up to 99 packets in 100 lost.

These are only tested too:
- that the network loses, repeats and delays packets as much as it's set to, and that the seed
  decides the run
- the liars' tactics, that their lies reach the honest nodes, and that a crashed node falls silent
- reading the options and the readings from text, the defaults, and that a valid command is accepted
- the report's text: that the verdict's line gives the agreed range, the tables, the finishing
  times, how numbers are written, and printing it

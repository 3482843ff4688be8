# dose

A simulated cluster of water sensors that settles on nearly the same reading, within the range of
the honest ones, though just under a third of the nodes crash or lie, and the network loses, delays
and repeats their messages.

## Running it
`stet build` writes the program to tmp/main. Give it a tolerance, and one reading for each node:

    $ tmp/main --tolerance 0.1 --span 2 --loss 60 --seed 86 6.2 6.4 7.8 14:stuck
    4 nodes, with 1 faulty. The rules bear up to 1, and run 5 rounds.

    round  lowest  highest  gap
    start  6.2     7.8      1.6
    1      7.1     7.8      0.7
    2      7.1     7.45     0.35
    3-5    7.1     7.1      0

    node  reading  final  status
    1     6.2      7.1    finished at tick 204
    2     6.4      7.1    finished at tick 220
    3     7.8      7.1    finished at tick 215
    4     14       -      faulty: stuck

    220 ticks, 439 packets: 260 lost, 21 repeated.
    Agreed on 7.1.

The first table shows the honest nodes' values after each round. Only `--tolerance` is required:

    $ tmp/main -t 0.01 7.1 7.4 6.9 7.25 7 12:crash 7:two-faced

| After a reading | The node |
|-|-|
| `:dead` | never says anything |
| `:crash` | follows the rules, and then stops for good, early in the run |
| `:stuck` | gives that reading as its value in every round |
| `:two-faced` | tells half its peers the lowest possible value, and half the highest |
| `:parrot` | says that reading on every topic, repeats itself, and replays it in old rounds |
| `:babble` | adds random messages, some about rounds and nodes that don't exist |

| Option | Meaning | Default |
|-|-|-|
| `-t`, `--tolerance` | how far apart the honest nodes may end | |
| `--span` | the most that honest readings can differ by, such as 14 for pH, which saves rounds | any gap |
| `--loss` | the percentage of packets that are lost | 20 |
| `--repeat` | the percentage of the rest that arrive twice | 10 |
| `--max-delay` | the most ticks that a packet takes, up to 1,000 | 5 |
| `--seed` | the same seed gives the same run | 1 |
| `--deadline` | give up after this many ticks | never |

It exits with 0 if the honest nodes agreed, with 1 if the deadline came first, and with 2 if the
command line is refused. Every node checks every peer with every other, so the cost grows steeply:
31 nodes take about half a second, and 100 take about half a minute and 1.5 GB.

## The rules that a node follows
With n nodes, f is the most that are fewer than a third, and a quorum is n - f. In each round:

1. **Cross-check.** A node tells everyone its value, and they echo and vouch for what they heard. A
   liar can't get two different values confirmed (src/cross_check.stet).
2. **Trim.** Once it has confirmed a quorum of values, it drops the f lowest and the f highest, and
   announces the middle of the rest as its estimate.
3. **Move.** It goes on confirming and trimming until a quorum of estimates lie in its trimmed
   range, and then moves to the middle of that range (src/round.stet).

Each round at least halves the gap between honest nodes, so they stop after enough rounds to halve
the span down to the tolerance (src/plan.stet). Messages are sent again until they're acknowledged
(src/link.stet). src/node.stet puts the rounds together, and src/simulation.stet runs the nodes.

## What's proved
These hold for any number of nodes with fewer than a third faulty, for anything that the faulty ones
send, and however messages are lost, reordered or repeated. They're stated in src/cluster.stet and
src/node.stet, and argued in src/proofs/.

- An honest node's final value is within the range of the honest starting readings.
- Any two honest nodes' final values are within the tolerance of each other.
- Once all that the honest nodes have said has reached every honest node, they have all finished.
- A message counts only as its sender's voice, in its own round and on its own topic. A repeat, or a
  second message on that topic, changes nothing.
- A node never changes its final value.
- A cluster is refused just when a third or more of its nodes are faulty, or its honest readings
  differ by more than the span.

The proofs take it that nobody can pose as an honest node. The simulation checks that on every
delivery, as it runs.

These are only tested: that retransmission does get the messages through, the simulated network and
the liars' tactics, reading the command line, printing the report, and that nothing panics.

# Notes

## Open questions about the spec
- **Is a sensor that has drifted, but follows the rules, honest?** It's taken to be. Its reading
  then widens the honest range. Mark it `stuck` to count it as faulty.
- **May a crashed node come back?** Here it never does, and it counts as one of the faulty nodes. A
  node that came back with its memory would be the same as one whose messages were lost for a while.
- **Can a liar pose as another node?** It's taken that it can't: a node knows which wire a message
  came in on. Without that, one liar could be every voice, and no rules could help.

## Rules that must always hold
While fewer than a third of the nodes are faulty:
1. An honest node's final value is within the range of the honest starting readings, whatever the
   liars send.
2. Any two honest nodes' final values are within the tolerance of each other.
3. Every honest node finishes once enough messages get through.
4. A repeated or stale message never counts as another voice.
5. A node never changes its final value once it has one.

# Reviews

## 2027-01-06, of cb6e630
**No bug found.** All of this was tried on the built program:
- About 42,000 random single runs and 10,000 logs of 40 samples, with 1 to 10 nodes, every fault, up
  to 95% loss, and readings out to the limits. They were checked for the honest range and the
  tolerance, and against separate models of `--step` and `--drift`. The step changed no count, and a
  deadline on or just before a node's finishing tick changed no value that was shown.
- The 16 given cases, odd numbers, and the edges of the options.
- Logs with a byte-order mark, CR or CR LF, control characters, quotes and wide text. Logs cut
  short, joined together, read through a link or a slow pipe, and the program's output as a log.
- 100 nodes, all honest or with 33 dead, two-faced, parrots or babblers (22 to 82 s, up to 1.6 GB),
  a log of 300,000 samples (67 s, 150 MB), and `--loss 99 --max-delay 1000`.
- The copy that `--step` runs past a deadline. It always ended. With 31 nodes on that worst network,
  and one round, it made a run of 2.1 s take 2.9 s.

### For the owner to decide
Each of these follows README.md or NOTES.md, but could hurt a user. The worst is first, and all were
run with `-t 0.1`.

1. **With `--step`, one drifted sensor can set the dose, and the good ones get the blame.** When the
   nearest multiple is outside the honest readings, nodes take the one on the other side, even if
   only a reading that they trimmed puts it in range. `7.01 7.01 7.01 9` agrees on 7.01, but on 7.5
   with `--step 0.5`. A log of three samples of `7.21,7.21,7.21,7.3`, with `--drift 0.06`, agrees on
   7.21 and says to check D. With `--step 0.1` too, it agrees on 7.3, and says to check A, B and C,
   and not D. Should a node ever move by more than half a step?
2. **"Agreed", with exit code 0, on a value that the pump can't take.** This is NOTES.md's first
   question. `--step 0.05 7.22 7.22 7.22 7.22` gives `Agreed on 7.22.` with no warning. It's common
   when the sensors are good: 329 of 1,440 samples, in a made-up day with four sensors within 0.02
   of the truth.
3. **Only the simulator can choose a safe multiple.** This is NOTES.md's second question. Real nodes
   that took the nearest would dose 7.2 on `7.21 7.22 7.23 7.3`, which is below every reading.
4. **A sensor that drifts beyond the span is never named.** Three samples of `7,7,7,90`, with
   `--span 14 --drift 0.5`, each say "Do not dose", and there's no `Check` line.
5. **Some damaged logs pass without a warning, and exit with 0.** With `--span 14`:
   - One with no line of names loses its first sample, if that one's readings all differ.
     `08:00,7.1,7.2,7.3,90` is taken for the names, so its "Do not dose" never shows.
   - Two joined together, whose nodes are named by numbers, run the second `time,1,2,3,4` as a
     sample: `Agreed on 2.5.`
   - One cut off inside its last cell is read as it stands. With three nodes, which trim nothing,
     the readings `12.1,12.2,1` give `Agreed on 6.6.`

## 2027-01-06, of 1597d20 (a second review)
**One small bug found,** and no unsafe value. This looked where the review above didn't:
- 3,000 random runs, each with a log, against builds from before `--step` (bcfeec9) and, for single
  runs, before `--log` (7c47ace). Output, errors and exit codes were the same.
- In those runs, the table of rounds narrows by half and ends on the final values. A log's first row
  is its single run. Cutting a log short, padding it with spaces, adding samples that aren't run, or
  giving `--step 0.000001` changes no other row.
- The counts of lost, repeated and stale packets, against what the settings should give.
- README.md's two printed runs, repeated and reordered options, full or closed streams, and logs
  with semicolons, NULs, line separators or text that looks like a verdict.
- A day's log with 4, 7 and 13 nodes (0.4 to 8 s), and on a slow or very lossy network.

### Bugs
1. **In a short run, a `:crash` node often never crashes.**
   - Input: `-t 1 --span 2 --seed 10 7.1 7.2 7.3 7.4:crash`.
   - Right answer: node 4 stops during the run, and shows `faulty: crashed at tick N`. README.md
     says that it "stops for good, early in the run".
   - What it did: node 4 was still up when the run ended, at tick 13, with `faulty: crash` and
     `Agreed on 7.25.` The value is safe, but an engineer who is trying a crash gets a run without
     one, and a log's row doesn't show the difference.
   - That happens with 107 of seeds 1 to 300, where the run has one round. It's rarer with more: 6
     of 300 with `-t 0.1 --span 2 --loss 0 --max-delay 1000`, which has five (try `--seed 24`), and
     none with `-t 0.1 --span 14`.

### For the owner to decide
These follow README.md or NOTES.md too, and add to the five above.

6. **Two bad sensors of four give "Agreed" on a value that no sensor read.** Unless they're marked
   as faulty, they count as honest, and a plant's own log has no marks. With `-t 0.1 --span 14`, the
   sample `0,0,7.2,7.2` gives `Agreed on 3.6.` and exit code 0. Three of those, with `--drift 0.5`,
   say to check all four nodes. README.md only warns of this for fewer than four nodes. Should it
   say "Do not dose" when a third or more of the readings are off?
7. **An outage names no sensor.** Four samples of `7.1,7.2,,`, with `--drift 0.5`, each say "Too
   many faulty nodes", and there's no `Check` line for the two that are empty. With three nodes, one
   dead sensor is enough for that. It's the same gap as 4, with another cause.
8. **Nothing limits the number of nodes, so a log that's laid out sideways fills memory.** With
   `-t 0.1 --span 14`, four rows of 1,440 readings took 9 GB in 3 s, even with `--deadline 1`. Four
   rows of 288 took 7 GB, and had printed nothing after two minutes. Both were stopped by hand.
   Should a cluster that large be refused?

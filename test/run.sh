#!/bin/sh
# Runs the built program, $PROGRAM, and checks what it prints without relying on its own verdict.
set -eu

# Checks that the file out has $1 final values, from $2 to $3, and no more than $4 apart.
expect_agreement() {
  awk -v count="$1" -v low="$2" -v high="$3" -v tolerance="$4" '
    /finished at tick/ {
      if (seen == 0 || $3 < least) least = $3
      if (seen == 0 || $3 > most) most = $3
      seen++
    }
    END { exit !(seen == count && least >= low && most <= high && most - least <= tolerance) }
  ' out || { echo "expected $1 values from $2 to $3, within $4, but got:"; cat out; exit 1; }
}

for fault in dead crash stuck two-faced parrot babble; do
  for seed in 1 2 3; do
    "$PROGRAM" -t 0.01 --seed "$seed" --loss 50 6.9 "90:$fault" 7.4 7.1 "90:$fault" 7.3 7 > out
    expect_agreement 5 6.9 7.4 0.01
  done
done

# A large cluster, with the widest readings and the finest tolerance, takes the most rounds.
liars="1:crash 1:dead 9:stuck 9:stuck 9:two-faced 9:two-faced 9:parrot 9:parrot 9:babble 9:babble"
"$PROGRAM" -t 0.000001 -1000000000000 1000000000000 $(seq 19) $liars > out
grep -q 'run 61 rounds' out
expect_agreement 21 -1000000000000 1000000000000 0.000001

# The largest step has only one multiple among those readings.
"$PROGRAM" -t 0.000001 --step 9223372036854.775807 -1000000000000 1000000000000 $(seq 19) $liars > out
expect_agreement 21 0 0 0

# With as many dead nodes as the rules bear, a quorum needs all the rest, so the run only ends if
# every link between them works. The dead take three places, so that any two nodes are both alive in
# one of these runs.
for first_dead in 1 34 67; do
  sensors=$(seq 100 | sed "$first_dead,$((first_dead + 32))s/$/:dead/")
  "$PROGRAM" -t 50 --span 100 --deadline 5000 $sensors > out || { cat out; exit 1; }
  expect_agreement 67 1 100 50
done

code=0
"$PROGRAM" -t 0.01 --loss 100 --deadline 1000 7 7 7 7 > out || code=$?
[ "$code" = 1 ]
grep -q 'Do not dose' out

#!/bin/sh
# Runs long logs through the built program, $PROGRAM, and checks each row against its own sample.
set -eu

# Ten days of samples. Each is 100 above the last, so a stale value would show. A, B and C are
# honest, and D is far off, with each fault by turns.
awk 'BEGIN {
  split("dead crash stuck two-faced parrot babble", faults)
  print "time,A,B,C,D"
  for (i = 1; i <= 14400; i++) {
    print i "," 100 * i "," 100 * i + 1 "," 100 * i + 4 ",-5:" faults[i % 6 + 1]
  }
}' > days.csv
"$PROGRAM" -t 0.5 --span 4 --repeat 50 --max-delay 12 --drift 4 --log days.csv > out
awk '
  $5 == "Agreed" {
    low = $7 + 0
    high = $8 == "to" ? $9 + 0 : low
    if ($1 != ++seen || $2 != 1 || low < 100 * $1 || high > 100 * $1 + 4 || high - low > 0.5) {
      print "wrong: " $0
      wrong++
    }
    stale += $4
  }
  END { exit !(seen == 14400 && wrong == 0 && stale > 14400) }
' out
[ "$(grep Check out)" = "Check D: off from 1 to 14400, 14,400 samples." ]
[ "$(tail -n 1 out)" = "Agreed on 14,400 of 14,400 samples." ]

# Each sample's honest readings hold a multiple of 3, but it's only taken if it's within half a step
# of every node. The step changes nothing in a row but its verdict.
"$PROGRAM" -t 0.5 --step 3 --span 4 --repeat 50 --max-delay 12 --log days.csv > stepped
awk '
  $5 != "Agreed" { next }
  {
    low = $7 + 0
    high = $8 == "to" ? $9 + 0 : low
  }
  NR == FNR {
    counts[$1] = $2 " " $3 " " $4
    lows[$1] = low
    highs[$1] = high
    for (value = 100 * $1; value <= 100 * $1 + 4; value++) {
      if (value % 3 == 0 && value - low <= 1.5 && high - value <= 1.5) {
        lows[$1] = highs[$1] = value
        rounded++
        break
      }
    }
    next
  }
  {
    if (low != lows[$1] || high != highs[$1] || counts[$1] != $2 " " $3 " " $4) {
      print "wrong: " $0
      wrong++
    }
    seen++
  }
  END { exit !(seen == 14400 && wrong == 0 && 0 < rounded && rounded < seen) }
' out stepped

# These each take a few seconds. If a sample cost more for each one before it, they'd time out.
awk 'BEGIN {
  print "time,A,B,C,D"
  for (i = 1; i <= 300000; i++) print i ",7,7,7," (i % 4 ? 9 : 7)
}' > year.csv
timeout 120 "$PROGRAM" -t 1 --span 2 --drift 1 --log - < year.csv > out
[ "$(grep -c '^Check D: .*, 3 samples\.$' out)" = 75000 ]

# Here each sample is cut short, with its packets in flight for up to a thousand more.
code=0
timeout 120 "$PROGRAM" -t 1 --span 2 --max-delay 1000 --deadline 1 --log year.csv > out || code=$?
[ "$code" = 1 ]
[ "$(tail -n 1 out)" = "Agreed on 0 of 300,000 samples." ]

# A log that's laid out sideways is refused at once, for its size, however long its rows are.
for readings in 288 1000000; do
  for node in A B C D; do echo "$node,$(seq -s, -f '%.0f.5' "$readings")"; done > sideways.csv
  code=0
  timeout 20 "$PROGRAM" -t 0.1 --span 14 --log sideways.csv > out 2> err || code=$?
  [ "$code" = 2 ]
  [ ! -s out ]
  grep -q 'line 1: there may be at most 100 nodes' err
done

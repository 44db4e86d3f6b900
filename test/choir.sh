#!/bin/sh
# Runs the built program on a choir of 500 under the longest bar, where only positions are short.
set -eu

awk 'BEGIN {
  print "units: feet\nstage: width 600, depth 24"
  print "bar Front: from -263 -10, to 263 -10, height 12, positions 1000"
  print "lamp LED: beam 36, watts 150, count 1000\ncircuit A: watts 150000"
  for (y = 2; y <= 6; y += 4)
    for (x = -249; x <= 249; x += 2) print "spot Singer " x "/" y ": at " x " " y
}' > venue.txt

"$PROGRAM" venue.txt plot > out
head -n 1 out

# No plot lights more, since a separate matching of sides to positions stops at 492 too.
test "$(awk 'NR == 1 { print $1 }' out)" -eq 492

"$PROGRAM" venue.txt again --from plot/rig.txt > out
test "$(tail -n 1 out)" = 'Work: 0 to take down, 0 to hang, 0 to re-aim, 0 to replug, 984 to leave.'

#!/bin/sh
# Runs the built program on a venue that's far larger than a church's, and short of lamps and power.
set -eu

spots=${SPOTS:-150}
awk -v spots="$spots" 'BEGIN {
  print "units: feet\nstage: width 120, depth 60"
  for (i = 0; i < 12; i++)
    print "bar Bar " i ": from -70 " 7 * i - 30 ", to 70 " 7 * i - 30 ", height 30, positions 50"
  for (i = 0; i < 10; i++)
    print "lamp Lamp " i ": beam " 8 + 4 * i ", watts " 150 + 100 * i ", count 28"
  for (i = 0; i < 48; i++)
    print "circuit Circuit " i ": watts 2400, bar Bar " i % 12 ", bar Bar " (i + 1) % 12
  for (i = 0; i < 4; i++)
    print "screen Screen " i ": from " 30 * i - 55 " 58, to " 30 * i - 35 " 58, bottom 8, top 20"
  for (i = 0; i < spots; i++)
    print "spot Spot " i ": at " i * 37 % 110 - 55 " " i * 11 % 54
}' > venue.txt

"$PROGRAM" venue.txt plot > out
head -n 1 out
test "$(ls plot | wc -l)" -eq 15

# The circuits can feed at most 227 of these lamps, so 113 spots is the ceiling.
lit=$(awk 'NR == 1 { print $1 }' out)
test "$lit" -eq 113
awk '/^Circuit/ && $4 > $6 { exit 1 }' out

# Every other spot is named in the plan's warning, which comes before the stage.
named=$(sed '/class="stage"/q' plot/plan.svg | grep -c '>Spot [0-9]*<')
test $((lit + named)) -eq "$spots"

# Its own rig needs no work.
"$PROGRAM" venue.txt again --from plot/rig.txt > out
test "$(tail -n 1 out)" = 'Work: 0 to take down, 0 to hang, 0 to re-aim, 0 to replug, 226 to leave.'
cmp plot/rig.txt again/rig.txt

# With every lamp kept, nothing is touched and they count for no spot.
sed 's/$/, kept/' plot/rig.txt > kept.txt
"$PROGRAM" venue.txt kept --from kept.txt > out
test "$(awk 'NR == 1 { print $1 }' out)" -eq 0
test "$(grep -cxFf kept.txt kept/rig.txt)" -eq 226
test "$(cat kept/card-*.svg | grep -c '>kept, and stays on<')" -eq 226

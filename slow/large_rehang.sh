#!/bin/sh
# Goes on from test/large.sh to mend its rig. Run it in an empty folder, with $PROGRAM set.
set -eu

. "$(dirname "$0")/../test/large.sh"

# Six lamps fail, with no power to spare. That takes few moves, and leaves most lamps alone.
sed 's/watts 150, count 28/watts 150, count 22/' venue.txt > fewer.txt
"$PROGRAM" fewer.txt mended --from plot/rig.txt > out
tail -n 1 out
test "$(awk 'NR == 1 { print $1 }' out)" -eq 110
awk '/^Circuit/ && $4 > $6 { exit 1 }' out
awk '/^Work/ && ($2 + $6 > 12 || $15 < 190) { exit 1 }' out

# Every tenth lamp is kept, so the others have to be shared out again around them.
awk 'NR % 10 == 0 { $0 = $0 ", kept" } 1' plot/rig.txt > some.txt
"$PROGRAM" venue.txt around --from some.txt > out
sed -n '1p;$p' out
test "$(awk 'NR == 1 { print $1 }' out)" -eq 102
test "$(grep kept around/rig.txt)" = "$(grep kept some.txt)"
awk '/^Circuit/ && $4 > $6 { exit 1 }' out

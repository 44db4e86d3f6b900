#!/bin/sh
# Tests the output and exit codes of the built program, $PROGRAM. It runs in an empty folder.
set -eu

# Runs a command, saves what it prints in the files out and err, and checks its exit code.
expect_exit() {
  expected_code=$1
  shift
  code=0
  "$@" > out 2> err || code=$?
  if [ "$code" != "$expected_code" ]; then
    echo "$*: expected exit code $expected_code, but got $code: $(cat err)"
    exit 1
  fi
}

expect_text() {
  grep -qF -- "$2" "$1" || { echo "expected '$2' in $1, but got: $(cat "$1")"; exit 1; }
}

cat > venue.txt <<'END'
units: meters
stage: width 10, depth 6
bar Front: from -3 -3, to 3 -3, height 5.5, positions 2
lamp Par: beam 20, watts 500, count 4
circuit A: watts 2300
spot Pulpit: at 0 0
spot Mary & Joseph: at 0 1
END
cat > expected <<'END'
1 of 2 spots lit from both sides, with 2 lamps.
Mary & Joseph: No light from either side: the positions that would do are taken.
Circuit A: 1000 of 2300 W
END
expect_exit 0 "$PROGRAM" venue.txt plot
diff expected out
expect_text plot/plan.svg 'Mary &amp; Joseph'
expect_text plot/side.svg 'Side view'
expect_text plot/card-1.svg '45° right'

expect_exit 0 "$PROGRAM" venue.txt again --from plot/rig.txt
expect_text out 'Work: 0 to take down, 0 to hang, 0 to re-aim, 0 to replug, 2 to leave.'
expect_text again/card-1.svg 'This bar needs no work.'

# RIG isn't replaced, even when it's named through a link.
echo '# Mine.' >> plot/rig.txt
ln -s plot/rig.txt current.txt
expect_exit 3 "$PROGRAM" venue.txt plot --from current.txt
expect_text plot/rig.txt '# Mine.'
expect_exit 0 "$PROGRAM" venue.txt again --from current.txt

echo 'hung Par: bar Back, position 1' > up.txt
expect_exit 1 "$PROGRAM" venue.txt never --from up.txt
expect_text err 'rig line 1: the venue has no bar named `Back`'
test ! -e never

echo 'spot Manger: at 0' >> venue.txt
expect_exit 1 "$PROGRAM" venue.txt plot
expect_text err 'line 8: `at` has to be two numbers'

expect_exit 2 "$PROGRAM" missing plot
expect_text err 'no such file or folder'

expect_exit 0 "$PROGRAM" --help
expect_text out usage

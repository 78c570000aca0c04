#!/bin/sh
# Runs the built program, $PROGRAM, with output that can't be written. It runs in an empty folder.
set -eu

printf 'archives A B C D E\ntolerate 1\nat 0 Ben reads Dusk\n' > honest
printf 'archives A\ntolerate 0\nliar A forges Ripley\nat 0 Ben reads Dusk\n' > deceived

# So much output that it's lost partway through the report, and not just at the end.
cp honest long
awk 'BEGIN { for (i = 0; i < 5000; i++) print "at " i " Ben reads Dusk" }' >> long

expect_code() {
  [ "$code" = "$1" ] || { echo "$scenario: the exit code was $code, not $1" >&2; exit 1; }
}

for pair in honest:0 deceived:1 long:0; do
  scenario=${pair%:*}

  code=0
  "$PROGRAM" "$scenario" > out || code=$?
  expect_code "${pair#*:}"

  # Lost output comes before a deception, since the report of it may be what was lost.
  code=0
  "$PROGRAM" "$scenario" >&- 2> err || code=$?
  expect_code 3
  grep -q '^archives: the output is incomplete: ' err

  if [ -c /dev/full ]; then
    code=0
    "$PROGRAM" "$scenario" > /dev/full 2> err || code=$?
    expect_code 3
    grep -q '^archives: the output is incomplete: .*the disk is full$' err
  fi
done

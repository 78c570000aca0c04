#!/bin/sh
# Runs the built program, $PROGRAM, on long scenarios. It runs in an empty folder. Each takes a
# second or so, but would take minutes if its time grew with the square of its length.
set -eu

# Usage: expect_quick NAME OUTCOMES AWK_CODE
expect_quick() {
  awk "BEGIN { $3 }" > "$1"
  (ulimit -t 20; "$PROGRAM" "$1" > out) || { echo "$1: it failed, or took too long" >&2; exit 1; }
  [ "$(grep -c -E '^  (answer|wrote) +(no record|revision)' out)" = "$2" ]
}

expect_quick a_delay_for_each_link 5000 '
  printf "archives"
  for (a = 0; a < 101; a++) printf " A%d", a
  print "\ntolerate 25"
  for (r = 0; r < 500; r++) for (a = 0; a < 101; a++) print "delay " (r + a) % 90 " R" r " A" a
  for (i = 0; i < 5000; i++) print "at " i " R" i % 500 " reads Dusk"'

#!/bin/sh
# Runs the built program, $PROGRAM, on long scenarios. It runs in an empty folder. Each takes a
# second or so, but would take minutes if its time grew with the square of its length.
set -eu

# Usage: expect_quick NAME OUTCOMES AWK_CODE
expect_quick() {
  awk "BEGIN { $3 }" > "$1"
  (ulimit -t 20; "$PROGRAM" "$1" > out) || { echo "$1: it failed, or took too long" >&2; exit 1; }
  [ "$(grep -c -E '^  (answer|wrote) +(no record|revision)' out)" = "$2" ]
}

expect_quick a_delay_for_each_link 5000 '
  printf "archives"
  for (a = 0; a < 101; a++) printf " A%d", a
  print "\ntolerate 25"
  for (r = 0; r < 500; r++) for (a = 0; a < 101; a++) print "delay " (r + a) % 90 " R" r " A" a
  for (i = 0; i < 5000; i++) print "at " i " R" i % 500 " reads Dusk"'

# The rest have five archives, and a great many of each other thing that a scenario can hold.
five='print "archives A B C D E\ntolerate 1\nliar A stale"; n = 100000;'

expect_quick researchers_with_delays 100000 "$five"'
  for (i = 0; i < n; i++) print "delay 9 R" i "\ndelay 7 B R" i "\nat " i " R" i " reads Dusk"'

expect_quick delays_that_are_replaced 100000 "$five"'
  for (i = 0; i < n; i++) print "delay " i % 50 " B\nat " i " Ben reads Dusk"'

expect_quick artworks_at_once 100000 "$five"'
  for (i = 0; i < n; i++) print "at 0 Ann writes Study " i " = Aelst"'

expect_quick revisions 100000 "$five"'
  for (i = 0; i < n; i++) print "at " i * 100 " Ann writes Dusk = Owner" i'

expect_quick owners 2 "$five"'
  printf "at 0 Ann writes Dusk = Aelst"
  for (i = 0; i < n; i++) printf " > Owner%d", i
  print "\nat 200 Ben reads Dusk"'

expect_quick sales 100000 "$five"'
  for (i = 0; i < n / 2; i++) {
    print "at " i * 10 " Ann writes Study " i " = Aelst"
    print "at " i * 10 + 200 " Ann sells Study " i " = Aelst > Okafor"
  }'

# Every rival believes revision 1, and the first to ask gets the next number. The rest all cancel.
expect_quick rival_sales 2 "$five"'
  print "delay 10\nat 0 Ann writes Dusk = Aelst"
  for (i = 0; i < n / 2; i++) print "at 200 Ann sells Dusk = Aelst > Buyer" i'

expect_quick repeated_sales 100002 "$five"'
  print "at 0 Ann writes Dusk = Aelst\nat 200 Ann sells Dusk = Aelst > Okafor"
  for (i = 0; i < n; i++) print "at 1000 Cho sells Dusk = Aelst > Okafor"'

expect_quick pasted_titles 100000 "$five"'
  for (i = 0; i < n; i++) print "at " i " Ben reads Cafe\314\201\302\240" i'

# One letter with a great many accents, which have to be put in order to be composed.
expect_quick accents 1 "$five"'
  printf "at 0 Ben reads e"
  for (i = 0; i < 5 * n; i++) printf "\314\201\314\243"'

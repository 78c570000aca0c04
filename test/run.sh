#!/bin/sh
# Runs the built program, $PROGRAM, on scenarios at its limits: many archives, the most rounds and a
# great many sales. It runs in an empty folder, where each scenario is a file.
set -eu

fail() {
  echo "$scenario: $1" >&2
  exit 1
}

# Usage: run SCENARIO EXIT_CODE
# The checks that follow look at this run's output.
run() {
  scenario=$1
  code=0
  "$PROGRAM" "$scenario" > out 2> err || code=$?
  [ "$code" = "$2" ] || fail "the exit code was $code, not $2. $(cat err)"
}

# Usage: expect_row PATTERN
expect_row() {
  grep -q "$1" out || fail "no row matches '$1'"
}

# Usage: expect_rows COUNT PATTERN
expect_rows() {
  count=$(grep -c "$2" out || true)
  [ "$count" = "$1" ] || fail "$count rows match '$2', not $1"
}

# Usage: expect_last_answer PATTERN
expect_last_answer() {
  grep '^  answer' out | tail -n 1 | grep -q -x "  answer      $1" ||
    fail "the last answer doesn't match '$1'"
}

# 101 archives, of which 25 tell the same lies, and 2,000 reads and writes that overlap.
awk 'BEGIN {
  printf "archives"
  for (i = 1; i <= 101; i++) printf " A%d", i
  print "\ntolerate 25\ndelay 1..90"
  for (i = 1; i <= 25; i++) print "liar A" i " forges Ripley\nliar A" i " inflates 999999"
  for (i = 0; i < 1000; i++) {
    print "at " i * 100 " Ann writes Dusk = Aelst > Owner" i
    print "at " i * 100 + 50 " Ben reads Dusk"
  }
  print "at 200000 Ann writes Dusk = Aelst > Last"
  print "at 201000 Ben reads Dusk"
}' > many_liars

run many_liars 0
expect_rows 1001 '^  answer'
expect_row '^  dissenters .*revision 999999: .*Ripley$'
expect_last_answer 'revision [0-9]*: Aelst > Last'
if grep -E '^  (answer|found|wrote|sent) .*(Ripley|999999|1000000)' out; then
  fail "a lie was believed"
fi

run missing_file 2
grep -q 'no such file or folder' err || fail "the message was: $(cat err)"

# The most rounds. Each reply takes until the end of the last one, both to read and to store.
printf 'archives A B C D E\ntolerate 1\nrounds 1000\ntimeout 1\n' > patient_write
printf 'delay 500\nat 0 Ann writes Dusk = Aelst\n' >> patient_write

# Ben's replies come just too late, so he gives up.
printf 'delay 501 Ben\nat 0 Ben reads Dusk\n' >> patient_write

run patient_write 0
expect_rows $((2 * 999)) '^  read again'
expect_rows 999 '^  sent again'
expect_row '^  wrote       revision 1: Aelst$'
expect_row '^  answer      cannot tell$'

# A sale has as many rounds again to reserve.
cp patient_write patient_sale
printf 'at 5000 Ann sells Dusk = Aelst > Okafor\n' >> patient_sale

run patient_sale 0
expect_rows 999 '^  retried'
expect_row '^  wrote       revision 2: Aelst > Okafor$'

# With a liar too many it never has a quorum, and gives up after the last of them.
printf 'archives A B C D E\ntolerate 1\nrounds 1000\nliar A refuses\nliar B silent\n' > blocked_sale
printf 'at 0 Ann writes Dusk = Aelst\nat 500 Ann sells Dusk = Aelst > Okafor\n' >> blocked_sale

run blocked_sale 0
expect_rows 999 '^  retried'
expect_row '^  wrote       nothing, as too few archives reserved revision 2$'

# 101 archives, of which 25 forge and refuse, and an artwork that's sold 200 times in turn.
awk 'BEGIN {
  printf "archives"
  for (i = 1; i <= 101; i++) printf " A%d", i
  print "\ntolerate 25\ndelay 1..90"
  for (i = 1; i <= 25; i++) print "liar A" i " forges Ripley\nliar A" i " refuses"
  print "at 0 Ann writes Dusk = Owner0"
  for (i = 1; i <= 200; i++) print "at " i * 1000 " Ann sells Dusk = Owner" i - 1 " > Owner" i
  print "at 300000 Ben reads Dusk"
}' > resold

run resold 0
owners=$(awk 'BEGIN { printf "Owner0"; for (i = 1; i <= 200; i++) printf " > Owner%d", i }')
expect_rows 1 '^  answer'
expect_last_answer "revision 201: $owners"

# The last of those sales is entered 1,000 times more, while the liars are stale too.
cp resold repeated
awk 'BEGIN {
  for (i = 1; i <= 25; i++) print "liar A" i " stale"
  for (i = 0; i < 1000; i++) print "at " 250000 + i " Cho sells Dusk = Owner199 > Owner200"
}' >> repeated

run repeated 0
expect_rows 1000 '^  note        already on record, so nothing was added$'
expect_rows 1 '^  answer'
expect_last_answer "revision 201: $owners"

# With a liar too many, a repeat has too few to vouch for it, and gives up after its last round.
printf 'archives A B C D E\ntolerate 1\nrounds 1000\nliar A inflates 0\nliar B stale\n' > unvouched
printf 'at 0 Ann writes Dusk = Aelst\nat 500 Ann sells Dusk = Aelst > Okafor\n' >> unvouched
printf 'delay 10\nat 1000 Cho sells Dusk = Aelst > Okafor\n' >> unvouched

run unvouched 0
expect_rows 999 '^  read again .* as too few had vouched for it$'
expect_row '^  wrote       nothing, as too few archives vouched for revision 2$'

# The only archive agrees to 50,000 rival sales, so all but the first are deceived.
awk 'BEGIN {
  print "archives A\ntolerate 0\nliar A erratic\ndelay 10\nat 0 Ann writes Dusk = Aelst"
  for (i = 0; i < 50000; i++) print "at 200 Ann sells Dusk = Aelst > Buyer" i
}' > oversold

run oversold 1
expect_rows 49999 '^  DECEIVED    another sale had already sent revision 2$'

#!/bin/sh
# Runs the built program, $PROGRAM, on a large scenario. It runs in an empty folder.
set -eu

# 101 archives, of which 25 tell the same lies, and 2,000 reads and writes that overlap.
awk 'BEGIN {
  printf "archives"
  for (i = 1; i <= 101; i++) printf " A%d", i
  print "\ntolerate 25\ndelay 1..90"
  for (i = 1; i <= 25; i++) print "liar A" i " forges Ripley\nliar A" i " inflates 999999"
  for (i = 0; i < 1000; i++) {
    print "at " i * 100 " Ann writes Dusk = Aelst > Owner" i
    print "at " i * 100 + 50 " Ben reads Dusk"
  }
  print "at 200000 Ann writes Dusk = Aelst > Last"
  print "at 201000 Ben reads Dusk"
}' > large

"$PROGRAM" large > out
[ "$(grep -c '^  answer' out)" = 1001 ]
grep -q '^  dissenters .*revision 999999: .*Ripley$' out
grep '^  answer' out | tail -n 1 | grep -q ': Aelst > Last$'
if grep -E '^  (answer|found|wrote|sent) .*(Ripley|999999|1000000)' out; then
  echo "a lie was believed"
  exit 1
fi

code=0
"$PROGRAM" missing 2> err || code=$?
[ "$code" = 2 ]
grep -q 'no such file or folder' err

# The most rounds. Each reply takes until the end of the last one, both to read and to store.
printf 'archives A B C D E\ntolerate 1\nrounds 1000\ntimeout 1\n' > patient
printf 'delay 500\nat 0 Ann writes Dusk = Aelst\n' >> patient

# Ben's replies come just too late, so he gives up.
printf 'delay 501 Ben\nat 0 Ben reads Dusk\n' >> patient

"$PROGRAM" patient > out
[ "$(grep -c '^  read again' out)" = $((2 * 999)) ]
[ "$(grep -c '^  sent again' out)" = 999 ]
grep -q '^  wrote       revision 1: Aelst$' out
grep -q '^  answer      cannot tell$' out

# A sale has as many rounds again to reserve.
printf 'at 5000 Ann sells Dusk = Aelst > Okafor\n' >> patient

"$PROGRAM" patient > out
[ "$(grep -c '^  retried' out)" = 999 ]
grep -q '^  wrote       revision 2: Aelst > Okafor$' out

# With a liar too many it never has a quorum, and gives up after the last of them.
printf 'archives A B C D E\ntolerate 1\nrounds 1000\nliar A refuses\nliar B silent\n' > blocked
printf 'at 0 Ann writes Dusk = Aelst\nat 500 Ann sells Dusk = Aelst > Okafor\n' >> blocked

"$PROGRAM" blocked > out
[ "$(grep -c '^  retried' out)" = 999 ]
grep -q '^  wrote       nothing, as too few archives reserved revision 2$' out

# 101 archives, of which 25 forge and refuse, and an artwork that's sold 200 times in turn.
awk 'BEGIN {
  printf "archives"
  for (i = 1; i <= 101; i++) printf " A%d", i
  print "\ntolerate 25\ndelay 1..90"
  for (i = 1; i <= 25; i++) print "liar A" i " forges Ripley\nliar A" i " refuses"
  print "at 0 Ann writes Dusk = Owner0"
  for (i = 1; i <= 200; i++) print "at " i * 1000 " Ann sells Dusk = Owner" i - 1 " > Owner" i
  print "at 300000 Ben reads Dusk"
}' > resold

"$PROGRAM" resold > out
owners=$(awk 'BEGIN { printf "Owner0"; for (i = 1; i <= 200; i++) printf " > Owner%d", i }')
[ "$(grep '^  answer' out)" = "  answer      revision 201: $owners" ]

# The last of those sales is entered 1,000 times more, while the liars are stale too.
awk 'BEGIN {
  for (i = 1; i <= 25; i++) print "liar A" i " stale"
  for (i = 0; i < 1000; i++) print "at " 250000 + i " Cho sells Dusk = Owner199 > Owner200"
}' >> resold

"$PROGRAM" resold > out
[ "$(grep -c '^  note        already on record, so nothing was added$' out)" = 1000 ]
[ "$(grep '^  answer' out)" = "  answer      revision 201: $owners" ]

# With a liar too many, a repeat has too few to vouch for it, and gives up after its last round.
printf 'archives A B C D E\ntolerate 1\nrounds 1000\nliar A inflates 0\nliar B stale\n' > unvouched
printf 'at 0 Ann writes Dusk = Aelst\nat 500 Ann sells Dusk = Aelst > Okafor\n' >> unvouched
printf 'delay 10\nat 1000 Cho sells Dusk = Aelst > Okafor\n' >> unvouched

"$PROGRAM" unvouched > out
[ "$(grep -c '^  read again .* as too few had vouched for it$' out)" = 999 ]
grep -q '^  wrote       nothing, as too few archives vouched for revision 2$' out

# The only archive agrees to 50,000 rival sales, so all but the first are deceived.
awk 'BEGIN {
  print "archives A\ntolerate 0\nliar A erratic\ndelay 10\nat 0 Ann writes Dusk = Aelst"
  for (i = 0; i < 50000; i++) print "at 200 Ann sells Dusk = Aelst > Buyer" i
}' > oversold

code=0
"$PROGRAM" oversold > out || code=$?
[ "$code" = 1 ]
[ "$(grep -c '^  DECEIVED    another sale had already sent revision 2$' out)" = 49999 ]

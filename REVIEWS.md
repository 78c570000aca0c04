# Reviews

## 2027-01-07, at 12ddc7d
**No bug found.** Some gaps could hurt a user, and are listed below for the owner to decide.

### What I tried
- 60,000 random scenarios through the built program: 1 to 12 archives, every lie within the stated
  number, uneven delays, and overlapping reads, writes, sales and repeats. A script of my own judged the
  printed reports for forged or outdated answers, sales lost or doubled, and counts of supporters,
  reservations and confirmations. Each then had a quiet read, repeat and sale, which liars mustn't block.
  Nothing broke NOTES.md's rules, as its two open questions read them.
- The ends of each range (times, delays, rounds, seeds, the highest revision number), and ties in time.
- Odd text: a byte-order mark, CRLF and lone CR, tabs, no-break and zero-width spaces, remarks, keywords
  as names, Latin-1, a scenario twice over, one cut short, and the report piped back in.
- A link, a folder, closed input and output, and a full disk. The exit codes were as README.md says.
- Size: 120,000 operations on 20,000 artworks took 2 s. Twenty overlapping reads and writes, with a
  quarter of the archives each telling its own lie, took 0.5 s at 1,001 archives and 26 s at 4,001.

### For the owner to decide
README.md or NOTES.md allows each of these. The likeliest to matter come first. Each exits with 0, and
its scenario begins with these lines:

    archives A B C D E
    tolerate 1
    delay 10
    at 0 Ann writes H = P

1. **One liar can make a repeat of a finished sale end with "nothing", if the next sale overlaps it.**

       liar A stale
       delay 60 Cho D
       delay 70 Cho E
       at 200 Ann sells H = P > Q
       at 1000 Cho sells H = P > Q
       at 1000 Dan sells H = Q > R

   Ann's sale was written at 260 ms, and every honest archive has it for good. Cho finds "revision 2:
   P > Q", uses all five rounds, and gets "nothing, as too few archives vouched for revision 2". Without
   the `liar` line it's shown as written, as the ticket asks. The reasons in NOTES.md's question 1 don't
   apply, since this sale can't be lost. Should it be shown as written?

2. **Two entries of one sale at the same time can both fail, with no liar.**

       delay 5..25
       at 200 Ann sells H = P > Q
       at 200 Cho sells H = P > Q
       at 2000 Ben reads H

   For about four seeds in ten, both get "nothing, as too few archives reserved revision 2", and the sale
   isn't recorded. For the rest, one wins, and the other gets that message and has to be looked into by
   hand. Should identical entries be rivals?

3. **A repeat of what a `writes` line put on record can fail however quiet it is, and however often it's
   entered.**

       at 200 Ann sells H = P > Q
       at 215 Ben writes H = P > R
       at 5000 Cho sells H = P > R

   All five archives are honest and have "revision 2: P > R", yet Cho is told that too few vouched for
   it. Is that acceptable (NOTES.md's question 1), and if so, should the message give the real reason?

4. **A sale that was shown as written twice can vanish, though the `writes` line that replaces it had
   finished, and lost, before the repeat began.**

       delay 40 Ben
       delay 150 Zoe
       at 172 Zoe sells H = R > S
       at 200 Ben writes H = P > R
       at 285 Ann sells H = P > Q
       at 500 Cho sells H = P > Q
       at 2000 Eve reads H

   Ben ends at 360 ms. Cho is told "already on record" at 520 ms, but Eve gets "revision 3: P > R > S".
   This is NOTES.md's question 2.

5. **A sale can silently undo a correction.**

       delay 40 Ben
       at 200 Ben writes H = O > P
       at 270 Cho sells H = P > Q
       at 2000 Eve reads H

   Ben is told "wrote revision 2: O > P", after Cho has finished, but Eve gets "revision 2: P > Q". The
   ticket for sales only accepted the other direction, that a `writes` line can supersede a sale.

6. **A no-break space, as in pasted text, makes a different owner who looks the same.** After `sells H =
   P > Q` with U+00A0 at its end, `sells H = Q > R` gets "nothing, as the last owner is Q". A title with
   one reads as "no record", as does one whose accent is encoded the other way. A buyer who is nothing but
   a no-break space is accepted. Should such spaces count as spaces, as they do beside `#`?

7. **With too many liars, an artwork can be sold twice with no DECEIVED and the exit code 0.**

       liar A erratic
       liar B erratic
       liar C erratic
       delay 30 Ann E
       delay 30 Cho D
       at 200 Ann sells H = P > Q
       at 200 Cho sells H = P > R

   Both are told that they wrote revision 2, and Q is lost. Only the setup's line about too many liars
   warns of it. Should this count as a deception?

8. **A small scenario can use up the memory.** Selling one artwork 4,000 times took 4 GB. With `rounds
   1000`, `timeout 1` and `delay 2000`, 1,000 reads at once took 1.2 GB, and 2,000 took 2.5 GB.

## 2027-01-07, a second review, at 898ea2a
**No bug found.** I looked where the first review didn't, and add five gaps to its list.

### What I tried
- 140,000 random scenarios against a simulator of my own, comparing every block byte for byte, and the
  exit code. They had up to 16 archives, any number of them lying, delays from 0, timeouts from 1 ms and
  as few as one round. About 7,400 had a DECEIVED, 9,100 a repeat, and 3,300 a write that was only "sent".
  None differed. I wrote it after reading the code, so it would find a slip, but not a mistaken rule.
- Each ticket's promise that other runs print just as before, against builds from before repeats, before
  sales and before the ticket on remarks. Over 5,000 runs of each, with different seeds, were the same.
  The 23 given cases pass too.
- Options in every order and form, odd file names, a terminal, pipes that don't block or that stall for
  75 s, a limit on file size, and signals while it reads, runs and prints. No partial report exited with 0.
- Persian, Sinhala, Hebrew and Japanese names, other kinds of line break, other ways to write a number,
  an arrow or a remark, and a title of 3 MB.
- A buy-back that meets a repeat, in each order (9 and 10 below).
- Long disagreements among 101 archives. 1,000 overlapping writes of 31 owners, with 25 liars, took 5 s.
  Ten reads that each used 1000 rounds, with 80 liars who all differ, took 34 s.

### For the owner to decide
The likeliest to matter come first. Each exits with 0, and all but 11 begin with the first review's four
lines.

9. **A real resale is shown as written, and isn't recorded, if it overlaps the buy-back.**

       at 200 Ann sells H = P > Q
       at 1000 Ann sells H = Q > P
       at 1035 Ann sells H = P > Q
       at 2000 Eve reads H

   The third sale gets "wrote revision 2: P > Q" and "already on record", though every archive has
   reserved revision 3 by then. All three are shown as written, but Eve gets "revision 3: P > Q > P", so
   the last owner is P and not Q. No liar is needed, and with the default delays it happens for 999 seeds
   in 1,000. The ticket allows it, since it goes by what the sale believed, but it also calls this a new
   sale, and the old message would have sent Ann to look. Should a repeat warn that the next number is held?

10. **A second entry that's read after a buy-back records one sale twice.**

        delay 400 Cho
        at 200 Ann sells H = P > Q
        at 200 Cho sells H = P > Q
        at 400 Ann sells H = Q > P
        at 5000 Eve reads H

    Cho enters the sale when Ann does, before the buy-back begins. Her link is slow, so she writes
    "revision 4: P > Q > P > Q", and Eve is told that Q has the work. Entering it after the buy-back does
    the same. That's the ticket's rule, and nothing in the line can tell this case from a resale. Should a
    sale be able to carry a date or a lot number? That would settle 9 too.

11. **An archive whose name has a space gets two votes.** With `tolerate 1`, the line `archives Amsterdam
    Basel New York Dublin` runs as five archives, and prints "supporters  Basel, New, York, Dublin". Four
    would have been refused as too few. README.md says that a name is one word. Should the setup list them?

12. **An arrow in place of `>` silently changes the owners.** `writes H = P -> Q` records the owners "P -"
    and "Q", so `sells H = P > Q` isn't seen as a repeat. `writes H = P → Q` records a single owner who
    looks like two, and `sells H = Q > R` gets "nothing, as the last owner is P → Q". Should they be refused?

13. **Some remarks still become data.** `sells H = P > Q ## sold in 1921` records the buyer "Q ## sold in
    1921", and `reads H ## later` answers "no record". A lone `#` is taken as data too if a zero-width space
    (U+200B or U+FEFF) is beside it, though it looks just like one that's refused. NOTES.md's "any kind of
    space" doesn't cover those. Conversely, an instruction is silently skipped if only U+2028 or a lone CR
    parts it from the comment before it. Should these be refused?

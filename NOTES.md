# Notes

## Open questions about the spec
None.

## Rules that must always hold
With no more liars than the stated number:
1. A read never gives me a history that nobody wrote for that artwork.
2. A read never gives me anything older than a write that had completed before I asked.
3. My revision's number is one more than that of a revision that was really written, and higher than
   that of any write that had completed before I began. It's never worked out from an invented
   number: the same honest replies give the same number whatever is invented, or give none yet. If
   no other write is newer than the last completed one, mine is exactly one more than that. Otherwise
   a lie may make my client wait or read again, and so number from a newer real revision, or give up.
   This is what SPEC.md's "never influences" means.
4. If the honest archives reply within my client's rounds, liars can't keep an answer from me by
   lying or by silence, unless a write is still on its way.

With any number of liars:

5. I'm only given an answer after a quorum has replied, and more archives repeat it than could be
   lying. Otherwise I'm told that the client cannot tell.
6. I'm only told that my write is complete after a quorum has confirmed it.
7. The supporters and dissenters that I'm shown are what the archives really told my client.
8. A remark that I set off with a lone `#` never becomes an archive, a researcher, or part of a title
   or an owner.
9. No client tries more than 1000 times to read, or more than 1000 times to store.

## Other rules that a user would notice
- A `writes` line gives a whole history. Of two writes that overlap, one supersedes the other, and
  they aren't merged.
- Writes that overlap can get the same number. The one that began later counts as newer. In a vote,
  the first that's shown is plain, and the others are "a rival revision", "the 2nd rival" and so on.
- A write that too few archives confirm in time is shown as "sent". It isn't withdrawn, and may be read.
- A write that cannot tell the last revision writes nothing.
- Readers don't write back, so while a write is unfinished, a later read may be older than an earlier one.
- The simulation only delays messages. It loses none, and no researcher crashes.
- A client waits for its rounds and no longer. If an honest archive is slower than that and a liar is
  silent, the answer can be "cannot tell".
- Silent and stale archives count toward the stated number of liars. Slow ones don't.
- A client finishes as soon as it can, so an archive that's "not heard" may only have been slower.
- A late reply to an earlier round still counts, and each archive's last reply to arrive is its vote.
- Lost output gives the exit code 3 even if a client was deceived.
- A researcher's reads and writes are independent, and may overlap each other.
- Names and titles are compared exactly, except that a run of spaces counts as one. A title can't
  contain `=`, and a written owner can't contain `=` or `>`.
- A `#` is alone if it's set off by any kind of space, even a no-break one. `=` and `>` don't set it
  off, so `Aelst ># 2` has the owner "# 2".
- Times and counts in a scenario go up to 4,294,967,295, except that `rounds` goes from 1 to 1000.

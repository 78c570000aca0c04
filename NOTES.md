# Notes

## Open questions about the spec
None.

## Rules that must always hold
A sale counts as a write in these, from when it sends its revision to be stored. One that finds itself on
record sends none, but rules 5 and 11 hold for it too.

With no more liars than the stated number:
1. A read never gives me a history that nobody wrote for that artwork.
2. A read never gives me anything older than a write that had completed before I asked.
3. My revision's number is one more than that of a revision that was really written, and higher than
   that of any write that had completed before I began. It's never worked out from an invented
   number: the same honest replies give the same number whatever is invented, or give none yet. If
   no other write is newer than the last completed one, mine is exactly one more than that. Otherwise
   a lie may make my client wait or read again, and so number from a newer real revision, or give up.
   This is what SPEC.md's "never influences" means.
4. If the honest archives reply within my client's rounds, liars can't keep an answer from me by
   lying or by silence, unless a write is still on its way.
5. No two sales of an artwork ever send the same revision number. So a sale that I'm told was written
   is in the answer to every read that begins later, unless a `writes` line that wasn't complete when
   the sale began replaces it. For a repeat, that counts from its first entry.
6. A sale only ever adds its buyer to a history that was really written and that ends with its seller.
7. Liars can't block my sale, if the honest archives reply within its rounds and nothing else is on
   its way. Nor can a sale that gave up, once its messages have all arrived, in whatever order.
8. A sale that finds itself on record never changes the history, and never holds up the next sale.
9. If I repeat the sale that made the latest revision, nothing else is on its way, and the honest
   archives reply within its rounds, liars can't keep it from being shown as written.

With any number of liars:

10. I'm only given an answer after a quorum has replied, and more archives repeat it than could be
    lying. Otherwise I'm told that the client cannot tell.
11. I'm only told that my write is complete after a quorum has confirmed it. A repeat is only shown as
    written after a quorum has vouched for the revision that it found.
12. The supporters and dissenters that I'm shown are what the archives really told my client.
13. A remark that I set off with a word made only of `#` signs never becomes an archive, a researcher, or
    part of a title or an owner.
14. No client tries more than 1000 times to read, to reserve or to store.
15. A run in which two sales of an artwork send the same number never exits with 0. With no more liars
    than stated, nobody is DECEIVED.
16. Changing the kind of space in a scenario, or how its accents are encoded, never changes the report,
    unless the scenario is refused.
17. An instruction is never silently skipped, or joined to another, because of the kind of line break
    before it.

## Other rules that a user would notice
- A `writes` line gives a whole history. Of two writes that overlap, one supersedes the other, and
  they aren't merged.
- A sale and a `writes` line that overlap follow that rule too, so either may supersede the other. A
  later sale that believed the `writes` line carries its history on, without the first sale.
- Writes that overlap can get the same number. The one that began later counts as newer. In a vote,
  the first that's shown is plain, and the others are "a rival revision", "the 2nd rival" and so on.
- A write that too few archives confirm in time is shown as "sent". It isn't withdrawn, and may be read.
- A write that cannot tell the last revision writes nothing.
- A sale that believes the highest number that there is says so, whoever the last owners are. One that
  believes a revision with no owners says that no owner is on record.
- A sale finds itself on record if the history that it believes ends with its seller and then its buyer,
  whether a sale or a `writes` line put them there.
- An archive vouches for the revision that such a sale found by reporting it, unless it holds that
  number for another sale. Until a quorum has vouched, the sale waits and asks again, in what's left of
  its rounds of reading. Those that report a newer revision, or do hold the number, count too, but no
  more of them than the stated number of liars.
- If a `writes` line superseded a sale under the same number, the archives still hold that number for the
  sale, which a slower one may yet build on. So a repeat of that line's last two owners writes nothing.
- The vote that's shown for a repeated sale, and that DECEIVED judges, is the one that first settled.
- Of two sales that send one number, the one that sends later is DECEIVED, even if it began first, or
  either is only shown as "sent". One that was already DECEIVED still counts as having sent its number.
- Two entries of one sale that both believe the history from before it are rivals, like any others.
- An honest archive remembers a cancellation, and refuses a request of that sale that arrives after it.
  Nobody replies to a cancellation, and it's sent once.
- A sale that gives up doesn't start again, even if its rival gave up too.
- An archive that refused a sale and later agrees is shown as `reserved` alone.
- Readers don't write back, so while a write is unfinished, a later read may be older than an earlier one.
- The simulation only delays messages. It loses none, and no researcher crashes.
- A client waits for its rounds and no longer. If an honest archive is slower than that and a liar is
  silent, the answer can be "cannot tell".
- Silent, stale and refusing archives count toward the stated number of liars. Slow ones don't.
- A client finishes as soon as it can, so an archive that's "not heard" may only have been slower.
- A late reply to an earlier round still counts, and each archive's last reply to arrive is its vote.
- Lost output gives the exit code 3 even if a client was deceived.
- A researcher's reads, writes and sales are independent, and may overlap each other.
- A space is a tab or one of Unicode's space separators. A comment may have invisible characters after
  its `#`.
- A line with several faults is refused first for a line break within it, then for an invisible
  character, and then for a remark.
- A title can't contain `=`, and a written owner, a seller or a buyer can't contain `=` or `>`.
- A `#` is alone if it's set off by any kind of space, even a no-break one. `=` and `>` don't set it
  off, so `Aelst ># 2` has the owner "# 2".
- Times and counts in a scenario go up to 4,294,967,295, except that `rounds` goes from 1 to 1000.

# Notes

## Rules that must always hold
A sale counts as a write in these, from when it sends its revision to be stored. A repeat, which is a sale
that finds itself on record, sends none, but rules 5 and 10 hold for it too.

With no more liars than the stated number:
1. A read never gives me a history that nobody wrote for that artwork.
2. A read never gives me anything older than a write that had completed before I asked.
3. My revision's number is one more than that of a revision that was really written, and higher than
   that of any write that had completed before I began. It's never worked out from an invented
   number: the same honest replies give the same number whatever is invented, or give none yet. If
   no other write is newer than the last completed one, mine is exactly one more than that. Otherwise
   a lie may make my client wait or read again, and so number from a newer real revision, or give up.
   This is what SPEC.md's "never influences" means.
4. If the honest archives reply within my client's rounds, liars can't keep an answer from me by
   lying or by silence, unless a write is still on its way.
5. No two sales of an artwork ever send the same revision number. So a sale that I'm told was written
   is in the answer to every read that begins later, unless a `writes` line that wasn't complete when
   the sale began replaces it. For a repeat, that counts from its first entry.
6. A sale only ever adds its buyer to a history that was really written and that ends with its seller.
7. If the honest archives reply within my sale's rounds and nothing else is on its way, liars can't block
   it, or keep a repeat of the sale that made the latest revision from being shown as written. Nor can a
   sale that gave up block mine, once its messages have all arrived, in whatever order.
8. A repeat never changes the history, and never holds up the next sale.

With any number of liars:

9. I'm only given an answer after a quorum has replied, and more archives repeat it than could be
   lying. Otherwise I'm told that the client cannot tell.
10. I'm only told that my write is complete after a quorum has confirmed it. A repeat is only shown as
    written after a quorum has vouched for the revision that it found.
11. The supporters and dissenters that I'm shown are what the archives really told my client.
12. A remark that I set off with a word made only of `#` signs never becomes an archive, a researcher, or
    part of a title or an owner.
13. No client tries more than 1000 times to read, to reserve or to store.
14. A run in which two sales of an artwork send the same number never exits with 0. With no more liars
    than stated, nobody is DECEIVED.
15. Changing the kind of space in a scenario, or how its accents are encoded, never changes the report,
    unless the scenario is refused.
16. An instruction is never silently skipped, or joined to another, because of the kind of line break
    before it.

## Other rules that a user would notice
Reads and writes:
- Of two writes that overlap, one supersedes the other, and they aren't merged. If they get the same
  number, the one that began later counts as newer. A sale that believed the superseded one may still
  carry its history on, even if that drops the sale that had superseded it.
- In a vote, the first revision that's shown under a number is plain, and the others are "a rival
  revision", "the 2nd rival" and so on.
- A write that cannot tell the last revision writes nothing.
- Readers don't write back, so while a write is unfinished, a later read may be older than an earlier one.
- A late reply to an earlier round still counts, and each archive's last reply to arrive is its vote.
- A researcher's reads, writes and sales are independent, and may overlap each other.

Sales:
- A sale that believes the highest number that there is says so, whoever the last owners are. One that
  believes a revision with no owners says that no owner is on record.
- Sales that believe the same revision and would add to it are rivals, even if they're two entries of one
  sale. One that gives up doesn't start again, even if its rival gave up too.
- An honest archive remembers a cancellation, and refuses a request of that sale that arrives after it.
  Nobody replies to a cancellation, and it's sent once.
- An archive that refused a sale and later agrees is shown as `reserved` alone.
- A repeat waits for vouchers in what's left of its rounds of reading, but the vote that's shown, and that
  DECEIVED judges, is the one that first settled. If a `writes` line superseded a sale under the same
  number, the archives still hold that number for the sale, which a slower one may yet build on. So they
  don't vouch for that line's revision, and a repeat of its last two owners writes nothing.
- Of two sales that send one number, the one that sends later is DECEIVED, even if it began first, or
  either is only shown as "sent". One that was already DECEIVED still counts as having sent its number.

A run:
- The simulation only delays messages. It loses none, and no researcher crashes.
- Silent, stale and refusing archives count toward the stated number of liars. Slow ones don't.

A scenario's text:
- A space is a tab or one of Unicode's space separators. A comment may have invisible characters after
  its `#`.
- A line with several faults is refused first for a line break within it, then for an invisible
  character, and then for a remark.
- A `#` is alone if it's set off by any kind of space or line break. `=` and `>` don't set it off, so
  `Aelst ># 2` has the owner "# 2".

# Archives That May Lie

An auction house keeps artworks' ownership histories at several archives, some of which may lie. This
program has the rules for the archives and the researchers' clients, and a simulated network to run
them on. It prints each answer with its supporters and dissenters.

    stet build
    tmp/main examples/overlap.txt
    tmp/main --seed 7 < examples/busy.txt

The first run ends with a read that overlaps a write, while Basel inflates its numbers:

    Ben reads Harbour at Dusk (700 to 920 ms)
      read again  at 900 ms, as the replies settled nothing
      answer      revision 2: Van Aelst > Galerie Moreau
      supporters  Amsterdam, Chicago
      dissenters  Basel, with revision 99: Van Aelst > Galerie Moreau
      dissenters  Dublin, Edinburgh, with revision 1: Van Aelst

A dissenter may just be behind. The same scenario and seed always give the same run. The exit code is
1 if a client was deceived, which takes more liars than stated (see examples/too-many.txt), 2 if the
scenario or the options can't be used, and 3 if the report was lost, as on a full disk (101 for
`--help`). A pipe that's closed early, as by `| head`, ends it quietly with 141. Any other run that
finishes gives 0, even for "cannot tell".

## Sales
A `sells` line adds a buyer to the history that's on record, so you needn't retype it. In
examples/sale.txt, Ann and Cho both record a sale by Van Aelst, and Basel refuses every reservation:

    at 300 Ann sells Harbour at Dusk = Van Aelst > Okafor
    at 305 Cho sells Harbour at Dusk = Van Aelst > Duarte

Ann's is written, and Cho's ends with "nothing, as too few archives reserved revision 2":

    Ann sells Harbour at Dusk (300 to 360 ms)
      sale        Van Aelst > Okafor
      found       revision 1: Van Aelst
      supporters  Amsterdam, Basel, Chicago, Dublin
      dissenters  none
      not heard   Edinburgh
      reserved    Amsterdam, Chicago, Dublin, Edinburgh
      refused     Basel
      wrote       revision 2: Van Aelst > Okafor
      confirmed   Amsterdam, Basel, Chicago, Dublin

Two rival sales may both give up. A sale also writes nothing if no owner is on record, or if the last
owner isn't its seller. None of these changes the exit code.

With more liars than stated, two sales can both send one number, so that a buyer is lost. The run then
exits with 1, and the later one to send it gets this row, unless it's already DECEIVED:

      DECEIVED    another sale had already sent revision 2

A sale that's entered again isn't a failure. If the history that it believes already ends with its seller
and then its buyer, it reserves nothing, makes no new revision, and is shown as written:

    Cho sells Harbour (600 to 620 ms)
      sale        Van Aelst > Okafor
      found       revision 2: Van Aelst > Okafor
      supporters  A, B, C, D
      dissenters  none
      not heard   E
      wrote       revision 2: Van Aelst > Okafor
      note        already on record, so nothing was added

Only the last two owners count, so a seller who has bought the work back can sell it to the same buyer
again. A repeat is only shown as written once a quorum has vouched for that revision, so that a later read
can't miss it. If the first entry is still on its way, the repeat may have to wait and read again. If its
rounds run out, it ends with "nothing, as too few archives vouched for revision 2". That can also happen
when the sale is on record: if the artwork's next sale or write overlaps the repeat, or if a `writes` line
put it on record and a sale took the same number.

**Nothing tells a resale from a repeat.** A resale that overlaps the buy-back may be shown as already on
record, and then isn't recorded. A repeat that's read after the buy-back is recorded as a new sale.

**A `writes` line still replaces a whole history, and ignores reservations, so it can supersede a sale.**
A sale can also supersede a `writes` line that it overlaps. Both are then shown as written.

## How it works
Tolerating *f* liars takes *n* ≥ 4*f* + 1 archives. A quorum is (*n* + 2*f* + 1) / 2 of them, rounded up.

- **An archive** keeps the newest revision of each artwork that it has been sent (src/archive.stet).
- **A read** asks every archive. Once a quorum has replied, it believes a revision that more than *f*
  repeat exactly, if at most *f* report something newer (src/vote.stet). If there's none by the timeout,
  it reads again, and after its last round it says "cannot tell" (src/client.stet).
- **A write** reads first, adds one to the number that it believed, and sends its history to every
  archive. It's complete when a quorum has confirmed it.
- **A sale** reads first too, and asks every archive to reserve the next number. An archive refuses if it
  holds that number for another sale, or its own copy has that number or a higher one. Once a quorum has
  agreed, the sale stores the believed history with its buyer added, as a write does. It gives up after
  its last round of reserving, or as soon as those that haven't refused are fewer than a quorum, and
  sends every archive a cancellation, which frees what it held.
- **A sale that finds itself on record** only goes on reading, until a quorum has vouched for the revision
  that it found (src/vouching.stet). An archive vouches by reporting it, and not holding its number for
  another sale. Up to *f* of the quorum may report a newer one instead, or hold that number.

## Scenarios
A scenario has one instruction on each line, and `archives` comes first. Times are in milliseconds. An
archive's or a researcher's name is one word, so `New York` is two archives. A comma on the `archives` line
is refused.

A line ends with LF or CR LF. Any line, even a comment, is refused if it has text on both sides of a CR,
VT, FF, U+0085, U+2028 or U+2029.

A line whose first word begins with `#` is a comment, and a comment needs a line of its own. An
instruction is refused if it has a word made only of `#` signs, and so is an `archives` line with any word
that begins with `#`. "Study #2" and "Nocturne in C# Minor" are fine as titles or owners, and so `#remark`,
with no space, after a title or an owner is part of it.

Every kind of space, such as a no-break one, counts as a plain one, and so does a run of them. Both
encodings of an accent are the same text, which is printed composed (NFC). Otherwise, names and titles are
compared exactly. An instruction is refused if it has a control character, or the invisible U+200B, U+2060
or U+FEFF. A byte-order mark that begins the scenario is fine. The joiners U+200C and U+200D are part of a
name, and so are other invisible characters, such as a soft hyphen.

Owners are separated by `>`. After the `=`, the arrows `->` and `→` are refused, though a title may have
them, and `Jones, 1930- > Okafor` is fine. **Other arrows stay text,** so `Van Aelst ⇒ Okafor` is one owner,
and `Van Aelst –> Okafor`, with an en dash, records "Van Aelst –". A forged owner can't have `>`, `=` or `→`.

| Line | Meaning |
|-|-|
| `archives Amsterdam Basel Chicago Dublin Edinburgh` | The archives. Required. |
| `tolerate 1` | The stated number of liars. Required. |
| `liar Basel forges Tom Ripley` | Basel adds this owner to every history. An archive's lies combine. |
| `liar Basel inflates 1000000` | It gives every revision this number. |
| `liar Basel stale` | It confirms every write, but reports the first that it got for each artwork. |
| `liar Basel silent` | It never replies. |
| `liar Basel refuses` | It refuses every reservation. Any other liar that replies agrees to them all. |
| `liar Basel erratic` | It tells each of its lies only half of the time. |
| `delay 5..25` | How long a message takes. This is the default. The last line that fits is used. |
| `delay 300 Chicago`, `delay 10..90 Ann Chicago` | The same, for one archive or researcher, or one pair. |
| `timeout 200` | How long a client waits before it tries again. This is the default. |
| `rounds 5` | How often it tries each of reading, reserving and storing, from 1 to 1000. This is the default. |
| `at 0 Ann writes Harbour at Dusk = Van Aelst > Okafor` | A write of a whole history. |
| `at 300 Ann sells Harbour at Dusk = Okafor > Duarte` | A sale, from a seller to a different buyer. |
| `at 200 Ben reads Harbour at Dusk` | A read. |

## What's proved
These hold for any number of archives and clients, however messages are delayed, reordered or lost,
and whatever the liars send. They assume that nobody can send under another's name, and that clients
are honest. The claims are in src/cluster.stet, src/guarantees.stet, src/selling.stet,
src/repeating.stet, src/client.stet, src/simulation.stet and src/main.stet.

A revision is *really written* once a client has sent it to be stored, and *complete* once that client
has a quorum's confirmations. The *newer* of two has the higher number, or on a tie, comes from the line
that began later. The *latest* is the newest that was really written. A sale counts as a write once it
sends its revision. A *repeat* is a sale that finds itself on record, and sends none.

### With no more liars than stated
Reads and writes:
- A read's answer is "no record", or a revision that was really written for that artwork. It's no older
  than any write that was complete when the read began.
- A new revision's number is one more than that of a revision that was really written (or 1). It's higher
  than that of any write that was complete when this one began.
- Suppose that nobody sends anything newer than the last complete write, before or while a client reads.
  Then any quorum of replies gives that write, and a new number is exactly one more.
- A client that has the same revision from every honest archive believes it, even if it isn't complete.
- The honest archives are a quorum by themselves, to read, to reserve and to confirm.
- The same honest replies never lead a writer to two different numbers, whatever the liars invent. But an
  invention can make it read again, and so hear of a newer real revision. If Ben's read in
  examples/overlap.txt is made a write, he writes revision 2 under `inflates 0`, and revision 3 under
  `inflates 99`.

Sales:
- No two sales of an artwork send the same revision number.
- A sale only adds its buyer to a history that was really written and that ends with its seller.
- Once a sale is complete, the answer to every read that begins later starts with that sale's history.
  The exception is that it may start with the history of a `writes` line that wasn't complete when the
  sale began.
- An honest archive agrees to a sale that believed the latest revision, if no other sale of that artwork
  is under way. One that gave up no longer counts once the archive has its cancellation, even if that
  overtook its request. The liars' refusals are too few to stop a sale.

Repeats:
- A repeat that's shown as written gives a revision that was really written, and that ends with its seller
  and its buyer. No rival sale ever sends that number.
- The answer to every read that begins later starts with that history, with the same exception as for a
  sale. But that counts from when the line that made the revision began, and not from the repeat.
- If a sale made the latest revision, and no sale of that artwork is under way, an honest archive that has
  the revision vouches for it. A repeat that has heard just that from every honest archive is shown as
  written, whatever the liars say.

A whole run:
- No client is judged DECEIVED, and the exit code isn't 1.
- Whatever is believed is "no record", a history that the scenario writes for that artwork, or one that
  its sales make from that.

### With any number of liars
- Nothing is believed unless a quorum has replied, and more than the stated number repeat it.
- A write is complete just when its client has a quorum's confirmations.
- A sale sends its revision just when it has a quorum's agreement, and then never cancels.
- A sale is a repeat just when the history that it believes ends with its seller and its buyer, unless
  there's no higher number. It's shown as written just when a quorum has vouched.
- A repeat only asks. It changes no honest archive, and no number is held for it.
- A client's rules never have it try more than 1000 times to read, to reserve or to store.
- An honest archive's reply goes to the client that asked, and nobody can alter or displace it on the way.
  A client that's waiting for it records it as sent, under that archive's name, and nothing else changes
  that record. It replaces that archive's earlier reply, unless that one agreed to a sale or vouched for
  what a repeat has found.
- A client is judged DECEIVED just when it believed what nobody had written by then, or something older
  than a write that was complete before it began, or it's a sale that sent a number which another sale of
  that artwork had already sent. Nothing that happens later changes that verdict.
- A run in which two sales of an artwork send the same number never exits with 0.
- A run uses the scenario's quorums, and only the scenario's liars lie. When it ends, there are as many
  outcomes as reads, writes and sales, and no client is still waiting.
- The program doesn't panic, whatever its input, unless the simulated clock or a count of messages or
  events reaches 2^63 (src/tally.stet). That takes over two billion steps, and is checked as it runs.

## Where the proofs stop
- It isn't proved that a run ends, or that it fits in memory. Every retry and outcome is kept to the end,
  so with five archives, 10,000 reads that each use all of 1000 rounds take about 400 MB. If all their
  messages are on the way at once, 1,000 such reads take 1.2 GB. Each outcome has its own copies of the
  history, so selling one artwork 1,000 times in turn takes about 250 MB, and 4,000 times 4 GB.
- The proofs say what follows once replies are delivered. If the honest archives are slower than a
  client's rounds allow, it says "cannot tell", and a liar's silence can make it depend on them. That a sale
  or a repeat isn't blocked is proved for each step, and only tested from start to end.
- Nothing promises success while another write or sale of the artwork is on its way. A lie can then make
  the difference between an answer and "cannot tell", or between "wrote" and "nothing".
- DECEIVED only judges what a client believed, and the number that a sale sent. A `writes` line or a repeat
  that shares a sale's number isn't a double sale.
- "Complete before it began" is proved in the order of the cluster's steps. That this agrees with the
  printed times is only tested. Within one millisecond, a read begins before a write completes.
- The proofs end at each client's outcome, and say nothing of the text that's read or printed.

## What's only tested
- Reading scenarios. That includes what's refused, that the kind of space and the encoding of accents make
  no difference, and that no line break gets an instruction skipped or joined to another.
- The simulated clock and delays, and the particular lies.
- That the simulation delivers every message, that each read, write and sale runs once, that it sends a
  request or a cancellation just when the client's rules say so, and when clients retry and give up.
- That an archive refuses to reserve a number that its own copy has reached.
- The exact size of a quorum, and how many of those that vouch may report a newer revision or hold the
  number for another sale. The proofs only show that these are safe, and that the honest archives suffice.
- That a run's time grows in step with its reads, writes and delay lines (test/growth.sh), and with
  its sales while histories are short. It grows with the square of the number of archives, or more if
  they disagree.
- That a reader gets an answer once a busy spell is over.
- That it makes no difference how far above the real numbers a liar inflates.
- The printing, including who is listed as a supporter, a dissenter or a confirmer, who reserved or
  refused, and that rival revisions are told apart.
- That a deception is reported for the right client and gives the exit code 1, and the codes 2, 3 and
  141.

The random scenarios (src/drawn.tests) have liars who agree, who form two camps, and who each tell their
own lies, and are drawn with and without sales and repeats. Those with no more liars than stated are judged from
their times and histories, and if nothing overlaps, compared with a single honest archive. Busy ones,
with too many liars as well, are also run through the command. A plain model (src/model.tests) is given
what each archive sent, and has to agree with every printed answer, name, retry and DECEIVED, and with
the exit code. It also judges runs in which most archives agree to every sale, so that double sales are common.

# Archives That May Lie

An auction house keeps artworks' ownership histories at several archives, and some of them may lie. This
program shows how researchers can still get true answers, by asking enough archives to outvote the liars.
You write a scenario that says which archives lie, and who reads, writes or records a sale when. The
program runs it on a simulated network, and prints each answer with its supporters and dissenters.

## A first run
This is examples/first.txt. One of five archives, Basel, adds a false owner to everything that it reports.
Ann records a painting's first owner and then its sale, and Ben looks it up.

    archives Amsterdam Basel Chicago Dublin Edinburgh
    tolerate 1
    liar Basel forges Tom Ripley
    delay 10

    at 0 Ann writes Harbour at Dusk = Van Aelst
    at 100 Ann sells Harbour at Dusk = Van Aelst > Okafor
    at 200 Ben reads Harbour at Dusk

Build the program, and run it on that file:

    stet build
    tmp/main examples/first.txt

It prints this report, in which Ben gets the true history and Basel is outvoted:

    5 archives, of which 1 may lie. A quorum is 4, and an answer needs 2 supporters.
    Basel forges the owner Tom Ripley.

    Ann writes Harbour at Dusk (0 to 40 ms)
      found       no record
      supporters  Amsterdam, Chicago, Dublin
      dissenters  Basel, with revision 0: Tom Ripley
      not heard   Edinburgh
      wrote       revision 1: Van Aelst
      confirmed   Amsterdam, Basel, Chicago, Dublin

    Ann sells Harbour at Dusk (100 to 160 ms)
      sale        Van Aelst > Okafor
      found       revision 1: Van Aelst
      supporters  Amsterdam, Chicago, Dublin
      dissenters  Basel, with revision 1: Van Aelst > Tom Ripley
      not heard   Edinburgh
      reserved    Amsterdam, Basel, Chicago, Dublin
      wrote       revision 2: Van Aelst > Okafor
      confirmed   Amsterdam, Basel, Chicago, Dublin

    Ben reads Harbour at Dusk (200 to 220 ms)
      answer      revision 2: Van Aelst > Okafor
      supporters  Amsterdam, Chicago, Dublin
      dissenters  Basel, with revision 2: Van Aelst > Okafor > Tom Ripley
      not heard   Edinburgh

If you name no file, the program reads standard input. A scenario can leave its delays and lies to chance,
and `--seed` chooses how they fall, as in `tmp/main --seed 7 < examples/busy.txt`. The same scenario and
seed always give the same run. There are more scenarios to try in examples/.

## Writing a scenario
A scenario has one instruction on each line. It needs an `archives` line, which comes first, and a
`tolerate` line. Times are in milliseconds. A line whose first word begins with `#` is a comment.

| Line | Meaning |
|-|-|
| `archives Amsterdam Basel Chicago Dublin Edinburgh` | These are the archives. Each name is one word, as a researcher's is. |
| `tolerate 1` | This many archives may lie. It's called the *stated number* of liars. |
| `at 0 Ann writes Harbour at Dusk = Van Aelst > Okafor` | At 0 ms, Ann writes this artwork's whole history, earliest owner first. |
| `at 300 Ann sells Harbour at Dusk = Okafor > Duarte` | She records a sale by the last owner to a different buyer, without retyping the history. |
| `at 600 Ben reads Harbour at Dusk` | Ben asks for the history. |
| `liar Basel forges Tom Ripley` | Basel adds this owner to every history. An archive's lies combine. |
| `liar Basel inflates 1000000` | It reports every history under this revision number. |
| `liar Basel stale` | It confirms every write, but reports the first that it got for each artwork. |
| `liar Basel silent` | It never replies. |
| `liar Basel refuses` | It refuses to reserve a number for any sale. Any other liar that replies agrees to them all. |
| `liar Basel erratic` | It tells each of its lies only half of the time. |
| `delay 5..25` | A message takes this long, which is the default. The last line that fits a message is used. |
| `delay 300 Chicago`, `delay 10..90 Ann Chicago` | These set the delay for one archive or researcher, or for one pair. |
| `timeout 200` | A client waits this long before it tries again. This is the default. |
| `rounds 5` | It tries each of reading, reserving and storing this often. This is the default. |

## Reading the report
Each researcher has a *client*, which talks to the archives. A *revision* is one numbered version of an
artwork's history. A *quorum* is the number of archives that a client must hear from before it goes on,
such as four out of five. It's so large that the honest archives shared by any two quorums outnumber the
liars.

The report begins with the size of a quorum, and the liars. Then it has a block for each read, write and
sale, in the order that they began, headed by the times when it began and ended.

| Row | Meaning |
|-|-|
| `sale` | This is the seller and the buyer. |
| `answer` | A read believed this revision. It's "no record" if it found nothing written, and "cannot tell" if the replies didn't settle it in time. |
| `found` | A write or a sale reads first, and this is what it believed. |
| `supporters` | These archives reported just that revision. |
| `dissenters` | These reported something else. A dissenter may be lying, or may just be behind. |
| `heard from` | The client cannot tell, and this is what these archives reported. |
| `not heard` | These hadn't replied. A client goes on as soon as it can, so they may only have been slower. |
| `read again`, `retried`, `sent again` | The timeout passed, so the client tried again to read, to reserve or to store. |
| `reserved`, `refused` | These archives agreed, or refused, to hold the next number for this sale. |
| `wrote` | A quorum confirmed this revision, or it was already on record. If the row says "nothing", the client stored nothing. |
| `sent` | Too few archives confirmed this revision in time. It isn't withdrawn, and may yet be read. |
| `confirmed` | These archives said that they had stored it. |
| `note` | The sale was already on record, so nothing was added. |
| `DECEIVED` | The client believed a forged or outdated revision, or its sale sent a number that another sale had already sent, so that a buyer is lost. Only the first of these faults is shown. |

No client can know that it was deceived. That row comes from the simulation, which sees what really
happened, and it takes more liars than stated, as in examples/too-many.txt.

| Exit code | Meaning |
|-|-|
| 0 | The run finished and nobody was deceived, even if a client cannot tell or wrote nothing. |
| 1 | A client was deceived. |
| 2 | The scenario or the options can't be used. |
| 3 | The report was lost, as on a full disk, whether or not anyone was deceived. For `--help`, that gives 101. |
| 141 | A pipe was closed early, as by `head`, and the program ended quietly. |

## How it works
Tolerating *f* liars takes *n* ≥ 4*f* + 1 archives. A quorum is (*n* + 2*f* + 1) / 2 of them, rounded up.

**An archive** keeps the newest revision of each artwork that it has been sent.

**A read** asks every archive. Once a quorum has replied, it believes a revision that more than *f* repeat
exactly, if at most *f* report something newer. If there's none by the timeout, it reads again, as Ben does
in examples/overlap.txt. After its last round it says "cannot tell".

**A write** reads first, adds one to the number that it believed, and sends its history to every archive.
It's complete when a quorum has confirmed it.

**A sale** reads first too. It writes nothing if no owner is on record, or if the last owner isn't its
seller. Otherwise it asks every archive to reserve the next number. An archive refuses if it holds that
number for another sale, or its own copy has that number or a higher one. Once a quorum has agreed, the
sale stores the believed history with its buyer added, as a write does. It gives up after its last round of
reserving, or as soon as those that haven't refused are fewer than a quorum, and sends every archive a
cancellation, which frees what it held. In examples/sale.txt, Ann and Cho both record a sale by Van Aelst.
Ann's is written, and Cho's ends with "nothing, as too few archives reserved revision 2".

**A repeat** is a sale that finds itself on record: the history that it believes already ends with its
seller and then its buyer. That isn't a failure, and it reserves nothing and makes no new revision. Only the
last two owners count, so a seller who has bought the work back can sell it to the same buyer again.

An archive *vouches* for the revision that a repeat found by reporting it, and not holding its number for
another sale. The repeat is shown as written once a quorum has vouched, so that a later read can't miss it.
Up to *f* of that quorum may report a newer revision instead, or hold that number. If the first entry is
still on its way, the repeat may have to wait and read again. If its rounds run out, it ends with "nothing,
as too few archives vouched for revision 2".

## Warnings
- **A `writes` line replaces a whole history, and ignores reservations, so it can supersede a sale.** A sale
  can also supersede a `writes` line that it overlaps. Both are then shown as written.
- **Nothing tells a resale from a repeat.** A resale that overlaps the buy-back may be shown as already on
  record, and then isn't recorded. A repeat that's read after the buy-back is recorded as a new sale.
- **Two rival sales may both give up.**
- **A repeat can end with "nothing" though its sale is on record.** That can happen if the artwork's next
  sale or write overlaps the repeat, or if a `writes` line put it on record and a sale took the same number.
- **Only `>` separates owners, and most arrows stay text.** `Van Aelst ⇒ Okafor` is one owner, and
  `Van Aelst –> Okafor`, with an en dash, records "Van Aelst –".
- **A space ends an archive's name,** so `New York` is two archives.
- **`#remark`, with no space, becomes part of the title or the owner that it follows.**
- **Some invisible characters make names differ.** The joiners U+200C and U+200D are part of a name, and so
  are any others that aren't refused below, such as a soft hyphen.

## Limits
Numbers and size:
- A scenario needs more than four times as many archives as its stated number of liars.
- Times and counts go up to 4,294,967,295. `timeout` is at least 1, and `rounds` goes from 1 to 1000. A
  revision's number, even an inflated one, goes up to 2^63 - 1.
- A run's time grows in step with its reads, writes and delay lines, and with its sales while histories are
  short. It grows with the square of the number of archives, or more if they disagree.
- Every retry and outcome is kept in memory to the end. With five archives, 10,000 reads that each use all
  of 1000 rounds take about 400 MB. If all their messages are on the way at once, 1,000 such reads take
  1.2 GB. Each outcome has its own copies of the history, so selling one artwork 1,000 times in turn takes
  about 250 MB, and 4,000 times 4 GB.

Text:
- A scenario is UTF-8, and may begin with a byte-order mark. A line ends with LF or CR LF. Any line, even a
  comment, is refused if it has text on both sides of a CR, VT, FF, U+0085, U+2028 or U+2029.
- A comment needs a line of its own. An instruction is refused if it has a word made only of `#` signs.
  "Study #2" and "Nocturne in C# Minor" are fine as titles or owners.
- The `archives` line is refused if it has a comma, or a word that begins with `#`.
- An instruction is refused if it has a control character, or the invisible U+200B, U+2060 or U+FEFF.
- Every kind of space, such as a no-break one, counts as a plain one, and so does a run of them. Both
  encodings of an accent are the same text, which is printed composed (NFC). Otherwise, names and titles are
  compared exactly.
- A title can't have `=`, and an owner, even a forged one, can't have `=`, `>` or `→`. The arrows `->` and
  `→` are refused between owners, though a title may have them, and `Jones, 1930- > Okafor` is fine.

## What's proved
In short, it's proved that with no more liars than stated, a read never gives an invented history or misses
a completed write, and two sales of an artwork never send the same number. Reading the scenario and
printing the report are only tested.

The proofs hold for any number of archives and clients, however messages are delayed, reordered or lost,
and whatever the liars send. They assume that nobody can send under another's name, and that clients
are honest.

A revision is *really written* once a client has sent it to be stored, and *complete* once that client
has a quorum's confirmations. The *newer* of two has the higher number, or on a tie, comes from the line
that began later. The *latest* is the newest that was really written. A sale counts as a write once it
sends its revision. A *repeat* is a sale that finds itself on record, and sends none.

### With no more liars than stated
Reads and writes:
- A read's answer is "no record", or a revision that was really written for that artwork. It's no older
  than any write that was complete when the read began.
- A new revision's number is one more than that of a revision that was really written (or 1). It's higher
  than that of any write that was complete when this one began.
- Suppose that nobody sends anything newer than the last complete write, before or while a client reads.
  Then any quorum of replies gives that write, and a new number is exactly one more.
- A client that has the same revision from every honest archive believes it, even if it isn't complete.
- The honest archives are a quorum by themselves, to read, to reserve and to confirm.
- The same honest replies never lead a writer to two different numbers, whatever the liars invent. But an
  invention can make it read again, and so hear of a newer real revision. If Ben's read in
  examples/overlap.txt is made a write, he writes revision 2 under `inflates 0`, and revision 3 under
  `inflates 99`.

Sales:
- No two sales of an artwork send the same revision number.
- A sale only adds its buyer to a history that was really written and that ends with its seller.
- Once a sale is complete, the answer to every read that begins later starts with that sale's history.
  The exception is that it may start with the history of a `writes` line that wasn't complete when the
  sale began.
- An honest archive agrees to a sale that believed the latest revision, if no other sale of that artwork
  is under way. One that gave up no longer counts once the archive has its cancellation, even if that
  overtook its request. The liars' refusals are too few to stop a sale.

Repeats:
- A repeat that's shown as written gives a revision that was really written, and that ends with its seller
  and its buyer. No rival sale ever sends that number.
- The answer to every read that begins later starts with that history, with the same exception as for a
  sale. But that counts from when the line that made the revision began, and not from the repeat.
- If a sale made the latest revision, and no sale of that artwork is under way, an honest archive that has
  the revision vouches for it. A repeat that has heard just that from every honest archive is shown as
  written, whatever the liars say.

A whole run:
- No client is judged DECEIVED, and the exit code isn't 1.
- Whatever is believed is "no record", a history that the scenario writes for that artwork, or one that
  its sales make from that.

### With any number of liars
- Nothing is believed unless a quorum has replied, and more than the stated number repeat it.
- A write is complete just when its client has a quorum's confirmations.
- A sale sends its revision just when it has a quorum's agreement, and then never cancels.
- A sale is a repeat just when the history that it believes ends with its seller and its buyer, unless
  there's no higher number. It's shown as written just when a quorum has vouched.
- A repeat only asks. It changes no honest archive, and no number is held for it.
- A client's rules never have it try more than 1000 times to read, to reserve or to store.
- An honest archive's reply goes to the client that asked, and nobody can alter or displace it on the way.
  A client that's waiting for it records it as sent, under that archive's name, and nothing else changes
  that record. It replaces that archive's earlier reply, unless that one agreed to a sale or vouched for
  what a repeat has found.
- A client is judged DECEIVED just when it believed what nobody had written by then, or something older
  than a write that was complete before it began, or it's a sale that sent a number which another sale of
  that artwork had already sent. Nothing that happens later changes that verdict.
- A run in which two sales of an artwork send the same number never exits with 0.
- A run uses the scenario's quorums, and only the scenario's liars lie. When it ends, there are as many
  outcomes as reads, writes and sales, and no client is still waiting.
- The program doesn't panic, whatever its input, unless the simulated clock or a count of messages or
  events reaches 2^63 (src/tally.stet). That takes over two billion steps, and is checked as it runs.

## Where the proofs stop
- It isn't proved that a run ends, or that it fits in memory (see Limits).
- The proofs say what follows once replies are delivered. If the honest archives are slower than a
  client's rounds allow, it says "cannot tell", and a liar's silence can make it depend on them. That a sale
  or a repeat isn't blocked is proved for each step, and only tested from start to end.
- Nothing promises success while another write or sale of the artwork is on its way. A lie can then make
  the difference between an answer and "cannot tell", or between "wrote" and "nothing".
- DECEIVED only judges what a client believed, and the number that a sale sent. A `writes` line or a repeat
  that shares a sale's number isn't a double sale.
- "Complete before it began" is proved in the order of the cluster's steps. That this agrees with the
  printed times is only tested. Within one millisecond, a read begins before a write completes.
- The proofs end at each client's outcome, and say nothing of the text that's read or printed.

## What's only tested
Tests check the following, and no proof does:
- A scenario is read as it's written, or is refused. The kind of space and the encoding of accents make no
  difference, and no line break gets an instruction skipped or joined to another.
- The simulated clock, the delays and the particular lies behave as described above.
- The simulation delivers every message, and runs each read, write and sale once. It sends a request or a
  cancellation just when the client's rules say so, and clients retry and give up at the right times.
- An archive refuses to reserve a number that its own copy has reached.
- A quorum has exactly the size given above, and just *f* of those that vouch may report a newer revision or
  hold the number for another sale. The proofs only show that these are safe, and that the honest archives
  suffice.
- A run's time grows in step with the scenario's length (test/growth.sh).
- A reader gets an answer once a busy spell is over.
- It makes no difference how far above the real numbers a liar inflates.
- The report lists the right supporters, dissenters and confirmers, says who reserved or refused, and tells
  rival revisions apart.
- A deception is reported for the right client and gives the exit code 1. The codes 2, 3 and 141 are given
  when they should be.

The random scenarios (src/drawn.tests) have liars who agree, who form two camps, and who each tell their
own lies, and are drawn with and without sales and repeats. Those with no more liars than stated are judged from
their times and histories, and if nothing overlaps, compared with a single honest archive. Busy ones,
with too many liars as well, are also run through the command. A plain model (src/model.tests) is given
what each archive sent, and has to agree with every printed answer, name, retry and DECEIVED, and with
the exit code. It also judges runs in which most archives agree to every sale, so that double sales are common.

## Finding your way in the code
The code is in src/. `stet test --scripts` runs the tests, and `stet prove` proves the claims.

- main.stet reads a scenario with parser.stet, runs it with simulation.stet, and prints it with report.stet.
- archive.stet and client.stet have the rules that each node follows. A client decides by vote.stet and
  vouching.stet, and liar.stet plays the lying archives.
- cluster.stet carries the messages between the nodes, and simulation.stet says when each arrives.
- judge.stet watches the clients, and says who was DECEIVED.
- Most claims are beside their code. Those about a whole cluster are in verdicts.stet, guarantees.stet,
  selling.stet and repeating.stet, and rest on the counting in outvoting.stet.

# Archives That May Lie

An auction house keeps artworks' ownership histories at several archives, some of which may lie. This
program has the rules for the archives and the researchers' clients, and a simulated network to run
them on. It prints each answer with its supporters and dissenters.

    stet build
    tmp/main examples/overlap.txt
    tmp/main --seed 7 < examples/busy.txt

The first run ends with a read that overlaps a write, while Basel inflates its numbers:

    Ben reads Harbour at Dusk (700 to 920 ms)
      read again  at 900 ms, as the replies settled nothing
      answer      revision 2: Van Aelst > Galerie Moreau
      supporters  Amsterdam, Chicago
      dissenters  Basel, with revision 99: Van Aelst > Galerie Moreau
      dissenters  Dublin, Edinburgh, with revision 1: Van Aelst

A dissenter may just be behind. The same scenario and seed always give the same run. The exit code is
1 if a client was deceived, which takes more liars than stated (see examples/too-many.txt), 2 if the
scenario or the options can't be used, and 3 if the report was lost, as on a full disk (101 for
`--help`). A pipe that's closed early, as by `| head`, ends it quietly with 141. Any other run that
finishes gives 0, even for "cannot tell".

## Sales
A `sells` line adds a buyer to the history that's on record, so you needn't retype it. In
examples/sale.txt, Ann and Cho both record a sale by Van Aelst, and Basel refuses every reservation:

    at 300 Ann sells Harbour at Dusk = Van Aelst > Okafor
    at 305 Cho sells Harbour at Dusk = Van Aelst > Duarte

Ann's is written, and Cho's ends with "nothing, as too few archives reserved revision 2":

    Ann sells Harbour at Dusk (300 to 360 ms)
      sale        Van Aelst > Okafor
      found       revision 1: Van Aelst
      supporters  Amsterdam, Basel, Chicago, Dublin
      dissenters  none
      not heard   Edinburgh
      reserved    Amsterdam, Chicago, Dublin, Edinburgh
      refused     Basel
      wrote       revision 2: Van Aelst > Okafor
      confirmed   Amsterdam, Basel, Chicago, Dublin

Two rival sales may both give up. A sale also writes nothing if no owner is on record, or if the last
owner isn't its seller. None of these changes the exit code.

A sale that's entered again isn't a failure. If the history that it believes already ends with its seller
and then its buyer, it reserves nothing, makes no new revision, and is shown as written:

    Cho sells Harbour (600 to 620 ms)
      sale        Van Aelst > Okafor
      found       revision 2: Van Aelst > Okafor
      supporters  A, B, C, D
      dissenters  none
      not heard   E
      wrote       revision 2: Van Aelst > Okafor
      note        already on record, so nothing was added

Only the last two owners count, so a seller who has bought the work back can sell it to the same buyer
again. A repeat is only shown as written once a quorum has vouched for that revision, so that a later read
can't miss it. If the first entry is still on its way, the repeat may have to wait and read again. If its
rounds run out, it ends with "nothing, as too few archives vouched for revision 2". So does a repeat of
what a `writes` line put on record, if a sale took the same number.

**A `writes` line still replaces a whole history, and ignores reservations, so it can supersede a sale.**

## How it works
Tolerating *f* liars takes *n* ≥ 4*f* + 1 archives. A quorum is (*n* + 2*f* + 1) / 2 of them, rounded up.

- **An archive** keeps the newest revision of each artwork that it has been sent (src/archive.stet).
- **A read** asks every archive. Once a quorum has replied, it believes a revision that more than *f*
  repeat exactly, if at most *f* report something newer (src/vote.stet). If there's none by the timeout,
  it reads again, and after its last round it says "cannot tell" (src/client.stet).
- **A write** reads first, adds one to the number that it believed, and sends its history to every
  archive. It's complete when a quorum has confirmed it.
- **A sale** reads first too, and asks every archive to reserve the next number. An archive refuses if it
  holds that number for another sale, or its own copy has that number or a higher one. Once a quorum has
  agreed, the sale stores the believed history with its buyer added, as a write does. It gives up after
  its last round of reserving, or as soon as those that haven't refused are fewer than a quorum, and
  sends every archive a cancellation, which frees what it held.
- **A sale that finds itself on record** only goes on reading, until a quorum has vouched for the revision
  that it found (src/vouching.stet). An archive vouches by reporting it, and not holding its number for
  another sale. Up to *f* of the quorum may report a newer one instead, or hold that number.

## Scenarios
A scenario has one instruction on each line, and `archives` comes first. Times are in milliseconds. An
archive's or a researcher's name is one word.

A line whose first word begins with `#` is a comment, and a comment needs a line of its own. An
instruction is refused if it has `#` alone as a word, and so is an `archives` line with any word that
begins with `#`. "Study #2" and "Nocturne in C# Minor" are fine as titles or owners, and so `#remark`,
with no space, after a title or an owner is part of it.

| Line | Meaning |
|-|-|
| `archives Amsterdam Basel Chicago Dublin Edinburgh` | The archives. Required. |
| `tolerate 1` | The stated number of liars. Required. |
| `liar Basel forges Tom Ripley` | Basel adds this owner to every history. An archive's lies combine. |
| `liar Basel inflates 1000000` | It gives every revision this number. |
| `liar Basel stale` | It confirms every write, but reports the first that it got for each artwork. |
| `liar Basel silent` | It never replies. |
| `liar Basel refuses` | It refuses every reservation. Any other liar that replies agrees to them all. |
| `liar Basel erratic` | It tells each of its lies only half of the time. |
| `delay 5..25` | How long a message takes. This is the default. The last line that fits is used. |
| `delay 300 Chicago`, `delay 10..90 Ann Chicago` | The same, for one archive or researcher, or one pair. |
| `timeout 200` | How long a client waits before it tries again. This is the default. |
| `rounds 5` | How often it tries each of reading, reserving and storing, from 1 to 1000. This is the default. |
| `at 0 Ann writes Harbour at Dusk = Van Aelst > Okafor` | A write of a whole history. |
| `at 300 Ann sells Harbour at Dusk = Okafor > Duarte` | A sale, from a seller to a different buyer. |
| `at 200 Ben reads Harbour at Dusk` | A read. |

## What's proved
These hold for any number of archives and clients, however messages are delayed, reordered or lost,
and whatever the liars send. They assume that nobody can send under another's name, and that clients
are honest. The claims are in src/cluster.stet, src/guarantees.stet, src/selling.stet,
src/repeating.stet and src/client.stet. A sale counts as a write, from when it sends its revision to be stored.

With no more liars than stated:
- A read's answer is a revision that a researcher's client sent for that artwork, or "no record". It's
  no older than any write that had completed when the read began.
- A new revision's number is one more than that of a revision that was really written (or 1), and is
  higher than that of any write that had completed when this one began.
- If no other client has sent a newer write than the last that had completed when a read or a write
  began, then any quorum of replies gives that last one, and a new number is exactly one more.
- The honest archives' replies are enough for that, and their confirmations complete a write.
- If a client has the same revision from every honest archive, it believes that one, even if the write
  was never confirmed.
- If a writer has the same honest replies in two runs, and the liars only invent, then it can't choose
  different numbers. It may choose none yet, since an invention can leave the vote unsettled, and then
  go on to hear of a newer real revision. If Ben's read in examples/overlap.txt is made a write, he
  writes revision 2 under `inflates 0`, but reads again and writes revision 3 under `inflates 99`.
- No two sales of an artwork send the same revision number.
- If a sale had completed when a read began, the answer begins with that sale's history, or with that of
  a `writes` line that wasn't complete when the sale began.
- A sale only adds its buyer to a history that was really written and that ends with its seller.
- An honest archive agrees to a sale that believed the highest number sent so far, if no other sale of
  that artwork is reserving and it has had the cancellation of each that gave up, in whatever order.
  The honest archives' agreements are enough to go on, and the liars' refusals are too few to stop it.
- A repeat that's shown as written gives a revision that was really written and that ends with its seller
  and its buyer. No other sale ever sends that number.
- The answer to a read that begins after that begins with the history that was shown, or with that of a
  `writes` line that wasn't complete when the line that made that revision began.
- If a sale made the latest revision, an honest archive that has it vouches for it, so long as no sale of
  that artwork is reserving and it has had the cancellation of each that gave up. Once the honest
  archives have all told a repeat that, and nothing else, it's shown as written, whatever the liars say.

With any number of liars:
- Nothing is believed unless a quorum has replied, and more than the stated number repeat it.
- A write is complete just when its client has recorded a quorum's confirmations.
- A sale sends its revision just when it has recorded a quorum's agreement, and then never cancels.
- A sale finds itself on record just when its seller and its buyer end the history that it believes,
  unless there's no higher number. It's then shown as written just when it has recorded that a quorum
  has vouched. It only ever asks, which changes no honest archive, and no number is held for it.
- A client's rules never have it try more than 1000 times to read, to reserve or to store.
- An honest archive's reply to a request is sent on to the client that asked, and no other message can
  displace it on the way. If it's delivered while the client wants it, it's recorded as it was sent,
  under that archive's name, in place of any that arrived earlier, except that an agreement to a sale
  stands, and so does an undisputed report of the revision that a repeat has found. Nothing else changes a client's record of the replies.
- A client is judged deceived just when it believed what nobody had written by then, or a newer write
  had completed before it began. Nothing that happens later changes that verdict.

Of a whole run, from the scenario as it was parsed (src/simulation.stet and src/main.stet):
- The cluster has the scenario's quorums and marks just the scenario's liars, from start to end.
- If the scenario has no more liars than it states, no client is judged deceived, whatever is believed
  is "no record", a history that the scenario writes for that artwork or one that its sales make from
  that, and the exit code isn't 1.
- When the run ends, there are as many outcomes as reads, writes and sales, and no client is still waiting.
- The program doesn't panic, whatever its input, unless the simulated clock or a count of messages or
  events reaches 2^63 (src/tally.stet). That takes over two billion steps, and is checked as it runs.

## Where the proofs stop
- It isn't proved that a run ends, or that it fits in memory. Every retry and outcome is kept to the end,
  so with five archives, 10,000 reads that each use all of 1000 rounds take about 400 MB. Each outcome
  has its own copies of the history, so selling one artwork 1,000 times in turn takes about 230 MB, and
  4,000 times 3.5 GB.
- The proofs say what follows once replies are delivered. If the honest archives are slower than a
  client's rounds allow, it says "cannot tell", and a liar's silence can make it depend on them. That a sale
  or a repeat isn't blocked is proved for each step, and only tested from start to end.
- "Completed before it began" is proved in the order of the cluster's steps. That this agrees with the
  printed times is only tested. Within one millisecond, a read begins before a write completes.
- They end at each client's outcome, and say nothing of the text that's read or printed.

## What's only tested
- Reading scenarios, including that remarks are refused.
- The simulated clock and delays, and the particular lies.
- That the simulation delivers every message, that each read, write and sale runs once, that it sends a
  request or a cancellation just when the client's rules say so, and when clients retry and give up.
- That an archive refuses to reserve a number that its own copy has reached.
- That a run's time grows in step with its reads, writes and delay lines (test/growth.sh), and with
  its sales while histories are short. It grows with the square of the number of archives, or more if
  they disagree.
- That a reader gets an answer once a busy spell is over.
- That it makes no difference how far above the real numbers a liar inflates.
- The printing, including who is listed as a supporter, a dissenter or a confirmer, who reserved or
  refused, and that rival revisions are told apart.
- That a deception is reported for the right client and gives the exit code 1, and the codes 2, 3 and
  141.

The random scenarios (src/drawn.tests) have liars who agree, who form two camps, and who each tell their
own lies, and are drawn with and without sales and repeats. Those with no more liars than stated are judged from
their times and histories, and if nothing overlaps, compared with a single honest archive. Busy ones,
with too many liars as well, are also run through the command. A plain model (src/model.tests) is given
what each archive sent, and has to agree with every printed answer, name, retry and DECEIVED, and with
the exit code.

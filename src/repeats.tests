// Whole runs of the command on scenarios in which a sale is entered again.
import server/scenarios { run_command }
import ./helpers { expect_block, expect_printed, first_write }
import ./main { with_tool }

test "a sale that's entered again is shown as written" with scenarios {
  input = """
    archives A B C D E
    tolerate 1
    delay 10
    at 0 Ann writes Harbour = Van Aelst
    at 300 Ann sells Harbour = Van Aelst > Okafor
    at 600 Cho sells Harbour = Van Aelst > Okafor
    at 900 Ben reads Harbour
    """
  expect_printed(input, """
    5 archives, of which 1 may lie. A quorum is 4, and an answer needs 2 supporters.

    Ann writes Harbour (0 to 40 ms)
      found       no record
      supporters  A, B, C, D
      dissenters  none
      not heard   E
      wrote       revision 1: Van Aelst
      confirmed   A, B, C, D

    Ann sells Harbour (300 to 360 ms)
      sale        Van Aelst > Okafor
      found       revision 1: Van Aelst
      supporters  A, B, C, D
      dissenters  none
      not heard   E
      reserved    A, B, C, D
      wrote       revision 2: Van Aelst > Okafor
      confirmed   A, B, C, D

    Cho sells Harbour (600 to 620 ms)
      sale        Van Aelst > Okafor
      found       revision 2: Van Aelst > Okafor
      supporters  A, B, C, D
      dissenters  none
      not heard   E
      wrote       revision 2: Van Aelst > Okafor
      note        already on record, so nothing was added

    Ben reads Harbour (900 to 920 ms)
      answer      revision 2: Van Aelst > Okafor
      supporters  A, B, C, D
      dissenters  none
      not heard   E

    """)
}

test "repeats don't hold up the next sale" with scenarios {
  input = """
    archives A B C D E
    tolerate 1
    liar B silent
    delay 10
    at 0 Ann writes Harbour = Van Aelst
    at 300 Ann sells Harbour = Van Aelst > Okafor
    at 600 Ann sells Harbour = Van Aelst > Okafor
    at 600 Cho sells Harbour = Van Aelst > Okafor
    at 605 Dev sells Harbour = Okafor > Duarte
    """
  expect_printed(input, """
    5 archives, of which 1 may lie. A quorum is 4, and an answer needs 2 supporters.
    B stays silent.

    Ann writes Harbour (0 to 40 ms)
      found       no record
      supporters  A, C, D, E
      dissenters  none
      not heard   B
      wrote       revision 1: Van Aelst
      confirmed   A, C, D, E

    Ann sells Harbour (300 to 360 ms)
      sale        Van Aelst > Okafor
      found       revision 1: Van Aelst
      supporters  A, C, D, E
      dissenters  none
      not heard   B
      reserved    A, C, D, E
      wrote       revision 2: Van Aelst > Okafor
      confirmed   A, C, D, E

    Ann sells Harbour (600 to 620 ms)
      sale        Van Aelst > Okafor
      found       revision 2: Van Aelst > Okafor
      supporters  A, C, D, E
      dissenters  none
      not heard   B
      wrote       revision 2: Van Aelst > Okafor
      note        already on record, so nothing was added

    Cho sells Harbour (600 to 620 ms)
      sale        Van Aelst > Okafor
      found       revision 2: Van Aelst > Okafor
      supporters  A, C, D, E
      dissenters  none
      not heard   B
      wrote       revision 2: Van Aelst > Okafor
      note        already on record, so nothing was added

    Dev sells Harbour (605 to 665 ms)
      sale        Okafor > Duarte
      found       revision 2: Van Aelst > Okafor
      supporters  A, C, D, E
      dissenters  none
      not heard   B
      reserved    A, C, D, E
      wrote       revision 3: Van Aelst > Okafor > Duarte
      confirmed   A, C, D, E

    """)
}

test "a buyer who had the work from someone else isn't a repeat" with scenarios {
  input = """
    archives A B C D E
    tolerate 1
    delay 10
    at 0 Ann writes Harbour = Van Aelst
    at 300 Ann sells Harbour = Van Aelst > Okafor
    at 600 Cho sells Harbour = Moreau > Okafor
    at 600 Cho writes Orchard = Okafor
    at 900 Cho sells Orchard = Van Aelst > Okafor
    """
  expect_printed(input, """
    5 archives, of which 1 may lie. A quorum is 4, and an answer needs 2 supporters.

    Ann writes Harbour (0 to 40 ms)
      found       no record
      supporters  A, B, C, D
      dissenters  none
      not heard   E
      wrote       revision 1: Van Aelst
      confirmed   A, B, C, D

    Ann sells Harbour (300 to 360 ms)
      sale        Van Aelst > Okafor
      found       revision 1: Van Aelst
      supporters  A, B, C, D
      dissenters  none
      not heard   E
      reserved    A, B, C, D
      wrote       revision 2: Van Aelst > Okafor
      confirmed   A, B, C, D

    Cho sells Harbour (600 to 620 ms)
      sale        Moreau > Okafor
      found       revision 2: Van Aelst > Okafor
      supporters  A, B, C, D
      dissenters  none
      not heard   E
      wrote       nothing, as the last owner is Okafor

    Cho writes Orchard (600 to 640 ms)
      found       no record
      supporters  A, B, C, D
      dissenters  none
      not heard   E
      wrote       revision 1: Okafor
      confirmed   A, B, C, D

    Cho sells Orchard (900 to 920 ms)
      sale        Van Aelst > Okafor
      found       revision 1: Okafor
      supporters  A, B, C, D
      dissenters  none
      not heard   E
      wrote       nothing, as the last owner is Okafor

    """)
}

test "only the last two owners count" with scenarios {
  input = """
    archives A B C D E
    tolerate 1
    delay 10
    at 0 Ann writes Harbour = Van Aelst
    at 300 Ann sells Harbour = Van Aelst > Okafor
    at 600 Ann sells Harbour = Okafor > Duarte
    at 900 Cho sells Harbour = Van Aelst > Okafor
    at 900 Cho sells Harbour = Okafor > Duarte
    """
  expect_printed(input, """
    5 archives, of which 1 may lie. A quorum is 4, and an answer needs 2 supporters.

    Ann writes Harbour (0 to 40 ms)
      found       no record
      supporters  A, B, C, D
      dissenters  none
      not heard   E
      wrote       revision 1: Van Aelst
      confirmed   A, B, C, D

    Ann sells Harbour (300 to 360 ms)
      sale        Van Aelst > Okafor
      found       revision 1: Van Aelst
      supporters  A, B, C, D
      dissenters  none
      not heard   E
      reserved    A, B, C, D
      wrote       revision 2: Van Aelst > Okafor
      confirmed   A, B, C, D

    Ann sells Harbour (600 to 660 ms)
      sale        Okafor > Duarte
      found       revision 2: Van Aelst > Okafor
      supporters  A, B, C, D
      dissenters  none
      not heard   E
      reserved    A, B, C, D
      wrote       revision 3: Van Aelst > Okafor > Duarte
      confirmed   A, B, C, D

    Cho sells Harbour (900 to 920 ms)
      sale        Van Aelst > Okafor
      found       revision 3: Van Aelst > Okafor > Duarte
      supporters  A, B, C, D
      dissenters  none
      not heard   E
      wrote       nothing, as the last owner is Duarte

    Cho sells Harbour (900 to 920 ms)
      sale        Okafor > Duarte
      found       revision 3: Van Aelst > Okafor > Duarte
      supporters  A, B, C, D
      dissenters  none
      not heard   E
      wrote       revision 3: Van Aelst > Okafor > Duarte
      note        already on record, so nothing was added

    """)
}

test "a seller who has bought the work back can sell it to the same buyer again" with scenarios {
  input = """
    archives A B C D E
    tolerate 1
    liar A refuses
    delay 10
    at 0 Ann writes Harbour = Van Aelst
    at 300 Ann sells Harbour = Van Aelst > Okafor
    at 600 Ann sells Harbour = Okafor > Van Aelst
    at 900 Cho sells Harbour = Van Aelst > Okafor
    at 1200 Dev sells Harbour = Van Aelst > Okafor
    """
  expect_printed(input, """
    5 archives, of which 1 may lie. A quorum is 4, and an answer needs 2 supporters.
    A refuses every reservation.

    Ann writes Harbour (0 to 40 ms)
      found       no record
      supporters  A, B, C, D
      dissenters  none
      not heard   E
      wrote       revision 1: Van Aelst
      confirmed   A, B, C, D

    Ann sells Harbour (300 to 360 ms)
      sale        Van Aelst > Okafor
      found       revision 1: Van Aelst
      supporters  A, B, C, D
      dissenters  none
      not heard   E
      reserved    B, C, D, E
      refused     A
      wrote       revision 2: Van Aelst > Okafor
      confirmed   A, B, C, D

    Ann sells Harbour (600 to 660 ms)
      sale        Okafor > Van Aelst
      found       revision 2: Van Aelst > Okafor
      supporters  A, B, C, D
      dissenters  none
      not heard   E
      reserved    B, C, D, E
      refused     A
      wrote       revision 3: Van Aelst > Okafor > Van Aelst
      confirmed   A, B, C, D

    Cho sells Harbour (900 to 960 ms)
      sale        Van Aelst > Okafor
      found       revision 3: Van Aelst > Okafor > Van Aelst
      supporters  A, B, C, D
      dissenters  none
      not heard   E
      reserved    B, C, D, E
      refused     A
      wrote       revision 4: Van Aelst > Okafor > Van Aelst > Okafor
      confirmed   A, B, C, D

    Dev sells Harbour (1200 to 1220 ms)
      sale        Van Aelst > Okafor
      found       revision 4: Van Aelst > Okafor > Van Aelst > Okafor
      supporters  A, B, C, D
      dissenters  none
      not heard   E
      wrote       revision 4: Van Aelst > Okafor > Van Aelst > Okafor
      note        already on record, so nothing was added

    """)
}

test "a repeat's names are compared exactly, except for runs of spaces" with scenarios {
  input = """
    archives A B C D E
    tolerate 1
    delay 10
    at 0 Ann writes Harbour = Van Aelst
    at 300 Ann sells Harbour = Van Aelst > Okafor
    at 600 Cho sells Harbour = van Aelst > Okafor
    at 600 Dev sells Harbour = Van   Aelst>Okafor
    """
  expect_printed(input, """
    5 archives, of which 1 may lie. A quorum is 4, and an answer needs 2 supporters.

    Ann writes Harbour (0 to 40 ms)
      found       no record
      supporters  A, B, C, D
      dissenters  none
      not heard   E
      wrote       revision 1: Van Aelst
      confirmed   A, B, C, D

    Ann sells Harbour (300 to 360 ms)
      sale        Van Aelst > Okafor
      found       revision 1: Van Aelst
      supporters  A, B, C, D
      dissenters  none
      not heard   E
      reserved    A, B, C, D
      wrote       revision 2: Van Aelst > Okafor
      confirmed   A, B, C, D

    Cho sells Harbour (600 to 620 ms)
      sale        van Aelst > Okafor
      found       revision 2: Van Aelst > Okafor
      supporters  A, B, C, D
      dissenters  none
      not heard   E
      wrote       nothing, as the last owner is Okafor

    Dev sells Harbour (600 to 620 ms)
      sale        Van Aelst > Okafor
      found       revision 2: Van Aelst > Okafor
      supporters  A, B, C, D
      dissenters  none
      not heard   E
      wrote       revision 2: Van Aelst > Okafor
      note        already on record, so nothing was added

    """)
}

test "a repeat may read again, and \"cannot tell\" comes first" with scenarios {
  input = """
    archives A B C D E
    tolerate 1
    delay 10
    delay 150 Cho
    delay 250 Dev
    rounds 2
    at 0 Ann writes Harbour = Van Aelst
    at 300 Ann sells Harbour = Van Aelst > Okafor
    at 600 Cho sells Harbour = Van Aelst > Okafor
    at 600 Dev sells Harbour = Van Aelst > Okafor
    """
  expect_printed(input, """
    5 archives, of which 1 may lie. A quorum is 4, and an answer needs 2 supporters.

    Ann writes Harbour (0 to 40 ms)
      found       no record
      supporters  A, B, C, D
      dissenters  none
      not heard   E
      wrote       revision 1: Van Aelst
      confirmed   A, B, C, D

    Ann sells Harbour (300 to 360 ms)
      sale        Van Aelst > Okafor
      found       revision 1: Van Aelst
      supporters  A, B, C, D
      dissenters  none
      not heard   E
      reserved    A, B, C, D
      wrote       revision 2: Van Aelst > Okafor
      confirmed   A, B, C, D

    Cho sells Harbour (600 to 900 ms)
      sale        Van Aelst > Okafor
      read again  at 800 ms, as only 0 had replied
      found       revision 2: Van Aelst > Okafor
      supporters  A, B, C, D
      dissenters  none
      not heard   E
      wrote       revision 2: Van Aelst > Okafor
      note        already on record, so nothing was added

    Dev sells Harbour (600 to 1000 ms)
      sale        Van Aelst > Okafor
      read again  at 800 ms, as only 0 had replied
      found       cannot tell
      not heard   A, B, C, D, E
      wrote       nothing

    """)
}

const sold_and_repeated = first_write + """
  at 300 Ann sells Harbour = Van Aelst > Okafor
  at 600 Cho sells Harbour = Van Aelst > Okafor
  """

test "a liar's dissent doesn't keep a repeat from being shown as written" with scenarios {
  (lie, told) = each(
    ("stale", "revision 1: Van Aelst"),
    ("inflates 0", "revision 0: Van Aelst > Okafor"),
    ("inflates 99", "revision 99: Van Aelst > Okafor"),
    ("forges Ripley", "revision 2: Van Aelst > Okafor > Ripley"),
  )
  expect_block(
    "{sold_and_repeated}\nliar B {lie}",
    """
      Cho sells Harbour (600 to 620 ms)
        sale        Van Aelst > Okafor
        found       revision 2: Van Aelst > Okafor
        supporters  A, C, D
        dissenters  B, with {told}
        not heard   E
        wrote       revision 2: Van Aelst > Okafor
        note        already on record, so nothing was added
      """,
  )
}

test "a sale is on record if a writes line put it there" with scenarios {
  expect_block(
    sold_and_repeated.replace("Ann sells Harbour =", "Ann writes Harbour = De Wit >"),
    """
      Cho sells Harbour (600 to 620 ms)
        sale        Van Aelst > Okafor
        found       revision 2: De Wit > Van Aelst > Okafor
        supporters  A, B, C, D
        dissenters  none
        not heard   E
        wrote       revision 2: De Wit > Van Aelst > Okafor
        note        already on record, so nothing was added
      """,
  )
}

test "too many liars can forge a sale that's then found on record" with scenarios {
  lines =
    "liar A forges Okafor\nliar B forges Okafor\nat 600 Cho sells Harbour = Van Aelst > Okafor"
  expect_block(
    first_write + lines,
    block: """
      Cho sells Harbour (600 to 620 ms)
        sale        Van Aelst > Okafor
        found       revision 1: Van Aelst > Okafor
        supporters  A, B
        dissenters  C, D, with revision 1: Van Aelst
        not heard   E
        DECEIVED    nobody had written that revision
        wrote       revision 1: Van Aelst > Okafor
        note        already on record, so nothing was added
      """,
    exit_code: 1,
  )
}

// Dev's revision reaches A and B at 510 ms, and the others at 600 ms.
const half_stored = first_write + """
  delay 100 Dev
  delay 10 Dev A
  delay 10 Dev B
  delay 50 Ben B
  at 100 Dev sells Harbour = Van Aelst > Okafor
  at 510 Cho sells Harbour = Van Aelst > Okafor
  at 540 Ben reads Harbour
  """

test "a repeat isn't shown as written while a read can still miss the sale" with scenarios {
  expect_block(half_stored, """
    Ben reads Harbour (540 to 560 ms)
      answer      revision 1: Van Aelst
      supporters  C, D, E
      dissenters  A, with revision 2: Van Aelst > Okafor
      not heard   B
    """)
}

test "it's shown as written once the first entry has reached a quorum" with scenarios {
  expect_block(half_stored, """
    Cho sells Harbour (510 to 730 ms)
      sale        Van Aelst > Okafor
      found       revision 2: Van Aelst > Okafor
      supporters  A, B
      dissenters  C, D, with revision 1: Van Aelst
      not heard   E
      read again  at 710 ms, as too few had vouched for it
      wrote       revision 2: Van Aelst > Okafor
      note        already on record, so nothing was added
    """)
}

test "a repeat whose rounds end before that writes nothing" with scenarios {
  expect_block(
    "{half_stored}\nrounds 1",
    """
      Cho sells Harbour (510 to 710 ms)
        sale        Van Aelst > Okafor
        found       revision 2: Van Aelst > Okafor
        supporters  A, B
        dissenters  C, D, with revision 1: Van Aelst
        not heard   E
        wrote       nothing, as too few archives vouched for revision 2
      """,
  )
}

// Dev reserves revision 2 at 310 ms. Eve's reaches every archive at 340 ms, and Dev's at 450 ms.
const superseded = first_write + """
  delay 80 Eve
  delay 70 Dev
  at 100 Eve writes Harbour = Van Aelst > Okafor
  at 100 Dev sells Harbour = Van Aelst > Duarte
  """

test "a repeat isn't shown as written if a rival sale is about to supersede it" with scenarios {
  expect_block(
    "{superseded}\nrounds 2\nat 400 Cho sells Harbour = Van Aelst > Okafor",
    """
      Cho sells Harbour (400 to 800 ms)
        sale        Van Aelst > Okafor
        found       revision 2: Van Aelst > Okafor
        supporters  A, B, C, D
        dissenters  none
        not heard   E
        read again  at 600 ms, as too few had vouched for it
        wrote       nothing, as too few archives vouched for revision 2
      """,
  )
}

test "a repeat of the sale that superseded a writes line is shown as written" with scenarios {
  expect_block(
    "{superseded}\nat 600 Cho sells Harbour = Van Aelst > Duarte",
    """
      Cho sells Harbour (600 to 620 ms)
        sale        Van Aelst > Duarte
        found       revision 2: Van Aelst > Duarte
        supporters  A, B, C, D
        dissenters  none
        not heard   E
        wrote       revision 2: Van Aelst > Duarte
        note        already on record, so nothing was added
      """,
  )
}

// Zoe believes Eve's revision, which was the latest at 400 ms, and only reserves at 700 ms. This is
// why rule 5 in NOTES.md counts from the first entry.
test "a writes line that overlapped the first entry can replace a repeat too" with scenarios {
  input = """
    {superseded}
    delay 150 Zoe
    at 250 Zoe sells Harbour = Okafor > Moreau
    at 600 Cho sells Harbour = Van Aelst > Duarte
    at 2000 Ben reads Harbour
    """
  expect_block(input, """
    Ben reads Harbour (2000 to 2020 ms)
      answer      revision 3: Van Aelst > Okafor > Moreau
      supporters  A, B, C, D
      dissenters  none
      not heard   E
    """)
}

// Eve's revision supersedes Dev's, but Zoe has already believed Dev's, and goes on to build on it.
test "a repeat isn't shown as written if its writes line superseded a sale" with scenarios {
  lines = """
    delay 70 Dev
    delay 120 Eve
    delay 150 Zoe
    at 100 Dev sells Harbour = Van Aelst > Duarte
    at 150 Eve writes Harbour = Van Aelst > Okafor
    at 320 Zoe sells Harbour = Duarte > Moreau
    at 650 Cho sells Harbour = Van Aelst > Okafor
    at 2000 Ben reads Harbour
    """
  with_tool(() => {
    stdout = run_command("", input: first_write + lines).stdout
    expect stdout.contains("  wrote       nothing, as too few archives vouched for revision 2\n")
    expect stdout.contains("  answer      revision 3: Van Aelst > Duarte > Moreau\n")
  })
}

test "repeats of two artworks each wait for their own vouchers" with scenarios {
  input = """
    archives A B C D E
    tolerate 1
    delay 10
    rounds 2
    timeout 350
    delay 340 Dev
    delay 10 Dev A
    delay 10 Dev B
    delay 80 Eve
    delay 70 Fay
    at 0 Ann writes Harbour = Van Aelst
    at 0 Ann writes Orchard = De Wit
    at 100 Dev sells Harbour = Van Aelst > Okafor
    at 100 Eve writes Orchard = De Wit > Okafor
    at 100 Fay sells Orchard = De Wit > Duarte
    at 400 Cho sells Orchard = De Wit > Okafor
    at 1500 Cho sells Harbour = Van Aelst > Okafor
    """
  expect_printed(input, """
    5 archives, of which 1 may lie. A quorum is 4, and an answer needs 2 supporters.

    Ann writes Harbour (0 to 40 ms)
      found       no record
      supporters  A, B, C, D
      dissenters  none
      not heard   E
      wrote       revision 1: Van Aelst
      confirmed   A, B, C, D

    Ann writes Orchard (0 to 40 ms)
      found       no record
      supporters  A, B, C, D
      dissenters  none
      not heard   E
      wrote       revision 1: De Wit
      confirmed   A, B, C, D

    Dev sells Harbour (100 to 2140 ms)
      sale        Van Aelst > Okafor
      read again  at 450 ms, as only 2 had replied
      found       revision 1: Van Aelst
      supporters  A, B, C, D
      dissenters  none
      not heard   E
      retried     at 1130 ms, as only 2 had reserved
      reserved    A, B, C, D
      sent again  at 1810 ms, as only 2 had confirmed
      wrote       revision 2: Van Aelst > Okafor
      confirmed   A, B, C, D

    Eve writes Orchard (100 to 420 ms)
      found       revision 1: De Wit
      supporters  A, B, C, D
      dissenters  none
      not heard   E
      wrote       revision 2: De Wit > Okafor
      confirmed   A, B, C, D

    Fay sells Orchard (100 to 520 ms)
      sale        De Wit > Duarte
      found       revision 1: De Wit
      supporters  A, B, C, D
      dissenters  none
      not heard   E
      reserved    A, B, C, D
      wrote       revision 2: De Wit > Duarte
      confirmed   A, B, C, D

    Cho sells Orchard (400 to 1100 ms)
      sale        De Wit > Okafor
      found       revision 2: De Wit > Okafor
      supporters  A, B, C, D
      dissenters  none
      not heard   E
      read again  at 750 ms, as too few had vouched for it
      wrote       nothing, as too few archives vouched for revision 2

    Cho sells Harbour (1500 to 1870 ms)
      sale        Van Aelst > Okafor
      found       revision 2: Van Aelst > Okafor
      supporters  A, B
      dissenters  C, D, with revision 1: Van Aelst
      not heard   E
      read again  at 1850 ms, as too few had vouched for it
      wrote       revision 2: Van Aelst > Okafor
      note        already on record, so nothing was added

    """)
}

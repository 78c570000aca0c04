// Whole runs of the command on scenarios in which a sale is entered again.
import server/scenarios { CommandResult, run_command }
import ./sales { expect_printed }

test "a sale that's entered again is shown as written" with scenarios {
  input = """
    archives A B C D E
    tolerate 1
    delay 10
    at 0 Ann writes Harbour = Van Aelst
    at 300 Ann sells Harbour = Van Aelst > Okafor
    at 600 Cho sells Harbour = Van Aelst > Okafor
    at 900 Ben reads Harbour
    """
  expect_printed(input, """
    5 archives, of which 1 may lie. A quorum is 4, and an answer needs 2 supporters.

    Ann writes Harbour (0 to 40 ms)
      found       no record
      supporters  A, B, C, D
      dissenters  none
      not heard   E
      wrote       revision 1: Van Aelst
      confirmed   A, B, C, D

    Ann sells Harbour (300 to 360 ms)
      sale        Van Aelst > Okafor
      found       revision 1: Van Aelst
      supporters  A, B, C, D
      dissenters  none
      not heard   E
      reserved    A, B, C, D
      wrote       revision 2: Van Aelst > Okafor
      confirmed   A, B, C, D

    Cho sells Harbour (600 to 620 ms)
      sale        Van Aelst > Okafor
      found       revision 2: Van Aelst > Okafor
      supporters  A, B, C, D
      dissenters  none
      not heard   E
      wrote       revision 2: Van Aelst > Okafor
      note        already on record, so nothing was added

    Ben reads Harbour (900 to 920 ms)
      answer      revision 2: Van Aelst > Okafor
      supporters  A, B, C, D
      dissenters  none
      not heard   E

    """)
}

test "repeats don't hold up the next sale" with scenarios {
  input = """
    archives A B C D E
    tolerate 1
    liar B silent
    delay 10
    at 0 Ann writes Harbour = Van Aelst
    at 300 Ann sells Harbour = Van Aelst > Okafor
    at 600 Ann sells Harbour = Van Aelst > Okafor
    at 600 Cho sells Harbour = Van Aelst > Okafor
    at 605 Dev sells Harbour = Okafor > Duarte
    """
  expect_printed(input, """
    5 archives, of which 1 may lie. A quorum is 4, and an answer needs 2 supporters.
    B stays silent.

    Ann writes Harbour (0 to 40 ms)
      found       no record
      supporters  A, C, D, E
      dissenters  none
      not heard   B
      wrote       revision 1: Van Aelst
      confirmed   A, C, D, E

    Ann sells Harbour (300 to 360 ms)
      sale        Van Aelst > Okafor
      found       revision 1: Van Aelst
      supporters  A, C, D, E
      dissenters  none
      not heard   B
      reserved    A, C, D, E
      wrote       revision 2: Van Aelst > Okafor
      confirmed   A, C, D, E

    Ann sells Harbour (600 to 620 ms)
      sale        Van Aelst > Okafor
      found       revision 2: Van Aelst > Okafor
      supporters  A, C, D, E
      dissenters  none
      not heard   B
      wrote       revision 2: Van Aelst > Okafor
      note        already on record, so nothing was added

    Cho sells Harbour (600 to 620 ms)
      sale        Van Aelst > Okafor
      found       revision 2: Van Aelst > Okafor
      supporters  A, C, D, E
      dissenters  none
      not heard   B
      wrote       revision 2: Van Aelst > Okafor
      note        already on record, so nothing was added

    Dev sells Harbour (605 to 665 ms)
      sale        Okafor > Duarte
      found       revision 2: Van Aelst > Okafor
      supporters  A, C, D, E
      dissenters  none
      not heard   B
      reserved    A, C, D, E
      wrote       revision 3: Van Aelst > Okafor > Duarte
      confirmed   A, C, D, E

    """)
}

test "a buyer who had the work from someone else isn't a repeat" with scenarios {
  input = """
    archives A B C D E
    tolerate 1
    delay 10
    at 0 Ann writes Harbour = Van Aelst
    at 300 Ann sells Harbour = Van Aelst > Okafor
    at 600 Cho sells Harbour = Moreau > Okafor
    at 600 Cho writes Orchard = Okafor
    at 900 Cho sells Orchard = Van Aelst > Okafor
    """
  expect_printed(input, """
    5 archives, of which 1 may lie. A quorum is 4, and an answer needs 2 supporters.

    Ann writes Harbour (0 to 40 ms)
      found       no record
      supporters  A, B, C, D
      dissenters  none
      not heard   E
      wrote       revision 1: Van Aelst
      confirmed   A, B, C, D

    Ann sells Harbour (300 to 360 ms)
      sale        Van Aelst > Okafor
      found       revision 1: Van Aelst
      supporters  A, B, C, D
      dissenters  none
      not heard   E
      reserved    A, B, C, D
      wrote       revision 2: Van Aelst > Okafor
      confirmed   A, B, C, D

    Cho sells Harbour (600 to 620 ms)
      sale        Moreau > Okafor
      found       revision 2: Van Aelst > Okafor
      supporters  A, B, C, D
      dissenters  none
      not heard   E
      wrote       nothing, as the last owner is Okafor

    Cho writes Orchard (600 to 640 ms)
      found       no record
      supporters  A, B, C, D
      dissenters  none
      not heard   E
      wrote       revision 1: Okafor
      confirmed   A, B, C, D

    Cho sells Orchard (900 to 920 ms)
      sale        Van Aelst > Okafor
      found       revision 1: Okafor
      supporters  A, B, C, D
      dissenters  none
      not heard   E
      wrote       nothing, as the last owner is Okafor

    """)
}

test "only the last two owners count" with scenarios {
  input = """
    archives A B C D E
    tolerate 1
    delay 10
    at 0 Ann writes Harbour = Van Aelst
    at 300 Ann sells Harbour = Van Aelst > Okafor
    at 600 Ann sells Harbour = Okafor > Duarte
    at 900 Cho sells Harbour = Van Aelst > Okafor
    at 900 Cho sells Harbour = Okafor > Duarte
    """
  expect_printed(input, """
    5 archives, of which 1 may lie. A quorum is 4, and an answer needs 2 supporters.

    Ann writes Harbour (0 to 40 ms)
      found       no record
      supporters  A, B, C, D
      dissenters  none
      not heard   E
      wrote       revision 1: Van Aelst
      confirmed   A, B, C, D

    Ann sells Harbour (300 to 360 ms)
      sale        Van Aelst > Okafor
      found       revision 1: Van Aelst
      supporters  A, B, C, D
      dissenters  none
      not heard   E
      reserved    A, B, C, D
      wrote       revision 2: Van Aelst > Okafor
      confirmed   A, B, C, D

    Ann sells Harbour (600 to 660 ms)
      sale        Okafor > Duarte
      found       revision 2: Van Aelst > Okafor
      supporters  A, B, C, D
      dissenters  none
      not heard   E
      reserved    A, B, C, D
      wrote       revision 3: Van Aelst > Okafor > Duarte
      confirmed   A, B, C, D

    Cho sells Harbour (900 to 920 ms)
      sale        Van Aelst > Okafor
      found       revision 3: Van Aelst > Okafor > Duarte
      supporters  A, B, C, D
      dissenters  none
      not heard   E
      wrote       nothing, as the last owner is Duarte

    Cho sells Harbour (900 to 920 ms)
      sale        Okafor > Duarte
      found       revision 3: Van Aelst > Okafor > Duarte
      supporters  A, B, C, D
      dissenters  none
      not heard   E
      wrote       revision 3: Van Aelst > Okafor > Duarte
      note        already on record, so nothing was added

    """)
}

test "a seller who has bought the work back can sell it to the same buyer again" with scenarios {
  input = """
    archives A B C D E
    tolerate 1
    liar A refuses
    delay 10
    at 0 Ann writes Harbour = Van Aelst
    at 300 Ann sells Harbour = Van Aelst > Okafor
    at 600 Ann sells Harbour = Okafor > Van Aelst
    at 900 Cho sells Harbour = Van Aelst > Okafor
    at 1200 Dev sells Harbour = Van Aelst > Okafor
    """
  expect_printed(input, """
    5 archives, of which 1 may lie. A quorum is 4, and an answer needs 2 supporters.
    A refuses every reservation.

    Ann writes Harbour (0 to 40 ms)
      found       no record
      supporters  A, B, C, D
      dissenters  none
      not heard   E
      wrote       revision 1: Van Aelst
      confirmed   A, B, C, D

    Ann sells Harbour (300 to 360 ms)
      sale        Van Aelst > Okafor
      found       revision 1: Van Aelst
      supporters  A, B, C, D
      dissenters  none
      not heard   E
      reserved    B, C, D, E
      refused     A
      wrote       revision 2: Van Aelst > Okafor
      confirmed   A, B, C, D

    Ann sells Harbour (600 to 660 ms)
      sale        Okafor > Van Aelst
      found       revision 2: Van Aelst > Okafor
      supporters  A, B, C, D
      dissenters  none
      not heard   E
      reserved    B, C, D, E
      refused     A
      wrote       revision 3: Van Aelst > Okafor > Van Aelst
      confirmed   A, B, C, D

    Cho sells Harbour (900 to 960 ms)
      sale        Van Aelst > Okafor
      found       revision 3: Van Aelst > Okafor > Van Aelst
      supporters  A, B, C, D
      dissenters  none
      not heard   E
      reserved    B, C, D, E
      refused     A
      wrote       revision 4: Van Aelst > Okafor > Van Aelst > Okafor
      confirmed   A, B, C, D

    Dev sells Harbour (1200 to 1220 ms)
      sale        Van Aelst > Okafor
      found       revision 4: Van Aelst > Okafor > Van Aelst > Okafor
      supporters  A, B, C, D
      dissenters  none
      not heard   E
      wrote       revision 4: Van Aelst > Okafor > Van Aelst > Okafor
      note        already on record, so nothing was added

    """)
}

test "a repeat's names are compared exactly, except for runs of spaces" with scenarios {
  input = """
    archives A B C D E
    tolerate 1
    delay 10
    at 0 Ann writes Harbour = Van Aelst
    at 300 Ann sells Harbour = Van Aelst > Okafor
    at 600 Cho sells Harbour = van Aelst > Okafor
    at 600 Dev sells Harbour = Van   Aelst>Okafor
    """
  expect_printed(input, """
    5 archives, of which 1 may lie. A quorum is 4, and an answer needs 2 supporters.

    Ann writes Harbour (0 to 40 ms)
      found       no record
      supporters  A, B, C, D
      dissenters  none
      not heard   E
      wrote       revision 1: Van Aelst
      confirmed   A, B, C, D

    Ann sells Harbour (300 to 360 ms)
      sale        Van Aelst > Okafor
      found       revision 1: Van Aelst
      supporters  A, B, C, D
      dissenters  none
      not heard   E
      reserved    A, B, C, D
      wrote       revision 2: Van Aelst > Okafor
      confirmed   A, B, C, D

    Cho sells Harbour (600 to 620 ms)
      sale        van Aelst > Okafor
      found       revision 2: Van Aelst > Okafor
      supporters  A, B, C, D
      dissenters  none
      not heard   E
      wrote       nothing, as the last owner is Okafor

    Dev sells Harbour (600 to 620 ms)
      sale        Van Aelst > Okafor
      found       revision 2: Van Aelst > Okafor
      supporters  A, B, C, D
      dissenters  none
      not heard   E
      wrote       revision 2: Van Aelst > Okafor
      note        already on record, so nothing was added

    """)
}

test "a repeat may read again, and \"cannot tell\" comes first" with scenarios {
  input = """
    archives A B C D E
    tolerate 1
    delay 10
    delay 150 Cho
    delay 250 Dev
    rounds 2
    at 0 Ann writes Harbour = Van Aelst
    at 300 Ann sells Harbour = Van Aelst > Okafor
    at 600 Cho sells Harbour = Van Aelst > Okafor
    at 600 Dev sells Harbour = Van Aelst > Okafor
    """
  expect_printed(input, """
    5 archives, of which 1 may lie. A quorum is 4, and an answer needs 2 supporters.

    Ann writes Harbour (0 to 40 ms)
      found       no record
      supporters  A, B, C, D
      dissenters  none
      not heard   E
      wrote       revision 1: Van Aelst
      confirmed   A, B, C, D

    Ann sells Harbour (300 to 360 ms)
      sale        Van Aelst > Okafor
      found       revision 1: Van Aelst
      supporters  A, B, C, D
      dissenters  none
      not heard   E
      reserved    A, B, C, D
      wrote       revision 2: Van Aelst > Okafor
      confirmed   A, B, C, D

    Cho sells Harbour (600 to 900 ms)
      sale        Van Aelst > Okafor
      read again  at 800 ms, as only 0 had replied
      found       revision 2: Van Aelst > Okafor
      supporters  A, B, C, D
      dissenters  none
      not heard   E
      wrote       revision 2: Van Aelst > Okafor
      note        already on record, so nothing was added

    Dev sells Harbour (600 to 1000 ms)
      sale        Van Aelst > Okafor
      read again  at 800 ms, as only 0 had replied
      found       cannot tell
      not heard   A, B, C, D, E
      wrote       nothing

    """)
}

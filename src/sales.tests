// Whole runs of the command on scenarios with sales.
import server/scenarios { run_command }
import ./helpers { expect_printed, expect_refused, researcher_of }
import ./main { with_tool }

const example: Str = embed "../examples/sale.txt"

test "a sale adds its buyer despite a liar, but not for a forged owner" with scenarios {
  input = """
    archives A B C D E
    tolerate 1
    liar B forges Ripley
    liar B inflates 99
    liar B refuses
    delay 10
    at 0 Ann writes Harbour = Van Aelst
    at 100 Ann sells Harbour = Van Aelst > Galerie Moreau
    at 200 Cho sells Harbour = Ripley > Duarte
    at 300 Cho sells Harbour = Galerie Moreau > Okafor
    at 400 Ben reads Harbour
    """
  expect_printed(input, """
    5 archives, of which 1 may lie. A quorum is 4, and an answer needs 2 supporters.
    B forges the owner Ripley and inflates revision numbers to 99 and refuses every reservation.

    Ann writes Harbour (0 to 40 ms)
      found       no record
      supporters  A, C, D
      dissenters  B, with revision 99: Ripley
      not heard   E
      wrote       revision 1: Van Aelst
      confirmed   A, B, C, D

    Ann sells Harbour (100 to 160 ms)
      sale        Van Aelst > Galerie Moreau
      found       revision 1: Van Aelst
      supporters  A, C, D
      dissenters  B, with revision 99: Van Aelst > Ripley
      not heard   E
      reserved    A, C, D, E
      refused     B
      wrote       revision 2: Van Aelst > Galerie Moreau
      confirmed   A, B, C, D

    Cho sells Harbour (200 to 220 ms)
      sale        Ripley > Duarte
      found       revision 2: Van Aelst > Galerie Moreau
      supporters  A, C, D
      dissenters  B, with revision 99: Van Aelst > Galerie Moreau > Ripley
      not heard   E
      wrote       nothing, as the last owner is Galerie Moreau

    Cho sells Harbour (300 to 360 ms)
      sale        Galerie Moreau > Okafor
      found       revision 2: Van Aelst > Galerie Moreau
      supporters  A, C, D
      dissenters  B, with revision 99: Van Aelst > Galerie Moreau > Ripley
      not heard   E
      reserved    A, C, D, E
      refused     B
      wrote       revision 3: Van Aelst > Galerie Moreau > Okafor
      confirmed   A, B, C, D

    Ben reads Harbour (400 to 420 ms)
      answer      revision 3: Van Aelst > Galerie Moreau > Okafor
      supporters  A, C, D
      dissenters  B, with revision 99: Van Aelst > Galerie Moreau > Okafor > Ripley
      not heard   E

    """)
}

test "a sale writes nothing if there's no record, or it cannot tell" with scenarios {
  input = """
    archives A B C D E
    tolerate 1
    delay 10
    delay 600 Dev
    at 0 Ann writes Harbour = Van Aelst
    at 100 Ann sells The Orchard = Van Aelst > Okafor
    at 200 Dev sells Harbour = Van Aelst > Okafor
    at 2000 Ben reads Harbour
    """
  expect_printed(input, """
    5 archives, of which 1 may lie. A quorum is 4, and an answer needs 2 supporters.

    Ann writes Harbour (0 to 40 ms)
      found       no record
      supporters  A, B, C, D
      dissenters  none
      not heard   E
      wrote       revision 1: Van Aelst
      confirmed   A, B, C, D

    Ann sells The Orchard (100 to 120 ms)
      sale        Van Aelst > Okafor
      found       no record
      supporters  A, B, C, D
      dissenters  none
      not heard   E
      wrote       nothing, as no owner is on record

    Dev sells Harbour (200 to 1200 ms)
      sale        Van Aelst > Okafor
      read again  at 400 ms, as only 0 had replied
      read again  at 600 ms, as only 0 had replied
      read again  at 800 ms, as only 0 had replied
      read again  at 1000 ms, as only 0 had replied
      found       cannot tell
      not heard   A, B, C, D, E
      wrote       nothing

    Ben reads Harbour (2000 to 2020 ms)
      answer      revision 1: Van Aelst
      supporters  A, B, C, D
      dissenters  none
      not heard   E

    """)
}

test "of two rival sales, the one that a quorum agreed to is written" with scenarios {
  input = """
    archives A B C D E
    tolerate 1
    liar A stale
    delay 10
    at 0 Ann writes Harbour = Van Aelst
    at 100 Ann sells Harbour = Van Aelst > Okafor
    at 105 Cho sells Harbour = Van Aelst > Duarte
    at 300 Ben reads Harbour
    """
  expect_printed(input, """
    5 archives, of which 1 may lie. A quorum is 4, and an answer needs 2 supporters.
    A serves stale copies.

    Ann writes Harbour (0 to 40 ms)
      found       no record
      supporters  A, B, C, D
      dissenters  none
      not heard   E
      wrote       revision 1: Van Aelst
      confirmed   A, B, C, D

    Ann sells Harbour (100 to 160 ms)
      sale        Van Aelst > Okafor
      found       revision 1: Van Aelst
      supporters  A, B, C, D
      dissenters  none
      not heard   E
      reserved    A, B, C, D
      wrote       revision 2: Van Aelst > Okafor
      confirmed   A, B, C, D

    Cho sells Harbour (105 to 145 ms)
      sale        Van Aelst > Duarte
      found       revision 1: Van Aelst
      supporters  A, B, C, D
      dissenters  none
      not heard   E
      reserved    A
      refused     B, C
      wrote       nothing, as too few archives reserved revision 2

    Ben reads Harbour (300 to 320 ms)
      answer      revision 2: Van Aelst > Okafor
      supporters  B, C, D
      dissenters  A, with revision 1: Van Aelst
      not heard   E

    """)
}

test "two rival sales may both give up, and then don't block a third" with scenarios {
  input = """
    archives A B C D E
    tolerate 1
    delay 10
    delay 30 Ann C
    delay 31 Ann D
    delay 32 Ann E
    delay 33 Cho A
    delay 34 Cho B
    at 0 Ann writes Harbour = Van Aelst
    at 200 Ann sells Harbour = Van Aelst > Okafor
    at 201 Cho sells Harbour = Van Aelst > Duarte
    at 600 Ben reads Harbour
    at 700 Dev sells Harbour = Van Aelst > Duarte
    """
  expect_printed(input, """
    5 archives, of which 1 may lie. A quorum is 4, and an answer needs 2 supporters.

    Ann writes Harbour (0 to 124 ms)
      found       no record
      supporters  A, B, C, D
      dissenters  none
      not heard   E
      wrote       revision 1: Van Aelst
      confirmed   A, B, C, D

    Ann sells Harbour (200 to 324 ms)
      sale        Van Aelst > Okafor
      found       revision 1: Van Aelst
      supporters  A, B, C, D
      dissenters  none
      not heard   E
      reserved    A, B
      refused     C, D
      wrote       nothing, as too few archives reserved revision 2

    Cho sells Harbour (201 to 335 ms)
      sale        Van Aelst > Duarte
      found       revision 1: Van Aelst
      supporters  A, C, D, E
      dissenters  none
      not heard   B
      reserved    C, D, E
      refused     A, B
      wrote       nothing, as too few archives reserved revision 2

    Ben reads Harbour (600 to 620 ms)
      answer      revision 1: Van Aelst
      supporters  A, B, C, D
      dissenters  none
      not heard   E

    Dev sells Harbour (700 to 760 ms)
      sale        Van Aelst > Duarte
      found       revision 1: Van Aelst
      supporters  A, B, C, D
      dissenters  none
      not heard   E
      reserved    A, B, C, D
      wrote       revision 2: Van Aelst > Duarte
      confirmed   A, B, C, D

    """)
}

test "a sale asks again, and gets a number that its rival has freed" with scenarios {
  input = """
    archives A B C D E
    tolerate 1
    liar E silent
    delay 10
    delay 30 Ann D
    delay 32 Cho
    delay 10 Cho D
    at 0 Ann writes Harbour = Van Aelst
    at 200 Ann sells Harbour = Van Aelst > Okafor
    at 201 Cho sells Harbour = Van Aelst > Duarte
    at 900 Ben reads Harbour
    """
  expect_printed(input, """
    5 archives, of which 1 may lie. A quorum is 4, and an answer needs 2 supporters.
    E stays silent.

    Ann writes Harbour (0 to 120 ms)
      found       no record
      supporters  A, B, C, D
      dissenters  none
      not heard   E
      wrote       revision 1: Van Aelst
      confirmed   A, B, C, D

    Ann sells Harbour (200 to 580 ms)
      sale        Van Aelst > Okafor
      found       revision 1: Van Aelst
      supporters  A, B, C, D
      dissenters  none
      not heard   E
      retried     at 460 ms, as only 3 had reserved
      reserved    A, B, C, D
      wrote       revision 2: Van Aelst > Okafor
      confirmed   A, B, C, D

    Cho sells Harbour (201 to 329 ms)
      sale        Van Aelst > Duarte
      found       revision 1: Van Aelst
      supporters  A, B, C, D
      dissenters  none
      not heard   E
      reserved    D
      refused     A, B
      wrote       nothing, as too few archives reserved revision 2

    Ben reads Harbour (900 to 920 ms)
      answer      revision 2: Van Aelst > Okafor
      supporters  A, B, C, D
      dissenters  none
      not heard   E

    """)
}

test "a sale reads again if an overlapping write splits its vote" with scenarios {
  input = """
    archives A B C D E
    tolerate 1
    liar B inflates 99
    delay 10
    delay 90 Ann
    delay 10 Ann A
    at 0 Ann writes Harbour = Van Aelst
    at 500 Ann writes Harbour = Van Aelst > Moreau
    at 700 Cho sells Harbour = Moreau > Okafor
    """
  expect_printed(input, """
    5 archives, of which 1 may lie. A quorum is 4, and an answer needs 2 supporters.
    B inflates revision numbers to 99.

    Ann writes Harbour (0 to 360 ms)
      found       no record
      supporters  A, C, D
      dissenters  B, with revision 99: no owners
      not heard   E
      wrote       revision 1: Van Aelst
      confirmed   A, B, C, D

    Ann writes Harbour (500 to 860 ms)
      found       revision 1: Van Aelst
      supporters  A, C, D
      dissenters  B, with revision 99: Van Aelst
      not heard   E
      wrote       revision 2: Van Aelst > Moreau
      confirmed   A, B, C, D

    Cho sells Harbour (700 to 960 ms)
      sale        Moreau > Okafor
      read again  at 900 ms, as the replies settled nothing
      found       revision 2: Van Aelst > Moreau
      supporters  A, C
      dissenters  B, with revision 99: Van Aelst > Moreau
      dissenters  D, E, with revision 1: Van Aelst
      reserved    A, B, C, D
      wrote       revision 3: Van Aelst > Moreau > Okafor
      confirmed   A, B, C, D

    """)
}

test "a sale gives up after its last round" with scenarios {
  input = """
    archives A B C D E
    tolerate 1
    liar A refuses
    liar B silent
    delay 10
    rounds 2
    at 0 Ann writes Harbour = Van Aelst
    at 100 Ann sells Harbour = Van Aelst > Okafor
    at 900 Ben reads Harbour
    """
  expect_printed(input, """
    5 archives, of which 1 may lie. A quorum is 4, and an answer needs 2 supporters.
    A refuses every reservation.
    B stays silent.
    That's more liars than stated, so answers may be wrong.

    Ann writes Harbour (0 to 40 ms)
      found       no record
      supporters  A, C, D, E
      dissenters  none
      not heard   B
      wrote       revision 1: Van Aelst
      confirmed   A, C, D, E

    Ann sells Harbour (100 to 520 ms)
      sale        Van Aelst > Okafor
      found       revision 1: Van Aelst
      supporters  A, C, D, E
      dissenters  none
      not heard   B
      retried     at 320 ms, as only 3 had reserved
      reserved    C, D, E
      refused     A
      wrote       nothing, as too few archives reserved revision 2

    Ben reads Harbour (900 to 920 ms)
      answer      revision 1: Van Aelst
      supporters  A, C, D, E
      dissenters  none
      not heard   B

    """)
}

test "a sale is refused a number that a write has taken" with scenarios {
  input = """
    archives A B C D E
    tolerate 1
    delay 10
    delay 60 Cho
    at 0 Ann writes Harbour = Van Aelst
    at 100 Cho sells Harbour = Van Aelst > Okafor
    at 175 Ann writes Harbour = De Wit > Van Aelst
    at 500 Cho sells Harbour = Van Aelst > Okafor
    """
  expect_printed(input, """
    5 archives, of which 1 may lie. A quorum is 4, and an answer needs 2 supporters.

    Ann writes Harbour (0 to 40 ms)
      found       no record
      supporters  A, B, C, D
      dissenters  none
      not heard   E
      wrote       revision 1: Van Aelst
      confirmed   A, B, C, D

    Cho sells Harbour (100 to 340 ms)
      sale        Van Aelst > Okafor
      found       revision 1: Van Aelst
      supporters  A, B, C, D
      dissenters  none
      not heard   E
      reserved    none
      refused     A, B
      wrote       nothing, as too few archives reserved revision 2

    Ann writes Harbour (175 to 215 ms)
      found       revision 1: Van Aelst
      supporters  A, B, C, D
      dissenters  none
      not heard   E
      wrote       revision 2: De Wit > Van Aelst
      confirmed   A, B, C, D

    Cho sells Harbour (500 to 860 ms)
      sale        Van Aelst > Okafor
      found       revision 2: De Wit > Van Aelst
      supporters  A, B, C, D
      dissenters  none
      not heard   E
      reserved    A, B, C, D
      wrote       revision 3: De Wit > Van Aelst > Okafor
      confirmed   A, B, C, D

    """)
}

test "a sale that names three owners is refused" with scenarios {
  input = """
    archives A B C D E
    tolerate 1
    at 0 Ann writes Harbour = Van Aelst
    at 100 Ann sells Harbour = Van Aelst > Galerie Moreau > Okafor
    """
  expect_refused(input, "line 4: a sale names two different owners, as in SELLER > BUYER")
}

test "README.md's sale is written, and its rival isn't" with scenarios {
  with_tool(() => {
    expect run_command("", input: example).stdout
        .lines()
        .filter(line => line.starts_with("  wrote"))
      == [
        "  wrote       revision 1: Van Aelst",
        "  wrote       revision 2: Van Aelst > Okafor",
        "  wrote       nothing, as too few archives reserved revision 2",
      ]
  })
}

// The write reads revision 1 while the sale holds revision 2, and began later, so it counts as
// newer.
test "a write ignores a reservation, and can supersede a sale" with scenarios {
  input = example.replace("305 Cho sells", "325 Cho writes")
  with_tool(() => {
    stdout = run_command("", input: input).stdout
    expect stdout.contains("  wrote       revision 2: Van Aelst > Okafor\n")
    expect stdout.contains("  answer      revision 2: Van Aelst > Duarte\n")
  })
}

// A, B and C agree to both sales, D only to Ann's, and E only to Cho's.
const double_sale: Str = """
  archives A B C D E
  tolerate 1
  liar A erratic
  liar B erratic
  liar C erratic
  delay 10
  delay 30 Ann E
  delay 30 Cho D
  at 0 Ann writes Harbour = Van Aelst
  at 200 Ann sells Harbour = Van Aelst > Okafor
  at 205 Cho sells Harbour = Van Aelst > Duarte
  at 600 Ben reads Harbour
  """

test "with too many liars, the second sale to send a number is DECEIVED" with scenarios {
  stdout = """
    5 archives, of which 1 may lie. A quorum is 4, and an answer needs 2 supporters.
    A counts as a liar, but has no lie to tell.
    B counts as a liar, but has no lie to tell.
    C counts as a liar, but has no lie to tell.
    That's more liars than stated, so answers may be wrong.

    Ann writes Harbour (0 to 40 ms)
      found       no record
      supporters  A, B, C, D
      dissenters  none
      not heard   E
      wrote       revision 1: Van Aelst
      confirmed   A, B, C, D

    Ann sells Harbour (200 to 260 ms)
      sale        Van Aelst > Okafor
      found       revision 1: Van Aelst
      supporters  A, B, C, D
      dissenters  none
      not heard   E
      reserved    A, B, C, D
      wrote       revision 2: Van Aelst > Okafor
      confirmed   A, B, C, D

    Cho sells Harbour (205 to 265 ms)
      sale        Van Aelst > Duarte
      found       revision 1: Van Aelst
      supporters  A, B, C, E
      dissenters  none
      not heard   D
      DECEIVED    another sale had already sent revision 2
      reserved    A, B, C, E
      wrote       revision 2: Van Aelst > Duarte
      confirmed   A, B, C, E

    Ben reads Harbour (600 to 620 ms)
      answer      revision 2: Van Aelst > Duarte
      supporters  A, B, C, D
      dissenters  none
      not heard   E

    """
  expect_printed(double_sale, stdout, exit_code: 1)
}

test "a sale that believes a stale copy is DECEIVED, between the retries of its steps"
    with scenarios {
  input = """
    archives A
    tolerate 0
    liar A stale
    delay 10
    timeout 15
    at 0 Ann writes Harbour = Van Aelst
    at 100 Ann sells Harbour = Van Aelst > Okafor
    at 200 Cho sells Harbour = Van Aelst > Duarte
    """
  stdout = """
    1 archive, of which 0 may lie. A quorum is 1, and an answer needs 1 supporter.
    A serves stale copies.
    That's more liars than stated, so answers may be wrong.

    Ann writes Harbour (0 to 40 ms)
      read again  at 15 ms, as only 0 had replied
      found       no record
      supporters  A
      dissenters  none
      sent again  at 35 ms, as only 0 had confirmed
      wrote       revision 1: Van Aelst
      confirmed   A

    Ann sells Harbour (100 to 160 ms)
      sale        Van Aelst > Okafor
      read again  at 115 ms, as only 0 had replied
      found       revision 1: Van Aelst
      supporters  A
      dissenters  none
      retried     at 135 ms, as only 0 had reserved
      reserved    A
      sent again  at 155 ms, as only 0 had confirmed
      wrote       revision 2: Van Aelst > Okafor
      confirmed   A

    Cho sells Harbour (200 to 260 ms)
      sale        Van Aelst > Duarte
      read again  at 215 ms, as only 0 had replied
      found       revision 1: Van Aelst
      supporters  A
      dissenters  none
      DECEIVED    a newer write had already completed
      retried     at 235 ms, as only 0 had reserved
      reserved    A
      sent again  at 255 ms, as only 0 had confirmed
      wrote       revision 2: Van Aelst > Duarte
      confirmed   A

    """
  expect_printed(input, stdout, exit_code: 1)
}

// Each DECEIVED row and each sent revision after the first write, with its researcher.
fn verdicts(input: Str) -> List<Text> {
  var shown = List<Text>()
  for block in run_command("", input: input).stdout.split_text("\n\n")[2..] {
    for line in block.lines() {
      words = line.words().list()
      if words[0] is "DECEIVED" | "wrote" | "sent" {
        shown.push("{researcher_of(block)} {words.join(" ")}")
      }
    }
  }

  shown
}

test "the sale that sends later is DECEIVED, even if it began first, and so is a third"
    with scenarios {
  slow = "delay 15 Dev\ndelay 40 Dev D\nat 199 Dev sells Harbour = Van Aelst > Moreau"
  with_tool(() => {
    expect verdicts("{double_sale}\nliar E erratic\n{slow}") == [
      "Dev DECEIVED another sale had already sent revision 2",
      "Dev wrote revision 2: Van Aelst > Moreau",
      "Ann wrote revision 2: Van Aelst > Okafor",
      "Cho DECEIVED another sale had already sent revision 2",
      "Cho wrote revision 2: Van Aelst > Duarte",
    ]
  })
}

// Dev begins before any sale is complete, and sends last. Cho begins after Ann's is.
test "a sale that's already DECEIVED keeps just the row it has" with scenarios {
  input = """
    archives A
    tolerate 0
    liar A stale
    delay 10
    delay 90 Dev
    at 0 Ann writes Harbour = Van Aelst
    at 90 Dev sells Harbour = Van Aelst > Moreau
    at 100 Ann sells Harbour = Van Aelst > Okafor
    at 200 Cho sells Harbour = Van Aelst > Duarte
    """
  with_tool(() => {
    // If Ann's is a `writes` line, then it's Cho's sale that Dev's doubles.
    expect verdicts(input.replace("Ann sells", each("Ann sells", "Ann writes"))) == [
      "Dev DECEIVED another sale had already sent revision 2",
      "Dev wrote revision 2: Van Aelst > Moreau",
      "Ann wrote revision 2: Van Aelst > Okafor",
      "Cho DECEIVED a newer write had already completed",
      "Cho wrote revision 2: Van Aelst > Duarte",
    ]
  })
}

test "a write or a repeat that shares a sale's number isn't a double sale" with scenarios {
  (line, other) = each(
    ("200 Ann sells", "215 Ann writes"),
    ("205 Cho sells", "225 Cho writes"),
    ("205 Cho sells Harbour = Van Aelst > Duarte", "400 Cho sells Harbour = Van Aelst > Okafor"),
  )
  with_tool(() => {
    ran = run_command("", input: double_sale.replace(line, other))
    expect ran.stdout.count("  wrote       revision 2: ") == 2
    expect ran.exit_code == 0
  })
}

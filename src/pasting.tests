// Whole runs of the command on text that was pasted from elsewhere.
import server/scenarios
import ./helpers { expect_printed, expect_refused, first_write, five_archives }

const sale = "at 200 Ann sells Harbour = Van Aelst > Okafor"

test "names are the same whatever their spaces and accents, and are printed composed"
    with scenarios {
  input = """
    \u{feff}archives A B C D\u{a0}E\r
    tolerate 1\r
    # pasted from a catalogue\r
    delay 10\r
    at 0 Ann writes Cafe\u{301} → Harbour = Jones, 1930- > Van\u{202f}Aelst\r
    at 200 Ann sells Caf\u{e9} → Harbour = Van Aelst > Okafor\u{a0}\r
    at 400 Cho sells Caf\u{e9} → Harbour = Okafor > Ali\u{200c}zadeh\r
    at 600 Ben reads Caf\u{e9}\u{a0} →\u{3000}Harbour\u{a0}\r

    """
  expect_printed(input, """
    5 archives, of which 1 may lie. A quorum is 4, and an answer needs 2 supporters.

    Ann writes Caf\u{e9} → Harbour (0 to 40 ms)
      found       no record
      supporters  A, B, C, D
      dissenters  none
      not heard   E
      wrote       revision 1: Jones, 1930- > Van Aelst
      confirmed   A, B, C, D

    Ann sells Caf\u{e9} → Harbour (200 to 260 ms)
      sale        Van Aelst > Okafor
      found       revision 1: Jones, 1930- > Van Aelst
      supporters  A, B, C, D
      dissenters  none
      not heard   E
      reserved    A, B, C, D
      wrote       revision 2: Jones, 1930- > Van Aelst > Okafor
      confirmed   A, B, C, D

    Cho sells Caf\u{e9} → Harbour (400 to 460 ms)
      sale        Okafor > Ali\u{200c}zadeh
      found       revision 2: Jones, 1930- > Van Aelst > Okafor
      supporters  A, B, C, D
      dissenters  none
      not heard   E
      reserved    A, B, C, D
      wrote       revision 3: Jones, 1930- > Van Aelst > Okafor > Ali\u{200c}zadeh
      confirmed   A, B, C, D

    Ben reads Caf\u{e9} → Harbour (600 to 620 ms)
      answer      revision 3: Jones, 1930- > Van Aelst > Okafor > Ali\u{200c}zadeh
      supporters  A, B, C, D
      dissenters  none
      not heard   E

    """)
}

test "a buyer with a zero-width space is refused" with scenarios {
  expect_refused("{first_write}{sale}\u{200b}\n", "line 5: the line has an invisible character")
}

test "a comment doesn't swallow the sale that follows a lone CR or U+2028" with scenarios {
  line_break = each("\r", "\u{2028}")
  expect_refused(
    "{first_write}# the sale of 1921{line_break}{sale}\nat 400 Ben reads Harbour\n",
    "line 5: the line has a control character",
  )
}

test "a remark after ## doesn't become part of a buyer" with scenarios {
  expect_refused(
    "{first_write}{sale} ## sold in 1921\n",
    "line 5: a comment needs a line of its own",
  )
}

test "a # that only a line break follows is still a remark" with scenarios {
  expect_refused(
    "{five_archives}at 0 Ann reads Harbour #\u{2028}\n",
    "line 3: a comment needs a line of its own",
  )
}

test "an invisible character is reported before a remark or an arrow" with scenarios {
  expect_refused(
    "{five_archives}at 0 Ann writes Harbour = Van Aelst -> Okafor\u{200b} # sold in 1921\n",
    "line 3: the line has an invisible character",
  )
}

test "an arrow between owners is refused" with scenarios {
  expect_refused(
    "{five_archives}at 0 Ann writes Harbour = Van Aelst {each("->", "→")} Okafor\n",
    "line 3: owners are separated by >, not by an arrow",
  )
}

test "archives that are listed with commas are refused" with scenarios {
  expect_refused(
    "archives Amsterdam, Basel, New York, Dublin\ntolerate 1\nat 0 Ann reads Harbour\n",
    "line 1: an archive's name is one word, with no comma",
  )
}

test "a forged owner who would print as two is refused" with scenarios {
  expect_refused(
    "{five_archives}liar B forges Ripley > Duarte\nat 0 Ann reads Harbour\n",
    "line 3: a forged owner can't contain >, = or →",
  )
}

import ./helpers { five_archives }
import ./parser
import ./revision { Stamp }

// The last outcome, among five archives whose messages take 10 ms.
fn last_outcome(lines: Str) -> Text {
  parsed = parser.parse("{five_archives}delay 10\n{lines}")
  outcomes = simulation.run(parsed, 1)
  describe_outcome(parsed.partners, outcomes[outcomes.size - 1])
}

test "the setup names each liar, and warns of too many" {
  parsed = parser.parse("""
    archives A B C D E
    tolerate 1
    liar A forges Ripley
    liar A inflates 900
    liar B silent
    liar B erratic
    """)
  expect describe_setup(parsed) == """
    5 archives, of which 1 may lie. A quorum is 4, and an answer needs 2 supporters.
    A forges the owner Ripley and inflates revision numbers to 900.
    B stays silent, erratically.
    That's more liars than stated, so answers may be wrong.

    """
}

test describe_conduct {
  Conduct { is_stale: true }   => "serves stale copies"
  Conduct { is_erratic: true } => "counts as a liar, but has no lie to tell"
}

test "refusing is described after an archive's other lies" {
  expect describe_conduct(Conduct { is_refusing: true, is_silent: true, is_erratic: true })
    == "stays silent and refuses every reservation, erratically"
}

test "a write shows what it was numbered from" {
  expect last_outcome("liar A inflates 900\nat 0 Ann writes Dusk = Aelst > Moreau") == """
    Ann writes Dusk (0 to 40 ms)
      found       no record
      supporters  B, C, D
      dissenters  A, with revision 900: no owners
      not heard   E
      wrote       revision 1: Aelst > Moreau
      confirmed   A, B, C, D

    """
}

test "a write that cannot tell the last number writes nothing" {
  expect last_outcome("liar A silent\nliar B silent\nrounds 2\nat 0 Ann writes Dusk = Aelst") == """
    Ann writes Dusk (0 to 400 ms)
      read again  at 200 ms, as only 3 had replied
      found       cannot tell
      heard from  C, D, E, with no record
      not heard   A, B
      wrote       nothing

    """
}

test "a write that too few confirm isn't called written" {
  // With this seed, A replies only to the second of its four requests.
  lies = "liar A silent\nliar A erratic\nliar B silent"
  expect last_outcome("{lies}\nrounds 2\nat 0 Ann writes Dusk = Aelst") == """
    Ann writes Dusk (0 to 620 ms)
      read again  at 200 ms, as only 3 had replied
      found       no record
      supporters  A, C, D, E
      dissenters  none
      not heard   B
      sent again  at 420 ms, as only 3 had confirmed
      sent        revision 1: Aelst
      confirmed   C, D, E (no quorum, so readers may or may not see it)

    """
}

test "too many liars can use up the numbers" {
  lies = "liar A inflates {Int.max_value()}\nliar B inflates {Int.max_value()}"
  expect last_outcome("{lies}\nat 0 Ann writes Dusk = Aelst").ends_with("""
      DECEIVED    nobody had written that revision
      wrote       nothing, as there's no higher number

    """)
}

test "a sale stops where a write would, before it looks at the last owner" {
  lies = "liar A inflates {Int.max_value()}\nliar B inflates {Int.max_value()}"
  expect last_outcome("{lies}\nat 0 Ann sells Dusk = Aelst > Moreau").ends_with("""
      DECEIVED    nobody had written that revision
      wrote       nothing, as there's no higher number

    """)
}

test "a revision with no owners has none on record" {
  lies = "liar A inflates 9\nliar B inflates 9"
  expect last_outcome("{lies}\nat 0 Ann sells Dusk = Aelst > Moreau")
    .ends_with("  wrote       nothing, as no owner is on record\n")
}

test "each of a sale's steps shows its own retries, and DECEIVED comes before the reserving" {
  lies = "liar A forges Ripley\nliar A inflates 9\nliar B forges Ripley\nliar B inflates 9"
  expect last_outcome("{lies}\ntimeout 15\nat 0 Ann sells Dusk = Ripley > Moreau") == """
    Ann sells Dusk (0 to 60 ms)
      sale        Ripley > Moreau
      read again  at 15 ms, as only 0 had replied
      found       revision 9: Ripley
      supporters  A, B
      dissenters  C, D, with no record
      not heard   E
      DECEIVED    nobody had written that revision
      retried     at 35 ms, as only 0 had reserved
      reserved    A, B, C, D
      sent again  at 55 ms, as only 0 had confirmed
      wrote       revision 10: Ripley > Moreau
      confirmed   A, B, C, D

    """
}

test "too many stale archives can hide a completed write" {
  writes = "at 0 Ann writes Dusk = Aelst\nat 100 Ann writes Dusk = Moreau"
  lies = "liar A stale\nliar B stale\ndelay 900 Ann E\ndelay 50 Ben C"
  expect last_outcome("{lies}\n{writes}\nat 200 Ben reads Dusk") == """
    Ben reads Dusk (200 to 220 ms)
      answer      revision 1: Aelst
      supporters  A, B
      dissenters  D, with revision 2: Moreau
      dissenters  E, with no record
      not heard   C
      DECEIVED    a newer write had already completed

    """
}

test "a rival write with the same number and owners is told apart" {
  believed = Revision { stamp: Stamp { number: 1, write: 1 }, history: ["Aelst"] }
  rival = Revision { ..believed, stamp: Stamp { number: 1, write: 0 } }
  expect describe_vote([Partner { name: "A" }, Partner { name: "B" }], [rival, believed], believed)
    == "  supporters  B\n  dissenters  A, with a rival revision 1: Aelst\n"
}

test "further rivals are counted, for each number" {
  var rivals = Rivals {}
  revisions =
    List.filled_by(22, write => Revision { stamp: Stamp { number: 1, write }, history: [] })
  var marks = List<Text>()
  for revision in revisions { marks.push(rivals.mark(revision)) }
  expect marks[..5] == ["", "a rival ", "the 2nd rival ", "the 3rd rival ", "the 4th rival "]
  expect marks[12] == "the 12th rival " and marks[21] == "the 21st rival "
  expect rivals.mark(Revision { ..revisions[1], history: ["Ripley"] }) == "a rival "
  expect rivals.mark(Revision { stamp: Stamp { number: 2, write: 5 }, history: [] }) == ""
}

// Ann's and Cho's revisions have each reached two archives, which doesn't settle the vote.
test "rival writes don't look like agreement when the client cannot tell" {
  parsed = parser.parse("""
    archives A B C D E F G H I
    tolerate 2
    liar H silent
    liar I silent
    timeout 700
    rounds 1
    delay 10
    delay 300 Ann
    delay 10 Ann A
    delay 10 Ann B
    delay 300 Cho
    delay 10 Cho C
    delay 10 Cho D
    at 0 Ann writes Dusk = Aelst
    at 0 Cho writes Dusk = Aelst
    at 700 Ben reads Dusk
    """)
  expect describe_outcome(parsed.partners, simulation.run(parsed, 1)[2]) == """
    Ben reads Dusk (700 to 1400 ms)
      answer      cannot tell
      heard from  A, B, with revision 1: Aelst
      heard from  C, D, with a rival revision 1: Aelst
      heard from  E, F, G, with no record
      not heard   H, I

    """
}

table Said  | owner: Str {
  truth     | "Aelst"
  lie       | "Ripley"
  other_lie | "Keating"
}

fn Said.revision(self) -> Revision {
  Revision { stamp: Stamp { number: 1, write: 0 }, history: [@owner] }
}

test "each archive is shown once, beside what it said" (votes: List<Said?>) {
  partners = List.filled_by(votes.size, at => Partner { name: "<{at}>" })
  reports = votes.map(vote => vote.map(said => said.revision()))
  text = describe_vote(partners, reports, Said.truth.revision())
  for at, cast in votes {
    expect text.count("<{at}>") == 1
    line = text.lines().first_where(line => line.contains("<{at}>")) else panic("it was counted")
    expect match cast {
      none => line.starts_with("  not heard")
      some(:truth) => line.starts_with("  supporters")
      some(said) => line.starts_with("  dissenters") and line.ends_with(said.owner)
    }
  }
}

// So few revisions that many of them differ in just one part.
type Few = Int where 0 <= it <= 3
data Similar { is_numbered: Bool, write: Few, has_owner: Bool }

fn Similar.revision(self) -> Revision {
  Revision {
    stamp: Stamp { number: if @is_numbered { 1 } else { 0 }, write: @write },
    history: if @has_owner { ["Aelst"] } else { [] },
  }
}

test "different revisions never read the same" (votes: List<Similar>, answer: Similar?) {
  partners = List.filled_by(votes.size, at => Partner { name: "<{at}>" })
  reports: List<Report> = votes.map(vote => vote.revision())
  believed = answer.map(similar => similar.revision())
  var shown = Set<Text>()
  if believed is some(known) { _ = shown.add(describe(known)) }
  for line in describe_vote(partners, reports, believed).lines() {
    (_, some(words)) = line.cut_text(", with ") else continue
    expect shown.add(words)
    expect words == "no record" or words.contains("revision")
  }
}

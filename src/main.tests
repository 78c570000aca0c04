// These tests run the real main on a simulated machine.
import server/scenarios { CommandResult, run_command, start_command, write_file }
import ./drawn { Dealing, Lying }
import ./helpers { expect_printed, expect_refused, first_write, five_archives, refusal }
import ./model { Account, Retry }
import ./revision { Revision }

const readme: Str = embed "../README.md"
const first: Str = embed "../examples/first.txt"
const forger: Str = embed "../examples/forger.txt"
const overlap: Str = embed "../examples/overlap.txt"
const busy: Str = embed "../examples/busy.txt"
const too_many: Str = embed "../examples/too-many.txt"

// This isn't in helpers.tests, since only this file can see main.
pub fn with_tool(scene: fn()) {
  scenarios.run(main, autostart: false, files: [("forger", forger), ("busy", busy)], scene)
}

fn indented(text: Str) -> Text {
  text.lines().map(line => "{"    {line}".trim_end()}\n").join("")
}

test "README.md's first scenario runs as it's shown" with scenarios {
  expect readme.contains("\n\n{indented(first)}\n")
  with_tool(() => {
    ran = run_command("", input: first)
    expect ran.exit_code == 0
    expect readme.contains(":\n\n{indented(ran.stdout)}\n")
  })
}

test "a forger is outvoted, and its number isn't built on" (seed: Int) with scenarios {
  with_tool(() => {
    ran = run_command("forger --seed={seed}")
    expect ran.exit_code == 0
    expect ran.stdout.lines()
        .filter(line => line.starts_with("  wrote") or line.starts_with("  answer"))
      == [
        "  wrote       revision 1: Van Aelst > Galerie Moreau",
        "  answer      revision 1: Van Aelst > Galerie Moreau",
        "  wrote       revision 2: Van Aelst > Galerie Moreau > Okafor",
        "  answer      revision 2: Van Aelst > Galerie Moreau > Okafor",
      ]
  })
}

test "an overlapping write forces a second reading" with scenarios {
  with_tool(() => {
    expect run_command("", input: overlap).stdout.ends_with("""
      Ben reads Harbour at Dusk (700 to 920 ms)
        read again  at 900 ms, as the replies settled nothing
        answer      revision 2: Van Aelst > Galerie Moreau
        supporters  Amsterdam, Chicago
        dissenters  Basel, with revision 99: Van Aelst > Galerie Moreau
        dissenters  Dublin, Edinburgh, with revision 1: Van Aelst

      """)
  })
}

// Revision 2 is on its way when Ben begins, and has arrived by his second round.
test "a lie can make a writer read again, and then number from a newer revision" with scenarios {
  writes = overlap.replace("Ben reads Harbour at Dusk", "Ben writes Harbour at Dusk = Okafor")
  with_tool(() => {
    at_once = run_command("", input: writes.replace("inflates 99", "inflates 0")).stdout
    expect not at_once.contains("read again")
    expect at_once.contains("  wrote       revision 2: Okafor\n")

    later = run_command("", input: writes.replace("99", "{each(99, Int.max_value())}")).stdout
    expect later.contains("""
        read again  at 900 ms, as the replies settled nothing
        found       revision 2: Van Aelst > Galerie Moreau
      """)
    expect later.contains("  wrote       revision 3: Okafor\n")
  })
}

test "a reader with no rounds left says that it cannot tell" with scenarios {
  with_tool(() => {
    ran = run_command("", input: "{overlap}rounds 1")
    expect ran.exit_code == 0
    expect ran.stdout.ends_with("""
      Ben reads Harbour at Dusk (700 to 900 ms)
        answer      cannot tell
        heard from  Amsterdam, with revision 2: Van Aelst > Galerie Moreau
        heard from  Basel, with revision 99: Van Aelst
        heard from  Chicago, Dublin, Edinburgh, with revision 1: Van Aelst

      """)
  })
}

test "a deceived client is pointed out, and the exit code is 1" with scenarios {
  with_tool(() => {
    ran = run_command("", input: too_many)
    expect ran.exit_code == 1
    expect ran.stdout.ends_with("  DECEIVED    nobody had written that revision\n")
  })
}

// Ben believes A and B at 21 ms. Ann doesn't hear from them, and sends her revision at 100 ms.
const forged_ahead: Str = """
  archives A B C D E F G
  tolerate 1
  liar A forges Ripley
  liar A inflates 1
  liar B forges Ripley
  liar B inflates 1
  delay 10
  delay 50 Ann
  delay 90 Ann A
  delay 90 Ann B
  at 0 Ann writes Dusk = Ripley
  at 1 Ben reads Dusk
  """

test "a forgery is pointed out even if that very revision is written later" with scenarios {
  with_tool(() => {
    ran = run_command("", input: forged_ahead)
    blocks = ran.stdout.split_text("\n\n").list()
    expect blocks[1].contains("  wrote       revision 1: Ripley\n")
    expect blocks[2].contains("  answer      revision 1: Ripley\n")
    expect blocks.map(block => block.contains("DECEIVED")) == [false, false, true]
    expect ran.exit_code == 1
  })
}

test "three rival writes are told apart, and the one that began last is kept" with scenarios {
  input = """
    archives A B C D E F G H I
    tolerate 2
    liar H silent
    liar I silent
    timeout 700
    rounds 1
    delay 10
    delay 300 Ann
    delay 10 Ann A
    delay 300 Cho
    delay 10 Cho B
    delay 300 Dev
    delay 10 Dev C
    at 0 Ann writes Harbour = Van Aelst
    at 0 Cho writes Harbour = Van Aelst
    at 0 Dev writes Harbour = De Wit
    at 700 Ben reads Harbour
    at 2000 Ben reads Harbour
    """
  stdout = """
    9 archives, of which 2 may lie. A quorum is 7, and an answer needs 3 supporters.
    H stays silent.
    I stays silent.

    Ann writes Harbour (0 to 1200 ms)
      found       no record
      supporters  A, B, C, D, E, F, G
      dissenters  none
      not heard   H, I
      wrote       revision 1: Van Aelst
      confirmed   A, B, C, D, E, F, G

    Cho writes Harbour (0 to 1200 ms)
      found       no record
      supporters  A, B, C, D, E, F, G
      dissenters  none
      not heard   H, I
      wrote       revision 1: Van Aelst
      confirmed   A, B, C, D, E, F, G

    Dev writes Harbour (0 to 1200 ms)
      found       no record
      supporters  A, B, C, D, E, F, G
      dissenters  none
      not heard   H, I
      wrote       revision 1: De Wit
      confirmed   A, B, C, D, E, F, G

    Ben reads Harbour (700 to 1400 ms)
      answer      cannot tell
      heard from  A, with revision 1: Van Aelst
      heard from  B, with a rival revision 1: Van Aelst
      heard from  C, with the 2nd rival revision 1: De Wit
      heard from  D, E, F, G, with no record
      not heard   H, I

    Ben reads Harbour (2000 to 2020 ms)
      answer      revision 1: De Wit
      supporters  A, B, C, D, E, F, G
      dissenters  none
      not heard   H, I

    """
  with_tool(() => {
    write_file("rivals.txt", input)
    expect run_command("rivals.txt") == CommandResult { exit_code: 0, stdout }
  })
}

test "a write that's only sent still gives the exit code 0" with scenarios {
  input = """
    archives A B C D E
    tolerate 1
    liar A silent
    liar A erratic
    liar B silent
    delay 10
    rounds 2
    at 0 Ann writes Harbour = Van Aelst
    """
  stdout = """
    5 archives, of which 1 may lie. A quorum is 4, and an answer needs 2 supporters.
    A stays silent, erratically.
    B stays silent.
    That's more liars than stated, so answers may be wrong.

    Ann writes Harbour (0 to 620 ms)
      read again  at 200 ms, as only 3 had replied
      found       no record
      supporters  A, C, D, E
      dissenters  none
      not heard   B
      sent again  at 420 ms, as only 3 had confirmed
      sent        revision 1: Van Aelst
      confirmed   C, D, E (no quorum, so readers may or may not see it)

    """
  with_tool(() => {
    expect run_command("--seed 1", input: input) == CommandResult { exit_code: 0, stdout }
  })
}

test "neither a write nor a sale goes past the highest number" with scenarios {
  input = """
    archives A B C D E
    tolerate 1
    liar A inflates 9223372036854775807
    liar B inflates 9223372036854775807
    delay 10
    at 0 Ann writes Harbour = Van Aelst
    at 100 Cho sells Harbour = Van Aelst > Okafor
    """
  stdout = """
    5 archives, of which 1 may lie. A quorum is 4, and an answer needs 2 supporters.
    A inflates revision numbers to 9223372036854775807.
    B inflates revision numbers to 9223372036854775807.
    That's more liars than stated, so answers may be wrong.

    Ann writes Harbour (0 to 20 ms)
      found       revision 9223372036854775807: no owners
      supporters  A, B
      dissenters  C, D, with no record
      not heard   E
      DECEIVED    nobody had written that revision
      wrote       nothing, as there's no higher number

    Cho sells Harbour (100 to 120 ms)
      sale        Van Aelst > Okafor
      found       revision 9223372036854775807: no owners
      supporters  A, B
      dissenters  C, D, with no record
      not heard   E
      DECEIVED    nobody had written that revision
      wrote       nothing, as there's no higher number

    """
  expect_printed(input, stdout, exit_code: 1)
}

test "a seed repeats a run, and another seed changes it" with scenarios {
  with_tool(() => {
    expect run_command("busy --seed 7") == run_command("busy --seed 7")
    expect run_command("busy --seed 7") != run_command("busy --seed 8")
  })
}

test "a scenario that can't be used gives the exit code 2" with scenarios {
  with_tool(() => {
    expect run_command("x") == refusal("\"x\": no such file or folder")
    expect run_command("", input: "archives A\nliar B stale")
      == refusal("line 2: there's no archive named B")
    write_file("latin", [u8(0xe9)])
    expect run_command("latin") == refusal("the scenario isn't UTF-8")
  })
}

test "a remark after an instruction is refused" with scenarios {
  four = "archives A B C D"
  (line, input) = each(
    (1, "{four} # four\ntolerate 1\nat 0 Ann reads Harbour\n"),
    (1, "{four} #four\ntolerate 1\nat 0 Ann reads Harbour\n"),
    (2, "{four} E\ntolerate 1 # one\n"),
    (4, "{first_write.trim_end()} > Okafor # sold in 1921\nat 200 Ben reads Harbour\n"),
    (5, "{first_write}at 200 Ben reads Harbour # after the sale\n"),
  )
  expect_refused(input, "line {line}: a comment needs a line of its own")
}

test "a comment may hold any #, and a title or an owner one that isn't alone" with scenarios {
  input = """
    # The house # and its partners
    archives A B C D E
    tolerate 1
    delay 10
      #no space # here
    at 0 Ann writes Study #2 in C# Minor = Van Aelst > Buyer #7
    at 200 Ben reads Study #2 in C# Minor

    """
  stdout = """
    5 archives, of which 1 may lie. A quorum is 4, and an answer needs 2 supporters.

    Ann writes Study #2 in C# Minor (0 to 40 ms)
      found       no record
      supporters  A, B, C, D
      dissenters  none
      not heard   E
      wrote       revision 1: Van Aelst > Buyer #7
      confirmed   A, B, C, D

    Ben reads Study #2 in C# Minor (200 to 220 ms)
      answer      revision 1: Van Aelst > Buyer #7
      supporters  A, B, C, D
      dissenters  none
      not heard   E

    """
  expect_printed(input, stdout)
}

// No quorum ever replies to these.
const two_silent = "{five_archives}liar A silent\nliar B silent\n"

test "more than 1000 rounds are refused" with scenarios {
  rounds = each(1001, 4294967295)
  expect_refused(
    "{two_silent}rounds {rounds}\nat 0 Ann reads Harbour\n",
    "line 5: \"{rounds}\" isn't a whole number from 1 to 1000",
  )
}

test "1000 rounds are allowed, and times keep their range" with scenarios {
  input = "{five_archives}delay 10\nrounds 1000\ntimeout 15\nat 4294967295 Ann reads Harbour\n"
  stdout = """
    5 archives, of which 1 may lie. A quorum is 4, and an answer needs 2 supporters.

    Ann reads Harbour (4294967295 to 4294967315 ms)
      read again  at 4294967310 ms, as only 0 had replied
      answer      no record
      supporters  A, B, C, D
      dissenters  none
      not heard   E

    """
  expect_printed(input, stdout)
}

test "an option that can't be used gives the exit code 2" with scenarios {
  with_tool(() => {
    ran = run_command(each("forger --seed x", "forger --liars 2", "forger busy"))
    expect ran.exit_code == 2 and ran.stdout.is_empty() and not ran.stderr.is_empty()
  })
}

test "a mistake that isn't in one line is reported without a line" with scenarios {
  expect_refused("archives A", "there's no tolerate line")
}

// test/exit_codes.sh has the output that's lost in other ways, which gives the exit code 3.
test "a reader that closes the pipe ends the command quietly, with 141" with scenarios {
  with_tool(() => {
    tool = start_command("")
    tool.close_output()
    tool.type_text(each(forger, too_many))
    tool.close_input()
    expect tool.wait_for_exit(1s) == 141
    expect tool.stderr() == ""
  })
}

// The tests below read the output as a user would, and compare it with what the archives sent.

data Row { label: Text, content: Text }

fn rows_of(block: Str) -> List<Row> {
  block.lines()[1..].map(line => Row { label: line[..14].trim(), content: line[14..] })
}

fn contents(rows: [Row], labels: [Str]) -> List<Text> {
  rows.filter(row => labels.has(row.label)).map(row => row.content)
}

fn in_words(revision: Revision) -> Text {
  if model.is_blank(revision) { return "no record" }
  owners: Text = if revision.history.is_empty() {
    "no owners"
  } else {
    revision.history.join(" > ")
  }

  "revision {revision.stamp.number}: {owners}"
}

// A line for each time that an archive is named in the vote, such as "A2 dissenters no record".
fn votes_shown(rows: [Row]) -> List<Text> {
  var votes = List<Text>()
  for row in rows {
    if row.label is "supporters" | "dissenters" | "heard from" | "not heard"
        and row.content != "none" {
      (names, said) = row.content.cut_text(", with ")
      for name in names.split_text(", ") { votes.push("{name} {row.label} {said else ""}") }
    }
  }

  votes.sorted()
}

fn vote_sent(name: Str, vote: Revision?, account: Account) -> Text {
  said = vote else return "{name} not heard "
  if said == account.believed { return "{name} supporters " }
  label = if account.believed is none { "heard from" } else { "dissenters" }
  "{name} {label} {rivalry(said, [account.believed] + account.votes)}{in_words(said)}"
}

// Counts the other writes of this number that come before it. No run has more than 15 archives.
fn rivalry(said: Revision, shown: [Revision?]) -> Text {
  if model.is_blank(said) { return "" }
  var earlier = Set<Size>()
  for other in shown.filter_map(vote => vote) {
    if model.is_blank(other) or other.stamp.number != said.stamp.number { continue }
    if other.stamp == said.stamp { break }
    _ = earlier.add(other.stamp.write)
  }

  match earlier.size {
    0 => ""
    1 => "a rival "
    2 => "the 2nd rival "
    3 => "the 3rd rival "
    else => "the {earlier.size}th rival "
  }
}

fn expect_shown(block: Str, names: [Text], account: Account) {
  rows = rows_of(block)
  errand = account.errand
  verb = match errand.task.goal {
    :read => "reads"
    :write(_) => "writes"
    :sell(_) => "sells"
  }

  expect block.lines()[0]
    == "{errand.researcher} {verb} {errand.task.artwork} ({errand.start} to {account.end} ms)"

  if errand.task.goal is :sell(sale) {
    expect rows[0] == Row { label: "sale", content: "{sale.seller} > {sale.buyer}" }
  }

  answer: Text = account.believed.map(believed => in_words(believed)) else "cannot tell"
  expect contents(rows, ["answer", "found"]) == [answer]
  expect votes_shown(rows)
    == List.filled_by(names.size, at => vote_sent(names[at], account.votes[at], account)).sorted()

  alarms = contents(rows, ["DECEIVED"])
  if account.believed_a_forgery {
    expect alarms == ["nobody had written that revision"]
  } else if account.missed_a_write() {
    expect alarms == ["a newer write had already completed"]
  } else if account.doubled_number is some(number) {
    expect alarms == ["another sale had already sent revision {number}"]
  } else {
    expect alarms.is_empty()
  }

  expect_reserving_shown(rows, names, account)
  expect_storing_shown(rows, names, account)
}

fn listed(names: [Text], archives: [Size]) -> Text {
  if archives.is_empty() { "none" } else { archives.sorted().map(at => names[at]).join(", ") }
}

fn expect_reserving_shown(rows: [Row], names: [Text], account: Account) {
  var due = List<Text>()
  if account.proposed is not none { due.push("reserved {listed(names, account.reservers)}") }
  if not account.refusers.is_empty() { due.push("refused {listed(names, account.refusers)}") }
  expect rows
      .filter(row => row.label is "reserved" | "refused")
      .map(row => "{row.label} {row.content}")
    == due
}

fn expect_retries_shown(block: Str, given: Scenario, account: Account) {
  shown = rows_of(block)
    .filter(row => row.label is "read again" | "retried" | "sent again")
    .map(row => "{row.label} {row.content}")
  expect shown == account.retries.map(retry => retry_in_words(given, retry))
}

fn retry_in_words(given: Scenario, retry: Retry) -> Text {
  if retry.step == :checking {
    "read again at {retry.time} ms, as too few had vouched for it"
  } else if retry.step == :reserving {
    "retried at {retry.time} ms, as only {retry.count} had reserved"
  } else if retry.step == :storing {
    "sent again at {retry.time} ms, as only {retry.count} had confirmed"
  } else if model.is_quorum(given, retry.count) {
    "read again at {retry.time} ms, as the replies settled nothing"
  } else {
    "read again at {retry.time} ms, as only {retry.count} had replied"
  }
}

fn expect_storing_shown(rows: [Row], names: [Text], account: Account) {
  shown = rows
    .filter(row => row.label is "wrote" | "sent" | "confirmed" | "note")
    .map(row => "{row.label} {row.content}")
  confirmers = listed(names, account.confirmers)
  match account.sent {
    some(sent) if account.is_complete => {
      expect shown == ["wrote {in_words(sent)}", "confirmed {confirmers}"]
    }
    some(sent) => {
      expect shown == [
        "sent {in_words(sent)}",
        "confirmed {confirmers} (no quorum, so readers may or may not see it)",
      ]
    }
    none if account.errand.task.goal is :read => { expect shown.is_empty() }
    none if account.is_on_record and account.believed is some(found) => {
      expect shown == ["wrote {in_words(found)}", "note already on record, so nothing was added"]
    }
    none => { expect shown == ["wrote nothing{excuse(account)}"] }
  }
}

fn excuse(account: Account) -> Text {
  believed = account.believed else return ""
  if account.proposed is some(proposed) {
    return ", as too few archives reserved revision {proposed.stamp.number}"
  }

  if account.is_repeat {
    return ", as too few archives vouched for revision {believed.stamp.number}"
  }

  if believed.stamp.number == Int.max_value() { return ", as there's no higher number" }
  owner = believed.history.last() else return ", as no owner is on record"
  ", as the last owner is {owner}"
}

test "what's printed is what the archives sent, and only a deception gives the exit code 1" (
  seed: Int,
) with scenarios {
  has_too_many = each(false, true)
  given = drawn.busy(seed, each(Lying.all), each(Dealing.all), has_too_many)
  accounts = model.replay(given, simulation.watch(given, seed))
  is_deceived = accounts.any(
    account => account.believed_a_forgery
      or account.missed_a_write()
      or account.doubled_number is not none
  )
  names = given.partners.map(partner => partner.name)
  with_tool(() => {
    ran = run_command("--seed={seed}", input: drawn.as_text(given))
    expect ran.exit_code == if is_deceived { 1 } else { 0 }

    blocks = ran.stdout.split_text("\n\n").list()
    expect blocks.size == 1 + given.errands.size
    expect blocks[0].contains("more liars than stated") == has_too_many
    for id, account in accounts {
      expect_shown(blocks[1 + id], names, account)
      expect_retries_shown(blocks[1 + id], given, account)
    }
  })
}

// Reads a scenario from its text. README.md describes the lines.
import unicode
import ./client { Goal, Rounds, Sale, Task }
import ./liar { Conduct }
import ./quorum { Quorums }
import ./revision { Number }
import ./scenario { Delay, DelayRule, Errand, Milliseconds, Partner, Scenario, Timeout }

// What's wrong with a scenario, and where, if it's the fault of one line.
pub data Mistake { line: Int?, message: Text }

type Problem { message: Text }

pub fn parse(text: Str) -> Scenario {
  var parser = Parser {}
  for index, line in text.lines() {
    parser.read_line(index + 1, line) catch problem {
      fail Mistake { line: index + 1, message: problem.message }
    }
  }

  parser.finish()
}

type Parser {
  partners: List<Partner> = [],
  max_liars: u32? = none,
  timeout: Timeout? = none,
  max_rounds: Rounds? = none,
  errands: List<Errand> = [],
  researchers: Set<Text> = Set(),
  delays: List<(Int, DelayRule)> = [],  // With their lines, since names are checked at the end.
}

fn Parser.read_line(edit self, number: Int, line: Str) {
  plain = normalize(line)
  words = screen(plain) else return
  @read_instruction(number, words)
}

// Composes accents, and makes every kind of space a plain one. This has to come before a line is
// taken apart, since the other encoding of a sign such as ≠ has a separator in it.
fn normalize(line: Str) -> Text {
  unicode.nfc(unicode.split_where(line, c => unicode.category(c) == :space_separator).join(" "))
}

// Returns an instruction's words, or none for a blank line or a comment. It refuses a line that may
// not say what it seems to. The order of these checks decides which fault is reported.
fn screen(line: Str) -> List<Str>? {
  // This drops line breaks at the ends too, so a # that only one of those sets off is still alone.
  content = unicode.trim(line)

  // Even a comment is refused for this, since what follows the break may be an instruction. It may
  // hold anything else.
  if content.chars.any(is_line_break) { fail control_character() }
  if line.trim_start().bytes.first() is none | some('#') { return none }

  // An invisible character beside a # would hide a remark from the next check.
  if content.chars.any(is_invisible) {
    fail Problem { message: "the line has an invisible character" }
  }

  words = content.words().list()
  if content.has('#') and has_remark(words) {
    fail Problem { message: "a comment needs a line of its own" }
  }

  // This is last, since one in a remark is fine once that has a line of its own. It looks at the
  // whole line, so that trimming can't hide one.
  if line.chars.any(is_control) { fail control_character() }
  words
}

// An editor may begin a new line at any of these, though only LF ends one here.
fn is_line_break(c: Char) -> Bool {
  c is '\r' | '\u{b}' | '\u{c}' | '\u{85}' | '\u{2028}' | '\u{2029}'
}

// The joiners U+200C and U+200D aren't among these, since some scripts spell names with them.
fn is_invisible(c: Char) -> Bool { c is '\u{200b}' | '\u{2060}' | '\u{feff}' }

// A tab, CR or FF parts words as a space does, so it's never printed.
fn is_control(c: Char) -> Bool { c.is_unsafe_to_print() and c is not '\t' | '\r' | '\u{c}' }

// A title or an owner may have a word such as "#2", but an archive's name may not.
fn has_remark(words: [Str]) -> Bool {
  words.any(word => word.bytes.all(byte => byte == '#'))
    or (words.first() == "archives" and words.any(word => word.starts_with("#")))
}

fn Parser.read_instruction(edit self, line_number: Int, words: [Str]) {
  match words {
    ["archives", ..] => @read_archives(words[1..])
    _ if @partners.is_empty() => fail expected("archives NAME...")
    ["tolerate", count] => set_once(edit @max_liars, u32(whole_number(count, 0)), "tolerate")
    ["timeout", ms] => set_once(edit @timeout, u32(whole_number(ms, 1)), "timeout")
    ["rounds", count] =>
      set_once(edit @max_rounds, u32(whole_number(count, 1, client.most_rounds)), "rounds")
    ["liar", name, _, ..] => @read_lie(name, words[2..])
    ["delay", range, ..] => @delays.push((line_number, read_delay(range, words[2..])))
    ["at", start, researcher, verb, _, ..] =>
      @read_errand(start, researcher, verb, words[4..].join(" "))
    else => fail expected(usage(words.first()))
  }
}

table usage(keyword: Str?) -> Str {
  "tolerate" => "tolerate COUNT"
  "timeout"  => "timeout MS"
  "rounds"   => "rounds COUNT"
  "liar"     => "liar ARCHIVE, and then forges OWNER, inflates NUMBER, stale, silent, refuses or erratic"
  "delay"    => "delay MS or delay MS..MS, and then at most two names"
  "at"       => "at MS NAME, and then reads ARTWORK, writes ARTWORK = OWNER > OWNER... or sells ARTWORK = SELLER > BUYER"
  else       => "archives, tolerate, liar, delay, timeout, rounds or at"
}

fn Parser.read_archives(edit self, names: [Str]) {
  if not @partners.is_empty() { fail given_twice("archives") }
  if names.is_empty() { fail expected("archives NAME...") }
  if names.any(name => name.has(',')) {
    fail Problem { message: "an archive's name is one word, with no comma" }
  }

  var seen = Set<Text>()
  for name in names {
    if not seen.add(name) { fail given_twice(name) }
    @partners.push(Partner { name })
  }
}

fn Parser.read_lie(edit self, name: Str, words: [Str]) {
  at = @partners.find_where(partner => partner.name == name)
    else fail Problem { message: "there's no archive named {name}" }
  var conduct = @partners[at].conduct else Conduct {}
  match words {
    ["forges", _, ..] =>
      set_once(edit conduct.forged_owner, read_forged_owner(words[1..]), "forges")
    ["inflates", number] => set_once(
      edit conduct.inflated_number,
      Number(whole_number(number, 0, Int.max_value())),
      "inflates",
    )
    ["stale"] => conduct.is_stale = true
    ["silent"] => conduct.is_silent = true
    ["refuses"] => conduct.is_refusing = true
    ["erratic"] => conduct.is_erratic = true
    else => fail expected(usage("liar"))
  }

  @partners[at].conduct = conduct
}

fn read_forged_owner(words: [Str]) -> Text {
  owner = words.join(" ")
  if owner.chars.any(c => c is '>' | '=' | '→') {
    fail Problem { message: "a forged owner can't contain >, = or →" }
  }

  owner
}

fn read_delay(range: Str, parties: [Str]) -> DelayRule {
  if parties.size > 2 { fail expected(usage("delay")) }
  (first, second) = range.cut_text("..")
  low = whole_number(first, 0)
  high = whole_number(second else first, low)
  DelayRule {
    delay: Delay { low: u32(low), high: u32(high) },
    parties: parties.map(name => "{name}"),
  }
}

fn Parser.read_errand(edit self, start: Str, researcher: Str, verb: Str, rest: Str) {
  if @is_archive(researcher) {
    fail Problem { message: "{researcher} is an archive, not a researcher" }
  }

  _ = @researchers.add(researcher)
  @errands.push(Errand {
    start: u32(whole_number(start, 0)),
    researcher,
    task: read_task(verb, rest),
  })
}

fn read_task(verb: Str, rest: Str) -> Task {
  // There would be no telling which of them ends the title.
  if rest.count("=") > 1 {
    fail Problem { message: "a title or an owner can't contain =" }
  }

  match (verb, rest.cut('=')) {
    ("reads", (title, none)) => Task { artwork: read_title(title), goal: :read }
    ("writes", (title, some(listed))) => {
      (artwork, owners) = read_title_and_owners(title, listed)
      Task { artwork, goal: :write(owners) }
    }
    ("sells", (title, some(listed))) => {
      (artwork, owners) = read_title_and_owners(title, listed)
      Task { artwork, goal: :sell(read_sale(owners)) }
    }
    else => fail expected(usage("at"))
  }
}

fn read_title(title: Str) -> Text {
  if title.is_blank() { fail Problem { message: "the artwork has no title" } }
  title.trim()
}

// These are read together, since a missing title is reported after an arrow, but before a missing
// name.
fn read_title_and_owners(title: Str, listed: Str) -> (Text, List<Text>) {
  if listed.contains("->") or listed.contains("→") {
    fail Problem { message: "owners are separated by >, not by an arrow" }
  }

  artwork = read_title(title)
  owners = listed.split('>').map(owner => "{owner.trim()}")
  if owners.any(owner => owner.is_empty()) { fail Problem { message: "an owner has no name" } }
  (artwork, owners)
}

fn read_sale(owners: [Text]) -> Sale {
  if owners is [seller, buyer] and seller != buyer { return Sale { seller, buyer } }
  fail Problem { message: "a sale names two different owners, as in SELLER > BUYER" }
}

fn Parser.finish(self) -> Scenario {
  if @partners.is_empty() {
    fail Mistake { line: none, message: "there's no archives line" }
  }

  max_liars = @max_liars else fail Mistake { line: none, message: "there's no tolerate line" }
  quorums = Quorums.of(@partners.size, max_liars) else {
    fewest = quorum.fewest_archives(max_liars)
    message =
      "outvoting {Int(max_liars).with_noun("liar", "liars")} takes at least {fewest} archives"
    fail Mistake { line: none, message }
  }

  for (line, rule) in @delays {
    @check_parties(rule.parties) catch problem { fail Mistake { line, message: problem.message } }
  }

  var parsed = Scenario {
    partners: @partners,
    quorums,
    errands: @errands,
    delays: @delays.map(delay => delay.1),
  }

  if @timeout is some(timeout) { parsed.timeout = timeout }
  if @max_rounds is some(max_rounds) { parsed.max_rounds = max_rounds }
  parsed
}

// A delay that fits no message is surely a slip.
fn Parser.check_parties(self, parties: [Text]) {
  for name in parties {
    if not @is_archive(name) and not @researchers.has(name) {
      fail Problem { message: "there's no archive or researcher named {name}" }
    }
  }

  if parties is [one, other] and @is_archive(one) == @is_archive(other) {
    fail Problem { message: "messages only go between a researcher and an archive" }
  }
}

fn Parser.is_archive(self, name: Str) -> Bool { @partners.any(partner => partner.name == name) }

fn whole_number(word: Str, low: Int, high: Int = u32.max_value()) -> Int {
  claim if succeeds { low <= result <= high }

  if word.to_int() is some(number) and low <= number <= high { return number }
  fail Problem { message: "\"{word}\" isn't a whole number from {low} to {high}" }
}

fn set_once<T>(edit setting: T?, take value: T, keyword: Str) {
  if setting is not none { fail given_twice(keyword) }
  setting = value
}

fn expected(form: Str) -> Problem { Problem { message: "expected {form}" } }

fn given_twice(word: Str) -> Problem { Problem { message: "{word} is given twice" } }

fn control_character() -> Problem { Problem { message: "the line has a control character" } }

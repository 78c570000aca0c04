import random { Rng }
import ./helpers { five_archives }

fn complaint(text: Str) -> Text {
  _ = parse(text) catch mistake {
    return if mistake.line is some(line) { "{line}: {mistake.message}" } else { mistake.message }
  }

  "none"
}

test "every kind of line" {
  scenario = parse("""
    # A comment.
    archives A B C D E
    tolerate 1

    liar B forges Tom  Ripley
    liar B inflates 900
    liar C stale
    liar C silent
    liar C erratic
    liar D refuses
    delay 1..9
    delay 50 Ann D
    timeout 70
    rounds 2
    at 5 Ann writes Study #2: Dusk = Van Aelst>Moreau
    at 0 Ben reads   Study #2:  Dusk
    at 9 Cho sells Dusk = Van  Aelst>Okafor
    """)
  expect scenario == Scenario {
    partners: [
      Partner { name: "A" },
      Partner { name: "B", conduct: Conduct { forged_owner: "Tom Ripley", inflated_number: 900 } },
      Partner { name: "C", conduct: Conduct { is_stale: true, is_silent: true, is_erratic: true } },
      Partner { name: "D", conduct: Conduct { is_refusing: true } },
      Partner { name: "E" },
    ],
    quorums: Quorums { archives: 5, max_liars: 1 },
    errands: [
      Errand {
        start: 5,
        researcher: "Ann",
        task: Task { artwork: "Study #2: Dusk", goal: :write(["Van Aelst", "Moreau"]) },
      },
      Errand { start: 0, researcher: "Ben", task: Task { artwork: "Study #2: Dusk", goal: :read } },
      Errand {
        start: 9,
        researcher: "Cho",
        task: Task { artwork: "Dusk", goal: :sell(Sale { seller: "Van Aelst", buyer: "Okafor" }) },
      },
    ],
    delays: [
      DelayRule { delay: Delay { low: 1, high: 9 }, parties: [] },
      DelayRule { delay: Delay { low: 50, high: 50 }, parties: ["Ann", "D"] },
    ],
    timeout: 70,
    max_rounds: 2,
  }
}

test complaint {
  ""                             => "there's no archives line"
  "archives A"                   => "there's no tolerate line"
  "archives"                     => "1: expected archives NAME..."
  "tolerate 1"                   => "1: expected archives NAME..."
  "archives A B A"               => "1: A is given twice"
  "archives A\r\ntolerate 0\r\n" => "none"
  "archives A B C D\ntolerate 1" => "outvoting 1 liar takes at least 5 archives"
}

fn complaint_about_line(line: Str) -> Text { complaint(five_archives + line) }

test complaint_about_line {
  "archives F"                     => "3: archives is given twice"
  "tolerate 0"                     => "3: tolerate is given twice"
  "hello"                          => "3: expected archives, tolerate, liar, delay, timeout, rounds or at"
  "timeout"                        => "3: expected timeout MS"
  "timeout 0"                      => "3: \"0\" isn't a whole number from 1 to 4294967295"
  "timeout 4294967295"             => "none"
  "timeout 4294967296"             => "3: \"4294967296\" isn't a whole number from 1 to 4294967295"
  "rounds 0"                       => "3: \"0\" isn't a whole number from 1 to 1000"
  "rounds 4294967296"              => "3: \"4294967296\" isn't a whole number from 1 to 1000"
  "liar F silent"                  => "3: there's no archive named F"
  "liar A forges"                  => "3: expected {usage("liar")}"
  "liar A inflates -1"             => "3: \"-1\" isn't a whole number from 0 to 9223372036854775807"
  "delay 9..1"                     => "3: \"1\" isn't a whole number from 9 to 4294967295"
  "delay 9 Ann"                    => "3: there's no archive or researcher named Ann"
  "delay 9 A B"                    => "3: messages only go between a researcher and an archive"
  "delay 9 A B C"                  => "3: expected {usage("delay")}"
  "at 0 A reads Dusk"              => "3: A is an archive, not a researcher"
  "at 0 Ann reads Dusk = Moreau"   => "3: expected {usage("at")}"
  "at 0 Ann writes Dusk"           => "3: expected {usage("at")}"
  "at 0 Ann writes E=mc2 = Moreau" => "3: a title or an owner can't contain ="
  "at 0 Ann writes = Moreau"       => "3: the artwork has no title"
  "at 0 Ann writes Dusk = Aelst >" => "3: an owner has no name"
  "at 0 Ann reads \u{1b}[2J"       => "3: the line has a control character"
  "rounds 2 #\t\u{feff}"           => "3: the line has an invisible character"
  "rounds 2 #\t\r timeout 9"       => "3: the line has a control character"
}

test "a line with two faults is refused for the one that's checked first" {
  (line, message) = each(
    ("rounds\u{200b} 2\r9", "the line has a control character"),
    ("rounds 2\u{200b} # two", "the line has an invisible character"),
    ("rounds 2\u{1b} # two", "a comment needs a line of its own"),
    ("\u{2028}# sold", "a comment needs a line of its own"),
    ("at x A reads Dusk", "A is an archive, not a researcher"),
    ("at 0 Ann writes = Aelst -> Moreau", "owners are separated by >, not by an arrow"),
    ("at 0 Ann sells = Aelst >", "the artwork has no title"),
  )
  expect complaint_about_line(line) == "3: {message}"
}

fn complaint_about_sale(rest: Str) -> Text { complaint_about_line("at 0 Ann sells {rest}") }

const not_two = "3: a sale names two different owners, as in SELLER > BUYER"

test complaint_about_sale {
  "Dusk = Aelst > aelst"           => "none"
  "Dusk = Aelst"                   => not_two
  "Dusk = Aelst > Moreau > Okafor" => not_two
  "Dusk = Van Aelst>Van   Aelst"   => not_two
  "Dusk = Aelst >"                 => "3: an owner has no name"
  "Dusk = > Aelst"                 => "3: an owner has no name"
  "Dusk"                           => "3: expected {usage("at")}"
  "= Aelst > Moreau"               => "3: the artwork has no title"
  "E=mc2 = Aelst > Moreau"         => "3: a title or an owner can't contain ="
}

// What a title or a name may be made of, with everything that means something elsewhere.
table Piece | text: Str {
  word      | "Dusk"
  space     | " "
  equals    | "="
  greater   | ">"
  hyphen    | "-"
  arrow     | "→"
  comma     | ","
  hash      | "#"
  verb      | "writes"
}

fn task_of(line: Str) -> Task? {
  scenario = parse(five_archives + line) catch _ { return none }
  scenario.errands[0].task
}

test "a title is written as it's read, or is refused by both" (pieces: List<Piece>) {
  title = pieces.map(piece => piece.text).join("")
  as_read = task_of("at 0 Ben reads {title}")
  expect task_of("at 0 Ann writes {title} = Aelst > Moreau")
    == as_read.map(task => Task { ..task, goal: :write(["Aelst", "Moreau"]) })
  expect task_of("at 0 Ann sells {title} = Aelst > Moreau")
    == as_read.map(task => Task { ..task, goal: :sell(Sale { seller: "Aelst", buyer: "Moreau" }) })
}

// A scenario with every kind of instruction.
const instructions: List<Text> = [
  "archives A B C D E",
  "tolerate 1",
  "liar A forges Tom Ripley",
  "liar A inflates 900",
  "liar A stale",
  "liar A refuses",
  "delay 1..9",
  "delay 50 Ann D",
  "timeout 70",
  "rounds 2",
  "at 0 Ann writes Dusk = Van Aelst > Moreau",
  "at 5 Cho sells Dusk = Moreau > De Wit",
  "at 9 Ben reads Harbour at Dusk",
]

fn with_line(at: Size, line: Str) -> Text {
  var lines = copy instructions
  lines[at] = line
  lines.join("\n")
}

// All of these look like a gap to whoever writes the scenario.
table Gap     | text: Str {
  space       | " "
  tab         | "\t"
  no_break    | "\u{a0}"
  ideographic | "\u{3000}"
}

const invisibles: List<Text> = ["\u{200b}", "\u{2060}", "\u{feff}"]

type SignCount = Int where 1 <= it <= 80

test "a remark is refused anywhere in an instruction, and changes nothing on a line of its own" (
  before: Gap,
  signs: SignCount,
  after: Gap,
  said: Text,
) {
  var remark = "{"#".repeat(signs)}{after.text}{said}"
  for line_break in LineBreak.all { remark = remark.replace(line_break.text, " ") }
  message = if invisibles.any(invisible => said.contains(invisible)) {
    "the line has an invisible character"
  } else {
    "a comment needs a line of its own"
  }

  for at, instruction in instructions {
    words = instruction.words().list()
    for place in 1..=words.size {
      line = "{words[..place].join(" ")}{before.text}{remark} {words[place..].join(" ")}"
      expect complaint(with_line(at, line)) == "{at + 1}: {message}"
    }

    expect parse(with_line(at, "{instruction}\n{remark}")) == parse(instructions.join("\n"))
  }
}

test "a # in a word with other characters is kept, unless it begins the name of an archive" {
  word = each("#2", "#remark", "##2", "C#", "a#b")
  scenario =
    parse("{five_archives}liar A forges {word}\nat 0 {word} writes Dusk {word} = Aelst {word}")
  expect scenario.partners[0].conduct == Conduct { forged_owner: word }
  expect scenario.errands[0].researcher == word
  expect scenario.errands[0].task == Task { artwork: "Dusk {word}", goal: :write(["Aelst {word}"]) }

  names = each("{word} B", "A {word} C", "A {word}", "A\u{a0}{word}")
  expect complaint("archives {names}\ntolerate 0")
    == if word.starts_with("#") { "1: a comment needs a line of its own" } else { "none" }
}

// What a name may be made of, in both of its encodings. The last three have a separator in one.
table Spelling | composed: Str      | decomposed: Str {
  word         | "Dusk"             | "Dusk"
  space        | " "                | " "
  hash         | "#"                | "#"
  joiners      | "\u{200c}\u{200d}" | "\u{200c}\u{200d}"
  ligature     | "\u{fb01}"         | "\u{fb01}"
  acute        | "\u{e9}"           | "e\u{301}"
  two_accents  | "\u{1ec7}"         | "e\u{302}\u{323}"
  hangul       | "\u{ae40}"         | "\u{1100}\u{1175}\u{11b7}"
  not_equal    | "\u{2260}"         | "=\u{338}"
  not_greater  | "\u{226f}"         | ">\u{338}"
  not_an_arrow | "\u{219b}"         | "\u{2192}\u{338}"
}

// The tab, and all of Unicode's space separators.
const spaces: List<Char> = [
  '\t', ' ', '\u{a0}', '\u{1680}', '\u{2000}', '\u{2001}', '\u{2002}', '\u{2003}', '\u{2004}',
  '\u{2005}', '\u{2006}', '\u{2007}', '\u{2008}', '\u{2009}', '\u{200a}', '\u{202f}', '\u{205f}',
  '\u{3000}',
]

fn with_any_spaces(text: Str, edit rng: Rng) -> Text {
  text.chars.map(c => "{if c == ' ' { spaces[rng.below(spaces.size)] } else { c }}").join("")
}

fn with_insertion(at: Size, place: Size, inserted: Str) -> Text {
  with_line(at, "{instructions[at][..place]}{inserted}{instructions[at][place..]}")
}

fn expect_read_alike(one: Str, other: Str) {
  expect complaint(one) == complaint(other)
  if complaint(one) == "none" { expect parse(one) == parse(other) }
}

test "neither the kind of space nor the encoding of accents changes how a scenario is read" (
  name: List<Spelling>,
  seed: Int,
) {
  var rng = random.new(seed)
  for at, instruction in instructions {
    for place in [0, rng.below(instruction.size), instruction.size] {
      typed = with_insertion(at, place, name.map(piece => piece.composed).join(""))
      pasted = with_insertion(at, place, name.map(piece => piece.decomposed).join(""))
      expect_read_alike(with_any_spaces("{pasted}\n \n # end", edit rng), typed)
    }
  }
}

test "a title is kept composed, and is otherwise left as it's spelled" {
  piece = each(Spelling.all)
  expect task_of("at 0 Ben reads A{piece.decomposed}Z")?.artwork == "A{piece.composed}Z"
}

test "an invisible character is refused anywhere in an instruction, but not in a comment" {
  invisible = each(invisibles)
  for at, instruction in instructions {
    for place in 0..=instruction.size {
      is_byte_order_mark = invisible == "\u{feff}" and at == 0 and place == 0
      expect complaint(with_insertion(at, place, invisible))
        == if is_byte_order_mark { "none" } else { "{at + 1}: the line has an invisible character" }
    }

    expect parse(with_insertion(at, 0, "#{invisible} sold\n")) == parse(instructions.join("\n"))
  }
}

// An editor may show any of these as the end of a line.
table LineBreak       | text: Str  | is_a_gap: Bool {
  line_feed           | "\n"       | true
  cr_lf               | "\r\n"     | true
  carriage_return     | "\r"       | true
  form_feed           | "\u{c}"    | true
  vertical_tab        | "\u{b}"    | false
  next_line           | "\u{85}"   | false
  line_separator      | "\u{2028}" | false
  paragraph_separator | "\u{2029}" | false
}

test "whatever line breaks come before an instruction, it's read by itself or is refused" (
  first: LineBreak,
  more: List<(Gap?, LineBreak)>,
) {
  breaks = first.text + more.map(((gap, next)) => "{gap?.text else ""}{next.text}").join("")
  for at in 0..instructions.size {
    for comment in ["", "\n#", "\n# sold in 1921"] {
      before = instructions[..at].join("\n") + comment
      text = "{before}{breaks}{instructions[at..].join("\n")}"
      if not before.is_empty() and not breaks.has('\n') {
        expect complaint(text) == "{before.count("\n") + 1}: the line has a control character"
      } else if complaint(text) == "none" {
        expect parse(text) == parse(instructions.join("\n"))
      }
    }
  }
}

test "any line break may end a comment, but only LF, CR or FF may begin or end an instruction" {
  line_break = each(LineBreak.all)
  padded = "{line_break.text}{each("", " ", "\u{a0}")}"
  expect complaint_about_line("# sold{padded}") == "none"
  expect complaint_about_line(each("rounds 2{padded}", "{padded}rounds 2", padded))
    == if line_break.is_a_gap { "none" } else { "3: the line has a control character" }
}

// Owners who have a part of an arrow in their names, or some other arrow.
table Owner    | text: Str {
  plain        | "Van Aelst"
  living       | "Jones, 1930- "
  hyphenated   | "-Smith-Okafor"
  other_arrows | "Moreau ⇒ ← ⟶ Duarte"
}

table Separator | text: Str {
  sign          | ">"
  typed_arrow   | "->"
  arrow         | "→"
}

test "owners are read as they're meant, or refused if an arrow parts them, whatever the title has" (
  first: Owner,
  later: List<(Gap?, Separator, Gap?, Owner)>,
  in_title: Separator,
) {
  title = "Dawn {in_title.text} Dusk"
  var listed: Text = first.text, meant: List<Text> = [first.text.trim()]
  for (before, separator, after, owner) in later {
    listed += "{before?.text else ""}{separator.text}{after?.text else ""}{owner.text}"
    meant.push(owner.text.trim())
  }

  if later.all(step => step.1 == :sign) {
    expect task_of("at 0 Ann writes {title} = {listed}")
      == Task { artwork: title, goal: :write(meant) }
  } else {
    expect complaint_about_line("at 0 Ann {each("writes", "sells")} {title} = {listed}")
      == "3: owners are separated by >, not by an arrow"
  }
}

// The report lists archives with commas.
test "archives are accepted just when a list of them can be read back" (pieces: List<Piece>) {
  word = pieces.filter(piece => piece != :space).map(piece => piece.text).join("")
  var names: List<Text> = ["A", "B", "C"]
  names[each(0..3)] += word
  text = "archives {names.join(" ")}\ntolerate 0"
  if names.join(", ").split(',').map(name => "{name.trim()}") == names {
    expect parse(text).partners.map(partner => partner.name) == names
  } else {
    expect complaint(text) == "1: an archive's name is one word, with no comma"
  }
}

test "an owner can be forged just when that same text can be written as one owner" (
  pieces: List<Piece>,
) {
  name = pieces.map(piece => piece.text).join("")
  forgery = "{five_archives}liar A forges {name}"
  if task_of("at 0 Ann writes Dusk = {name}")?.goal is some(:write([owner])) {
    expect parse(forgery).partners[0].conduct == Conduct { forged_owner: owner }
  } else {
    expect complaint(forgery).starts_with("3: ")
  }
}

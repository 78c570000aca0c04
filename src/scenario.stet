// What to simulate: the archives, their lies, the delays, and who reads, writes and sells when.
import ./client { Rounds, Task }
import ./liar { Conduct }
import ./quorum { Quorums }

pub type Milliseconds = u32

// A timer of 0 would let a client use up its rounds without time passing.
pub type Timeout = Milliseconds where it >= 1

// Each message takes a time that's drawn from this range.
pub data Delay { low: Milliseconds, high: Milliseconds } where low <= high

// A delay for the messages to and from all of these archives and researchers. With no parties, it's
// for every message.
pub data DelayRule { delay: Delay, parties: List<Text> } where parties.size <= 2

// An archive, which is honest if it has no conduct.
pub data Partner { name: Text, conduct: Conduct? = none }

// A read, a write or a sale, and when it begins.
pub data Errand { start: Milliseconds, researcher: Text, task: Task }

pub data Scenario {
  partners: List<Partner>,
  quorums: Quorums,
  errands: List<Errand>,
  delays: List<DelayRule> = [],
  timeout: Timeout = 200,
  max_rounds: Rounds = 5,
} where partners.size == quorums.archives

pub fn Scenario.has_too_many_liars(self) -> Bool {
  @partners.count(partner => partner.conduct is not none) > @quorums.max_liars
}

const default_delay = Delay { low: 5, high: 25 }

// The rules for delays, looked up by their parties. "" stands for a party that's left out.
pub type Delays { last_rules: Map<(Text, Text), Ranked> }

data Ranked { position: Size, delay: Delay }

pub fn Delays.new(rules: [DelayRule]) -> Delays {
  var last_rules = Map<(Text, Text), Ranked>()
  for position, rule in rules {
    parties: (Text, Text) = (rule.parties.get(0) else "", rule.parties.get(1) else "")
    last_rules[parties] = Ranked { position, delay: rule.delay }
  }

  Delays { last_rules }
}

// The last rule that fits decides.
pub fn Delays.between(self, researcher: Str, archive: Str) -> Delay {
  fitting = [
    ("", ""),
    (researcher, ""),
    (archive, ""),
    (researcher, archive),
    (archive, researcher),
  ]
  last = fitting.filter_map(parties => @last_rules.get(parties)).max_by(rule => rule.position)
  last?.delay else default_delay
}

test "the last delay that fits a link is used" {
  expect Delays([]).between("Ann", "Basel") == Delay { low: 5, high: 25 }

  fixed = List.filled_by(3, ms => Delay { low: u32(ms), high: u32(ms) })
  delays = Delays([
    DelayRule { delay: fixed[0], parties: [] },
    DelayRule { delay: fixed[1], parties: ["Basel"] },
    DelayRule { delay: fixed[2], parties: ["Basel", "Ann"] },
  ])
  expect delays.between("Ann", "Cairo") == fixed[0]
  expect delays.between("Ben", "Basel") == fixed[1]
  expect delays.between("Ann", "Basel") == fixed[2]
}

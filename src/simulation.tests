import ./client { Goal, Task }
import ./liar { Conduct }
import ./quorum { Quorums }
import ./scenario { Delay, DelayRule, Partner }

fn fixed_delay(ms: u32, take parties: List<Text> = []) -> DelayRule {
  DelayRule { delay: Delay { low: ms, high: ms }, parties }
}

fn errand(start: u32, researcher: Str, goal: Goal) -> Errand {
  Errand { start, researcher, task: Task { artwork: "Harbour", goal } }
}

// The archives are A to E, and each message takes 10 ms.
fn five(take errands: List<Errand>) -> Scenario {
  Scenario {
    partners: "ABCDE".chars.map(letter => Partner { name: "{letter}" }),
    quorums: Quorums { archives: 5, max_liars: 1 },
    errands,
    delays: [fixed_delay(10)],
  }
}

test "a write takes two round trips and a read takes one, in order of their start" {
  outcomes = run(five([errand(100, "Ben", :read), errand(0, "Ann", :write(["Aelst"]))]), 1)
  expect outcomes.map(outcome => outcome.end) == [40, 120]
  expect outcomes[1].operation.phase is :answered(answer) and answer.history == ["Aelst"]
  expect outcomes.all(outcome => outcome.retries.is_empty())
}

test "a reply that's just in time counts" {
  outcomes = run(Scenario { ..five([errand(0, "Ben", :read)]), timeout: 20, max_rounds: 1 }, 1)
  expect outcomes[0].operation.phase is :answered(_)
}

test "a network that's slower than the timer still gets through" {
  outcomes = run(Scenario { ..five([errand(0, "Ann", :write(["Aelst"]))]), timeout: 15 }, 1)
  expect outcomes[0].end == 40
  expect outcomes[0].retries == [
    Retry { time: 15, reason: :too_few_replies(0) },
    Retry { time: 35, reason: :too_few_confirmations(0) },
  ]
}

test "a client gives up when too many archives are silent" {
  var scenario = five([errand(0, "Ben", :read)])
  for at in 0..2 { scenario.partners[at].conduct = Conduct { is_silent: true } }
  outcomes = run(scenario, 1)
  expect outcomes[0].operation.phase == :cannot_tell
  expect outcomes[0].end == 1000 and outcomes[0].retries.size == 4
}

// Ann's revision reaches B at 210 ms, and the others at 300 ms.
test "an overlapping write forces a reader to read again" {
  var scenario = five([errand(0, "Ann", :write(["Aelst"])), errand(220, "Ben", :read)])
  scenario.partners[0].conduct = Conduct { inflated_number: 900 }
  scenario.delays.extend([fixed_delay(100, ["Ann"]), fixed_delay(10, ["Ann", "B"])])
  reader = run(scenario, 1)[1]
  expect reader.retries == [Retry { time: 420, reason: :split_vote }]
  expect reader.operation.phase is :answered(answer) and answer.history == ["Aelst"]
}

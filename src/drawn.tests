// Random scenarios, for the tests of other modules.
import random { Rng }
import ./client { Sale, Task }
import ./liar { Conduct }
import ./quorum { Quorums }
import ./revision { History }
import ./scenario { Delay, DelayRule, Errand, Partner, Scenario }

// Liars who agree can outvote the truth, and those who don't can split the vote.
pub type Lying = in_unison | in_two_camps | each_its_own

// Whether there are sales, and whether many of those are entered again.
pub type Dealing = no_sales | sales | repeats

// Up to 15 archives that tolerate up to 3 liars. They have just that many, or with `too_many`, any
// larger number. Most writes have a history of their own, which is their position. The rest share
// one, so that rival revisions can look alike.
fn draw(seed: Int, lying: Lying, gap: Int, too_many: Bool = false) -> Scenario {
  var rng = random.stream(seed, 1)
  max_liars = rng.below(4)
  archives = 4 * max_liars + 1 + rng.below(3)
  var partners = List.filled_by(archives, at => Partner { name: "A{at}" })

  // One too many is the closest call, so it's drawn most often.
  excess = if not too_many {
    0
  } else if rng.chance(0.5) {
    1
  } else {
    rng.between(1, archives - max_liars)
  }

  conducts = List.filled_by(archives, _ => conduct(edit rng))
  for at in 0..max_liars + excess {
    partners[at].conduct = match lying {
      :in_unison => conducts[0]
      :in_two_camps => conducts[at % 2]
      :each_its_own => conducts[at]
    }
  }

  rng.shuffle(edit partners)

  errands = List.filled_by(40, at => Errand {
    start: u32(at * gap),
    researcher: "R{rng.below(3)}",
    task: Task {
      artwork: if rng.chance(0.8) { "Harbour" } else { "Orchard" },
      goal: if rng.chance(0.5) { :read } else { :write(history(at, edit rng)) },
    },
  })

  var delays: List<DelayRule> = [DelayRule { delay: Delay { low: 0, high: 30 }, parties: [] }]
  for _ in 0..archives {
    parties: List<Text> = [errands[rng.below(errands.size)].researcher, "A{rng.below(archives)}"]
    delays.push(DelayRule { delay: Delay { low: 0, high: 200 }, parties })
  }

  Scenario {
    partners,
    quorums: Quorums { archives, max_liars },
    errands,
    delays,
    timeout: u32(rng.between(20, 200)),
    max_rounds: u32(rng.between(1, 6)),
  }
}

// The reads and writes begin so close together that they overlap.
pub fn busy(
  seed: Int,
  lying: Lying,
  dealing: Dealing = :no_sales,
  too_many: Bool = false,
) -> Scenario {
  with_dealing(draw(seed, lying, 15, too_many), seed, dealing)
}

// Each read or write has time to finish in one round, before the next begins.
pub fn quiet(seed: Int, lying: Lying, dealing: Dealing) -> Scenario {
  with_dealing(Scenario { ..draw(seed, lying, 1000), timeout: 400, max_rounds: 1 }, seed, dealing)
}

// There are so few that a seller is often the last owner. Liars forge Ripley too.
pub const dealers: List<Text> = ["Moreau", "Okafor", "Ripley"]

// The same scenario, in which most writes have become sales, and half of the liars refuse. It's
// spread over three times as long, so that many sales have a rival and many don't.
fn with_sales(take scenario: Scenario, seed: Int) -> Scenario {
  var rng = random.stream(seed, 2)
  for edit partner in scenario.partners {
    if edit partner.conduct is some(lies) { lies.is_refusing = rng.chance(0.5) }
  }

  for at, edit errand in scenario.errands {
    errand.start *= 3
    seller = rng.below(3)
    if at < 2 or rng.chance(0.08) {
      errand.task.goal = :write(["{at}", dealers[seller]])
    } else if errand.task.goal is :write(_) or rng.chance(0.5) {
      buyer = (seller + 1 + rng.below(2)) % 3
      errand.task.goal = :sell(Sale { seller: dealers[seller], buyer: dealers[buyer] })
    }
  }

  scenario
}

// The same as `with_sales`, but each `writes` line ends with a sale, more of them overlap one, and
// many others have become a repeat of one of the last few lines.
fn with_repeats(take given: Scenario, seed: Int) -> Scenario {
  var scenario = with_sales(given, seed), rng = random.stream(seed, 3), entered = List<Task>()
  for at, edit errand in scenario.errands {
    seller = rng.below(3)
    sale = Sale { seller: dealers[seller], buyer: dealers[(seller + 1 + rng.below(2)) % 3] }
    if errand.task.goal is :write(_) or rng.chance(0.15) {
      errand.task.goal = :write(["{at}", sale.seller, sale.buyer])
      entered.push(Task { ..errand.task, goal: :sell(sale) })
    } else if errand.task.goal is :sell(_) and rng.chance(0.6) {
      entered.push(errand.task)
    } else if rng.chance(0.8) {
      errand.task = rng.choice(entered.last_items(5)) else errand.task
    }
  }

  scenario
}

// Double sales are rare in the others. Here, most archives are liars who report the truth, but
// agree to every reservation.
pub fn oversold(seed: Int) -> Scenario {
  var scenario = busy(seed, :each_its_own, :repeats), rng = random.stream(seed, 4)
  for edit partner in scenario.partners {
    if rng.chance(0.9) { partner.conduct = Conduct {} }
  }

  scenario
}

fn with_dealing(take scenario: Scenario, seed: Int, dealing: Dealing) -> Scenario {
  match dealing {
    :no_sales => scenario
    :sales => with_sales(scenario, seed)
    :repeats => with_repeats(scenario, seed)
  }
}

fn history(position: Int, edit rng: Rng) -> History {
  if rng.chance(0.6) { ["{position}"] } else { ["Van Aelst", "Moreau"] }
}

fn conduct(edit rng: Rng) -> Conduct {
  Conduct {
    forged_owner: if rng.chance(0.3) {
      if rng.chance(0.5) { "Ripley" } else { "Keating" }
    } else {
      none
    },
    inflated_number: if rng.chance(0.5) {
      rng.choice([0, 2, 5, 900, Int.max_value()])
    } else {
      none
    },
    is_stale: rng.chance(0.5),
    is_silent: rng.chance(0.2),
    is_erratic: rng.chance(0.3),
  }
}

// The scenario as a user would write it.
pub fn as_text(scenario: Scenario) -> Text {
  var text = "archives {scenario.partners.map(partner => partner.name).join(" ")}\n"
  text += "tolerate {scenario.quorums.max_liars}\n"
  text += "timeout {scenario.timeout}\nrounds {scenario.max_rounds}\n"
  for partner in scenario.partners {
    if partner.conduct is some(lies) {
      for lie in lies_as_text(lies) { text += "liar {partner.name} {lie}\n" }
    }
  }

  for rule in scenario.delays {
    text += "delay {rule.delay.low}..{rule.delay.high} {rule.parties.join(" ")}\n"
  }

  for errand in scenario.errands {
    text += "at {errand.start} {errand.researcher} " + match errand.task.goal {
      :read => "reads {errand.task.artwork}\n"
      :write(history) => "writes {errand.task.artwork} = {history.join(" > ")}\n"
      :sell(sale) => "sells {errand.task.artwork} = {sale.seller} > {sale.buyer}\n"
    }
  }

  text
}

fn lies_as_text(lies: Conduct) -> List<Text> {
  var told = List<Text>()
  if lies.forged_owner is some(owner) { told.push("forges {owner}") }
  if lies.inflated_number is some(number) { told.push("inflates {number}") }
  if lies.is_stale { told.push("stale") }
  if lies.is_silent { told.push("silent") }
  if lies.is_refusing { told.push("refuses") }

  // A liar needs a line, and this one changes nothing if it has no lie to tell.
  if lies.is_erratic or told.is_empty() { told.push("erratic") }
  told
}

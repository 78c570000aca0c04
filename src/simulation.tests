import ./client { Goal, Sale, Task }
import ./drawn { Dealing, Lying }
import ./liar { Conduct }
import ./messages { Reply, Request }
import ./model { Arrival, Sighting }
import ./quorum { Quorums }
import ./scenario { Delay, DelayRule, Partner }

fn fixed_delay(ms: u32, take parties: List<Text> = []) -> DelayRule {
  DelayRule { delay: Delay { low: ms, high: ms }, parties }
}

fn errand(start: u32, researcher: Str, goal: Goal) -> Errand {
  Errand { start, researcher, task: Task { artwork: "Harbour", goal } }
}

// The archives are A to E, and each message takes 10 ms.
fn five(take errands: List<Errand>) -> Scenario {
  Scenario {
    partners: "ABCDE".chars.map(letter => Partner { name: "{letter}" }),
    quorums: Quorums { archives: 5, max_liars: 1 },
    errands,
    delays: [fixed_delay(10)],
  }
}

test "a write takes two round trips and a read takes one, in order of their start" {
  outcomes = run(five([errand(100, "Ben", :read), errand(0, "Ann", :write(["Aelst"]))]), 1)
  expect outcomes.map(outcome => outcome.end) == [40, 120]
  expect outcomes[1].operation.phase is :answered(answer) and answer.history == ["Aelst"]
  expect outcomes.all(outcome => outcome.retries.is_empty())
}

test "a reply that's just in time counts" {
  outcomes = run(Scenario { ..five([errand(0, "Ben", :read)]), timeout: 20, max_rounds: 1 }, 1)
  expect outcomes[0].operation.phase is :answered(_)
}

test "a network that's slower than the timer still gets through" {
  outcomes = run(Scenario { ..five([errand(0, "Ann", :write(["Aelst"]))]), timeout: 15 }, 1)
  expect outcomes[0].end == 40
  expect outcomes[0].retries == [
    Retry { time: 15, reason: :too_few_replies(0) },
    Retry { time: 35, reason: :too_few_confirmations(0) },
  ]
}

test "a client gives up when too many archives are silent" {
  var scenario = five([errand(0, "Ben", :read)])
  for at in 0..2 { scenario.partners[at].conduct = Conduct { is_silent: true } }
  outcomes = run(scenario, 1)
  expect outcomes[0].operation.phase == :cannot_tell
  expect outcomes[0].end == 1000 and outcomes[0].retries.size == 4
}

// Ann's revision reaches B at 210 ms, and the others at 300 ms.
test "an overlapping write forces a reader to read again" {
  var scenario = five([errand(0, "Ann", :write(["Aelst"])), errand(220, "Ben", :read)])
  scenario.partners[0].conduct = Conduct { inflated_number: 900 }
  scenario.delays.extend([fixed_delay(100, ["Ann"]), fixed_delay(10, ["Ann", "B"])])
  reader = run(scenario, 1)[1]
  expect reader.retries == [Retry { time: 420, reason: :split_vote }]
  expect reader.operation.phase is :answered(answer) and answer.history == ["Aelst"]
}

fn sale(seller: Str, buyer: Str) -> Goal { :sell(Sale { seller, buyer }) }

test "a sale takes three round trips, and a rival that it beat cancels" {
  outcomes = run(
    five([
      errand(0, "Ann", :write(["Aelst"])),
      errand(100, "Ann", sale("Aelst", "Okafor")),
      errand(105, "Cho", sale("Aelst", "Duarte")),
    ]),
    1,
  )
  expect outcomes.map(outcome => outcome.end) == [40, 160, 145]
  expect outcomes[1].operation.phase is :written(draft)
    and draft.revision.history == ["Aelst", "Okafor"]
  expect outcomes[2].operation.phase is :unreserved(_)
}

// The tests below judge random scenarios by their times and histories alone, and don't rely on the
// cluster's own judging.

// A sale may only add its buyer to what it believed, and only if that ends with its seller.
fn intended_history(outcome: Outcome) -> List<Text>? {
  match outcome.errand.task.goal {
    :read => none
    :write(history) => history
    :sell(sold) => {
      before = (try outcome.operation.phase.believed()).history
      if before.last() == sold.seller { before + [sold.buyer] } else { none }
    }
  }
}

fn expect_no_deception(outcomes: [Outcome]) {
  writes = outcomes.count(outcome => outcome.errand.task.goal is not :read)
  for outcome in outcomes {
    believed = outcome.operation.phase.believed() else continue
    peers = outcomes.filter(other => other.errand.task.artwork == outcome.errand.task.artwork)
    expect (believed.stamp.number == 0 and believed.history.is_empty())
      or peers.any(
        writer => writer.errand.start <= outcome.end
          and intended_history(writer) == believed.history
          and writer.operation.phase.sent()?.revision == believed
      )

    for earlier in peers {
      if earlier.end < outcome.errand.start and earlier.operation.phase is :written(draft) {
        completed = draft.revision.stamp
        expect (believed.stamp.number, believed.stamp.write) >= (completed.number, completed.write)
      }
    }

    if outcome.operation.phase.sent() is some(draft) {
      expect draft.revision.stamp.number == believed.stamp.number + 1
      expect draft.revision.stamp.number <= writes
      expect draft.revision.history == intended_history(outcome)
    }

    expect outcome.deception is none
  }
}

test "nobody is deceived when many researchers read and write at once" (seed: Int) {
  scenario = drawn.busy(seed, each(Lying.all), each(Dealing.all))
  expect_no_deception(run(scenario, seed))
}

test "one at a time, it behaves like a single honest archive" (seed: Int) {
  scenario = drawn.quiet(seed, each(Lying.all), each(Dealing.all))
  var model = Map<Text, (Int, List<Text>)>()
  for outcome in run(scenario, seed) {
    edit record = model.get_or_insert(outcome.errand.task.artwork, (0, []))
    match outcome.errand.task.goal {
      :read => {
        expect outcome.operation.phase is :answered(answer)
          and answer.stamp.number == record.0
          and answer.history == record.1
      }
      :write(history) => {
        record = (record.0 + 1, history)
        expect outcome.operation.phase is :written(draft)
          and draft.revision.stamp.number == record.0
      }
      :sell(sold) => if record.1.last() == sold.seller {
        record = (record.0 + 1, record.1 + [sold.buyer])
        expect outcome.operation.phase is :written(draft)
          and (draft.revision.stamp.number, draft.revision.history) == record
      } else if record.1.last_items(2) == [sold.seller, sold.buyer] {
        expect outcome.operation.phase is :on_record(found)
          and (found.stamp.number, found.history) == record
      } else {
        expect outcome.operation.phase is :not_the_owner(_)
      }
    }
  }
}

// The same scenario, in which each liar inflates to a number of its own, above any real one.
fn inflated(take scenario: Scenario, lowest: Int) -> Scenario {
  for at, edit partner in scenario.partners {
    if edit partner.conduct is some(conduct) { conduct.inflated_number = lowest + at }
  }

  scenario
}

test "how far the liars inflate changes no answer, no number and no time" (seed: Int) {
  scenario = drawn.busy(seed, :each_its_own)
  slightly = run(inflated(scenario, scenario.errands.size + 1), seed)
  wildly = run(inflated(scenario, Int.max_value() - scenario.partners.size + 1), seed)
  for id, outcome in slightly {
    expect outcome.operation.phase == wildly[id].operation.phase
    expect outcome.retries == wildly[id].retries and outcome.end == wildly[id].end
  }
}

// The outcome of the errand that was added last, which has to begin after all of the others.
fn last_outcome(scenario: Scenario, seed: Int) -> Outcome {
  outcome = run(scenario, seed)[scenario.errands.size - 1]
  expect outcome.errand == scenario.errands.last()
  outcome
}

test "once a busy spell is over, a reader gets an answer" (seed: Int) {
  var scenario = Scenario { ..drawn.busy(seed, each(Lying.all)), timeout: 400 }
  scenario.errands.push(errand(100_000, "Ben", :read))
  reader = last_outcome(scenario, seed)
  expect reader.operation.phase is :answered(_) and reader.retries.is_empty()
}

test "the busy scenarios do reach the hard cases" {
  lying = each(Lying.all)
  outcomes = List.filled_by(20, seed => run(drawn.busy(seed, lying), seed)).flat_map(run => run)
  expect outcomes.any(outcome => outcome.retries.any(retry => retry.reason == :split_vote))
  expect outcomes.any(outcome => outcome.operation.phase is :cannot_tell)
  expect outcomes.any(outcome => outcome.operation.phase is :unconfirmed(_))
  expect 2 * outcomes.count(outcome => outcome.operation.phase.believed() is not none)
    > outcomes.size
}

fn is_sale(outcome: Outcome) -> Bool { outcome.errand.task.goal is :sell(_) }

test "no two sales of an artwork send the same number" (seed: Int) {
  var sent = Set<(Text, Int)>()
  for outcome in run(drawn.busy(seed, each(Lying.all), :sales), seed) {
    if is_sale(outcome) and outcome.operation.phase.sent() is some(draft) {
      expect sent.add((outcome.errand.task.artwork, draft.revision.stamp.number))
    }
  }
}

// A drawn `writes` line has a first owner of its own, so a history shows which one it grew from.
test "a written sale is in every later answer, unless an unfinished or later write replaced it" (
  seed: Int,
) {
  outcomes = run(drawn.busy(seed, each(Lying.all), :sales), seed)
  for sold in outcomes.filter(outcome => is_sale(outcome)) {
    :written(draft) = sold.operation.phase else continue
    history = draft.revision.history
    peers = outcomes.filter(other => other.errand.task.artwork == sold.errand.task.artwork)
    for later in peers.filter(other => other.errand.start > sold.end) {
      answer = later.operation.phase.believed()?.history else continue
      expect answer.first_items(history.size) == history
        or peers.any(
          writer => writer.errand.task.goal is :write(written)
            and written[0] == answer[0]
            and not (writer.operation.phase is :written(_) and writer.end < sold.errand.start)
        )
    }
  }
}

test "once a busy spell is over, neither liars nor sales that gave up block a sale" (seed: Int) {
  var scenario = drawn.busy(seed, each(Lying.all), :sales)
  scenario.delays.push(fixed_delay(5, ["Zoe"]))
  scenario.errands.push(errand(100_000, "Zoe", :read))
  :answered(answer) = last_outcome(scenario, seed).operation.phase else panic("there was no answer")
  owner = answer.history.last() else return
  scenario.errands.push(errand(200_000, "Zoe", sale(owner, "Duarte")))
  seller = last_outcome(scenario, seed)
  expect seller.operation.phase is :written(draft)
    and draft.revision.history == answer.history + ["Duarte"]
  expect seller.retries.is_empty()
}

// Cho asks again every 20 ms, so her cancellation often overtakes her last requests.
test "a sale isn't blocked by one that gave up, in whatever order its messages arrived" {
  var scenario = Scenario {
    ..five([
      errand(0, "Ann", :write(["Aelst"])),
      errand(100, "Cho", sale("Aelst", "Duarte")),
      errand(9000, "Ann", sale("Aelst", "Okafor")),
    ]),
    timeout: 20,
  }

  scenario.delays.push(DelayRule { delay: Delay { low: 0, high: 120 }, parties: ["Cho"] })
  var gave_up = 0
  for seed in 0..500 {
    outcomes = run(scenario, seed)
    if outcomes[1].operation.phase is :unreserved(_) {
      gave_up += 1
      expect outcomes[2].operation.phase is :written(_)
    }
  }

  expect gave_up >= 20
}

test "the busy scenarios with sales do reach the hard cases" {
  lying = each(Lying.all)
  sales = List
    .filled_by(20, seed => run(drawn.busy(seed, lying, :sales), seed))
    .flat_map(run => run)
    .filter(outcome => is_sale(outcome))
  expect sales.count(outcome => outcome.operation.phase is :written(_)) >= 20
  expect sales.any(outcome => outcome.operation.phase is :unconfirmed(_))
  expect sales.any(
    outcome => outcome.retries.any(retry => retry.reason is :too_few_reservations(_))
  )
  for was_refused in [false, true] {
    expect sales.any(
      outcome => outcome.operation.phase is :unreserved(_)
        and was_refused
          == (client.count_willing(outcome.operation.stances) < outcome.operation.quorums.needed())
    )
  }
}

test "a repeat that's shown as written is in every later answer, unless a write replaced it" (
  seed: Int,
) {
  outcomes = run(drawn.busy(seed, each(Lying.all), :repeats), seed)
  for repeat in outcomes {
    :on_record(found) = repeat.operation.phase else continue
    first_entry = outcomes[found.stamp.write]
    peers = outcomes.filter(other => other.errand.task.artwork == repeat.errand.task.artwork)
    for later in peers.filter(other => other.errand.start > repeat.end) {
      answer = later.operation.phase.believed()?.history else continue
      expect answer.starts_with(found.history)
        or peers.any(
          writer => writer.errand.task.goal is :write(written)
            and answer.starts_with(written)
            and not (writer.operation.phase is :written(_)
              and writer.end < first_entry.errand.start)
        )
    }
  }
}

fn is_repeat(outcome: Outcome) -> Bool { outcome.operation.phase is :on_record(_) | :unvouched(_) }

// Nothing is left to chance here, since a repeat that asks again would use up random numbers.
test "if each repeat had been a read, everyone else would have fared just the same" (seed: Int) {
  var scenario = drawn.busy(seed, each(Lying.all), :repeats)
  for at, edit rule in scenario.delays { rule.delay = fixed_delay(u32(10 + 7 * at)).delay }
  for edit partner in scenario.partners {
    if edit partner.conduct is some(conduct) { conduct.is_erratic = false }
  }

  outcomes = run(scenario, seed)
  for id, outcome in outcomes {
    if is_repeat(outcome) { scenario.errands[id].task.goal = :read }
  }

  for id, outcome in run(scenario, seed) {
    expect outcome == outcomes[id] or is_repeat(outcomes[id])
  }
}

test "once a busy spell is over, liars can't keep a repeat from being shown as written" (
  seed: Int,
) {
  var scenario = drawn.busy(seed, each(Lying.all), each(Dealing.sales, :repeats))
  scenario.delays.push(DelayRule { delay: Delay { low: 0, high: 10 }, parties: ["Zoe"] })
  scenario.errands.push(errand(100_000, "Zoe", :read))
  :answered(latest) = last_outcome(scenario, seed).operation.phase else panic("there was no answer")
  entered = scenario.errands[latest.stamp.write].task.goal
  if entered is not :sell(_) { return }
  scenario.errands.push(errand(200_000, "Zoe", entered))
  repeat = last_outcome(scenario, seed)
  expect repeat.operation.phase == :on_record(latest) and repeat.retries.is_empty()
}

test "the busy scenarios with repeats do reach the hard cases" {
  lying = each(Lying.all)
  repeats = List
    .filled_by(40, seed => run(drawn.busy(seed, lying, :repeats), seed))
    .flat_map(run => run)
    .filter(outcome => is_repeat(outcome))
  shown = repeats.filter(outcome => outcome.operation.phase is :on_record(_))
  expect shown.size >= 40 and shown.size < repeats.size
  expect shown.any(outcome => outcome.retries.any(retry => retry.reason == :too_few_vouchers))
  expect repeats.any(
    outcome => outcome.operation.testimonies.any(said => said?.is_disputed == true)
  )
}

// Steps through a run, and works out for itself what each archive has to reply: an honest one from
// the requests that have reached it, and a liar from the conduct that the scenario gives it.
pub fn watch(scenario: Scenario, seed: Int) -> List<Sighting> {
  var simulation = Simulation(scenario, seed), sightings = List<Sighting>()
  var liars = scenario.partners.map(partner => partner.conduct.map(conduct => Liar(conduct)))
  var received = Map<(Size, Text), Received>(), on_the_way = Map<Ticket, Reply>()
  while simulation.agenda.pop(comes_first) is some(entry) {
    simulation.now = entry.time
    var made: Reply? = none
    match entry.event {
      :begin(at) => sightings.push(:began(scenario.errands[at]))
      :request_arrives(link, ticket) => {
        request = simulation.cluster.requests[ticket].body
        if request is :cancel(_, _) { sightings.push(:cancellation(link.operation, link.archive)) }
        if edit liars[link.archive] is some(liar) {
          var coins = copy simulation.rng
          made = liar.handle(request, edit coins)
        } else {
          artwork = simulation.cluster.operations[link.operation].task.artwork
          made = received.get_or_insert((link.archive, artwork), Received {})
            .reply_honestly(link.operation, request)
        }
      }
      :reply_arrives(link, ticket) => {
        reply = on_the_way.swap_remove(ticket) else panic("a reply arrived that no archive made")
        Link { operation, archive } = link
        sightings.push(:arrived(Arrival { time: entry.time, operation, archive, reply }))
      }
      :timer(operation) => sightings.push(:timer(entry.time, operation))
    }

    simulation.handle(entry.event)
    if made is some(reply) {
      ticket = simulation.cluster.replies.keys().last() else panic("a reply wasn't sent on")
      on_the_way[ticket] = reply
    }

    expect simulation.cluster.replies.size == on_the_way.size
  }

  expect on_the_way.is_empty() and simulation.cluster.requests.is_empty()
  sightings
}

// What one archive has been sent about one artwork.
data Received {
  kept: Revision = Revision.blank(),
  agreed: List<Agreement> = [],
  canceled: List<Size> = [],
}

data Agreement { sale: Size, number: Int }

fn Received.holds_for_another(self, number: Int, operation: Size) -> Bool {
  @agreed.any(
    other => other.number == number and other.sale != operation and not @canceled.has(other.sale)
  )
}

fn Received.reply_honestly(edit self, operation: Size, request: Request) -> Reply? {
  match request {
    :ask(_) => :report(@kept, @holds_for_another(@kept.stamp.number, @kept.stamp.write))
    :reserve(_, stamp) => {
      is_held = @holds_for_another(stamp.number, operation)
      if is_held or @kept.stamp.number >= stamp.number or @canceled.has(operation) {
        return :refused
      }

      @agreed.push(Agreement { sale: operation, number: stamp.number })
      :agreed
    }
    :cancel(_, _) => {
      @canceled.push(operation)
      none
    }
    :store(_, sent) => {
      if model.is_older(@kept, sent) { @kept = sent }
      :stored
    }
  }
}

// Read from README.md: the last line whose names are all on this link.
fn stated_delay(scenario: Scenario, researcher: Str, archive: Str) -> Delay {
  var delay = Delay { low: 5, high: 25 }
  for rule in scenario.delays {
    if rule.parties.all(name => name == researcher or name == archive) { delay = rule.delay }
  }

  delay
}

type FewMs = u32 where it <= 9
data DrawnRule { low: FewMs, has_range: Bool, researcher: Bool?, archive: Bool?, is_swapped: Bool }

fn DrawnRule.rule(self) -> DelayRule {
  var parties = List<Text>()
  if @researcher is some(is_ann) {
    parties.push(if is_ann { "Ann" } else { "Ben" })
  }

  if @archive is some(is_first) {
    parties.push(if is_first { "A" } else { "B" })
  }

  if @is_swapped { parties.reverse() }
  DelayRule { delay: Delay { low: @low, high: @low + if @has_range { 2 } else { 0 } }, parties }
}

test "a link's messages take every time that its last line allows, and no other" (
  rules: List<DrawnRule>,
) {
  scenario = Scenario {
    ..five([errand(0, "Ann", :read), errand(0, "Ben", :read)]),
    delays: rules.map(drawn_rule => drawn_rule.rule()),
  }

  var simulation = Simulation(scenario, 1)
  for operation, begun in scenario.errands {
    simulation.handle(:begin(operation))
    for archive in 0..3 {
      var times = Set<Int>()
      for _ in 0..400 {
        _ = times.add(simulation.arrival_time(Link { operation, archive }))
      }

      delay = stated_delay(scenario, begun.researcher, scenario.partners[archive].name)
      expect times == Set.of(List.filled_by(delay.high - delay.low + 1, ms => delay.low + ms))
    }
  }
}

test "with any number of liars, each client acts and is judged as the model says" (seed: Int) {
  scenario = drawn.busy(seed, each(Lying.all), each(Dealing.all), too_many: each(false, true))
  expect_as_modeled(scenario, seed)
}

test "double sales are judged as the model says" (seed: Int) {
  expect_as_modeled(drawn.oversold(seed), seed)
}

fn expect_as_modeled(scenario: Scenario, seed: Int) {
  accounts = model.replay(scenario, watch(scenario, seed))
  outcomes = run(scenario, seed)
  expect outcomes.map(outcome => outcome.errand) == scenario.errands
  for id, outcome in outcomes {
    account = accounts[id]
    phase = outcome.operation.phase
    expect outcome.operation.reports == account.votes and outcome.end == account.end
    expect phase.believed() == account.believed and phase.sent()?.revision == account.sent
    expect (phase is :written(_)) == account.is_complete
    expect (phase is :on_record(_)) == account.is_on_record

    // A sale that gives up tells each archive once, and no other sale cancels.
    gave_up = account.step() == :reserving
    expect (phase is :unreserved(_)) == gave_up
    expect account.canceled_at.sorted()
      == List.filled_by(if gave_up { scenario.partners.size } else { 0 }, at => at)
    expect outcome.deception
      == if account.believed_a_forgery {
        :never_written
      } else if account.missed_a_write() {
        :outdated
      } else if account.doubled_number is some(number) {
        :sold_twice(number)
      } else {
        none
      }
  }
}

test "too many liars do pass off forged and outdated revisions, but not in every run" {
  lying = each(Lying.all)
  runs = List.filled_by(40, seed => run(drawn.busy(seed, lying, too_many: true), seed))
  for deception in [Deception.never_written, :outdated] {
    expect runs.any(outcomes => outcomes.any(outcome => outcome.deception == deception))
  }

  expect runs.any(
    outcomes => outcomes.all(outcome => outcome.deception is none)
      and outcomes.any(outcome => outcome.operation.phase is :written(_))
  )
}

test "the oversold scenarios do have double sales, and either sale may be the deceived one" {
  var began_first = Set<Bool>()
  for seed in 0..40 {
    outcomes = run(drawn.oversold(seed), seed)
    for id, outcome in outcomes {
      some(:sold_twice(number)) = outcome.deception else continue
      _ = began_first.add(
        not outcomes[..id].any(
          other => is_sale(other)
            and other.errand.task.artwork == outcome.errand.task.artwork
            and other.operation.phase.sent()?.revision.stamp.number == number
        )
      )
    }
  }

  expect began_first == Set.of([false, true])
}

// The simulated network: a clock that drives a cluster through a scenario.
import random { Rng }
import ./client { Action, Operation }
import ./cluster { Cluster, Envelope, Ticket }
import ./judge { Deception }
import ./liar { Liar }
import ./outvoting
import ./revision { Revision }
import ./scenario { Delays, Errand, Scenario }
import ./tally
import ./vote

part bookkeeping

// A time when a client had to send its request again, and what it had to show by then.
pub data Retry { time: Int, reason: Reason }

pub type Reason =
  | too_few_replies(Int)
  | split_vote
  | too_few_vouchers
  | too_few_reservations(Int)
  | too_few_confirmations(Int)

// How a read, a write or a sale went. Times are in milliseconds.
pub data Outcome {
  errand: Errand,
  operation: Operation,
  retries: List<Retry>,
  end: Int,
  deception: Deception?,
}

// Runs until every message has arrived. The outcomes are in the order that they began.
pub fn run(scenario: Scenario, seed: Int) -> List<Outcome> {
  // There are as many outcomes as errands, and no client is left waiting.
  claim result.size == scenario.errands.size
  claim every outcome in result { outcome.operation.request() is none }

  // Each outcome is that of one of the scenario's errands, under the scenario's quorums.
  claim every outcome in result {
    scenario.errands.has(outcome.errand)
      and outcome.operation.task == outcome.errand.task
      and outcome.operation.quorums == scenario.quorums
  }

  // If the scenario has no more liars than it states, then nobody is deceived.
  claim if is_within_limit(scenario) {
    every outcome in result { outcome.deception is none }
  }

  // Nor is anyone given a history that the scenario's writes and sales don't make for that artwork.
  claim if is_within_limit(scenario) {
    every outcome in result {
      if outcome.operation.phase.believed() is some(believed) {
        is_in_scenario(scenario, outcome.errand.task.artwork, believed)
      }
    }
  }

  // With any number of liars, if an artwork is sold twice then someone is judged to be deceived.
  claim has_no_double_sale(result) or any outcome in result { outcome.deception is not none }

  var simulation = Simulation(scenario, seed)
  while simulation.agenda.pop(comes_first) is some(entry) {
    invariant simulation.scenario == scenario
    invariant every id in 0..simulation.progress.size { is_tended(simulation, id) }
    invariant count_errands(simulation) == scenario.errands.size

    simulation.now = entry.time
    simulation.handle(entry.event)
  }

  simulation.outcomes()
}

pub spec fn is_within_limit(scenario: Scenario) -> Bool {
  scenario.partners.count(partner => partner.conduct is not none) <= scenario.quorums.max_liars
}

// No two sales of an artwork have sent the same revision number.
pub spec fn has_no_double_sale(outcomes: [Outcome]) -> Bool {
  every at, one in outcomes {
    every other_at, other in outcomes {
      if at != other_at
          and one.errand.task.artwork == other.errand.task.artwork
          and one.errand.task.goal is :sell(_)
          and other.errand.task.goal is :sell(_)
          and one.operation.phase.sent() is some(first)
          and other.operation.phase.sent() is some(second) {
        first.revision.stamp.number != second.revision.stamp.number
      }
    }
  }
}

pub spec fn is_in_scenario(scenario: Scenario, artwork: Str, revision: Revision) -> Bool {
  revision == Revision.blank() or is_made_by(scenario.errands, artwork, revision.history)
}

// A write gives this history, or a sale makes it from a shorter one that ends with its seller.
pub spec fn is_made_by(errands: [Errand], artwork: Str, history: [Text]) -> Bool {
  is_written_by(errands, artwork, history)
    or (history.size >= 2
      and is_sold_by(errands, artwork, history[history.size - 2], history[history.size - 1])
      and is_made_by(errands, artwork, history[..history.size - 1]))
}

spec fn is_written_by(errands: [Errand], artwork: Str, history: [Text]) -> Bool {
  any errand in errands {
    errand.task.artwork == artwork and errand.task.goal is :write(given) and given == history
  }
}

spec fn is_sold_by(errands: [Errand], artwork: Str, seller: Str, buyer: Str) -> Bool {
  any errand in errands {
    errand.task.artwork == artwork
      and errand.task.goal is :sell(sale)
      and sale.seller == seller
      and sale.buyer == buyer
  }
}

// Between an operation's client and an archive.
data Link { operation: Size, archive: Size }

type Event =
  | begin(errand: Size)
  | request_arrives(Link, Ticket)
  | reply_arrives(Link, Ticket)
  | timer(operation: Size)

// Events that are due together happen in the order that they were scheduled, but timers go last, so
// that a reply which is just in time counts.
data Entry { time: Int, order: Int, event: Event }

fn comes_first(a: Entry, b: Entry) -> Bool {
  (a.time, a.event is :timer(_), a.order) < (b.time, b.event is :timer(_), b.order)
}

// An operation's timer is running if it has a deadline.
data Progress { errand: Size, deadline: Int? = none, retries: List<Retry> = [], end: Int? = none }

type Simulation {
  scenario: Scenario,
  cluster: Cluster,
  liars: List<Liar?>,
  delays: Delays,
  rng: Rng,
  progress: List<Progress> = [],  // For each operation.
  agenda: Heap<Entry> = Heap(),
  scheduled: Int = 0,
  now: Int = 0,
}
  // The cluster has the scenario's quorums, and marks just the scenario's liars.
  claim @cluster.quorums == @scenario.quorums
  claim @cluster.lies == @scenario.partners.map(partner => partner.conduct is not none)

  // A liar is played for each of those, and every other archive follows the rules.
  claim @liars.size == @cluster.lies.size
  claim every at, liar in @liars { (liar is not none) == @cluster.lies[at] }

  // Each operation carries out an errand.
  claim @progress.size == @cluster.operations.size
  claim every id, progress in @progress {
    progress.errand < @scenario.errands.size
      and @cluster.operations[id].task == @scenario.errands[progress.errand].task
  }
  claim every method { @scenario == old @scenario }

  claim every entry in @agenda.items() { is_known(@scenario, @progress.size, entry.event) }

  // A message only arrives if it's on its way, and then just once.
  claim every ticket: Ticket {
    request_arrivals(@agenda.items(), ticket) <= if @cluster.requests.has(ticket) { 1 } else { 0 }
  }
  claim every ticket: Ticket {
    reply_arrivals(@agenda.items(), ticket) <= if @cluster.replies.has(ticket) { 1 } else { 0 }
  }
  claim every entry in @agenda.items() { is_addressed(@cluster, entry.event) }

fn Simulation.new(scenario: Scenario, seed: Int) -> Simulation {
  claim result.scenario == scenario and result.progress.is_empty()
  claim count_errands(result) == scenario.errands.size

  lies = scenario.partners.map(partner => partner.conduct is not none)
  var simulation = Simulation {
    scenario,
    cluster: Cluster(scenario.quorums, lies, scenario.max_rounds),
    liars: scenario.partners.map(partner => partner.conduct.map(conduct => Liar(conduct))),
    delays: Delays(scenario.delays),
    rng: random.new(seed),
  }

  for at, errand in scenario.errands {
    invariant errands_to_begin(simulation.agenda.items()) == at

    simulation.schedule(errand.start, :begin(at))
  }

  simulation
}

fn Simulation.schedule(edit self, time: Int, event: Event) {
  proved require is_pending(self, event)
  claim is_permutation(
    @agenda.items(),
    old @agenda.items() + [Entry { time, order: @scheduled, event }],
  )

  @scheduled = tally.add(@scheduled, 1)
  @agenda.push(Entry { time, order: @scheduled, event }, comes_first)
}

fn Simulation.handle(edit self, event: Event) {
  proved require is_pending(self, event)
  proved require every id in 0..@progress.size {
    is_tended(self, id)
      or (event == :timer(id)
        and @progress[id].deadline == @now
        and @cluster.operations[id].request() is not none)
  }

  claim every id in 0..@progress.size { is_tended(self, id) }
  claim count_errands(self) == count_errands(old self) + if event is :begin(_) { 1 } else { 0 }

  match event {
    :begin(errand) => {
      operation = @cluster.begin(@scenario.errands[errand].task)
      @progress.push(Progress { errand })
      @act(operation, :send)
    }
    :request_arrives(link, ticket) => if @answer(link, ticket) is some(reply) {
      @schedule(@arrival_time(link), :reply_arrives(link, reply))
    }
    :reply_arrives(link, ticket) => @act(link.operation, @cluster.deliver(ticket))
    :timer(operation) => if @progress[operation].deadline == @now { @time_out(operation) }
  }
}

// An archive handles a request. Returns the ticket of its reply, if it makes one.
fn Simulation.answer(edit self, link: Link, ticket: Ticket) -> Ticket? {
  proved require is_pending(self, :request_arrives(link, ticket))

  edit liar = @liars[link.archive] else return @cluster.serve(ticket)
  body = try liar.handle(@cluster.intercept(ticket).body, edit @rng)
  @cluster.send_lie(Envelope { operation: link.operation, archive: link.archive, body })
}

fn Simulation.time_out(edit self, operation: Size) {
  proved require operation < @progress.size
  proved require is_tended(self, operation) or @cluster.operations[operation].request() is not none
  claim is_tended(self, operation) and keeps_others(old self, self, operation)

  action = @cluster.time_out(operation)
  if action == :send {
    reason = reason_to_retry(@cluster.operations[operation])
    @progress[operation].retries.push(Retry { time: @now, reason })
  }

  @act(operation, action)
}

fn reason_to_retry(operation: Operation) -> Reason {
  if operation.phase is :checking(_) { return :too_few_vouchers }
  if operation.phase is :reserving(_) {
    return :too_few_reservations(client.count_agreed(operation.stances))
  }

  if operation.phase is :storing(_) {
    return :too_few_confirmations(operation.confirmed.count(has => has))
  }

  heard = vote.count_heard(operation.reports)
  if heard < operation.quorums.needed() { :too_few_replies(heard) } else { :split_vote }
}

fn Simulation.act(edit self, operation: Size, action: Action) {
  proved require operation < @progress.size
  proved require match action {
    :wait => is_tended(self, operation)
    :send => @cluster.operations[operation].request() is not none
    :cancel => @cluster.operations[operation].phase is :unreserved(_)
    :finish => @cluster.operations[operation].request() is none
  }

  claim is_tended(self, operation) and keeps_others(old self, self, operation)

  if action is :send | :cancel {
    for archive in 0..@scenario.partners.size {
      invariant keeps_others(old self, self, operation)

      link = Link { operation, archive }
      ticket = @cluster.send_request(operation, archive)
      @schedule(@arrival_time(link), :request_arrives(link, ticket))
    }
  }

  match action {
    :wait => {}
    :send => {
      deadline = tally.add(@now, @scenario.timeout)
      @progress[operation].deadline = deadline
      @schedule(deadline, :timer(operation))
    }
    :cancel | :finish => {
      @progress[operation].deadline = none
      @progress[operation].end = @now
    }
  }
}

fn Simulation.arrival_time(edit self, link: Link) -> Int {
  proved require link.operation < @progress.size, link.archive < @liars.size

  errand = @scenario.errands[@progress[link.operation].errand]
  delay = @delays.between(errand.researcher, @scenario.partners[link.archive].name)
  tally.add(@now, u32(@rng.between(delay.low, delay.high)))
}

fn Simulation.outcomes(self) -> List<Outcome> {
  proved require every progress in @progress { progress.end is not none }
  claim never panics
  claim if is_within_limit(@scenario) {
    every outcome in result { outcome.deception is none }
  }

  claim every outcome in result {
    if is_within_limit(@scenario) and outcome.operation.phase.believed() is some(believed) {
      is_in_scenario(@scenario, outcome.errand.task.artwork, believed)
    }
  }

  claim has_no_double_sale(result) or any outcome in result { outcome.deception is not none }

  prove if is_within_limit(@scenario) {
    outvoting.marked(@cluster.lies) <= @cluster.quorums.max_liars
  }

  prove every operation in @cluster.operations {
    if is_within_limit(@scenario) and operation.phase.believed() is some(believed) {
      is_in_scenario(@scenario, operation.task.artwork, believed)
    }
  } by {
    comes_from_scenario(
      self,
      operation.task.artwork,
      operation.phase.believed() else Revision.blank(),
    )
  }

  List.filled_by(@progress.size, id => Outcome {
    errand: @scenario.errands[@progress[id].errand],
    operation: @cluster.operations[id],
    retries: @progress[id].retries,
    end: @progress[id].end else panic("every operation ends, at the latest by its timer"),
    deception: @cluster.deception(id),
  })
}

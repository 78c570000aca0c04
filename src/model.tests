// A plain model of a client, and of what deceives one. It's written from README.md, and shares no
// logic with the code that it checks.
import ./messages { Reply }
import ./revision { Revision, Stamp }
import ./scenario { Errand, Scenario }

// What the clients saw of a run, in order. An operation's id is its position among those that
// began.
pub type Sighting =
  | began(Errand)
  | arrived(Arrival)
  | timer(time: Int, operation: Size)
  | cancellation(operation: Size, archive: Size)

pub data Arrival { time: Int, operation: Size, archive: Size, reply: Reply }

// A time when a client should have tried again, and how many had replied, reserved or confirmed by
// then.
pub data Retry { time: Int, step: Step, count: Int }
pub type Step = reading | checking | reserving | storing

// What should have come of one read, write or sale.
pub data Account {
  errand: Errand,
  must_cover: List<Revision>,  // The writes of this artwork that had completed when it began.
  votes: List<Revision?>,
  believed: Revision? = none,
  believed_a_forgery: Bool = false,
  is_repeat: Bool = false,   // It's a sale, and its seller and buyer end the believed history.
  told: List<Arrival> = [],  // Every report, until it finished.
  is_on_record: Bool = false,
  proposed: Revision? = none,  // What a sale asked to reserve a number for.
  reservers: List<Size> = [],
  refusers: List<Size> = [],
  canceled_at: List<Size> = [],
  sent: Revision? = none,
  doubled_number: Int? = none,  // It's a sale, and sent this number after another sale had.
  confirmers: List<Size> = [],
  is_complete: Bool = false,
  is_finished: Bool = false,
  retries: List<Retry> = [],
  last_request: Int,
  end: Int,  // Until it has finished, this is when it will give up.
}

pub fn replay(scenario: Scenario, sightings: [Sighting]) -> List<Account> {
  var accounts = List<Account>(), sent = Map<Text, Set<Revision>>()
  for sighting in sightings {
    match sighting {
      :began(errand) => {
        must_cover = accounts
          .filter(other => other.is_complete and other.errand.task.artwork == errand.task.artwork)
          .filter_map(other => other.sent)
        votes: List<Revision?> = scenario.partners.map(_ => none)
        accounts.push(Account {
          errand,
          must_cover,
          votes,
          last_request: errand.start,
          end: errand.start + patience(scenario),
        })
      }
      :arrived(arrival) => {
        had_sent = accounts[arrival.operation].sent is not none
        edit account = accounts[arrival.operation]
        edit sent_so_far = sent.get_or_insert(account.errand.task.artwork, Set())
        account.hear(scenario, arrival, sent_so_far)
        if account.sent is some(revision) { _ = sent_so_far.add(revision) }
        if not had_sent {
          accounts[arrival.operation].doubled_number = shared_number(accounts, arrival.operation)
        }
      }
      // With no delay, the reply to a repeated request arrives in the same millisecond, but after
      // it.
      :timer(time, operation) => accounts[operation].wait_until(scenario, time + 1)
      :cancellation(operation, archive) => accounts[operation].canceled_at.push(archive)
    }
  }

  for edit account in accounts { account.wait_until(scenario, Int.max_value()) }
  accounts
}

// The number that this sale has sent, if another sale of its artwork has sent it too.
fn shared_number(accounts: [Account], id: Size) -> Int? {
  task = accounts[id].errand.task
  number = (try accounts[id].sent).stamp.number
  sellers = accounts.count(
    other => other.errand.task.goal is :sell(_)
      and other.errand.task.artwork == task.artwork
      and other.sent?.stamp.number == number
  )
  if task.goal is :sell(_) and sellers > 1 { number } else { none }
}

fn patience(scenario: Scenario) -> Int { Int(scenario.timeout) * Int(scenario.max_rounds) }

pub fn is_quorum(scenario: Scenario, count: Int) -> Bool {
  2 * count >= scenario.partners.size + 2 * scenario.quorums.max_liars + 1
}

pub fn is_older(one: Revision, other: Revision) -> Bool {
  (one.stamp.number, one.stamp.write) < (other.stamp.number, other.stamp.write)
}

fn Account.wait_until(edit self, scenario: Scenario, time: Int) {
  while @last_request + scenario.timeout < min(time, @end) {
    @last_request += scenario.timeout
    count = match @step() {
      :reading | :checking => @votes.count(vote => vote is not none)
      :reserving => @reservers.size
      :storing => @confirmers.size
    }

    @retries.push(Retry { time: @last_request, step: @step(), count })
  }
}

// The last step that began.
pub fn Account.step(self) -> Step {
  if @is_repeat { return :checking }
  if @sent is not none { :storing } else if @proposed is not none { :reserving } else { :reading }
}

fn Account.begin_step(edit self, scenario: Scenario, time: Int) {
  @last_request = time
  @end = time + patience(scenario)
}

fn Account.finish(edit self, time: Int) {
  @is_finished = true
  @end = time
}

fn Account.hear(edit self, scenario: Scenario, arrival: Arrival, sent_so_far: Set<Revision>) {
  @wait_until(scenario, arrival.time)
  if @is_finished or arrival.time > @end { return }
  if arrival.reply is :report(_, _) { @told.push(arrival) }
  match arrival.reply {
    :report(_, _) if @is_repeat => @check(scenario, arrival.time)
    :report(revision, _) => if @believed is none {
      @votes[arrival.archive] = revision
      believed = winner(scenario, @votes.filter_map(vote => vote)) else return
      @believed = believed
      @believed_a_forgery = not is_blank(believed) and not sent_so_far.has(believed)
      if believed.stamp.number == Int.max_value() { return @finish(arrival.time) }
      stamp = Stamp { number: believed.stamp.number + 1, write: arrival.operation }
      match @errand.task.goal {
        :write(history) => @sent = Revision { stamp, history }
        :sell(sale) if believed.history.last_items(2) == [sale.seller, sale.buyer] => {
          @is_repeat = true

          // Of what came before the vote settled, only each archive's last reply counts.
          @told = List
            .filled_by(
              @votes.size,
              at => @told.last_where(told => told.archive == at).map(told => copy told),
            )
            .filter_map(told => told)
          return @check(scenario, arrival.time)
        }
        :sell(sale) if believed.history.last() == sale.seller => @proposed = Revision {
          stamp,
          history: believed.history + [sale.buyer],
        }
        else => return @finish(arrival.time)
      }

      @begin_step(scenario, arrival.time)
    }
    :agreed | :refused => if @step() == :reserving {
      if arrival.reply == :agreed {
        _ = @reservers.push_unique(arrival.archive)
      } else {
        _ = @refusers.push_unique(arrival.archive)
      }

      @refusers = @refusers.filter(archive => not @reservers.has(archive))
      if is_quorum(scenario, @reservers.size) {
        @sent = @proposed
        @begin_step(scenario, arrival.time)
      } else if not is_quorum(scenario, scenario.partners.size - @refusers.size) {
        @finish(arrival.time)
      }
    }
    :stored => {
      _ = @confirmers.push_unique(arrival.archive)
      if is_quorum(scenario, @confirmers.size) {
        @is_complete = true
        @finish(arrival.time)
      }
    }
  }
}

fn Account.check(edit self, scenario: Scenario, time: Int) {
  found = @believed else panic("a repeat has believed something")
  var firm = 0, others = 0
  for archive in 0..@votes.size {
    replies = @told.filter(told => told.archive == archive).map(told => told.reply)
    if replies.any(reply => reply is :report(said, false) and said.stamp == found.stamp) {
      firm += 1
    } else if replies.last() is some(:report(said, _)) and not is_older(said, found) {
      others += 1
    }
  }

  if is_quorum(scenario, firm + min(others, scenario.quorums.max_liars)) {
    @is_on_record = true
    @finish(time)
  }
}

fn winner(scenario: Scenario, votes: [Revision]) -> Revision? {
  if not is_quorum(scenario, votes.size) { return none }
  max_liars = scenario.quorums.max_liars
  votes.first_where(
    vote => votes.count(other => other == vote) > max_liars
      and votes.count(other => is_older(vote, other)) <= max_liars
  )
}

pub fn is_blank(revision: Revision) -> Bool {
  revision.stamp.number == 0 and revision.stamp.write == 0 and revision.history.is_empty()
}

pub fn Account.missed_a_write(self) -> Bool {
  @believed is some(believed) and @must_cover.any(completed => is_older(believed, completed))
}

// A plain model of a client, and of what deceives one. It's written from README.md, and shares no
// logic with the code that it checks.
import ./messages { Reply }
import ./revision { Revision, Stamp }
import ./scenario { Errand, Scenario }

// What the clients saw of a run, in order. An operation's id is its position among those that
// began.
pub type Sighting = began(Errand) | arrived(Arrival) | timer(time: Int, operation: Size)
pub data Arrival { time: Int, operation: Size, archive: Size, reply: Reply }

// A time when a client should have tried again, and how many had replied or confirmed by then.
pub data Repeat { time: Int, is_storing: Bool, count: Int }

// What should have come of one read or write.
pub data Account {
  errand: Errand,
  must_cover: List<Revision>,  // The writes of this artwork that had completed when it began.
  votes: List<Revision?>,
  believed: Revision? = none,
  believed_a_forgery: Bool = false,
  sent: Revision? = none,
  confirmers: List<Size> = [],
  is_complete: Bool = false,
  is_finished: Bool = false,
  repeats: List<Repeat> = [],
  last_request: Int,
  end: Int,  // Until it has finished, this is when it will give up.
}

pub fn replay(scenario: Scenario, sightings: [Sighting]) -> List<Account> {
  var accounts = List<Account>(), sent = Map<Text, Set<Revision>>()
  for sighting in sightings {
    match sighting {
      :began(errand) => {
        must_cover = accounts
          .filter(other => other.is_complete and other.errand.task.artwork == errand.task.artwork)
          .filter_map(other => other.sent)
        votes: List<Revision?> = scenario.partners.map(_ => none)
        accounts.push(Account {
          errand,
          must_cover,
          votes,
          last_request: errand.start,
          end: errand.start + patience(scenario),
        })
      }
      :arrived(arrival) => {
        edit account = accounts[arrival.operation]
        edit sent_so_far = sent.get_or_insert(account.errand.task.artwork, Set())
        account.hear(scenario, arrival, sent_so_far)
        if account.sent is some(revision) { _ = sent_so_far.add(revision) }
      }
      // With no delay, the reply to a repeated request arrives in the same millisecond, but after
      // it.
      :timer(time, operation) => accounts[operation].wait_until(scenario, time + 1)
    }
  }

  for edit account in accounts { account.wait_until(scenario, Int.max_value()) }
  accounts
}

fn patience(scenario: Scenario) -> Int { Int(scenario.timeout) * Int(scenario.max_rounds) }

pub fn is_quorum(scenario: Scenario, count: Int) -> Bool {
  2 * count >= scenario.partners.size + 2 * scenario.quorums.max_liars + 1
}

pub fn is_older(one: Revision, other: Revision) -> Bool {
  (one.stamp.number, one.stamp.write) < (other.stamp.number, other.stamp.write)
}

fn Account.wait_until(edit self, scenario: Scenario, time: Int) {
  while @last_request + scenario.timeout < min(time, @end) {
    @last_request += scenario.timeout
    is_storing = @sent is not none
    count = if is_storing { @confirmers.size } else { @votes.count(vote => vote is not none) }
    @repeats.push(Repeat { time: @last_request, is_storing, count })
  }
}

fn Account.hear(edit self, scenario: Scenario, arrival: Arrival, sent_so_far: Set<Revision>) {
  @wait_until(scenario, arrival.time)
  if @is_finished or arrival.time > @end { return }
  match arrival.reply {
    :report(revision) => if @believed is none {
      @votes[arrival.archive] = revision
      believed = winner(scenario, @votes.filter_map(vote => vote)) else return
      @believed = believed
      @believed_a_forgery = not is_blank(believed) and not sent_so_far.has(believed)
      if @errand.task.goal is :write(history) and believed.stamp.number < Int.max_value() {
        stamp = Stamp { number: believed.stamp.number + 1, write: arrival.operation }
        @sent = Revision { stamp, history }
        @last_request = arrival.time
        @end = arrival.time + patience(scenario)
      } else {
        @is_finished = true
        @end = arrival.time
      }
    }
    :agreed | :refused => panic("nothing reserves a number yet")
    :stored => {
      _ = @confirmers.push_unique(arrival.archive)
      if is_quorum(scenario, @confirmers.size) {
        @is_complete = true
        @is_finished = true
        @end = arrival.time
      }
    }
  }
}

fn winner(scenario: Scenario, votes: [Revision]) -> Revision? {
  if not is_quorum(scenario, votes.size) { return none }
  max_liars = scenario.quorums.max_liars
  votes.first_where(
    vote => votes.count(other => other == vote) > max_liars
      and votes.count(other => is_older(vote, other)) <= max_liars
  )
}

pub fn is_blank(revision: Revision) -> Bool {
  revision.stamp.number == 0 and revision.stamp.write == 0 and revision.history.is_empty()
}

pub fn Account.missed_a_write(self) -> Bool {
  @believed is some(believed) and @must_cover.any(completed => is_older(believed, completed))
}

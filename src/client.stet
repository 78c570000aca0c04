// The rules that a researcher's client follows. A read asks every archive, and waits for a revision
// that it can believe. A write begins the same way, and then stores the next revision at a quorum.
import ./messages { Reply, Request }
import ./quorum { Quorums }
import ./revision { History, Revision, Stamp }
import ./vote { Report }

pub type Goal = read | write(History)
pub data Task { artwork: Text, goal: Goal }

pub const most_rounds = 1000

// How often a client sends a request before it gives up.
pub type Rounds = u32 where 1 <= it <= most_rounds

// A new revision, and the believed one that it was numbered from.
pub data Draft { basis: Revision, revision: Revision }

pub type Phase =
  | asking
  | storing(Draft)
  | answered(Revision)
  | written(Draft)
  | cannot_tell               // If it's a write, nothing was stored.
  | unconfirmed(Draft)        // Too few archives confirmed it in time, but it may yet be read.
  | out_of_numbers(Revision)  // The believed revision has the highest number that there is.

// What the client does next. To send is to send `request` to every archive, and restart the timer.
pub type Action = wait | send | finish

// The action tells the client's driver just what has become of the operation.
pub spec fn is_told(before: Operation, after: Operation, action: Action) -> Bool {
  match action {
    :wait => after.request() == before.request()
    :send => after.request() is not none
    :finish => before.request() is not none and after.request() is none
  }
}

// The round counts every time that the current request is sent. It only starts again when a writer
// goes on from asking to storing.
spec fn is_counted(before: Operation, after: Operation, action: Action) -> Bool {
  match action {
    :wait => after.round == before.round
    :send => if after.request() == before.request() {
      after.round == before.round + 1
    } else {
      before.phase is :asking and after.phase is :storing(_) and after.round == 1
    }
    :finish => true
  }
}

// One read or write. Its id must differ from that of every other write.
pub type Operation {
  pub readonly id: Size,
  pub readonly task: Task,
  pub readonly quorums: Quorums,
  pub readonly phase: Phase,
  pub readonly reports: List<Report>,
  pub readonly confirmed: List<Bool>,
  max_rounds: Rounds,
  round: Rounds,
}
  claim @reports.size == @quorums.archives and @confirmed.size == @quorums.archives

  // Nothing is believed unless the reports vouch for it.
  claim if @phase.believed() is some(believed) { vote.is_believable(@quorums, @reports, believed) }

  // In particular, a quorum has replied, and more archives repeat it than could be lying.
  claim if @phase.believed() is some(believed) {
    @reports.count(report => report is not none) >= @quorums.needed()
      and @reports.count(report => report == believed) > @quorums.max_liars
  }

  // The client doesn't hold back an answer that the reports settle.
  claim if @phase is :asking | :cannot_tell { vote.decide(@quorums, @reports) is none }

  // Once the vote settles, a reader has its answer, and a writer goes on if there's a higher
  // number.
  claim if @phase.believed() is some(believed) {
    (@phase is :answered(_)) == (@task.goal is :read)
      and if @phase is :out_of_numbers(_) { believed.stamp.number == Int.max_value() }
  }

  // A draft has the researcher's history, and the number after the believed one.
  claim if @phase.draft() is some(draft) {
    @task.goal == :write(draft.revision.history)
      and draft.revision.stamp.number == draft.basis.stamp.number + 1
      and draft.revision.stamp.write == @id
  }

  // A write is complete just when a quorum has confirmed it.
  claim (@phase is :written(_)) == (@confirmed.count(has => has) >= @quorums.needed())

  // No client tries more than 1000 times to read, or more than 1000 times to store.
  claim @round <= @max_rounds <= 1000

  // A vote that has settled is closed, and a draft keeps its number.
  claim every method {
    if (old @phase).believed() is not none {
      @reports == old @reports
        and @phase.believed() == (old @phase).believed()
        and @phase.draft() == (old @phase).draft()
    }
  }

  // The researcher's task is never altered, and an outcome is final.
  claim every method {
    @task == old @task and if (old self).request() is none { self == old self }
  }

// The revision that the vote settled on.
pub fn Phase.believed(self) -> Revision? {
  match self {
    :answered(believed) | :out_of_numbers(believed) => believed
    :storing(draft) | :written(draft) | :unconfirmed(draft) => draft.basis
    :asking | :cannot_tell => none
  }
}

// What has been sent to be stored.
pub fn Phase.draft(self) -> Draft? {
  match self {
    :storing(draft) | :written(draft) | :unconfirmed(draft) => draft
    :asking | :answered(_) | :cannot_tell | :out_of_numbers(_) => none
  }
}

pub fn Operation.new(id: Size, take task: Task, quorums: Quorums, max_rounds: Rounds) -> Operation {
  claim result.phase is :asking and result.round == 1
  claim every report in result.reports { report is none }
  claim every has_confirmed in result.confirmed { not has_confirmed }

  Operation {
    id,
    task,
    quorums,
    phase: :asking,
    reports: List.filled_by(quorums.archives, _ => none),
    confirmed: List.filled(quorums.archives, false),
    max_rounds,
    round: 1,
  }
}

// What the client wants of the archives, or none if it has finished.
pub fn Operation.request(self) -> Request? {
  match @phase {
    :asking => :ask(@task.artwork)
    :storing(draft) => :store(@task.artwork, draft.revision)
    :answered(_) | :written(_) | :cannot_tell | :unconfirmed(_) | :out_of_numbers(_) => none
  }
}

// While it's wanted, a reply is recorded as it came, under its sender's name alone.
pub spec fn is_recorded(before: Operation, after: Operation, archive: Size, reply: Reply) -> Bool {
  archive < before.quorums.archives
    and after.reports
      == if before.phase is :asking and reply is :report(reported) {
        before.reports.with_item_at(archive, reported)
      } else {
        before.reports
      }
    and after.confirmed
      == if before.phase is :storing(_) and reply is :stored {
        before.confirmed.with_item_at(archive, true)
      } else {
        before.confirmed
      }
}

// A reply to an earlier round counts too, since it was made after this operation began.
pub fn Operation.receive(edit self, archive: Size, take reply: Reply) -> Action {
  require archive < @quorums.archives
  claim is_recorded(old self, self, archive, old reply)
  claim is_told(old self, self, result) and is_counted(old self, self, result)

  match take reply {
    :report(reported) => {
      if @phase is not :asking { return :wait }
      @reports[archive] = reported
      believed = vote.decide(@quorums, @reports) else return :wait
      @phase = after_vote(@id, @task.goal, believed)
      @round = 1
      if @phase is :storing(_) { :send } else { :finish }
    }
    :agreed | :refused => :wait
    :stored => {
      :storing(draft) = @phase else return :wait
      @confirmed[archive] = true
      if @confirmed.count(has => has) < @quorums.needed() { return :wait }
      @phase = :written(draft)
      :finish
    }
  }
}

// The replies haven't sufficed, so the client tries again or gives up.
pub fn Operation.time_out(edit self) -> Action {
  claim @reports == old @reports and @confirmed == old @confirmed
  claim is_told(old self, self, result) and (result == :wait) == ((old self).request() is none)
  claim is_counted(old self, self, result)

  // It only gives up after its last round.
  claim if result == :finish { old @round >= @max_rounds }

  given_up: Phase = match @phase {
    :asking => :cannot_tell
    :storing(draft) => :unconfirmed(draft)
    :answered(_) | :written(_) | :cannot_tell | :unconfirmed(_) | :out_of_numbers(_) => return :wait
  }

  if @round < @max_rounds {
    @round += 1
    return :send
  }

  @phase = given_up
  :finish
}

fn after_vote(id: Size, goal: Goal, believed: Revision) -> Phase {
  :write(history) = goal else return :answered(believed)
  number = believed.stamp.number.checked_add(1) else return :out_of_numbers(believed)
  :storing(Draft {
    basis: believed,
    revision: Revision { stamp: Stamp { number, write: id }, history },
  })
}

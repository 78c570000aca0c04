// The rules that a researcher's client follows. A read asks every archive, and waits for a revision
// that it can believe. A write begins the same way, and then stores the next revision at a quorum.
// A sale is a write that adds to the believed history, and has a quorum reserve its number first.
// If it finds itself on record, it writes nothing, and only waits for a quorum to vouch for that.
import ./messages { Reply, Request }
import ./quorum { Quorums }
import ./revision { History, Revision, Stamp }
import ./vote { Report }
import ./vouching { Testimony }

pub data Sale { seller: Text, buyer: Text }
pub type Goal = read | write(History) | sell(Sale)
pub data Task { artwork: Text, goal: Goal }

pub const most_rounds = 1000

// How often a client sends a request before it gives up.
pub type Rounds = u32 where 1 <= it <= most_rounds

// A new revision, and the believed one that it was numbered from.
pub data Draft { basis: Revision, revision: Revision }

pub type Phase =
  | asking
  | reserving(Draft)
  | storing(Draft)
  | checking(Revision)  // The sale is in the believed revision, but too few have vouched yet.
  | answered(Revision)
  | written(Draft)
  | on_record(Revision)  // The sale is in the believed revision, and a quorum has vouched.
  | cannot_tell  // If it's a write or a sale, nothing was stored.
  | unconfirmed(Draft)  // Too few archives confirmed it in time, but it may yet be read.
  | out_of_numbers(Revision)  // The believed revision has the highest number that there is.
  | not_the_owner(Revision)  // The believed history doesn't end with the seller.
  | unreserved(Draft)  // Too few archives reserved its number, so nothing was stored.
  | unvouched(Revision)  // Too few archives vouched in time for the revision that has the sale.

// What an archive has said about a sale's reservation.
pub type Stance = unheard | agreed | refused

// What the client does next. To send is to send its `message` to every archive, and restart the
// timer. To cancel is to send that too, and then finish.
pub type Action = wait | send | cancel | finish

// The action tells the client's driver just what has become of the operation.
pub spec fn is_told(before: Operation, after: Operation, action: Action) -> Bool {
  match action {
    :wait => after.request() == before.request()
    :send => after.request() is not none
    :cancel => before.request() is not none and after.phase is :unreserved(_)
    :finish => before.request() is not none and after.message() is none
  }
}

// The round counts every time that the current request is sent. It only starts again when a writer
// goes on to a later step.
spec fn is_counted(before: Operation, after: Operation, action: Action) -> Bool {
  match action {
    :wait => after.round == before.round
    :send => if after.request() == before.request() {
      after.round == before.round + 1
    } else {
      after.round == 1
        and (before.phase is :asking
          or (before.phase is :reserving(_) and after.phase is :storing(_)))
    }
    :cancel | :finish => true
  }
}

// One read, write or sale. Its id must differ from that of every other write or sale.
pub type Operation {
  pub readonly id: Size,
  pub readonly task: Task,
  pub readonly quorums: Quorums,
  pub readonly phase: Phase,
  pub readonly reports: List<Report>,
  pub readonly testimonies: List<Testimony?>,  // Only a sale has these, and they outlast its vote.
  pub readonly stances: List<Stance>,
  pub readonly confirmed: List<Bool>,
  max_rounds: Rounds,
  round: Rounds,
}
  claim @reports.size == @quorums.archives and @confirmed.size == @quorums.archives
  claim @stances.size == @quorums.archives
  claim @testimonies.size == if @task.goal is :sell(_) { @quorums.archives } else { 0 }

  // Nothing is believed unless it wins the vote.
  claim if @phase.believed() is some(believed) { vote.is_believable(@quorums, @reports, believed) }

  // In particular, a quorum has replied, and more archives repeat it than could be lying.
  claim if @phase.believed() is some(believed) {
    @reports.count(report => report is not none) >= @quorums.needed()
      and @reports.count(report => report == believed) > @quorums.max_liars
  }

  // The client doesn't hold back an answer that the reports settle.
  claim if @phase is :asking | :cannot_tell { vote.decide(@quorums, @reports) is none }

  // Once the vote settles, a reader has its answer, and a writer goes on if there's a higher
  // number, unless it would sell for someone who isn't the last owner.
  claim if @phase.believed() is some(believed) {
    (@phase is :answered(_)) == (@task.goal is :read)
      and if @phase is :out_of_numbers(_) { believed.stamp.number == Int.max_value() }
  }
  claim if @phase is :not_the_owner(believed) {
    @task.goal is :sell(sale) and believed.history.last() != sale.seller
  }

  // A sale finds itself on record just when its seller and its buyer end the believed history,
  // unless there's no higher number.
  claim if @phase.believed() is some(believed) {
    (@phase is :checking(_) | :on_record(_) | :unvouched(_))
      == (is_entered(@task.goal, believed.history) and believed.stamp.number < Int.max_value())
  }

  // It's shown as written just when a quorum has vouched for that revision.
  claim if @phase is :checking(found) | :on_record(found) | :unvouched(found) {
    (@phase is :on_record(_)) == vouching.is_vouched(@quorums, @testimonies, found.stamp)
  }

  // Until the vote settles, whoever has been heard has a vote.
  claim if @phase is :asking | :cannot_tell {
    every at, testimony in @testimonies { testimony is none or @reports[at] is not none }
  }

  // A draft has the researcher's history, and the number after the believed one.
  claim if @phase.drafted() is some(draft) {
    carries_out(@task.goal, draft)
      and draft.revision.stamp.number == draft.basis.stamp.number + 1
      and draft.revision.stamp.write == @id
  }

  // Only a sale reserves, and it stores just when a quorum has agreed.
  claim if @phase is :reserving(_) | :unreserved(_) { @task.goal is :sell(_) }
  claim (@task.goal is :sell(_) and @phase.sent() is not none)
    == (count_agreed(@stances) >= @quorums.needed())

  // It doesn't wait for a quorum that can no longer agree.
  claim if @phase is :asking | :reserving(_) { count_willing(@stances) >= @quorums.needed() }

  // A write is complete just when a quorum has confirmed it.
  claim (@phase is :written(_)) == (@confirmed.count(has => has) >= @quorums.needed())

  // No client tries more than 1000 times to read, to reserve or to store.
  claim @round <= @max_rounds <= 1000

  // A vote that has settled is closed, and a draft keeps its number.
  claim every method {
    if (old @phase).believed() is not none {
      @reports == old @reports
        and @phase.believed() == (old @phase).believed()
        and @phase.drafted() == (old @phase).drafted()
        and if (old @phase).sent() is not none { @phase.sent() == (old @phase).sent() }
    }
  }

  // The researcher's task is never altered, and an outcome is final.
  claim every method {
    @task == old @task and if (old self).request() is none { self == old self }
  }

// A write gives the whole history. A sale adds its buyer to one that ends with its seller.
pub spec fn carries_out(goal: Goal, draft: Draft) -> Bool {
  match goal {
    :read => false
    :write(history) => draft.revision.history == history
    :sell(sale) => draft.basis.history.last() == sale.seller
      and draft.revision.history == draft.basis.history + [sale.buyer]
  }
}

// It's a sale, and its seller and its buyer are the last two owners.
pub spec fn is_entered(goal: Goal, history: [Text]) -> Bool {
  goal is :sell(sale)
    and history.size >= 2
    and history[history.size - 2] == sale.seller
    and history[history.size - 1] == sale.buyer
}

pub fn count_agreed(stances: [Stance]) -> Int { stances.count(stance => stance == :agreed) }

pub fn count_willing(stances: [Stance]) -> Int { stances.count(stance => stance != :refused) }

// The revision that the vote settled on.
pub fn Phase.believed(self) -> Revision? {
  match self {
    :answered(believed) | :out_of_numbers(believed) | :not_the_owner(believed) => believed
    :checking(believed) | :on_record(believed) | :unvouched(believed) => believed
    :reserving(draft) | :unreserved(draft) => draft.basis
    :storing(draft) | :written(draft) | :unconfirmed(draft) => draft.basis
    :asking | :cannot_tell => none
  }
}

// What has been sent to be stored.
pub fn Phase.sent(self) -> Draft? {
  match self {
    :storing(draft) | :written(draft) | :unconfirmed(draft) => draft
    :reserving(_) | :unreserved(_) | :checking(_) | :on_record(_) | :unvouched(_) => none
    :asking | :answered(_) | :cannot_tell | :out_of_numbers(_) | :not_the_owner(_) => none
  }
}

// What has been drafted, whether or not it has been sent.
pub fn Phase.drafted(self) -> Draft? {
  if self is :reserving(draft) | :unreserved(draft) { draft } else { @sent() }
}

pub fn Operation.new(id: Size, take task: Task, quorums: Quorums, max_rounds: Rounds) -> Operation {
  claim result.phase is :asking and result.round == 1
  claim every report in result.reports { report is none }
  claim every testimony in result.testimonies { testimony is none }
  claim every stance in result.stances { stance == :unheard }
  claim every has_confirmed in result.confirmed { not has_confirmed }

  tracked = if task.goal is :sell(_) { quorums.archives } else { 0 }
  Operation {
    id,
    task,
    quorums,
    phase: :asking,
    reports: List.filled_by(quorums.archives, _ => none),
    testimonies: List.filled_by(tracked, _ => none),
    stances: List.filled(quorums.archives, Stance.unheard),
    confirmed: List.filled(quorums.archives, false),
    max_rounds,
    round: 1,
  }
}

// What the client wants of the archives, or none if it has finished.
pub fn Operation.request(self) -> Request? {
  match @phase {
    :asking | :checking(_) => :ask(@task.artwork)
    :reserving(draft) => :reserve(@task.artwork, draft.revision.stamp)
    :storing(draft) => :store(@task.artwork, draft.revision)
    :answered(_) | :written(_) | :cannot_tell | :unconfirmed(_) | :out_of_numbers(_) => none
    :not_the_owner(_) | :unreserved(_) | :on_record(_) | :unvouched(_) => none
  }
}

// What the client has to send: its request, or the cancellation of a sale that has given up.
pub fn Operation.message(self) -> Request? {
  :unreserved(draft) = @phase else return @request()
  :cancel(@task.artwork, draft.revision.stamp)
}

// While it's wanted, a reply is recorded as it came, under its sender's name alone. But an archive
// can't take back its agreement, or that it has the revision in which a sale found itself.
pub spec fn is_recorded(before: Operation, after: Operation, archive: Size, reply: Reply) -> Bool {
  archive < before.quorums.archives
    and after.reports
      == if before.phase is :asking and reply is :report(reported, _) {
        before.reports.with_item_at(archive, reported)
      } else {
        before.reports
      }
    and after.testimonies
      == if reply is :report(reported, is_disputed) and wants_testimony(before, archive) {
        before.testimonies.with_item_at(archive, Testimony { stamp: reported.stamp, is_disputed })
      } else {
        before.testimonies
      }
    and after.stances
      == if before.phase is :reserving(_) and reply is :agreed {
        before.stances.with_item_at(archive, :agreed)
      } else if before.phase is :reserving(_)
          and reply is :refused
          and before.stances.get(archive) != :agreed {
            before.stances.with_item_at(archive, :refused)
          } else {
            before.stances
          }
    and after.confirmed
      == if before.phase is :storing(_) and reply is :stored {
        before.confirmed.with_item_at(archive, true)
      } else {
        before.confirmed
      }
}

spec fn wants_testimony(operation: Operation, archive: Size) -> Bool {
  operation.testimonies.get(archive) is some(testimony) and match operation.phase {
    :asking => true
    :checking(found) => not vouching.is_undisputed(testimony, found.stamp)
    else => false
  }
}

// A reply to an earlier round counts too, since it was made after this operation began.
pub fn Operation.receive(edit self, archive: Size, take reply: Reply) -> Action {
  require archive < @quorums.archives
  claim is_recorded(old self, self, archive, old reply)
  claim is_told(old self, self, result) and is_counted(old self, self, result)

  // A reply only makes a sale give up if those that haven't refused are fewer than a quorum.
  claim if result == :cancel { count_willing(@stances) < @quorums.needed() }

  match take reply {
    :report(reported, is_disputed) => {
      testimony = Testimony { stamp: reported.stamp, is_disputed }
      if @phase is :asking {
        @hear_vote(archive, reported, testimony)
      } else {
        @hear_voucher(archive, testimony)
      }
    }
    :agreed => @hear_agreement(archive)
    :refused => @hear_refusal(archive)
    :stored => @hear_confirmation(archive)
  }
}

// Every operation begins with a vote.
fn Operation.hear_vote(
  edit self,
  archive: Size,
  take reported: Revision,
  testimony: Testimony,
) -> Action {
  require archive < @quorums.archives, @phase is :asking

  // A sale may turn out to be a repeat, and then these same replies count toward vouching for it.
  if @task.goal is :sell(_) { @testimonies[archive] = testimony }
  @reports[archive] = reported
  believed = vote.decide(@quorums, @reports) else return :wait
  @phase = after_vote(@id, @task.goal, believed)
  match @phase {
    // Checking goes on in the same rounds as the vote, since it asks the same thing.
    :checking(_) => finish_if_vouched(edit @phase, @quorums, @testimonies)
    :reserving(_) | :storing(_) => {
      @round = 1
      :send
    }
    else => :finish
  }
}

fn after_vote(id: Size, goal: Goal, believed: Revision) -> Phase {
  match goal {
    :read => :answered(believed)
    _ if believed.stamp.number == Int.max_value() => :out_of_numbers(believed)
    :write(history) => :storing(next_draft(id, believed, history))
    :sell(sale) if believed.history.ends_with([sale.seller, sale.buyer]) => :checking(believed)
    :sell(sale) if believed.history.last() != sale.seller => :not_the_owner(believed)
    :sell(sale) => :reserving(next_draft(id, believed, believed.history + [sale.buyer]))
  }
}

fn next_draft(id: Size, basis: Revision, take history: History) -> Draft {
  require basis.stamp.number < Int.max_value()

  stamp = Stamp { number: basis.stamp.number + 1, write: id }
  Draft { basis, revision: Revision { stamp, history } }
}

// After its vote, a repeat only waits for a quorum to vouch for the revision that it found.
fn Operation.hear_voucher(edit self, archive: Size, testimony: Testimony) -> Action {
  require archive < @quorums.archives

  :checking(found) = @phase else return :wait
  if vouching.is_undisputed(@testimonies[archive], found.stamp) { return :wait }
  @testimonies[archive] = testimony
  finish_if_vouched(edit @phase, @quorums, @testimonies)
}

fn finish_if_vouched(edit phase: Phase, quorums: Quorums, testimonies: [Testimony?]) -> Action {
  :checking(found) = phase else return :wait
  if not vouching.is_vouched(quorums, testimonies, found.stamp) { return :wait }
  phase = :on_record(found)
  :finish
}

// Any other sale has a quorum reserve its number, and then stores.
fn Operation.hear_agreement(edit self, archive: Size) -> Action {
  require archive < @quorums.archives

  :reserving(draft) = @phase else return :wait
  @stances[archive] = :agreed
  if count_agreed(@stances) < @quorums.needed() { return :wait }
  @phase = :storing(draft)
  @round = 1
  :send
}

// It gives up as soon as a quorum can no longer agree.
fn Operation.hear_refusal(edit self, archive: Size) -> Action {
  require archive < @quorums.archives

  :reserving(draft) = @phase else return :wait
  if @stances[archive] == :agreed { return :wait }
  @stances[archive] = :refused
  if count_willing(@stances) >= @quorums.needed() { return :wait }
  @phase = :unreserved(draft)
  :cancel
}

// A write or a sale ends when a quorum has stored its revision.
fn Operation.hear_confirmation(edit self, archive: Size) -> Action {
  require archive < @quorums.archives

  :storing(draft) = @phase else return :wait
  @confirmed[archive] = true
  if @confirmed.count(has => has) < @quorums.needed() { return :wait }
  @phase = :written(draft)
  :finish
}

// The replies haven't sufficed, so the client tries again or gives up.
pub fn Operation.time_out(edit self) -> Action {
  claim @reports == old @reports and @stances == old @stances and @confirmed == old @confirmed
  claim @testimonies == old @testimonies
  claim is_told(old self, self, result) and (result == :wait) == ((old self).request() is none)
  claim is_counted(old self, self, result)

  // It only gives up after its last round.
  claim if result is :cancel | :finish { old @round >= @max_rounds }

  given_up: Phase = match @phase {
    :asking => :cannot_tell
    :checking(found) => :unvouched(found)
    :reserving(draft) => :unreserved(draft)
    :storing(draft) => :unconfirmed(draft)
    :answered(_) | :written(_) | :cannot_tell | :unconfirmed(_) | :out_of_numbers(_) => return :wait
    :not_the_owner(_) | :unreserved(_) | :on_record(_) | :unvouched(_) => return :wait
  }

  if @round < @max_rounds {
    @round += 1
    return :send
  }

  @phase = given_up
  if @phase is :unreserved(_) { :cancel } else { :finish }
}

// Whether a client sent this very revision to be stored for this artwork, or it's the blank record.
// An operation's id is its position.
pub fn was_written(operations: [Operation], artwork: Str, revision: Revision) -> Bool {
  if revision == Revision.blank() { return true }
  writer = operations.get(revision.stamp.write) else return false
  writer.task.artwork == artwork
    and writer.phase.sent() is some(draft)
    and draft.revision == revision
}

// All the nodes, and the messages between them. A cluster has no clock: its driver chooses which
// message arrives next, when a timer runs out, and what each liar says.
import ./archive { Archive }
import ./client { Action, Operation, Rounds, Task }
import ./messages { Reply, Request }
import ./outvoting { marked }
import ./quorum { Quorums }
import ./revision { Number, Revision, Stamp }
import ./tally
import ./vote
import ./vouching { Holding }

part guarantees, repeating, selling

// Names a message that's on its way.
pub type Ticket = Int

// A message between the client of an operation and an archive. Neither end can be faked.
pub data Envelope<T> { operation: Size, archive: Size, body: T }

// A completed write, and the archives that confirmed it.
pub data Completed { revision: Revision, confirmed: List<Bool> }

pub type Cluster {
  pub readonly quorums: Quorums,
  pub readonly lies: List<Bool>,
  pub readonly operations: List<Operation>,  // An operation's id is its position.
  pub readonly requests: Map<Ticket, Envelope<Request>>,
  pub readonly replies: Map<Ticket, Envelope<Reply>>,
  max_rounds: Rounds,
  archives: List<Archive>,  // A liar's is never used.
  next_ticket: Ticket,

  // No node sees these four. They're what the answers are judged against.
  last_completed: Map<Text, Completed>,    // The newest completed write of each artwork.
  preceding: List<Completed?>,             // What that was when each operation began.
  forged: List<Bool>,                      // Whether each one believed what nobody had yet written.
  first_sales: Map<(Text, Number), Size>,  // The first sale to send each number for an artwork.

  // For each operation, the stamp that each archive had for its artwork when it began.
  floors: ProofOnly<List<List<Stamp>>> = proof_only([]),
}
  claim @lies.size == @quorums.archives and @archives.size == @quorums.archives
  claim @preceding.size == @operations.size and @forged.size == @operations.size
  claim every id, operation in @operations { operation.id == id and operation.quorums == @quorums }

  // Each message has a ticket of its own, so sending one never replaces another.
  claim every ticket, _ in @requests { ticket <= @next_ticket }
  claim every ticket, _ in @replies { ticket <= @next_ticket }

  // Only what a client has drafted is sent to be stored, or kept by an honest archive.
  claim every _, request in @requests {
    request.operation < @operations.size
      and request.archive < @lies.size
      and is_request_of(@operations[request.operation], request.body)
  }
  claim every archive in @archives {
    every artwork: Text { was_written(@operations, artwork, archive.current(artwork)) }
  }

  // What an honest archive has said is true, both on the way and once it has arrived.
  claim every _, reply in @replies {
    reply.operation < @operations.size and reply.archive < @lies.size
  }
  claim every _, reply in @replies {
    if not @lies[reply.archive] {
      match reply.body {
        :report(reported, _) => was_written(
          @operations,
          @operations[reply.operation].task.artwork,
          reported,
        ) and is_current(@preceding[reply.operation], reply.archive, reported)
        :agreed => has_reserved(@archives[reply.archive], @operations[reply.operation])
        :refused => true
        :stored => has_stored(@archives[reply.archive], @operations[reply.operation])
      }
    }
  }
  claim every id, operation in @operations {
    every at, report in operation.reports {
      if not @lies[at] and report is some(reported) {
        was_written(@operations, operation.task.artwork, reported)
          and is_current(@preceding[id], at, reported)
      }
    }
  }

  // What an honest archive has said of its holding stays true.
  claim every _, reply in @replies {
    if not @lies[reply.archive] and reply.body is :report(reported, is_disputed) {
      still_has(@archives[reply.archive], @operations[reply.operation].task.artwork, Holding {
        stamp: reported.stamp,
        is_disputed,
      })
    }
  }
  claim every operation in @operations {
    every at, holding in operation.holdings {
      if not @lies[at] and holding is some(held) {
        still_has(@archives[at], operation.task.artwork, held)
      }
    }
  }

  // It never reports anything older than what it had when the operation began.
  claim @floors.size == @operations.size and every stamps in @floors { stamps.size == @lies.size }
  claim every id, operation in @operations {
    every at, archive in @archives {
      not archive.current(operation.task.artwork).stamp.is_before(@floors[id][at])
    }
  }
  claim every _, reply in @replies {
    if not @lies[reply.archive] and reply.body is :report(reported, _) {
      not reported.stamp.is_before(@floors[reply.operation][reply.archive])
    }
  }
  claim every id, operation in @operations {
    every at, report in operation.reports {
      if not @lies[at] and report is some(reported) {
        not reported.stamp.is_before(@floors[id][at])
      }
    }
  }
  claim every method { (old @floors).is_prefix_of(@floors) }

  // A write isn't numbered from itself: its vote is over before any archive has its revision.
  claim every id, operation in @operations {
    every at, report in operation.reports {
      if not @lies[at] and report is some(reported) {
        reported == Revision.blank() or reported.stamp.write != id
      }
    }
  }
  claim every operation in @operations {
    every at, has_confirmed in operation.confirmed {
      if not @lies[at] and has_confirmed { has_stored(@archives[at], operation) }
    }
  }

  // An honest archive that has agreed to a sale holds its number, unless that sale gave up.
  claim every operation in @operations {
    every at, stance in operation.stances {
      if not @lies[at] and stance == :agreed { has_reserved(@archives[at], operation) }
    }
  }

  // It holds nothing that no sale asked for, and only takes a sale to have canceled if it gave up.
  claim every archive in @archives {
    every artwork: Text {
      every stamp: Stamp {
        if archive.holder(artwork, stamp.number) == stamp.write {
          @operations.get(stamp.write) is some(seller)
            and is_request_of(seller, :reserve(artwork, stamp))
        }
      }
    }
  }
  claim every archive in @archives {
    every artwork: Text {
      every stamp: Stamp {
        if archive.is_canceled(artwork, stamp) {
          @operations.get(stamp.write) is some(seller)
            and is_request_of(seller, :cancel(artwork, stamp))
        }
      }
    }
  }

  // A completed write stays with the honest archives that confirmed it, until it's superseded.
  claim every artwork, completed in @last_completed {
    is_held(@quorums, @lies, @archives, artwork, completed)
      and was_written(@operations, artwork, completed.revision)
  }
  claim every id, operation in @operations {
    if @preceding[id] is some(completed) {
      is_held(@quorums, @lies, @archives, operation.task.artwork, completed)
        and was_written(@operations, operation.task.artwork, completed.revision)
    }
  }

  // Nothing is judged against a write that didn't complete.
  claim every artwork, completed in @last_completed {
    is_complete(@operations, artwork, completed.revision)
  }
  claim every id, operation in @operations {
    if @preceding[id] is some(completed) {
      is_complete(@operations[..id], operation.task.artwork, completed.revision)
    }
  }

  // No completed write is left out of the judging.
  claim every operation in @operations {
    if operation.phase is :written(draft) {
      covers(@last_completed.get(operation.task.artwork), draft.revision.stamp)
    }
  }
  claim every method { (old @preceding).is_prefix_of(@preceding) }

  // Whatever is believed was written, or is marked as a forgery, which takes too many liars.
  claim every id, operation in @operations {
    if @forged[id] {
      operation.phase.believed() is not none and marked(@lies) > @quorums.max_liars
    } else if operation.phase.believed() is some(believed) {
      was_written(@operations, operation.task.artwork, believed)
    }
  }

  // Every number that a sale has sent is on record, under a sale that did send it.
  claim every operation in @operations {
    if number_sold(operation) is some(number) { @first_sales.has((operation.task.artwork, number)) }
  }
  claim every sold, id in @first_sales {
    @operations.get(id) is some(seller)
      and seller.task.artwork == sold.0
      and number_sold(seller) == sold.1
  }

  // Once a client has believed something, nothing that happens later changes the verdict on it,
  // except that a sale which isn't yet deceived is judged again as it sends its revision.
  claim every method {
    every id, earlier in old @operations {
      if earlier.phase.believed() is not none {
        @deception(id) == (old self).deception(id)
          or ((old self).deception(id) is none
            and number_sold(earlier) is none
            and @deception(id) is some(:sold_twice(_)))
      }
    }
  }

  // The promises depend on who lies and on the stated number, so those never change.
  claim every method { @lies == old @lies and @quorums == old @quorums }

  // No operation is dropped, or given another task.
  claim every method {
    @operations.size >= old @operations.size
      and every id, earlier in old @operations { @operations[id].task == earlier.task }
  }

spec fn is_request_of(operation: Operation, request: Request) -> Bool {
  match request {
    :ask(artwork) => artwork == operation.task.artwork
    :reserve(artwork, stamp) => artwork == operation.task.artwork
      and operation.task.goal is :sell(_)
      and operation.phase.plan() is some(draft)
      and stamp == draft.revision.stamp
    :cancel(artwork, stamp) => artwork == operation.task.artwork
      and operation.phase is :unreserved(draft)
      and stamp == draft.revision.stamp
    :store(artwork, sent) => artwork == operation.task.artwork
      and operation.phase.draft() is some(draft)
      and sent == draft.revision
  }
}

// If this archive confirmed the write, then what it reports is no older.
spec fn is_current(write: Completed?, archive: Int, reported: Revision) -> Bool {
  if write is some(completed) and completed.confirmed.get(archive) == true {
    not reported.stamp.is_before(completed.revision.stamp)
  }
}

// An archive reserves no number that it has reached, so a dispute can't arise later.
spec fn still_has(archive: Archive, artwork: Str, held: Holding) -> Bool {
  not archive.current(artwork).stamp.is_before(held.stamp)
    and (held.is_disputed or not archive.disputes(artwork, held.stamp))
}

spec fn has_reserved(archive: Archive, operation: Operation) -> Bool {
  operation.phase.plan() is some(draft)
    and (operation.phase is :unreserved(_)
      or archive.holder(operation.task.artwork, draft.revision.stamp.number) == operation.id)
}

spec fn has_stored(archive: Archive, operation: Operation) -> Bool {
  operation.phase.draft() is some(draft)
    and not archive.current(operation.task.artwork).stamp.is_before(draft.revision.stamp)
}

spec fn is_held(
  quorums: Quorums,
  lies: [Bool],
  archives: [Archive],
  artwork: Str,
  write: Completed,
) -> Bool {
  write.confirmed.size == archives.size
    and lies.size == archives.size
    and marked(write.confirmed) >= quorums.needed()
    and every at, archive in archives {
      if write.confirmed[at] and not lies[at] {
        not archive.current(artwork).stamp.is_before(write.revision.stamp)
      }
    }
}

// Its writer has been told that this revision of this artwork is written.
spec fn is_complete(operations: [Operation], artwork: Str, revision: Revision) -> Bool {
  operations.get(revision.stamp.write) is some(writer)
    and writer.task.artwork == artwork
    and writer.phase is :written(draft)
    and draft.revision == revision
}

spec fn covers(newest: Completed?, stamp: Stamp) -> Bool {
  newest is some(completed) and not completed.revision.stamp.is_before(stamp)
}

// The network has this new message, and all of those that it had before.
pub spec fn is_added<T: Equal + Copy>(
  before: Map<Ticket, Envelope<T>>,
  after: Map<Ticket, Envelope<T>>,
  ticket: Ticket,
) -> Bool {
  not before.has(ticket) and after.has(ticket) and differ_only_at(before, after, ticket)
}

// The network has lost this message, and no other.
pub spec fn is_removed<T: Equal + Copy>(
  before: Map<Ticket, Envelope<T>>,
  after: Map<Ticket, Envelope<T>>,
  ticket: Ticket,
) -> Bool {
  is_added(after, before, ticket)
}

pub spec fn differ_only_at<T: Equal + Copy>(
  before: Map<Ticket, Envelope<T>>,
  after: Map<Ticket, Envelope<T>>,
  ticket: Ticket,
) -> Bool {
  every other: Ticket { other == ticket or after.get(other) == before.get(other) }
}

// `lies` may mark more liars than `quorums` allows for.
pub fn Cluster.new(quorums: Quorums, take lies: List<Bool>, max_rounds: Rounds) -> Cluster {
  require lies.size == quorums.archives
  claim result.quorums == quorums and result.lies == old lies and result.operations.is_empty()
  claim result.requests.is_empty() and result.replies.is_empty()

  Cluster {
    quorums,
    lies,
    operations: [],
    max_rounds,
    archives: List.filled(quorums.archives, Archive()),
    requests: Map(),
    replies: Map(),
    next_ticket: 0,
    last_completed: Map(),
    preceding: [],
    forged: [],
    first_sales: Map(),
  }
}

// Begins a read, a write or a sale, and returns its id.
pub fn Cluster.begin(edit self, take task: Task) -> Size {
  claim result == old @operations.size and @operations.size == result + 1
  claim @operations[result].task == old task and @operations[result].phase is :asking
  claim (old @operations).is_prefix_of(@operations)
  claim identical(@requests, old @requests) and identical(@replies, old @replies)

  // It will be judged against every write of this artwork that has completed by now.
  claim every earlier in old @operations {
    if earlier.task.artwork == (old task).artwork and earlier.phase is :written(draft) {
      covers(@preceding[result], draft.revision.stamp)
    }
  }

  // It won't be judged against one that completes later.
  claim if @preceding[result] is some(completed) {
    is_complete(old @operations, (old task).artwork, completed.revision)
  }

  // It comes after every repeat of this artwork that has been shown as written by now.
  claim every repeat, earlier in old @operations {
    if earlier.task.artwork == (old task).artwork and earlier.phase is :on_record(_) {
      comes_after(self, repeat, result)
    }
  }

  id = @operations.size
  @floors = proof_only(@floors + [@archives.map(archive => archive.current(task.artwork).stamp)])
  @preceding.push(@last_completed.get(task.artwork))
  @forged.push(false)
  @operations.push(Operation(id, task, @quorums, @max_rounds))
  id
}

pub fn Cluster.send_request(edit self, operation: Size, archive: Size) -> Ticket {
  require operation < @operations.size, archive < @lies.size
  proved require @operations[operation].message() is not none

  // What the client wants is sent to that archive.
  claim is_added(old @requests, @requests, result)
  claim @requests[result].operation == operation and @requests[result].archive == archive
  claim @requests[result].body == @operations[operation].message()
  claim identical(@replies, old @replies) and @operations == old @operations

  body = @operations[operation].message() else panic("the operation has nothing to send")
  @next_ticket = tally.add(@next_ticket, 1)
  @requests[@next_ticket] = Envelope { operation, archive, body }
  @next_ticket
}

// A request reaches an honest archive. Returns the ticket of its reply, unless it's a cancellation.
pub fn Cluster.serve(edit self, ticket: Ticket) -> Ticket? {
  proved require @requests.has(ticket)

  // Its reply is sent on under its own name, to the client that asked.
  claim is_removed(old @requests, @requests, ticket)
  claim if result is some(sent) {
    is_added(old @replies, @replies, sent)
      and is_honest_reply(old self, (old @requests)[ticket], @replies[sent])
  } else {
    (old @requests)[ticket].body is :cancel(_, _) and identical(@replies, old @replies)
  }

  claim @operations == old @operations

  Envelope { operation, archive, body } = @intercept(ticket)
  reply = try @archives[archive].handle(body)
  @next_ticket = tally.add(@next_ticket, 1)
  @replies[@next_ticket] = Envelope { operation, archive, body: reply }
  @next_ticket
}

spec fn is_honest_reply(
  cluster: Cluster,
  request: Envelope<Request>,
  reply: Envelope<Reply>,
) -> Bool {
  reply.operation == request.operation
    and reply.archive == request.archive
    and cluster.archives.get(request.archive) is some(archive)
    and match request.body {
      :ask(artwork) => reply.body == :report(
        archive.current(artwork),
        archive.disputes(artwork, archive.current(artwork).stamp),
      )
      :reserve(artwork, stamp) => reply.body
        == if archive.can_reserve(artwork, stamp) { :agreed } else { :refused }
      :cancel(_, _) => false
      :store(_, _) => reply.body == :stored
    }
}

// Takes a request off the network, as a liar does.
pub fn Cluster.intercept(edit self, ticket: Ticket) -> Envelope<Request> {
  proved require @requests.has(ticket)
  claim is_removed(old @requests, @requests, ticket) and result == (old @requests)[ticket]
  claim identical(@replies, old @replies) and @operations == old @operations

  @requests.swap_remove(ticket) else panic("no such request is on its way")
}

// A liar can send any client anything, at any time.
pub fn Cluster.send_lie(edit self, take lie: Envelope<Reply>) -> Ticket {
  require lie.operation < @operations.size, lie.archive < @lies.size, @lies[lie.archive]

  // It can't displace what another archive has sent.
  claim is_added(old @replies, @replies, result) and @replies[result] == old lie
  claim identical(@requests, old @requests) and @operations == old @operations

  @next_ticket = tally.add(@next_ticket, 1)
  @replies[@next_ticket] = lie
  @next_ticket
}

// A reply reaches its client.
pub fn Cluster.deliver(edit self, ticket: Ticket) -> Action {
  proved require @replies.has(ticket)

  // That client records it as it was sent, and no other client is affected.
  spec sent = (old @replies)[ticket]
  claim client.is_recorded(
    (old @operations)[sent.operation],
    @operations[sent.operation],
    sent.archive,
    sent.body,
  )
  claim client.is_told((old @operations)[sent.operation], @operations[sent.operation], result)
  claim @operations == (old @operations).with_item_at(sent.operation, @operations[sent.operation])
  claim is_removed(old @replies, @replies, ticket) and identical(@requests, old @requests)

  // If that settles its vote, a forgery is reported just when no client had drafted the believed
  // revision for this artwork.
  claim if (old @operations)[sent.operation].phase is :asking {
    (@deception(sent.operation) == :never_written)
      == believes_a_forgery(@operations[sent.operation], old @operations)
  }

  // If it lets a sale that isn't yet deceived send its revision, a double sale is reported just
  // when another sale of this artwork had already sent that number.
  spec artwork = (old @operations)[sent.operation].task.artwork
  claim if (old @operations)[sent.operation].phase is :reserving(_)
      and (old self).deception(sent.operation) is none
      and sent_by_sale(self, sent.operation, artwork) is some(sold) {
    (@deception(sent.operation) is none)
      == every other: Size { is_no_rival(old self, other, artwork, sold.stamp) }
  }

  reply = @replies.swap_remove(ticket) else panic("no such reply is on its way")
  action = @operations[reply.operation].receive(reply.archive, reply.body)
  operation = @operations[reply.operation]

  // This can't wait until the end of a run, since a client may go on to write that very revision.
  if operation.phase.believed() is some(believed)
      and not was_written(@operations, operation.task.artwork, believed) {
    proof if marked(@lies) <= @quorums.max_liars {
      outvoting.has_honest_supporter(@quorums, @lies, operation.reports, believed)
    }

    @forged[reply.operation] = true
  }

  if number_sold(operation) is some(number) {
    _ = @first_sales.get_or_insert((operation.task.artwork, number), reply.operation)
  }

  if action == :finish and operation.phase is :written(draft) {
    completed = Completed { revision: draft.revision, confirmed: operation.confirmed }
    keep_newest(edit @last_completed, operation.task.artwork, completed)
  }

  action
}

spec fn believes_a_forgery(judged: Operation, writers: [Operation]) -> Bool {
  judged.phase.believed() is some(believed)
    and believed != Revision.blank()
    and every writer in writers {
      if writer.task.artwork == judged.task.artwork and writer.phase.draft() is some(draft) {
        draft.revision != believed
      }
    }
}

pub fn Cluster.time_out(edit self, operation: Size) -> Action {
  require operation < @operations.size

  // A timer loses no reply, whether it has arrived or is on its way.
  claim @operations[operation].reports == (old @operations)[operation].reports
  claim @operations[operation].holdings == (old @operations)[operation].holdings
  claim @operations[operation].stances == (old @operations)[operation].stances
  claim @operations[operation].confirmed == (old @operations)[operation].confirmed
  claim client.is_told((old @operations)[operation], @operations[operation], result)
  claim (result == :wait) == ((old @operations)[operation].request() is none)
  claim @operations == (old @operations).with_item_at(operation, @operations[operation])
  claim identical(@requests, old @requests) and identical(@replies, old @replies)

  @operations[operation].time_out()
}

fn keep_newest(edit newest: Map<Text, Completed>, artwork: Str, take completed: Completed) {
  if newest.get(artwork) is some(known)
      and not known.revision.stamp.is_before(completed.revision.stamp) {
    return
  }

  newest[artwork] = completed
}

// If this is a sale that has sent its revision to be stored, returns that revision's number.
fn number_sold(operation: Operation) -> Number? {
  if operation.task.goal is not :sell(_) { return none }
  operation.phase.draft()?.revision.stamp.number
}

// What can be wrong with a believed revision, or with a sale's number, if there are too many liars.
pub type Deception = never_written | outdated | sold_twice(Number)

// Judges what an operation believed, and then what it sold, against what really happened.
pub fn Cluster.deception(self, operation: Size) -> Deception? {
  require operation < @operations.size

  // Within the stated number of liars, whatever is believed was really written, and is no older
  // than any write that had completed when the operation began.
  claim if marked(@lies) <= @quorums.max_liars { result is none }
  claim if result is none and @operations[operation].phase.believed() is some(believed) {
    was_written(@operations, @operations[operation].task.artwork, believed) and every stamp: Stamp {
      if covers(@preceding[operation], stamp) { not believed.stamp.is_before(stamp) }
    }
  }

  // With any number of liars, there's no false alarm. `deliver` claims the same of a forgery, and
  // of a double sale.
  spec judged = @operations[operation]
  claim if result == :outdated {
    judged.phase.believed() is some(believed)
      and @preceding[operation] is some(completed)
      and is_complete(@operations, judged.task.artwork, completed.revision)
      and believed.stamp.is_before(completed.revision.stamp)
  }

  claim if result is some(:sold_twice(doubled)) {
    sent_by_sale(self, operation, judged.task.artwork) is some(sold)
      and sold.stamp.number == doubled
  }

  believed = try @operations[operation].phase.believed()
  proof is_not_deceived(self, operation, believed)
  if @forged[operation] { return :never_written }
  if @preceding[operation] is some(completed)
      and believed.stamp.is_before(completed.revision.stamp) {
    return :outdated
  }

  number = try number_sold(@operations[operation])
  artwork = @operations[operation].task.artwork
  first = @first_sales[(artwork, number)]
  if first == operation { return none }
  proof if marked(@lies) <= @quorums.max_liars { never_sold_twice(self, artwork, first, operation) }

  :sold_twice(number)
}

// Whether a client sent this very revision to be stored for this artwork, or it's the blank record.
pub fn was_written(operations: [Operation], artwork: Str, revision: Revision) -> Bool {
  if revision == Revision.blank() { return true }
  writer = operations.get(revision.stamp.write) else return false
  writer.task.artwork == artwork
    and writer.phase.draft() is some(draft)
    and draft.revision == revision
}

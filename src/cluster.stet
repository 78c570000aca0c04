// All the nodes, and the messages between them. A cluster has no clock: its driver chooses which
// message arrives next, when a timer runs out, and what each liar says. It tells its judge of
// each client's steps, but nothing that the judge records affects a node.
import ./archive { Archive }
import ./client { Action, Operation, Rounds, Task, was_written }
import ./judge { Completed, Deception, Judge, covers, is_complete, number_sold }
import ./messages { Reply, Request }
import ./outvoting { marked }
import ./quorum { Quorums }
import ./revision { Number, Revision, Stamp }
import ./tally
import ./vote
import ./vouching { Testimony }

part guarantees, repeating, selling, verdicts

// Names a message that's on its way.
pub type Ticket = Int

// A message between the client of an operation and an archive. Neither end can be faked.
pub data Envelope<T> { operation: Size, archive: Size, body: T }

pub type Cluster {
  pub readonly quorums: Quorums,
  pub readonly lies: List<Bool>,
  pub readonly operations: List<Operation>,  // An operation's id is its position.
  pub readonly requests: Map<Ticket, Envelope<Request>>,
  pub readonly replies: Map<Ticket, Envelope<Reply>>,
  max_rounds: Rounds,
  archives: List<Archive>,  // A liar's is never used.
  next_ticket: Ticket,
  judge: Judge,
  floors: ProofOnly<Floors> = proof_only([]),
}
  claim @lies.size == @quorums.archives and @archives.size == @quorums.archives
  claim every id, operation in @operations { operation.id == id and operation.quorums == @quorums }

  // Each message has a ticket of its own, so sending one never replaces another.
  claim every ticket, _ in @requests { ticket <= @next_ticket }
  claim every ticket, _ in @replies { ticket <= @next_ticket }

  // Only what a client has drafted is sent to be stored, or kept by an honest archive.
  claim every _, request in @requests {
    request.operation < @operations.size
      and request.archive < @lies.size
      and is_request_of(@operations[request.operation], request.body)
  }
  claim every archive in @archives {
    every artwork: Text { was_written(@operations, artwork, archive.current(artwork)) }
  }

  // What an honest archive has said is true, both on the way and once it has arrived.
  claim every _, reply in @replies {
    reply.operation < @operations.size and reply.archive < @lies.size
  }
  claim every _, reply in @replies {
    if not @lies[reply.archive] {
      match reply.body {
        :report(reported, _) =>
          was_written(@operations, @operations[reply.operation].task.artwork, reported)
        :agreed => has_reserved(@archives[reply.archive], @operations[reply.operation])
        :refused => true
        :stored => has_stored(@archives[reply.archive], @operations[reply.operation])
      }
    }
  }
  claim every operation in @operations {
    every at, report in operation.reports {
      if not @lies[at] and report is some(reported) {
        was_written(@operations, operation.task.artwork, reported)
      }
    }
  }

  // What an honest archive has testified stays true.
  claim every _, reply in @replies {
    if not @lies[reply.archive] and reply.body is :report(reported, is_disputed) {
      still_has(@archives[reply.archive], @operations[reply.operation].task.artwork, Testimony {
        stamp: reported.stamp,
        is_disputed,
      })
    }
  }
  claim every operation in @operations {
    every at, testimony in operation.testimonies {
      if not @lies[at] and testimony is some(said) {
        still_has(@archives[at], operation.task.artwork, said)
      }
    }
  }

  // A write isn't numbered from itself: its vote is over before any archive has its revision.
  claim every id, operation in @operations {
    every at, report in operation.reports {
      if not @lies[at] and report is some(reported) {
        reported == Revision.blank() or reported.stamp.write != id
      }
    }
  }
  claim every operation in @operations {
    every at, has_confirmed in operation.confirmed {
      if not @lies[at] and has_confirmed { has_stored(@archives[at], operation) }
    }
  }

  // An honest archive that has agreed to a sale holds its number, unless that sale gave up.
  claim every operation in @operations {
    every at, stance in operation.stances {
      if not @lies[at] and stance == :agreed { has_reserved(@archives[at], operation) }
    }
  }

  // It holds nothing that no sale asked for, and only takes a sale to have canceled if it gave up.
  claim every archive in @archives {
    every artwork: Text {
      every stamp: Stamp {
        if archive.holder(artwork, stamp.number) == stamp.write {
          @operations.get(stamp.write) is some(seller)
            and is_request_of(seller, :reserve(artwork, stamp))
        }
      }
    }
  }
  claim every archive in @archives {
    every artwork: Text {
      every stamp: Stamp {
        if archive.is_canceled(artwork, stamp) {
          @operations.get(stamp.write) is some(seller)
            and is_request_of(seller, :cancel(artwork, stamp))
        }
      }
    }
  }

  // The promises depend on who lies and on the stated number, so those never change.
  claim every method { @lies == old @lies and @quorums == old @quorums }

  // No operation is dropped, or given another task.
  claim every method {
    @operations.size >= old @operations.size
      and every id, earlier in old @operations { @operations[id].task == earlier.task }
  }

  // The judge's records are true to what the clients have done (judge.stet).
  claim @judge.knows_forgeries(@operations) and @judge.knows_sales(@operations)
  claim @judge.knows_completions(@operations) and @judge.knows_preceding(@operations)

  // It takes too many liars to deceive a client, and a verdict stands (verdicts.stet).
  claim forgery_takes_too_many_liars(self)
  claim completed_writes_are_kept(self) and completed_writes_are_reported(self)
  claim every method { verdicts_stand(old self, self) }

  // An honest archive never goes back on what it had when an operation began (repeating.stet).
  claim floors_hold(self)
  claim every method { (old @floors).is_prefix_of(@floors) }

spec fn is_request_of(operation: Operation, request: Request) -> Bool {
  match request {
    :ask(artwork) => artwork == operation.task.artwork
    :reserve(artwork, stamp) => artwork == operation.task.artwork
      and operation.task.goal is :sell(_)
      and operation.phase.drafted() is some(draft)
      and stamp == draft.revision.stamp
    :cancel(artwork, stamp) => artwork == operation.task.artwork
      and operation.phase is :unreserved(draft)
      and stamp == draft.revision.stamp
    :store(artwork, sent) => artwork == operation.task.artwork
      and operation.phase.sent() is some(draft)
      and sent == draft.revision
  }
}

// An archive reserves no number that it has reached, so a dispute can't arise later.
spec fn still_has(archive: Archive, artwork: Str, said: Testimony) -> Bool {
  not archive.current(artwork).stamp.is_before(said.stamp)
    and (said.is_disputed or not archive.disputes(artwork, said.stamp))
}

spec fn has_reserved(archive: Archive, operation: Operation) -> Bool {
  operation.phase.drafted() is some(draft)
    and (operation.phase is :unreserved(_)
      or archive.holder(operation.task.artwork, draft.revision.stamp.number) == operation.id)
}

spec fn has_stored(archive: Archive, operation: Operation) -> Bool {
  operation.phase.sent() is some(draft)
    and not archive.current(operation.task.artwork).stamp.is_before(draft.revision.stamp)
}

// The network has this new message, and all of those that it had before.
pub spec fn is_added<T: Equal + Copy>(
  before: Map<Ticket, Envelope<T>>,
  after: Map<Ticket, Envelope<T>>,
  ticket: Ticket,
) -> Bool {
  not before.has(ticket) and after.has(ticket) and differ_only_at(before, after, ticket)
}

// The network has lost this message, and no other.
pub spec fn is_removed<T: Equal + Copy>(
  before: Map<Ticket, Envelope<T>>,
  after: Map<Ticket, Envelope<T>>,
  ticket: Ticket,
) -> Bool {
  is_added(after, before, ticket)
}

pub spec fn differ_only_at<T: Equal + Copy>(
  before: Map<Ticket, Envelope<T>>,
  after: Map<Ticket, Envelope<T>>,
  ticket: Ticket,
) -> Bool {
  every other: Ticket { other == ticket or after.get(other) == before.get(other) }
}

// `lies` may mark more liars than `quorums` allows for.
pub fn Cluster.new(quorums: Quorums, take lies: List<Bool>, max_rounds: Rounds) -> Cluster {
  require lies.size == quorums.archives
  claim result.quorums == quorums and result.lies == old lies and result.operations.is_empty()
  claim result.requests.is_empty() and result.replies.is_empty()

  Cluster {
    quorums,
    lies,
    operations: [],
    max_rounds,
    archives: List.filled(quorums.archives, Archive()),
    requests: Map(),
    replies: Map(),
    next_ticket: 0,
    judge: Judge(),
  }
}

// Begins a read, a write or a sale, and returns its id.
pub fn Cluster.begin(edit self, take task: Task) -> Size {
  claim result == old @operations.size and @operations.size == result + 1
  claim @operations[result].task == old task and @operations[result].phase is :asking
  claim (old @operations).is_prefix_of(@operations)
  claim identical(@requests, old @requests) and identical(@replies, old @replies)
  claim is_judged_from_its_start(old self, self, result)
  claim comes_after_every_repeat(self, result)

  id = @operations.size
  @floors = proof_only(@floors + [@archives.map(archive => archive.current(task.artwork).stamp)])
  @judge.note_start(task.artwork)
  @operations.push(Operation(id, task, @quorums, @max_rounds))
  id
}

pub fn Cluster.send_request(edit self, operation: Size, archive: Size) -> Ticket {
  require operation < @operations.size, archive < @lies.size
  proved require @operations[operation].message() is not none

  // What the client wants is sent to that archive.
  claim is_added(old @requests, @requests, result)
  claim @requests[result].operation == operation and @requests[result].archive == archive
  claim @requests[result].body == @operations[operation].message()
  claim identical(@replies, old @replies) and @operations == old @operations

  body = @operations[operation].message() else panic("the operation has nothing to send")
  @next_ticket = tally.add(@next_ticket, 1)
  @requests[@next_ticket] = Envelope { operation, archive, body }
  @next_ticket
}

// A request reaches an honest archive. Returns the ticket of its reply, unless it's a cancellation.
pub fn Cluster.serve(edit self, ticket: Ticket) -> Ticket? {
  proved require @requests.has(ticket)

  // Its reply is sent on under its own name, to the client that asked.
  claim is_removed(old @requests, @requests, ticket)
  claim if result is some(sent) {
    is_added(old @replies, @replies, sent)
      and is_honest_reply(old self, (old @requests)[ticket], @replies[sent])
  } else {
    (old @requests)[ticket].body is :cancel(_, _) and identical(@replies, old @replies)
  }

  claim @operations == old @operations

  Envelope { operation, archive, body } = @intercept(ticket)
  reply = try @archives[archive].handle(body)
  @next_ticket = tally.add(@next_ticket, 1)
  @replies[@next_ticket] = Envelope { operation, archive, body: reply }
  @next_ticket
}

spec fn is_honest_reply(
  cluster: Cluster,
  request: Envelope<Request>,
  reply: Envelope<Reply>,
) -> Bool {
  reply.operation == request.operation
    and reply.archive == request.archive
    and cluster.archives.get(request.archive) is some(archive)
    and match request.body {
      :ask(artwork) => reply.body == :report(
        archive.current(artwork),
        archive.disputes(artwork, archive.current(artwork).stamp),
      )
      :reserve(artwork, stamp) => reply.body
        == if archive.can_reserve(artwork, stamp) { :agreed } else { :refused }
      :cancel(_, _) => false
      :store(_, _) => reply.body == :stored
    }
}

// Takes a request off the network, as a liar does.
pub fn Cluster.intercept(edit self, ticket: Ticket) -> Envelope<Request> {
  proved require @requests.has(ticket)
  claim is_removed(old @requests, @requests, ticket) and result == (old @requests)[ticket]
  claim identical(@replies, old @replies) and @operations == old @operations

  @requests.swap_remove(ticket) else panic("no such request is on its way")
}

// A liar can send any client anything, at any time.
pub fn Cluster.send_lie(edit self, take lie: Envelope<Reply>) -> Ticket {
  require lie.operation < @operations.size, lie.archive < @lies.size, @lies[lie.archive]

  // It can't displace what another archive has sent.
  claim is_added(old @replies, @replies, result) and @replies[result] == old lie
  claim identical(@requests, old @requests) and @operations == old @operations

  @next_ticket = tally.add(@next_ticket, 1)
  @replies[@next_ticket] = lie
  @next_ticket
}

// A reply reaches its client.
pub fn Cluster.deliver(edit self, ticket: Ticket) -> Action {
  proved require @replies.has(ticket)

  // That client records it as it was sent, and no other client is affected.
  spec sent = (old @replies)[ticket]
  claim client.is_recorded(
    (old @operations)[sent.operation],
    @operations[sent.operation],
    sent.archive,
    sent.body,
  )
  claim client.is_told((old @operations)[sent.operation], @operations[sent.operation], result)
  claim @operations == (old @operations).with_item_at(sent.operation, @operations[sent.operation])
  claim is_removed(old @replies, @replies, ticket) and identical(@requests, old @requests)

  // The judge misses nothing, and raises no false alarm.
  claim forgery_is_reported(old self, self, sent.operation)
  claim double_sale_is_reported(old self, self, sent.operation)

  proof first_sale_has_no_rival(self, @replies[ticket].operation)
  Envelope { operation, archive, body } =
    @replies.swap_remove(ticket) else panic("no such reply is on its way")
  action = @operations[operation].receive(archive, body)
  proof if marked(@lies) <= @quorums.max_liars
      and @operations[operation].phase.believed() is some(believed) {
    outvoting.has_honest_supporter(@quorums, @lies, @operations[operation].reports, believed)
  }

  @judge.note_step(@operations, operation, action)
  action
}

pub fn Cluster.time_out(edit self, operation: Size) -> Action {
  require operation < @operations.size

  // A timer loses no reply, whether it has arrived or is on its way.
  claim @operations[operation].reports == (old @operations)[operation].reports
  claim @operations[operation].testimonies == (old @operations)[operation].testimonies
  claim @operations[operation].stances == (old @operations)[operation].stances
  claim @operations[operation].confirmed == (old @operations)[operation].confirmed
  claim client.is_told((old @operations)[operation], @operations[operation], result)
  claim (result == :wait) == ((old @operations)[operation].request() is none)
  claim @operations == (old @operations).with_item_at(operation, @operations[operation])
  claim identical(@requests, old @requests) and identical(@replies, old @replies)

  @operations[operation].time_out()
}

// All the nodes, and the messages between them. A cluster has no clock: its driver chooses which
// message arrives next, when a timer runs out, and what each liar says.
import ./archive { Archive }
import ./client { Action, Operation, Rounds, Task }
import ./messages { Reply, Request }
import ./quorum { Quorums }
import ./revision { Revision, Stamp }

// Names a message that's on its way.
pub type Ticket = Int

// A message between the client of an operation and an archive. Neither end can be faked.
pub data Envelope<T> { operation: Size, archive: Size, body: T }

// A completed write, and the archives that confirmed it.
pub data Completed { stamp: Stamp, confirmed: List<Bool> }

pub type Cluster {
  pub readonly quorums: Quorums,
  pub readonly lies: List<Bool>,
  pub readonly operations: List<Operation>,  // An operation's id is its position.
  max_rounds: Rounds,
  archives: List<Archive>,  // A liar's is never used.
  requests: Map<Ticket, Envelope<Request>>,
  replies: Map<Ticket, Envelope<Reply>>,
  next_ticket: Ticket,

  // No node sees these two. They're what the answers are judged against.
  last_completed: Map<Text, Completed>,  // The newest completed write of each artwork.
  preceding: List<Completed?>,           // What that was when each operation began.
}

// `lies` may mark more liars than `quorums` allows for.
pub fn Cluster.new(quorums: Quorums, take lies: List<Bool>, max_rounds: Rounds) -> Cluster {
  require lies.size == quorums.archives

  Cluster {
    quorums,
    lies,
    operations: [],
    max_rounds,
    archives: List.filled(quorums.archives, Archive()),
    requests: Map(),
    replies: Map(),
    next_ticket: 0,
    last_completed: Map(),
    preceding: [],
  }
}

// Begins a read or a write, and returns its id.
pub fn Cluster.begin(edit self, take task: Task) -> Size {
  id = @operations.size
  @preceding.push(@last_completed.get(task.artwork))
  @operations.push(Operation(id, task, @quorums, @max_rounds))
  id
}

pub fn Cluster.send_request(edit self, operation: Size, archive: Size) -> Ticket {
  require operation < @operations.size, archive < @lies.size

  body = @operations[operation].request() else panic("a finished operation has nothing to send")
  @next_ticket += 1
  @requests[@next_ticket] = Envelope { operation, archive, body }
  @next_ticket
}

// A request reaches an honest archive. Returns the ticket of its reply.
pub fn Cluster.serve(edit self, ticket: Ticket) -> Ticket {
  Envelope { operation, archive, body } = @intercept(ticket)
  reply = @archives[archive].handle(body)
  @next_ticket += 1
  @replies[@next_ticket] = Envelope { operation, archive, body: reply }
  @next_ticket
}

// Takes a request off the network, as a liar does.
pub fn Cluster.intercept(edit self, ticket: Ticket) -> Envelope<Request> {
  @requests.swap_remove(ticket) else panic("no such request is on its way")
}

// A liar can send any client anything, at any time.
pub fn Cluster.send_lie(edit self, take lie: Envelope<Reply>) -> Ticket {
  require lie.operation < @operations.size, lie.archive < @lies.size, @lies[lie.archive]

  @next_ticket += 1
  @replies[@next_ticket] = lie
  @next_ticket
}

// A reply reaches its client.
pub fn Cluster.deliver(edit self, ticket: Ticket) -> Action {
  reply = @replies.swap_remove(ticket) else panic("no such reply is on its way")
  edit operation = @operations[reply.operation]
  action = operation.receive(reply.archive, reply.body)
  if action == :finish and operation.phase is :written(draft) {
    completed = Completed { stamp: draft.revision.stamp, confirmed: operation.confirmed }
    keep_newest(edit @last_completed, operation.task.artwork, completed)
  }

  action
}

pub fn Cluster.time_out(edit self, operation: Size) -> Action {
  require operation < @operations.size

  @operations[operation].time_out()
}

fn keep_newest(edit newest: Map<Text, Completed>, artwork: Str, take completed: Completed) {
  if newest.get(artwork) is some(known) and not known.stamp.is_before(completed.stamp) { return }
  newest[artwork] = completed
}

// What can be wrong with a believed revision, if there are too many liars.
pub type Deception = never_written | outdated

// Judges what an operation believed against what really happened.
pub fn Cluster.deception(self, operation: Size) -> Deception? {
  require operation < @operations.size

  believed = try @operations[operation].phase.believed()
  if not was_written(@operations, @operations[operation].task.artwork, believed) {
    return :never_written
  }

  if @preceding[operation] is some(completed) and believed.stamp.is_before(completed.stamp) {
    return :outdated
  }

  none
}

// Whether a client sent this very revision to be stored for this artwork, or it's the blank record.
pub fn was_written(operations: [Operation], artwork: Str, revision: Revision) -> Bool {
  if revision == Revision.blank() { return true }
  writer = operations.get(revision.stamp.write) else return false
  writer.task.artwork == artwork
    and writer.phase.draft() is some(draft)
    and draft.revision == revision
}

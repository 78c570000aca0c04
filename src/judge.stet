// The judge, which says whether a client was deceived. It sees what every client has really done,
// as no node can, and knows nothing of archives or messages.
import ./client { Action, Operation, was_written }
import ./revision { Number, Revision, Stamp }

// What can be wrong with a believed revision, or with a sale's number, if there are too many liars.
pub type Deception = never_written | outdated | sold_twice(Number)

// A completed write, and the archives that confirmed it.
pub data Completed { revision: Revision, confirmed: List<Bool> }

// The lists have one place for each operation.
pub type Judge {
  pub readonly last_completed: Map<Text, Completed>,  // The newest completed write of each artwork.
  pub readonly preceding: List<Completed?>,  // What that was when each operation began.
  pub readonly forged: List<Bool>,  // Whether each believed what nobody had yet written.
  pub readonly first_sales: Map<(Text, Number), Size>,  // The first sale to send each number.
}

pub fn Judge.new() -> Judge {
  Judge { last_completed: Map(), preceding: [], forged: [], first_sales: Map() }
}

// The next operation begins.
pub fn Judge.note_start(edit self, artwork: Str) {
  @preceding.push(@last_completed.get(artwork))
  @forged.push(false)
}

// This operation has had a reply, which led to this action.
pub fn Judge.note_step(edit self, operations: [Operation], id: Size, action: Action) {
  require id < operations.size, id < @forged.size

  @note_belief(operations, id)
  @note_sale(operations[id])
  if action == :finish { @note_completion(operations[id]) }
}

// This can't wait until the end of a run, since a client may go on to write that very revision.
fn Judge.note_belief(edit self, operations: [Operation], id: Size) {
  require id < operations.size, id < @forged.size

  operation = operations[id]
  if operation.phase.believed() is some(believed)
      and not was_written(operations, operation.task.artwork, believed) {
    @forged[id] = true
  }
}

fn Judge.note_sale(edit self, operation: Operation) {
  number = number_sold(operation) else return
  _ = @first_sales.get_or_insert((operation.task.artwork, number), operation.id)
}

fn Judge.note_completion(edit self, operation: Operation) {
  :written(draft) = operation.phase else return
  artwork = operation.task.artwork
  if @last_completed.get(artwork) is some(known)
      and not known.revision.stamp.is_before(draft.revision.stamp) {
    return
  }

  @last_completed[artwork] = Completed { revision: draft.revision, confirmed: operation.confirmed }
}

// Judges what an operation believed, and then what it sold, against what really happened.
pub fn Judge.verdict(self, operation: Operation) -> Deception? {
  believed = try operation.phase.believed()
  if @forged[operation.id] { return :never_written }
  if @preceding[operation.id] is some(completed)
      and believed.stamp.is_before(completed.revision.stamp) {
    return :outdated
  }

  number = try number_sold(operation)
  if @first_sales[(operation.task.artwork, number)] == operation.id { return none }
  :sold_twice(number)
}

// If this is a sale that has sent its revision to be stored, returns that revision's number.
pub fn number_sold(operation: Operation) -> Number? {
  if operation.task.goal is not :sell(_) { return none }
  operation.phase.sent()?.revision.stamp.number
}

// The rest says what the records hold, if the judge has been told of every start and every step. A
// cluster claims that of its own judge.

// Whatever is believed was written, or is marked as a forgery.
pub spec fn Judge.knows_forgeries(self, operations: [Operation]) -> Bool {
  @forged.size == operations.size and every id, operation in operations {
    if @forged[id] {
      operation.phase.believed() is not none
    } else if operation.phase.believed() is some(believed) {
      was_written(operations, operation.task.artwork, believed)
    }
  }
}

// Every number that a sale has sent is on record, under a sale that did send it.
pub spec fn Judge.knows_sales(self, operations: [Operation]) -> Bool {
  none_is_missing = every operation in operations {
    if number_sold(operation) is some(number) { @first_sales.has((operation.task.artwork, number)) }
  }

  none_is_missing and every sold, id in @first_sales {
    operations.get(id) is some(seller)
      and seller.task.artwork == sold.0
      and number_sold(seller) == sold.1
  }
}

// No completed write is left out of the judging, and each one on record did complete.
pub spec fn Judge.knows_completions(self, operations: [Operation]) -> Bool {
  none_is_missing = every operation in operations {
    if operation.phase is :written(draft) {
      covers(@last_completed.get(operation.task.artwork), draft.revision.stamp)
    }
  }

  none_is_missing and every artwork, completed in @last_completed {
    is_complete(operations, artwork, completed.revision)
      and was_written(operations, artwork, completed.revision)
  }
}

// An operation is only judged against a write that began before it, and that did complete.
pub spec fn Judge.knows_preceding(self, operations: [Operation]) -> Bool {
  @preceding.size == operations.size and every id, operation in operations {
    if @preceding[id] is some(completed) {
      is_complete(operations[..id], operation.task.artwork, completed.revision)
        and was_written(operations, operation.task.artwork, completed.revision)
    }
  }
}

// Its writer has been told that this revision of this artwork is written.
pub spec fn is_complete(operations: [Operation], artwork: Str, revision: Revision) -> Bool {
  operations.get(revision.stamp.write) is some(writer)
    and writer.task.artwork == artwork
    and writer.phase is :written(draft)
    and draft.revision == revision
}

pub spec fn covers(newest: Completed?, stamp: Stamp) -> Bool {
  newest is some(completed) and not completed.revision.stamp.is_before(stamp)
}

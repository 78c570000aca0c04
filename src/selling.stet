// What follows from a cluster's claims for its sales, in every state that it can reach.
part of cluster

// The revision that this operation has sent to be stored, if it's a sale of this artwork.
pub spec fn sent_by_sale(cluster: Cluster, id: Size, artwork: Str) -> Revision? {
  if cluster.operations.get(id) is some(operation)
      and operation.task.artwork == artwork
      and operation.task.goal is :sell(_)
      and operation.phase.sent() is some(draft) {
    draft.revision
  } else {
    none
  }
}

// No two sales of an artwork ever send the same revision number.
pub proof fn never_sold_twice(cluster: Cluster, artwork: Str, one: Size, other: Size) {
  require one != other, marked(cluster.lies) <= cluster.quorums.max_liars
  claim if sent_by_sale(cluster, one, artwork) is some(first)
      and sent_by_sale(cluster, other, artwork) is some(second) {
    first.stamp.number != second.stamp.number
  }

  if sent_by_sale(cluster, one, artwork) is some(first)
      and sent_by_sale(cluster, other, artwork) is some(second)
      and first.stamp.number == second.stamp.number {
    // No honest archive holds a number for both, and without one they can't both have a quorum.
    outvoting.only_liars_agree_twice(
      cluster.lies,
      cluster.operations[one].stances,
      cluster.operations[other].stances,
    )
  }
}

// A sale only ever adds its buyer to a history that was really written and that ends with its
// seller.
pub proof fn sale_only_adds_its_buyer(cluster: Cluster, id: Size) {
  require id < cluster.operations.size, marked(cluster.lies) <= cluster.quorums.max_liars
  claim if cluster.operations[id].task.goal is :sell(sale)
      and cluster.operations[id].phase.sent() is some(draft) {
    was_written(cluster.operations, cluster.operations[id].task.artwork, draft.basis)
      and draft.basis.history.last() == sale.seller
      and draft.revision.history == draft.basis.history + [sale.buyer]
  }
}

// This history begins with that of a `writes` line which wasn't complete when the sale began.
pub spec fn is_replaced(cluster: Cluster, sale: Size, artwork: Str, history: [Text]) -> Bool {
  any writer in cluster.operations {
    writer.task.artwork == artwork
      and writer.task.goal is :write(_)
      and writer.phase.sent() is some(draft)
      and last_before(cluster, sale).stamp.is_before(draft.revision.stamp)
      and draft.revision.history.is_prefix_of(history)
  }
}

// If a sale was complete when another operation began, then whatever that one believes begins with
// the sale's history, unless a `writes` line has replaced it.
pub proof fn sale_is_in_later_answers(cluster: Cluster, sale: Size, later: Size) {
  require later < cluster.operations.size, marked(cluster.lies) <= cluster.quorums.max_liars

  spec artwork = cluster.operations[later].task.artwork
  claim if sent_by_sale(cluster, sale, artwork) is some(sold)
      and covers(cluster.judge.preceding[later], sold.stamp)
      and cluster.operations[later].phase.believed() is some(answer) {
    sold.history.is_prefix_of(answer.history) or is_replaced(cluster, sale, artwork, answer.history)
  }

  if sent_by_sale(cluster, sale, artwork) is some(sold)
      and covers(cluster.judge.preceding[later], sold.stamp)
      and cluster.operations[later].phase.believed() is some(answer) {
    is_not_deceived(cluster, later, answer)
    prove every other: Size { is_no_rival(cluster, other, artwork, sold.stamp) } by {
      if other != sale { never_sold_twice(cluster, artwork, sale, other) }
    }

    sale_is_carried_on(cluster, artwork, sold, answer)
  }
}

// This operation isn't another sale that has sent the same number.
spec fn is_no_rival(cluster: Cluster, id: Size, artwork: Str, stamp: Stamp) -> Bool {
  if id != stamp.write and sent_by_sale(cluster, id, artwork) is some(sent) {
    sent.stamp.number != stamp.number
  }
}

proof fn sale_is_carried_on(cluster: Cluster, artwork: Str, sold: Revision, newer: Revision) {
  require marked(cluster.lies) <= cluster.quorums.max_liars
  require was_written(cluster.operations, artwork, sold), sold != Revision.blank()
  require every other: Size { is_no_rival(cluster, other, artwork, sold.stamp) }
  require was_written(cluster.operations, artwork, newer), newer.stamp.number >= sold.stamp.number
  decreases newer.stamp.number
  claim sold.history.is_prefix_of(newer.history)
    or is_replaced(cluster, sold.stamp.write, artwork, newer.history)

  sale = sold.stamp.write
  numbers_are_not_invented(cluster, sale)
  writer = newer.stamp.write
  if writer != sale
      and cluster.operations[writer].task.goal is :sell(_)
      and cluster.operations[writer].phase.sent() is some(draft) {
    // Another sale has a higher number, so what it added to is no older than this one.
    prove is_no_rival(cluster, writer, artwork, sold.stamp)
    sale_only_adds_its_buyer(cluster, writer)
    sale_is_carried_on(cluster, artwork, sold, draft.basis)
  }
}

// Nothing else is on its way to this archive: the sale has believed the highest number that was
// sent, no other sale of the artwork is reserving, and the cancellation of any that gave up has
// arrived.
pub spec fn is_uncontested(cluster: Cluster, id: Size, archive: Archive) -> Bool {
  cluster.operations.get(id) is some(seller)
    and seller.phase is :reserving(draft)
    and every other in cluster.operations {
      if other.id != id
          and other.task.artwork == seller.task.artwork
          and other.phase.drafted() is some(rival) {
        match other.phase {
          :reserving(_) => false
          :unreserved(_) => archive.is_canceled(other.task.artwork, rival.revision.stamp)
          else => rival.revision.stamp.number <= draft.basis.stamp.number
        }
      }
    }
}

// Then an honest archive agrees, in whatever order the messages of those that gave up came.
pub proof fn uncontested_sale_is_agreed(cluster: Cluster, id: Size, at: Size) {
  require at < cluster.archives.size, is_uncontested(cluster, id, cluster.archives[at])
  claim cluster.operations[id].request() is some(:reserve(artwork, stamp))
    and cluster.archives[at].can_reserve(artwork, stamp)

  archive = cluster.archives[at]
  if cluster.operations[id].request() is some(:reserve(artwork, stamp)) {
    prove not archive.is_canceled(artwork, stamp)
    prove was_written(cluster.operations, artwork, archive.current(artwork))
    prove archive.current(artwork).stamp.number < stamp.number
    if archive.holder(artwork, stamp.number) is some(holder) {
      theirs = Stamp { number: stamp.number, write: holder }
      prove archive.holder(artwork, theirs.number) == theirs.write
      prove not archive.is_canceled(artwork, theirs)
      prove holder < cluster.operations.size
        and is_request_of(cluster.operations[holder], :reserve(artwork, theirs))
      prove holder == id
    }
  }
}

// The liars' refusals are too few to make a sale give up.
pub proof fn liars_cannot_veto(cluster: Cluster, id: Size) {
  require id < cluster.operations.size, marked(cluster.lies) <= cluster.quorums.max_liars
  require every at, stance in cluster.operations[id].stances {
    cluster.lies[at] or stance != :refused
  }

  claim client.count_willing(cluster.operations[id].stances) >= cluster.quorums.needed()

  outvoting.all_honest_are_willing(cluster.lies, cluster.operations[id].stances)
}

// Nor can their silence hold it up: once the honest archives' agreements are in, it's storing.
pub proof fn honest_reservations_suffice(cluster: Cluster, id: Size) {
  require id < cluster.operations.size, marked(cluster.lies) <= cluster.quorums.max_liars
  require every at, stance in cluster.operations[id].stances {
    cluster.lies[at] or stance == :agreed
  }

  claim cluster.operations[id].phase.sent() is not none

  outvoting.all_honest_agree(cluster.lies, cluster.operations[id].stances)
}

// What follows from a cluster's claims for a sale that finds itself on record.
part of cluster

// For each operation, the stamp that each archive had for its artwork when it began.
//
// The judge's `preceding` only has writes that a quorum confirmed to their writer. A repeat can be
// shown as written before that, or though it never happens, and later reads still mustn't miss its
// revision. The floors show that the honest archives which vouched had it when such a read began.
type Floors = List<List<Stamp>>

// No honest archive has or reports anything older than its floor, whether the report is still on
// its way or has arrived.
spec fn floors_hold(cluster: Cluster) -> Bool {
  all_are_there = cluster.floors.size == cluster.operations.size
    and every stamps in cluster.floors { stamps.size == cluster.lies.size }
  kept = every id, operation in cluster.operations {
    every at, archive in cluster.archives {
      meets_floor(cluster.floors, id, at, archive.current(operation.task.artwork).stamp)
    }
  }

  on_the_way = every _, reply in cluster.replies {
    if cluster.lies.get(reply.archive) == false and reply.body is :report(reported, _) {
      meets_floor(cluster.floors, reply.operation, reply.archive, reported.stamp)
    }
  }

  arrived = every id, operation in cluster.operations {
    every at, report in operation.reports {
      if cluster.lies.get(at) == false and report is some(reported) {
        meets_floor(cluster.floors, id, at, reported.stamp)
      }
    }
  }

  all_are_there and kept and on_the_way and arrived
}

spec fn meets_floor(floors: [List<Stamp>], id: Int, archive: Int, stamp: Stamp) -> Bool {
  floors.get(id) is some(stamps)
    and stamps.get(archive) is some(floor)
    and not stamp.is_before(floor)
}

// An operation that has just begun comes after every repeat of its artwork that has been shown as
// written by now.
spec fn comes_after_every_repeat(cluster: Cluster, id: Size) -> Bool {
  cluster.operations.get(id) is some(later) and every repeat, earlier in cluster.operations {
    if earlier.task.artwork == later.task.artwork and earlier.phase is :on_record(_) {
      comes_after(cluster, repeat, id)
    }
  }
}

// The honest archives that vouched for a repeat had done so when a later operation began.
pub spec fn comes_after(cluster: Cluster, repeat: Int, later: Int) -> Bool {
  cluster.operations.get(repeat) is some(seller)
    and seller.phase is :on_record(found)
    and cluster.operations.get(later)?.task.artwork == seller.task.artwork
    and cluster.floors.get(later) is some(floors)
    and every at, testimony in seller.testimonies {
      if cluster.lies.get(at) == false and vouching.is_no_older(testimony, found.stamp) {
        floors.get(at) is some(floor) and not floor.is_before(found.stamp)
      }
    }
}

// A repeat is only shown as written with a revision that was really written, and that ends with its
// seller and its buyer. No other sale ever sends that number.
pub proof fn repeat_has_no_rival(cluster: Cluster, repeat: Size, other: Size) {
  require repeat < cluster.operations.size, marked(cluster.lies) <= cluster.quorums.max_liars

  spec task = cluster.operations[repeat].task
  claim if cluster.operations[repeat].phase is :on_record(found) {
    was_written(cluster.operations, task.artwork, found)
      and client.is_entered(task.goal, found.history)
      and is_no_rival(cluster, other, task.artwork, found.stamp)
  }

  seller = cluster.operations[repeat]
  if seller.phase is :on_record(found)
      and not is_no_rival(cluster, other, task.artwork, found.stamp) {
    outvoting.only_liars_back_both(
      cluster.lies,
      seller.testimonies,
      found.stamp,
      cluster.operations[other].stances,
    )
  }
}

// If a repeat had been shown as written when another operation began, then whatever that one
// believes begins with the history that was shown, unless it's replaced by a `writes` line that
// wasn't complete when the sale was first entered.
pub proof fn repeat_is_in_later_answers(cluster: Cluster, repeat: Size, later: Size) {
  require comes_after(cluster, repeat, later), marked(cluster.lies) <= cluster.quorums.max_liars

  spec artwork = cluster.operations[repeat].task.artwork
  claim if cluster.operations[repeat].phase is :on_record(found)
      and cluster.operations[later].phase.believed() is some(answer) {
    not answer.stamp.is_before(found.stamp)
      and (found.history.is_prefix_of(answer.history)
        or is_replaced(cluster, found.stamp.write, artwork, answer.history))
  }

  if cluster.operations[repeat].phase is :on_record(found)
      and cluster.operations[later].phase.believed() is some(answer) {
    // Those that vouched stand in for the quorum that confirms a write.
    vouchers = cluster.operations[repeat].testimonies.map(
      testimony => vouching.is_no_older(testimony, found.stamp)
    )
    outvoting.is_not_outdated(
      cluster.quorums,
      cluster.lies,
      cluster.operations[later].reports,
      answer,
      found.stamp,
      vouchers,
    )
    prove every other: Size { is_no_rival(cluster, other, artwork, found.stamp) } by {
      repeat_has_no_rival(cluster, repeat, other)
    }

    sale_is_carried_on(cluster, artwork, found, answer)
  }
}

// A repeat only ever asks, which changes no archive. So none keeps a revision of its making, or
// holds a number for it, and `is_uncontested` takes no account of it.
pub proof fn repeat_leaves_no_trace(cluster: Cluster, repeat: Size, artwork: Str, number: Number) {
  require repeat < cluster.operations.size
  require cluster.operations[repeat].phase is :checking(_) | :on_record(_) | :unvouched(_)
  claim cluster.operations[repeat].phase.drafted() is none
  claim every _, request in cluster.requests {
    if request.operation == repeat { request.body is :ask(_) }
  }

  claim every archive in cluster.archives {
    archive.holder(artwork, number) != repeat
      and (archive.current(artwork) == Revision.blank()
        or archive.current(artwork).stamp.write != repeat)
  }

  stamp = Stamp { number, write: repeat }
  prove every archive in cluster.archives { archive.holder(artwork, stamp.number) != stamp.write }
}

// Nothing is on its way to this archive: it has had the latest revision that was sent, no sale of
// the artwork is reserving, and the cancellation of any that gave up has arrived.
pub spec fn is_at_rest(cluster: Cluster, artwork: Str, latest: Stamp, archive: Archive) -> Bool {
  not archive.current(artwork).stamp.is_before(latest) and every other in cluster.operations {
    if other.task.artwork == artwork and other.phase.drafted() is some(draft) {
      match other.phase {
        :reserving(_) => false
        :unreserved(_) => archive.is_canceled(artwork, draft.revision.stamp)
        else => not latest.is_before(draft.revision.stamp)
      }
    }
  }
}

// Then if a sale made that revision, an honest archive reports it, and doesn't dispute it.
pub proof fn latest_sale_is_undisputed(cluster: Cluster, artwork: Str, sold: Revision, at: Size) {
  require at < cluster.archives.size, marked(cluster.lies) <= cluster.quorums.max_liars
  require sent_by_sale(cluster, sold.stamp.write, artwork) == sold
  require is_at_rest(cluster, artwork, sold.stamp, cluster.archives[at])
  claim cluster.archives[at].current(artwork) == sold
  claim not cluster.archives[at].disputes(artwork, sold.stamp)

  archive = cluster.archives[at]
  prove was_written(cluster.operations, artwork, archive.current(artwork))
  if archive.holder(artwork, sold.stamp.number) is some(holder) and holder != sold.stamp.write {
    theirs = Stamp { number: sold.stamp.number, write: holder }
    prove archive.holder(artwork, theirs.number) == theirs.write
    prove not archive.is_canceled(artwork, theirs)
    prove holder < cluster.operations.size
      and is_request_of(cluster.operations[holder], :reserve(artwork, theirs))
    never_sold_twice(cluster, artwork, sold.stamp.write, holder)
  }
}

// Once those reports are in from the honest archives, a repeat has been shown as written, whatever
// the liars say. Its vote may have settled before the last of them came.
pub proof fn honest_vouching_suffices(cluster: Cluster, repeat: Size, sold: Revision) {
  require repeat < cluster.operations.size, marked(cluster.lies) <= cluster.quorums.max_liars
  require client.is_entered(cluster.operations[repeat].task.goal, sold.history)
  require sold.stamp.number < Int.max_value()
  require every at, report in cluster.operations[repeat].reports {
    cluster.lies[at]
      or ((report is none or report == sold)
        and vouching.is_undisputed(cluster.operations[repeat].testimonies[at], sold.stamp))
  }

  claim cluster.operations[repeat].phase == :on_record(sold)

  seller = cluster.operations[repeat]
  if seller.phase.believed() is some(believed) {
    outvoting.has_honest_supporter(cluster.quorums, cluster.lies, seller.reports, believed)
  } else {
    honest_agreement_suffices(cluster, repeat, sold)
  }

  outvoting.all_honest_vouch(cluster.lies, seller.testimonies, sold.stamp)
}

// What a cluster claims of its judge's verdicts: that they're right with any number of liars, and
// that nobody is deceived within the stated number.
part of cluster

pub fn Cluster.deception(self, operation: Size) -> Deception? {
  require operation < @operations.size

  // Within the stated number of liars, whatever is believed was really written, and is no older
  // than any write that had completed when the operation began.
  claim if marked(@lies) <= @quorums.max_liars { result is none }
  claim if result is none and @operations[operation].phase.believed() is some(believed) {
    was_written(@operations, @operations[operation].task.artwork, believed) and every stamp: Stamp {
      if covers(@judge.preceding[operation], stamp) { not believed.stamp.is_before(stamp) }
    }
  }

  // With any number of liars, there's no false alarm. `deliver` claims the same of a forgery, and
  // of a double sale.
  spec judged = @operations[operation]
  claim if result == :outdated {
    judged.phase.believed() is some(believed)
      and @judge.preceding[operation] is some(completed)
      and is_complete(@operations, judged.task.artwork, completed.revision)
      and believed.stamp.is_before(completed.revision.stamp)
  }

  claim if result is some(:sold_twice(doubled)) {
    sent_by_sale(self, operation, judged.task.artwork) is some(sold)
      and sold.stamp.number == doubled
  }

  proof if judged.phase.believed() is some(believed) { is_not_deceived(self, operation, believed) }
  proof if marked(@lies) <= @quorums.max_liars
      and number_sold(judged) is some(number)
      and @judge.first_sales.get((judged.task.artwork, number)) is some(first)
      and first != operation {
    never_sold_twice(self, judged.task.artwork, first, operation)
  }

  @judge.verdict(@operations[operation])
}

// An operation that has just begun will be judged against every write of its artwork that has
// completed by now, and not against one that completes later.
spec fn is_judged_from_its_start(before: Cluster, after: Cluster, id: Size) -> Bool {
  artwork = after.operations.get(id)?.task.artwork else return false
  preceding = after.judge.preceding[id]
  none_is_missing = every earlier in before.operations {
    if earlier.task.artwork == artwork and earlier.phase is :written(draft) {
      covers(preceding, draft.revision.stamp)
    }
  }

  none_is_missing
    and if preceding is some(completed) {
      is_complete(before.operations, artwork, completed.revision)
    }
}

// If a reply settles a vote, a forgery is reported just when no client had sent the believed
// revision for this artwork.
spec fn forgery_is_reported(before: Cluster, after: Cluster, id: Size) -> Bool {
  id < min(before.operations.size, after.operations.size)
    and if before.operations[id].phase is :asking {
      (after.deception(id) == :never_written)
        == believes_a_forgery(after.operations[id], before.operations)
    }
}

spec fn believes_a_forgery(judged: Operation, writers: [Operation]) -> Bool {
  judged.phase.believed() is some(believed)
    and believed != Revision.blank()
    and every writer in writers {
      if writer.task.artwork == judged.task.artwork and writer.phase.sent() is some(draft) {
        draft.revision != believed
      }
    }
}

// If a reply lets a sale that isn't yet deceived send its revision, a double sale is reported just
// when another sale of this artwork had already sent that number.
spec fn double_sale_is_reported(before: Cluster, after: Cluster, id: Size) -> Bool {
  seller = before.operations.get(id) else return false
  if seller.phase is :reserving(_)
      and before.deception(id) is none
      and sent_by_sale(after, id, seller.task.artwork) is some(sold) {
    (after.deception(id) is none)
      == every other: Size { is_no_rival(before, other, seller.task.artwork, sold.stamp) }
  }
}

// While a sale is reserving, the judge has its number on record just when a rival has sent it.
proof fn first_sale_has_no_rival(cluster: Cluster, id: Size) {
  claim if cluster.operations.get(id) is some(seller) and seller.phase is :reserving(draft) {
    match cluster.judge.first_sales.get((seller.task.artwork, draft.revision.stamp.number)) {
      some(first) => not is_no_rival(cluster, first, seller.task.artwork, draft.revision.stamp)
      none => every other: Size {
        is_no_rival(cluster, other, seller.task.artwork, draft.revision.stamp)
      }
    }
  }
}

// Once a client has believed something, nothing that happens later changes the verdict on it,
// except that a sale which isn't yet deceived is judged again as it sends its revision.
spec fn verdicts_stand(before: Cluster, after: Cluster) -> Bool {
  before.judge.preceding.is_prefix_of(after.judge.preceding)
    and every id, earlier in before.operations {
      if earlier.phase.believed() is not none {
        after.deception(id) == before.deception(id)
          or (before.deception(id) is none
            and number_sold(earlier) is none
            and after.deception(id) is some(:sold_twice(_)))
      }
    }
}

// The rest is why nobody is deceived within the stated number. guarantees.stet goes on from it.

spec fn forgery_takes_too_many_liars(cluster: Cluster) -> Bool {
  every is_forged in cluster.judge.forged {
    if is_forged { marked(cluster.lies) > cluster.quorums.max_liars }
  }
}

// A completed write stays with the honest archives that confirmed it, until it's superseded.
spec fn completed_writes_are_kept(cluster: Cluster) -> Bool {
  newest_are_kept = every artwork, completed in cluster.judge.last_completed {
    is_held(cluster.quorums, cluster.lies, cluster.archives, artwork, completed)
  }

  newest_are_kept and every id, operation in cluster.operations {
    if cluster.judge.preceding.get(id) is some(some(completed)) {
      is_held(cluster.quorums, cluster.lies, cluster.archives, operation.task.artwork, completed)
    }
  }
}

spec fn is_held(
  quorums: Quorums,
  lies: [Bool],
  archives: [Archive],
  artwork: Str,
  write: Completed,
) -> Bool {
  write.confirmed.size == archives.size
    and lies.size == archives.size
    and marked(write.confirmed) >= quorums.needed()
    and every at, archive in archives {
      if write.confirmed[at] and not lies[at] {
        not archive.current(artwork).stamp.is_before(write.revision.stamp)
      }
    }
}

// They report nothing older to an operation that began later, whether the report is still on its
// way or has arrived.
spec fn completed_writes_are_reported(cluster: Cluster) -> Bool {
  preceding = cluster.judge.preceding
  on_the_way = every _, reply in cluster.replies {
    if cluster.lies.get(reply.archive) == false and reply.body is :report(reported, _) {
      preceding.get(reply.operation) is some(write) and is_current(write, reply.archive, reported)
    }
  }

  on_the_way and every id, operation in cluster.operations {
    every at, report in operation.reports {
      if cluster.lies.get(at) == false and report is some(reported) {
        preceding.get(id) is some(write) and is_current(write, at, reported)
      }
    }
  }
}

// If this archive confirmed the write, then what it reports is no older.
spec fn is_current(write: Completed?, archive: Int, reported: Revision) -> Bool {
  if write is some(completed) and completed.confirmed.get(archive) == true {
    not reported.stamp.is_before(completed.revision.stamp)
  }
}

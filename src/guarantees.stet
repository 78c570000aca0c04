// What follows from a cluster's claims, in every state that it can reach.
part of cluster

proof fn is_not_deceived(cluster: Cluster, id: Size, believed: Revision) {
  require id < cluster.operations.size, cluster.operations[id].phase.believed() == believed
  claim if marked(cluster.lies) <= cluster.quorums.max_liars {
    was_written(cluster.operations, cluster.operations[id].task.artwork, believed)
      and if cluster.judge.preceding[id] is some(completed) {
        not believed.stamp.is_before(completed.revision.stamp)
      }
  }

  reports = cluster.operations[id].reports
  if marked(cluster.lies) <= cluster.quorums.max_liars {
    // An honest archive reported it, and those only keep what was written.
    outvoting.has_honest_supporter(cluster.quorums, cluster.lies, reports, believed)
    if cluster.judge.preceding[id] is some(completed) {
      outvoting.is_not_outdated(
        cluster.quorums, cluster.lies, reports, believed, completed.revision.stamp,
        completed.confirmed,
      )
    }
  }
}

// A new revision's number is one more than that of a revision that was really written, and higher
// than that of the last write that had completed when this one began.
pub proof fn numbers_are_not_invented(cluster: Cluster, id: Size) {
  require id < cluster.operations.size, marked(cluster.lies) <= cluster.quorums.max_liars
  claim if cluster.operations[id].phase.sent() is some(draft) {
    was_written(cluster.operations, cluster.operations[id].task.artwork, draft.basis)
      and draft.revision.stamp.number == draft.basis.stamp.number + 1
      and draft.revision.stamp.number > last_before(cluster, id).stamp.number
  }

  if cluster.operations[id].phase.sent() is some(draft) {
    is_not_deceived(cluster, id, draft.basis)
  }
}

// Take two runs in which a writer has the same replies from the honest archives, and any inventions
// from the liars. If it drafts a revision in both, then they have the same number. An invention can
// still leave the vote unsettled, and later replies may hold a newer revision.
pub proof fn same_replies_give_same_number(one: Cluster, other: Cluster, id: Size) {
  require id < one.operations.size, id < other.operations.size
  require one.quorums == other.quorums, one.lies == other.lies
  require marked(one.lies) <= one.quorums.max_liars
  require every at, is_liar in one.lies {
    if is_liar {
      told_nothing_real(one, id, at) and told_nothing_real(other, id, at)
    } else {
      one.operations[id].reports[at] == other.operations[id].reports[at]
    }
  }

  claim if one.operations[id].phase.sent() is some(first)
      and other.operations[id].phase.sent() is some(second) {
    first.revision.stamp.number == second.revision.stamp.number
  }

  if one.operations[id].phase.sent() is some(first)
      and other.operations[id].phase.sent() is some(second) {
    outvoting.believed_stamps_agree(
      one.quorums,
      one.lies,
      one.operations[id].reports,
      first.basis,
      other.operations[id].reports,
      second.basis,
    )
  }
}

// This archive hasn't been heard, or has reported a revision that nobody wrote.
pub spec fn told_nothing_real(cluster: Cluster, id: Size, archive: Int) -> Bool {
  if cluster.operations.get(id) is some(operation)
      and operation.reports.get(archive) is some(some(reported)) {
    not was_written(cluster.operations, operation.task.artwork, reported)
  }
}

// No other client has sent a revision of this artwork that's newer than the last completed write.
pub spec fn is_quiet(cluster: Cluster, id: Size) -> Bool {
  id < cluster.operations.size and every other in cluster.operations {
    if other.id != id
        and other.task.artwork == cluster.operations[id].task.artwork
        and other.phase.sent() is some(draft) {
      not last_before(cluster, id).stamp.is_before(draft.revision.stamp)
    }
  }
}

// When it's quiet, the first quorum of replies gives a reader or a writer the last completed write,
// whatever the liars among them say. So nothing that they do changes the next number.
pub proof fn quiet_read_is_answered(cluster: Cluster, id: Size) {
  require is_quiet(cluster, id), marked(cluster.lies) <= cluster.quorums.max_liars
  require vote.count_heard(cluster.operations[id].reports) >= cluster.quorums.needed()
  claim cluster.operations[id].phase.believed() == last_before(cluster, id)
  claim if cluster.operations[id].phase.sent() is some(draft) {
    draft.revision.stamp.number == last_before(cluster, id).stamp.number + 1
  }

  reports = cluster.operations[id].reports
  last = last_before(cluster, id)

  // Every archive begins with the blank record, just as if it had confirmed it.
  confirmed = cluster.judge.preceding[id]?.confirmed else cluster.lies.map(_ => true)
  outvoting.quiet_vote_settles(cluster.quorums, cluster.lies, reports, last, confirmed)
  if cluster.operations[id].phase.believed() is some(believed) {
    is_not_deceived(cluster, id, believed)
  }
}

// Silence can't hold a client up: once the honest archives' reports are in, a quiet vote has
// settled.
pub proof fn honest_reports_suffice(cluster: Cluster, id: Size) {
  require is_quiet(cluster, id), marked(cluster.lies) <= cluster.quorums.max_liars
  require every at, report in cluster.operations[id].reports {
    cluster.lies[at] or report is not none
  }

  claim cluster.operations[id].phase.believed() == last_before(cluster, id)

  // The honest archives are a quorum by themselves.
  outvoting.all_honest_are_heard(cluster.lies, cluster.operations[id].reports)
  quiet_read_is_answered(cluster, id)
}

// It needn't be quiet. Once the honest archives all report one revision, the vote has settled on
// it, even if its writer never heard enough confirmations.
pub proof fn honest_agreement_suffices(cluster: Cluster, id: Size, agreed: Revision) {
  require id < cluster.operations.size, marked(cluster.lies) <= cluster.quorums.max_liars
  require every at, report in cluster.operations[id].reports {
    cluster.lies[at] or report == agreed
  }

  claim cluster.operations[id].phase.believed() == agreed

  reports = cluster.operations[id].reports

  // The honest archives are a quorum by themselves.
  outvoting.all_honest_are_heard(cluster.lies, reports)
  everyone = cluster.lies.map(_ => true)
  outvoting.quiet_vote_settles(cluster.quorums, cluster.lies, reports, agreed, everyone)
  if cluster.operations[id].phase.believed() is some(believed) {
    outvoting.has_honest_supporter(cluster.quorums, cluster.lies, reports, believed)
  }
}

// Likewise, a write is complete once the honest archives' confirmations are in.
pub proof fn honest_confirmations_suffice(cluster: Cluster, id: Size) {
  require id < cluster.operations.size, marked(cluster.lies) <= cluster.quorums.max_liars
  require every at, has_confirmed in cluster.operations[id].confirmed {
    cluster.lies[at] or has_confirmed
  }

  claim cluster.operations[id].phase is :written(_)

  outvoting.all_honest_are_marked(cluster.lies, cluster.operations[id].confirmed)
}

// The last write that had completed when an operation began.
pub spec fn last_before(cluster: Cluster, id: Size) -> Revision {
  if cluster.judge.preceding.get(id) is some(some(completed)) {
    completed.revision
  } else {
    Revision.blank()
  }
}

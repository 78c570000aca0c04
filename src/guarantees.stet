// What follows from a cluster's claims, in every state that it can reach.
part of cluster

proof fn is_not_deceived(cluster: Cluster, id: Size, believed: Revision) {
  require id < cluster.operations.size, cluster.operations[id].phase.believed() == believed
  claim if marked(cluster.lies) <= cluster.quorums.max_liars {
    was_written(cluster.operations, cluster.operations[id].task.artwork, believed)
      and if cluster.preceding[id] is some(completed) {
        not believed.stamp.is_before(completed.revision.stamp)
      }
  }

  reports = cluster.operations[id].reports
  if marked(cluster.lies) <= cluster.quorums.max_liars {
    // An honest archive reported it, and those only keep what was written.
    outvoting.has_honest_supporter(cluster.quorums, cluster.lies, reports, believed)
    if cluster.preceding[id] is some(completed) {
      outvoting.is_not_outdated(
        cluster.quorums, cluster.lies, reports, believed, completed.revision.stamp,
        completed.confirmed,
      )
    }
  }
}

// A new revision's number is one more than that of a revision that was really written, and higher
// than that of the last write that had completed when this one began.
pub proof fn numbers_are_not_invented(cluster: Cluster, id: Size) {
  require id < cluster.operations.size, marked(cluster.lies) <= cluster.quorums.max_liars
  claim if cluster.operations[id].phase.draft() is some(draft) {
    was_written(cluster.operations, cluster.operations[id].task.artwork, draft.basis)
      and draft.revision.stamp.number == draft.basis.stamp.number + 1
      and draft.revision.stamp.number > last_before(cluster, id).stamp.number
  }

  if cluster.operations[id].phase.draft() is some(draft) {
    is_not_deceived(cluster, id, draft.basis)
  }
}

// If no newer write has been sent to be stored, then the first quorum of replies gives a client the
// last completed write, whatever the liars among them say.
pub proof fn quiet_read_is_answered(cluster: Cluster, id: Size) {
  require id < cluster.operations.size, marked(cluster.lies) <= cluster.quorums.max_liars
  require vote.count_heard(cluster.operations[id].reports) >= cluster.quorums.needed()
  require every other in cluster.operations {
    if other.task.artwork == cluster.operations[id].task.artwork
        and other.phase.draft() is some(draft) {
      not last_before(cluster, id).stamp.is_before(draft.revision.stamp)
    }
  }

  claim cluster.operations[id].phase.believed() == last_before(cluster, id)

  reports = cluster.operations[id].reports
  last = last_before(cluster, id)

  // Every archive begins with the blank record, just as if it had confirmed it.
  confirmed = cluster.preceding[id]?.confirmed else cluster.lies.map(_ => true)
  outvoting.quiet_vote_settles(cluster.quorums, cluster.lies, reports, last, confirmed)
  if cluster.operations[id].phase.believed() is some(believed) {
    is_not_deceived(cluster, id, believed)
  }
}

// The last write that had completed when an operation began.
pub spec fn last_before(cluster: Cluster, id: Size) -> Revision {
  if cluster.preceding.get(id) is some(some(completed)) {
    completed.revision
  } else {
    Revision.blank()
  }
}

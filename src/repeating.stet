// What follows from a cluster's claims for a sale that finds itself on record.
part of cluster

// The honest archives that vouched for a repeat had done so when a later operation began.
pub spec fn comes_after(cluster: Cluster, repeat: Int, later: Int) -> Bool {
  cluster.operations.get(repeat) is some(seller)
    and seller.phase is :on_record(found)
    and cluster.operations.get(later)?.task.artwork == seller.task.artwork
    and cluster.floors.get(later) is some(floors)
    and every at, holding in seller.holdings {
      if cluster.lies.get(at) == false and vouching.is_no_older(holding, found.stamp) {
        floors.get(at) is some(floor) and not floor.is_before(found.stamp)
      }
    }
}

// A repeat is only shown as written with a revision that was really written, and that ends with its
// seller and its buyer. No other sale ever sends that number.
pub proof fn repeat_has_no_rival(cluster: Cluster, repeat: Size, other: Size) {
  require repeat < cluster.operations.size, marked(cluster.lies) <= cluster.quorums.max_liars

  spec task = cluster.operations[repeat].task
  claim if cluster.operations[repeat].phase is :on_record(found) {
    was_written(cluster.operations, task.artwork, found)
      and client.is_entered(task.goal, found.history)
      and is_no_rival(cluster, other, task.artwork, found.stamp)
  }

  seller = cluster.operations[repeat]
  if seller.phase is :on_record(found)
      and not is_no_rival(cluster, other, task.artwork, found.stamp) {
    outvoting.only_liars_back_both(
      cluster.lies,
      seller.holdings,
      found.stamp,
      cluster.operations[other].stances,
    )
  }
}

// If a repeat had been shown as written when another operation began, then whatever that one
// believes begins with the history that was shown, unless it's replaced by a `writes` line that
// wasn't complete when the sale was first entered.
pub proof fn repeat_is_in_later_answers(cluster: Cluster, repeat: Size, later: Size) {
  require comes_after(cluster, repeat, later), marked(cluster.lies) <= cluster.quorums.max_liars

  spec artwork = cluster.operations[repeat].task.artwork
  claim if cluster.operations[repeat].phase is :on_record(found)
      and cluster.operations[later].phase.believed() is some(answer) {
    not answer.stamp.is_before(found.stamp)
      and (found.history.is_prefix_of(answer.history)
        or is_replaced(cluster, found.stamp.write, artwork, answer.history))
  }

  if cluster.operations[repeat].phase is :on_record(found)
      and cluster.operations[later].phase.believed() is some(answer) {
    // Those that vouched stand in for the quorum that confirms a write.
    vouchers =
      cluster.operations[repeat].holdings.map(holding => vouching.is_no_older(holding, found.stamp))
    outvoting.is_not_outdated(
      cluster.quorums,
      cluster.lies,
      cluster.operations[later].reports,
      answer,
      found.stamp,
      vouchers,
    )
    prove every other: Size { is_no_rival(cluster, other, artwork, found.stamp) } by {
      repeat_has_no_rival(cluster, repeat, other)
    }

    sale_is_carried_on(cluster, artwork, found, answer)
  }
}

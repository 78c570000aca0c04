// Terms for the claims that a simulation's agenda stays in step with its cluster.
part of simulation

spec fn request_arrivals(agenda: [Entry], ticket: Ticket) -> Int {
  agenda.count(entry => entry.event is :request_arrives(_, carried) and carried == ticket)
}

spec fn reply_arrivals(agenda: [Entry], ticket: Ticket) -> Int {
  agenda.count(entry => entry.event is :reply_arrives(_, carried) and carried == ticket)
}

// A message arrives over the link that its envelope names.
spec fn is_addressed(cluster: Cluster, event: Event) -> Bool {
  match event {
    :request_arrives(link, ticket) => cluster.requests.get(ticket) is some(request)
      and request.operation == link.operation
      and request.archive == link.archive
    :reply_arrives(link, ticket) => cluster.replies.get(ticket) is some(reply)
      and reply.operation == link.operation
      and reply.archive == link.archive
    :begin(_) | :timer(_) => true
  }
}

// The event could be added to the agenda, or has just been taken off it.
spec fn is_pending(simulation: Simulation, event: Event) -> Bool {
  is_known(simulation.scenario, simulation.progress.size, event)
    and is_addressed(simulation.cluster, event)
    and match event {
      :request_arrives(_, ticket) => request_arrivals(simulation.agenda.items(), ticket) == 0
      :reply_arrives(_, ticket) => reply_arrivals(simulation.agenda.items(), ticket) == 0
      :begin(_) | :timer(_) => true
    }
}

// An operation has ended, or its timer is running.
spec fn is_tended(simulation: Simulation, id: Int) -> Bool {
  simulation.progress.get(id) is some(progress)
    and simulation.cluster.operations.get(id) is some(operation)
    and if operation.request() is none {
      progress.end is not none
    } else {
      progress.deadline is some(deadline) and timers(simulation.agenda.items(), id, deadline) > 0
    }
}

spec fn timers(agenda: [Entry], id: Int, time: Int) -> Int {
  agenda.count(entry => entry.event is :timer(operation) and operation == id and entry.time == time)
}

spec fn errands_to_begin(agenda: [Entry]) -> Int { agenda.count(entry => entry.event is :begin(_)) }

// The errand, the operation and the archive that an event names all exist.
spec fn is_known(scenario: Scenario, operations: Int, event: Event) -> Bool {
  match event {
    :begin(errand) => errand < scenario.errands.size
    :request_arrives(link, _) | :reply_arrives(link, _) =>
      link.operation < operations and link.archive < scenario.partners.size
    :timer(operation) => operation < operations
  }
}

// The errands that have begun, and those that are still to.
spec fn count_errands(simulation: Simulation) -> Int {
  simulation.progress.size + errands_to_begin(simulation.agenda.items())
}

// Every operation but this one is still tended if it was, and no errand is lost.
spec fn keeps_others(before: Simulation, after: Simulation, operation: Int) -> Bool {
  after.progress.size == before.progress.size
    and count_errands(after) == count_errands(before)
    and every id in 0..before.progress.size {
      if id != operation and is_tended(before, id) { is_tended(after, id) }
    }
}

// What was written goes back, sale by sale, to one of the scenario's writes.
proof fn comes_from_scenario(simulation: Simulation, artwork: Str, revision: Revision) {
  decreases revision.stamp.number
  claim if is_within_limit(simulation.scenario)
      and client.was_written(simulation.cluster.operations, artwork, revision) {
    is_in_scenario(simulation.scenario, artwork, revision)
  }

  if is_within_limit(simulation.scenario)
      and simulation.cluster.operations.get(revision.stamp.write) is some(writer)
      and writer.phase.sent() is some(draft)
      and draft.revision == revision {
    // If it's a sale, then what it added to was written too, under a lower number.
    cluster.sale_only_adds_its_buyer(simulation.cluster, revision.stamp.write)
    comes_from_scenario(simulation, artwork, draft.basis)
  }
}

// What the command prints: each answer, with its supporters and dissenters.
import ./client { Goal, Operation, Phase, Stance }
import ./judge { Deception }
import ./liar { Conduct }
import ./revision { Number, Revision }
import ./scenario { Partner, Scenario }
import ./simulation { Outcome, Retry }
import ./vote { Report }

pub fn describe_setup(scenario: Scenario) -> Text {
  quorums = scenario.quorums
  var text =
    "{quorums.archives.with_noun("archive", "archives")}, of which {quorums.max_liars} may lie. "
  text += "A quorum is {quorums.needed()}, and an answer needs "
  text += "{(quorums.max_liars + 1).with_noun("supporter", "supporters")}.\n"
  for partner in scenario.partners {
    if partner.conduct is some(conduct) { text += "{partner.name} {describe_conduct(conduct)}.\n" }
  }

  if scenario.has_too_many_liars() {
    text += "That's more liars than stated, so answers may be wrong.\n"
  }

  text
}

fn describe_conduct(conduct: Conduct) -> Text {
  var lies = List<Text>()
  if conduct.is_stale { lies.push("serves stale copies") }
  if conduct.forged_owner is some(owner) { lies.push("forges the owner {owner}") }
  if conduct.inflated_number is some(number) { lies.push("inflates revision numbers to {number}") }
  if conduct.is_silent { lies.push("stays silent") }
  if conduct.is_refusing { lies.push("refuses every reservation") }
  if lies.is_empty() { return "counts as a liar, but has no lie to tell" }
  lies.join(" and ") + if conduct.is_erratic { ", erratically" } else { "" }
}

// A block's rows follow the client's steps, and each step begins with its retries.
pub fn describe_outcome(partners: [Partner], outcome: Outcome) -> Text {
  require partners.size == outcome.operation.quorums.archives

  errand = outcome.errand
  goal = errand.task.goal
  operation = outcome.operation
  believed = operation.phase.believed()
  retries = describe_retries(outcome.retries)

  var text =
    "{errand.researcher} {verb(goal)} {errand.task.artwork} ({errand.start} to {outcome.end} ms)\n"
  if goal is :sell(sale) { text += row("sale", "{sale.seller} > {sale.buyer}") }

  text += retries.asking
  text += describe_belief(goal, believed)
  text += describe_vote(partners, operation.reports, believed)
  if outcome.deception is some(deception) { text += row("DECEIVED", explain(deception)) }

  text += retries.checking

  text += retries.reserving
  if goal is :sell(_) and operation.phase.drafted() is not none {
    text += describe_reservations(partners, operation.stances)
  }

  text += retries.storing
  if goal is not :read { text += describe_ending(partners, operation) }
  text
}

// The rows that show a client's retries, by the phase that it was in.
data RetryRows { asking: Text = "", checking: Text = "", reserving: Text = "", storing: Text = "" }

fn describe_retries(retries: [Retry]) -> RetryRows {
  var rows = RetryRows {}
  for retry in retries {
    time = retry.time
    match retry.reason {
      :too_few_replies(count) =>
        rows.asking += row("read again", "at {time} ms, as only {count} had replied")
      :split_vote =>
        rows.asking += row("read again", "at {time} ms, as the replies settled nothing")
      :too_few_vouchers =>
        rows.checking += row("read again", "at {time} ms, as too few had vouched for it")
      :too_few_reservations(count) =>
        rows.reserving += row("retried", "at {time} ms, as only {count} had reserved")
      :too_few_confirmations(count) =>
        rows.storing += row("sent again", "at {time} ms, as only {count} had confirmed")
    }
  }

  rows
}

fn describe_belief(goal: Goal, believed: Revision?) -> Text {
  row(
    if goal is :read { "answer" } else { "found" },
    if believed is some(known) { describe(known) } else { "cannot tell" },
  )
}

table verb(goal: Goal) -> Str {
  :read     => "reads"
  :write(_) => "writes"
  :sell(_)  => "sells"
}

table explain(deception: Deception) -> Text {
  :never_written      => "nobody had written that revision"
  :outdated           => "a newer write had already completed"
  :sold_twice(number) => "another sale had already sent revision {number}"
}

// Every archive is named once. Those that said the same thing share a row.
fn describe_vote(partners: [Partner], reports: [Report], believed: Revision?) -> Text {
  require partners.size == reports.size

  var supporters = List<Text>(), unheard = List<Text>(), others = Map<Revision, List<Text>>()
  for at, report in reports {
    name = partners[at].name
    match report {
      none => unheard.push(name)
      some(reported) if reported == believed => supporters.push(name)
      some(reported) => others.get_or_insert(reported, []).push(name)
    }
  }

  var text = ""
  if believed is not none {
    text += row("supporters", list(supporters))
    if others.is_empty() { text += row("dissenters", "none") }
  }

  var rivals = Rivals {}
  if believed is some(known) { _ = rivals.mark(known) }
  for reported, names in others {
    text += row(
      if believed is none { "heard from" } else { "dissenters" },
      "{list(names)}, with {rivals.mark(reported)}{describe(reported)}",
    )
  }

  if not unheard.is_empty() { text += row("not heard", list(unheard)) }
  text
}

// The writes that have been shown under each number, in order. Two writes of the same history under
// the same number would look alike, so all but the first are marked.
type Rivals { writes: Map<Number, List<Size>> = Map() }

// Returns the words that go before this revision.
fn Rivals.mark(edit self, revision: Revision) -> Text {
  if revision == Revision.blank() { return "" }
  edit writes = @writes.get_or_insert(revision.stamp.number, [])
  place = writes.find(revision.stamp.write) else writes.size
  if place == writes.size { writes.push(revision.stamp.write) }
  match place {
    0 => ""
    1 => "a rival "
    else => "the {place}{ordinal_suffix(place % 100 / 10, place % 10)} rival "
  }
}

table ordinal_suffix(tens: Int, ones: Int) -> Str {
  1 | _ => "th"
  _ | 1 => "st"
  _ | 2 => "nd"
  _ | 3 => "rd"
  _ | _ => "th"
}

fn describe_reservations(partners: [Partner], stances: [Stance]) -> Text {
  require partners.size == stances.size

  var reservers = List<Text>(), refusers = List<Text>()
  for at, stance in stances {
    match stance {
      :agreed => reservers.push(partners[at].name)
      :refused => refusers.push(partners[at].name)
      :unheard => {}
    }
  }

  var text = row("reserved", list(reservers))
  if not refusers.is_empty() { text += row("refused", list(refusers)) }
  text
}

// What came of a write or a sale.
fn describe_ending(partners: [Partner], operation: Operation) -> Text {
  require partners.size == operation.quorums.archives

  match operation.phase {
    :written(draft) => {
      confirmers = list_confirmers(partners, operation.confirmed)
      row("wrote", describe(draft.revision)) + row("confirmed", confirmers)
    }
    :storing(draft) | :unconfirmed(draft) => {
      confirmers = list_confirmers(partners, operation.confirmed)
      row("sent", describe(draft.revision))
        + row("confirmed", "{confirmers} (no quorum, so readers may or may not see it)")
    }
    :on_record(found) =>
      row("wrote", describe(found)) + row("note", "already on record, so nothing was added")
    else => row("wrote", explain_nothing(operation.phase))
  }
}

fn list_confirmers(partners: [Partner], confirmed: [Bool]) -> Text {
  require partners.size == confirmed.size

  var confirmers = List<Text>()
  for at, has_confirmed in confirmed {
    if has_confirmed { confirmers.push(partners[at].name) }
  }

  list(confirmers)
}

fn explain_nothing(phase: Phase) -> Text {
  match phase {
    :out_of_numbers(_) => "nothing, as there's no higher number"
    :not_the_owner(believed) => if believed.history.last() is some(owner) {
      "nothing, as the last owner is {owner}"
    } else {
      "nothing, as no owner is on record"
    }
    :unreserved(draft) =>
      "nothing, as too few archives reserved revision {draft.revision.stamp.number}"
    :unvouched(found) => "nothing, as too few archives vouched for revision {found.stamp.number}"
    else => "nothing"
  }
}

fn describe(revision: Revision) -> Text {
  if revision == Revision.blank() { return "no record" }
  owners: Text = if revision.history.is_empty() {
    "no owners"
  } else {
    revision.history.join(" > ")
  }

  "revision {revision.stamp.number}: {owners}"
}

fn list(names: [Text]) -> Text {
  if names.is_empty() { "none" } else { names.join(", ") }
}

fn row(label: Str, content: Str) -> Text { "  {label.pad_end(10)}  {content}\n" }

import ./revision { Number }

const five = Quorums { archives: 5, max_liars: 1 }

fn numbered(number: Number) -> Revision {
  Revision { stamp: Stamp { number, write: 0 }, history: ["Aelst"] }
}

fn start(goal: Goal) -> Operation { Operation(7, Task { artwork: "Harbour", goal }, five, 2) }

// The first archives report these numbers, in turn.
fn Operation.hear(edit self, numbers: [Number]) -> List<Action> {
  var actions = List<Action>()
  for archive, number in numbers {
    actions.push(@receive(archive, :report(numbered(number), false)))
  }

  actions
}

test "a read finishes with the reply that makes a quorum" {
  var reader = start(:read)
  expect reader.request() == :ask("Harbour")
  expect reader.hear([1, 1, 1, 1, 9]) == [:wait, :wait, :wait, :finish, :wait]
  expect reader.phase == :answered(numbered(1))
  expect reader.reports[4] is none
  expect reader.time_out() == :wait
}

test "an archive that repeats itself still has one vote" {
  var reader = start(:read)
  for _ in 0..9 {
    expect reader.receive(0, :report(numbered(9), false)) == :wait
  }

  expect reader.phase == :asking
}

test "a split vote is read again" {
  var reader = start(:read)
  expect reader.hear([3, 2, 1, 1]).all(action => action == :wait)
  expect reader.time_out() == :send
  expect reader.receive(1, :report(numbered(3), false)) == :finish
  expect reader.phase == :answered(numbered(3))
}

test "after its last round, the client cannot tell" {
  var client = start(each(Goal.read, :write(["Moreau"])))
  expect client.time_out() == :send
  expect client.time_out() == :finish
  expect client.hear([1, 1, 1, 1]).all(action => action == :wait)
  expect client.phase == :cannot_tell
  expect client.request() is none
}

test "a write takes the next number, whatever the liar says" (invented: Number) {
  var writer = start(:write(["Moreau"]))
  expect writer.hear([invented, 4, 4, 4]).last() == :send
  expect writer.request()
    == :store("Harbour", Revision { stamp: Stamp { number: 5, write: 7 }, history: ["Moreau"] })
}

test "a write completes when a quorum of different archives has confirmed it" {
  var writer = start(:write(["Moreau"]))
  expect writer.receive(4, :stored) == :wait  // There's nothing to confirm yet.
  _ = writer.hear([4, 4, 4, 4])
  for archive in [0, 1, 1, 2] { expect writer.receive(archive, :stored) == :wait }
  expect writer.receive(3, :stored) == :finish
  expect writer.phase is :written(_)
}

test "storing has rounds of its own, and then the write is unconfirmed" {
  var writer = start(:write(["Moreau"]))
  expect writer.time_out() == :send
  _ = writer.hear([4, 4, 4, 4])
  expect writer.time_out() == :send
  expect writer.time_out() == :finish
  expect writer.phase is :unconfirmed(_)
}

test "too many liars can use up the numbers, but can't overflow them" {
  highest = Int.max_value()
  var writer = start(:write(["Moreau"]))
  expect writer.hear([highest, highest, 1, 1]).last() == :finish
  expect writer.phase == :out_of_numbers(numbered(highest))
}

const to_okafor = Goal.sell(Sale { seller: "Aelst", buyer: "Okafor" })
const fifth = Stamp { number: 5, write: 7 }

fn start_reserving() -> Operation {
  var seller = start(to_okafor)
  expect seller.hear([4, 4, 4, 4]).last() == :send
  seller
}

test "a sale reserves the next number at a quorum, and only then sends its history" {
  var seller = start_reserving()
  for archive in [0, 1, 1, 2] { expect seller.receive(archive, :agreed) == :wait }
  expect seller.message() == :reserve("Harbour", fifth) and seller.phase.sent() is none
  expect seller.receive(3, :agreed) == :send
  expect seller.message()
    == :store("Harbour", Revision { stamp: fifth, history: ["Aelst", "Okafor"] })
}

test "a sale stops unless the believed history ends with its seller" {
  believed = Revision {
    ..numbered(4),
    history: each(
      List<Text>(),
      ["Moreau"],
      ["Aelst", "Moreau"],
      ["aelst"],
      ["Okafor"],
      ["Moreau", "Okafor"],
      ["Aelst", "Okafor", "Moreau"],
      ["Aelst", "Moreau", "Okafor"],
    ),
  }

  var seller = start(to_okafor)
  for archive in 0..3 { _ = seller.receive(archive, :report(believed, false)) }
  expect seller.receive(3, :report(believed, false)) == :finish
  expect seller.phase == :not_the_owner(believed) and seller.message() is none
}

test "an archive that has once agreed counts as agreeing" {
  var seller = start_reserving()
  for reply in each([Reply.agreed, :refused], [Reply.refused, :agreed]) {
    expect seller.receive(0, reply) == :wait
  }

  expect seller.stances == [:agreed, :unheard, :unheard, :unheard, :unheard]
}

test "a sale cancels as soon as a quorum can no longer agree" {
  var seller = start_reserving()
  for _ in 0..2 { expect seller.receive(0, :refused) == :wait }
  expect seller.receive(1, :refused) == :cancel
  expect seller.message() == :cancel("Harbour", fifth) and seller.request() is none
  for archive in 0..5 { expect seller.receive(archive, :agreed) == :wait }
  expect seller.time_out() == :wait
}

test "reserving has rounds of its own, and then the sale cancels" {
  var seller = start(to_okafor)
  expect seller.time_out() == :send
  _ = seller.hear([4, 4, 4, 4])
  expect seller.time_out() == :send
  expect seller.time_out() == :cancel
}

test "a sale that's storing has its rounds again, and never cancels" {
  var seller = start_reserving()
  expect seller.time_out() == :send
  for archive in 0..4 { _ = seller.receive(archive, :agreed) }
  for archive in 0..5 { expect seller.receive(archive, :refused) == :wait }
  expect seller.time_out() == :send
  expect seller.time_out() == :finish
  expect seller.phase is :unconfirmed(_) and seller.message() is none
}

test "a liar can't agree or refuse before it's asked" {
  var seller = start(to_okafor)
  for archive in 0..5 {
    expect seller.receive(archive, each(Reply.agreed, :refused)) == :wait
  }

  expect seller.stances.all(stance => stance == :unheard)
}

const sold = Revision { ..numbered(4), history: ["Aelst", "Okafor"] }

test "a sale that a quorum has on record finishes at once, and sends nothing more" {
  var seller = start(to_okafor)
  for archive in 0..3 {
    expect seller.receive(archive, :report(sold, false)) == :wait
  }

  expect seller.receive(3, :report(sold, false)) == :finish
  expect seller.phase == :on_record(sold) and seller.message() is none
}

test "that there's no higher number comes before being on record" {
  last = Revision { ..sold, stamp: Stamp { number: Int.max_value(), write: 0 } }
  var seller = start(to_okafor)
  for archive in 0..4 { _ = seller.receive(archive, :report(last, false)) }
  expect seller.phase == :out_of_numbers(last)
}

// The fourth archive is behind.
fn Operation.find_it_sold(edit self) {
  for archive in 0..3 { _ = @receive(archive, :report(sold, false)) }
  expect @receive(3, :report(numbered(3), false)) == :wait
  expect @phase == :checking(sold) and @message() == :ask("Harbour")
}

test "a repeat waits until a quorum has vouched, and nobody can take that back" {
  var seller = start(to_okafor)
  seller.find_it_sold()
  expect seller.receive(0, :report(numbered(each(3, 5)), false)) == :wait
  expect seller.receive(1, :report(sold, true)) == :wait
  expect seller.receive(each(3, 4), :report(sold, false)) == :finish
  expect seller.phase == :on_record(sold)
  expect seller.reports == [sold, sold, sold, numbered(3), none]
}

test "a repeat only has what's left of its rounds of reading, and has nothing to cancel" {
  var seller = start(to_okafor)
  is_found_late = each(false, true)
  if is_found_late { expect seller.time_out() == :send }
  seller.find_it_sold()
  if not is_found_late { expect seller.time_out() == :send }
  expect seller.time_out() == :finish
  expect seller.phase == :unvouched(sold) and seller.message() is none
}

import ./revision { Number }

const five = Quorums { archives: 5, max_liars: 1 }

fn numbered(number: Number) -> Revision {
  Revision { stamp: Stamp { number, write: 0 }, history: ["Aelst"] }
}

fn start(goal: Goal) -> Operation { Operation(7, Task { artwork: "Harbour", goal }, five, 2) }

// The first archives report these numbers, in turn.
fn Operation.hear(edit self, numbers: [Number]) -> List<Action> {
  var actions = List<Action>()
  for archive, number in numbers { actions.push(@receive(archive, :report(numbered(number)))) }
  actions
}

test "a read finishes with the reply that makes a quorum" {
  var reader = start(:read)
  expect reader.request() == :ask("Harbour")
  expect reader.hear([1, 1, 1, 1, 9]) == [:wait, :wait, :wait, :finish, :wait]
  expect reader.phase == :answered(numbered(1))
  expect reader.reports[4] is none
  expect reader.time_out() == :wait
}

test "an archive that repeats itself still has one vote" {
  var reader = start(:read)
  for _ in 0..9 { expect reader.receive(0, :report(numbered(9))) == :wait }
  expect reader.phase == :asking
}

test "a split vote is read again" {
  var reader = start(:read)
  expect reader.hear([3, 2, 1, 1]).all(action => action == :wait)
  expect reader.time_out() == :send
  expect reader.receive(1, :report(numbered(3))) == :finish
  expect reader.phase == :answered(numbered(3))
}

test "after its last round, the client cannot tell" {
  var client = start(each(Goal.read, :write(["Moreau"])))
  expect client.time_out() == :send
  expect client.time_out() == :finish
  expect client.hear([1, 1, 1, 1]).all(action => action == :wait)
  expect client.phase == :cannot_tell
  expect client.request() is none
}

test "a write takes the next number, whatever the liar says" (invented: Number) {
  var writer = start(:write(["Moreau"]))
  expect writer.hear([invented, 4, 4, 4]).last() == :send
  expect writer.request()
    == :store("Harbour", Revision { stamp: Stamp { number: 5, write: 7 }, history: ["Moreau"] })
}

test "a write completes when a quorum of different archives has confirmed it" {
  var writer = start(:write(["Moreau"]))
  expect writer.receive(4, :stored) == :wait  // There's nothing to confirm yet.
  _ = writer.hear([4, 4, 4, 4])
  for archive in [0, 1, 1, 2] { expect writer.receive(archive, :stored) == :wait }
  expect writer.receive(3, :stored) == :finish
  expect writer.phase is :written(_)
}

test "storing has rounds of its own, and then the write is unconfirmed" {
  var writer = start(:write(["Moreau"]))
  expect writer.time_out() == :send
  _ = writer.hear([4, 4, 4, 4])
  expect writer.time_out() == :send
  expect writer.time_out() == :finish
  expect writer.phase is :unconfirmed(_)
}

test "too many liars can use up the numbers, but can't overflow them" {
  highest = Int.max_value()
  var writer = start(:write(["Moreau"]))
  expect writer.hear([highest, highest, 1, 1]).last() == :finish
  expect writer.phase == :out_of_numbers(numbered(highest))
}

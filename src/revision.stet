// Numbered revisions of an artwork's ownership history, and their order.

// An artwork's owners, earliest first.
pub type History = List<Text>

pub type Number = Int where it >= 0

// Writes that overlap can choose the same number, so the id of the write breaks the tie.
pub data Stamp { number: Number, write: Size }

pub fn Stamp.is_before(self, other: Stamp) -> Bool {
  claim result == ((@number, @write) < (other.number, other.write))

  @number < other.number or (@number == other.number and @write < other.write)
}

pub data Revision { stamp: Stamp, history: History }

// What stands for an artwork's record until its first write.
pub fn Revision.blank() -> Revision {
  Revision { stamp: Stamp { number: 0, write: 0 }, history: [] }
}

test "the number decides the order, and the write only breaks a tie" {
  expect Stamp { number: 1, write: 9 }.is_before(Stamp { number: 2, write: 0 })
  expect Stamp { number: 2, write: 0 }.is_before(Stamp { number: 2, write: 1 })
  expect not Stamp { number: 2, write: 1 }.is_before(Stamp { number: 2, write: 1 })
}

test "nothing is older than the blank record" (stamp: Stamp) {
  expect not stamp.is_before(Revision.blank().stamp)
}

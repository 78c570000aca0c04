import ./revision { Stamp }

const five = Quorums { archives: 5, max_liars: 1 }

fn numbered(number: u32, owner: Str = "Moreau") -> Revision {
  Revision { stamp: Stamp { number, write: 0 }, history: [owner] }
}

test "a revision is believed when more archives repeat it than could be lying" {
  expect decide(five, [numbered(2), numbered(1), numbered(2), numbered(1), none]) == numbered(2)
}

test "nothing is believed without a quorum, however well the replies agree" {
  expect decide(five, [numbered(1), numbered(1), numbered(1), none, none]) is none
  expect decide(five, [none, none, none, none, none]) is none
}

test "a forged owner and an inflated number are outvoted" {
  for lie in [numbered(1, "Ripley"), numbered(1_000_000)] {
    expect decide(five, [lie, numbered(1), numbered(1), numbered(1), none]) == numbered(1)
  }
}

test "agreeing on the number isn't enough" {
  expect decide(five, [numbered(2, "Ripley"), numbered(2), numbered(1), numbered(1), none]) is none
}

// Revision 2 completed without the third archive, the fourth lies, and revision 3 is on its way.
test "an outdated revision isn't believed just because it's the only one that's repeated" {
  expect decide(five, [numbered(3), numbered(2), numbered(1), numbered(1), none]) is none
}

test "one more reply can settle a split vote" {
  expect decide(five, [numbered(3), numbered(2), numbered(1), numbered(1), numbered(2)])
    == numbered(2)
}

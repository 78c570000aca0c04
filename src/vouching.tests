const found = Stamp { number: 2, write: 5 }

table Said    | number: u32 | write: u32 | is_disputed: Bool {
  same        | 2           | 5          | false
  disputed    | 2           | 5          | true
  older       | 1           | 9          | false
  older_rival | 2           | 4          | false
  newer       | 3           | 1          | false
}

// What five archives have said, of which one may lie.
fn suffices(replies: [Said?]) -> Bool {
  testimonies = replies.map(reply => reply.map(said => Testimony {
    stamp: Stamp { number: said.number, write: said.write },
    is_disputed: said.is_disputed,
  }))

  is_vouched(Quorums { archives: 5, max_liars: 1 }, testimonies, found)
}

test "a revision is vouched for once a quorum has it" {
  lacking: Said? = each(none, Said.older, Said.older_rival)
  expect suffices([:same, :same, :same, :same, lacking])
  expect not suffices([:same, :same, :same, lacking, lacking])
}

test "as many of that quorum as may lie can have moved on, or dispute it, but no more" {
  other = each(Said.newer, :disputed)
  expect suffices([:same, :same, :same, other, none])
  expect not suffices([:same, :same, other, other, other])
}

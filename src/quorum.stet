// How many archives have to take part in a read or a write.

// A set of archives, and the stated number of them that may lie.
pub data Quorums { archives: Size, max_liars: Size } where archives > 4 * max_liars

// Returns none if there are too few archives to outvote that many liars.
pub fn Quorums.of(archives: Size, max_liars: Size) -> Quorums? {
  claim (result is not none) == (archives >= fewest_archives(max_liars))
  claim if result is some(made) { made.archives == archives and made.max_liars == max_liars }

  if archives < fewest_archives(max_liars) { return none }
  Quorums { archives, max_liars }
}

pub fn fewest_archives(max_liars: Size) -> Int { 4 * max_liars + 1 }

// The number of archives in a quorum.
pub fn Quorums.needed(self) -> Int {
  // Any two quorums share so many archives that the honest ones among them outnumber the liars.
  claim 2 * result - @archives > 2 * @max_liars

  // The honest archives are a quorum by themselves, so silence can't block anyone.
  claim result <= @archives - @max_liars

  (@archives + 2 * @max_liars + 1).ceil_div(2)
}

fn quorum_of(archives: Size, max_liars: Size) -> Int? {
  (try Quorums.of(archives, max_liars)).needed()
}

test quorum_of {
  0, 0 => none
  1, 0 => 1
  4, 0 => 3
  4, 1 => none
  5, 1 => 4
  6, 1 => 5
  7, 1 => 5
  8, 2 => none
  9, 2 => 7
}

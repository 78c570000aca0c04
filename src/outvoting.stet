// Why the vote and a reservation are safe: the counting arguments, for any number of archives. Each
// list here has one place for each archive.
import ./client { Stance, count_agreed, count_willing }
import ./quorum { Quorums }
import ./revision { Revision, Stamp }
import ./vote { Report, count_heard, count_newer, count_supporting, is_believable }
import ./vouching { Testimony }

pub spec fn marked(marks: [Bool]) -> Int { marks.count(mark => mark) }

// The lists cover the same archives, and no more of those lie than was stated.
pub spec fn is_tolerated(quorums: Quorums, lies: [Bool], reports: [Report]) -> Bool {
  lies.size == quorums.archives
    and reports.size == quorums.archives
    and marked(lies) <= quorums.max_liars
}

// A revision that's believed was reported by an honest archive.
pub proof fn has_honest_supporter(
  quorums: Quorums,
  lies: [Bool],
  reports: [Report],
  believed: Revision,
) {
  require is_tolerated(quorums, lies, reports), is_believable(quorums, reports, believed)
  claim any at in 0..reports.size { not lies[at] and reports[at] == believed }
}

// If a quorum confirmed a write, and its honest members report nothing older, then nothing older is
// believed.
pub proof fn is_not_outdated(
  quorums: Quorums,
  lies: [Bool],
  reports: [Report],
  believed: Revision,
  written: Stamp,
  confirmed: [Bool],
) {
  require is_tolerated(quorums, lies, reports), is_believable(quorums, reports, believed)
  require confirmed.size == reports.size, marked(confirmed) >= quorums.needed()
  require every at in 0..reports.size {
    if confirmed[at] and not lies[at] and reports[at] is some(reported) {
      not reported.stamp.is_before(written)
    }
  }

  claim not believed.stamp.is_before(written)

  if believed.stamp.is_before(written) { overlap_is_newer(lies, reports, confirmed, believed) }
}

// Liars can't withhold an answer. If a quorum confirmed a write, its honest members report just
// that, and other honest archives report it or something older, then any quorum of replies settles
// on it.
pub proof fn quiet_vote_settles(
  quorums: Quorums,
  lies: [Bool],
  reports: [Report],
  written: Revision,
  confirmed: [Bool],
) {
  require is_tolerated(quorums, lies, reports), count_heard(reports) >= quorums.needed()
  require confirmed.size == reports.size, marked(confirmed) >= quorums.needed()
  require every at in 0..reports.size {
    if not lies[at] and reports[at] is some(reported) {
      reported == written or (not confirmed[at] and reported.stamp.is_before(written.stamp))
    }
  }

  claim vote.decide(quorums, reports) == written

  overlap_supports(lies, reports, confirmed, written)
  only_liars_are_newer(lies, reports, written)
  if vote.decide(quorums, reports) is some(believed) {
    // Nothing older can win in its place.
    is_not_outdated(quorums, lies, reports, believed, written.stamp, confirmed)
  }
}

pub proof fn all_honest_are_heard(lies: [Bool], reports: [Report]) {
  require lies.size == reports.size,
    every at in 0..lies.size { lies[at] or reports[at] is not none }
  claim count_heard(reports) >= lies.size - marked(lies)

  last = lies.size - 1
  if last >= 0 { all_honest_are_heard(lies[..last], reports[..last]) }
}

pub proof fn all_honest_are_marked(lies: [Bool], marks: [Bool]) {
  require lies.size == marks.size, every at in 0..lies.size { lies[at] or marks[at] }
  claim marked(marks) >= lies.size - marked(lies)

  last = lies.size - 1
  if last >= 0 { all_honest_are_marked(lies[..last], marks[..last]) }
}

pub proof fn all_honest_agree(lies: [Bool], stances: [Stance]) {
  require lies.size == stances.size, every at in 0..lies.size { lies[at] or stances[at] == :agreed }
  claim count_agreed(stances) >= lies.size - marked(lies)

  last = lies.size - 1
  if last >= 0 { all_honest_agree(lies[..last], stances[..last]) }
}

pub proof fn all_honest_are_willing(lies: [Bool], stances: [Stance]) {
  require lies.size == stances.size,
    every at in 0..lies.size { lies[at] or stances[at] != :refused }
  claim count_willing(stances) >= lies.size - marked(lies)

  last = lies.size - 1
  if last >= 0 { all_honest_are_willing(lies[..last], stances[..last]) }
}

pub proof fn all_honest_vouch(lies: [Bool], testimonies: [Testimony?], found: Stamp) {
  require lies.size == testimonies.size,
    every at in 0..lies.size { lies[at] or vouching.is_undisputed(testimonies[at], found) }
  claim vouching.count_undisputed(testimonies, found) >= lies.size - marked(lies)
  claim vouching.count_no_older(testimonies, found) >= lies.size - marked(lies)

  last = lies.size - 1
  if last >= 0 { all_honest_vouch(lies[..last], testimonies[..last], found) }
}

// If no honest archive agrees to both of two sales, then only the liars can be counted twice.
pub proof fn only_liars_agree_twice(lies: [Bool], one: [Stance], other: [Stance]) {
  require lies.size == one.size, lies.size == other.size
  require every at in 0..lies.size { lies[at] or one[at] != :agreed or other[at] != :agreed }
  claim count_agreed(one) + count_agreed(other) <= lies.size + marked(lies)

  last = lies.size - 1
  if last >= 0 {
    only_liars_agree_twice(lies[..last], one[..last], other[..last])
  }
}

// If no honest archive both has a revision undisputed and agrees to a rival sale, then only the
// liars can be counted twice.
pub proof fn only_liars_back_both(
  lies: [Bool],
  testimonies: [Testimony?],
  found: Stamp,
  rival: [Stance],
) {
  require lies.size == testimonies.size, lies.size == rival.size
  require every at in 0..lies.size {
    lies[at] or not vouching.is_undisputed(testimonies[at], found) or rival[at] != :agreed
  }

  claim vouching.count_undisputed(testimonies, found) + count_agreed(rival)
    <= lies.size + marked(lies)

  last = lies.size - 1
  if last >= 0 {
    only_liars_back_both(lies[..last], testimonies[..last], found, rival[..last])
  }
}

// No liar repeats what an honest archive reports.
pub spec fn liars_invent(lies: [Bool], reports: [Report]) -> Bool {
  every liar in 0..min(lies.size, reports.size) {
    every honest in 0..min(lies.size, reports.size) {
      if lies[liar] and not lies[honest] {
        reports[liar] is none or reports[liar] != reports[honest]
      }
    }
  }
}

// Swap the liars' inventions for any others. If both votes settle, they settle on the same number.
pub proof fn believed_stamps_agree(
  quorums: Quorums,
  lies: [Bool],
  reports: [Report],
  one: Revision,
  swapped: [Report],
  other: Revision,
) {
  require is_tolerated(quorums, lies, reports), is_tolerated(quorums, lies, swapped)
  require every at in 0..lies.size { lies[at] or reports[at] == swapped[at] }
  require liars_invent(lies, reports), liars_invent(lies, swapped)
  require is_believable(quorums, reports, one), is_believable(quorums, swapped, other)
  claim one.stamp == other.stamp

  // Each winner's supporters are honest, so they're in both votes.
  has_honest_supporter(quorums, lies, reports, one)
  has_honest_supporter(quorums, lies, swapped, other)  // Likewise for the second vote's winner.

  // They would veto an older winner.
  if one.stamp.is_before(other.stamp) { supporters_are_newer(swapped, other, reports, one) }

  // The same goes the other way around.
  if other.stamp.is_before(one.stamp) { supporters_are_newer(reports, one, swapped, other) }
}

proof fn supporters_are_newer(
  reports: [Report],
  newer: Revision,
  swapped: [Report],
  older: Revision,
) {
  require reports.size == swapped.size, older.stamp.is_before(newer.stamp)
  require every at in 0..reports.size {
    if reports[at] == newer { swapped[at] == newer }
  }

  claim count_newer(swapped, older) >= count_supporting(reports, newer)

  last = reports.size - 1
  if last >= 0 {
    supporters_are_newer(reports[..last], newer, swapped[..last], older)
  }
}

proof fn only_liars_are_newer(lies: [Bool], reports: [Report], revision: Revision) {
  require lies.size == reports.size
  require every at in 0..reports.size {
    if not lies[at] and reports[at] is some(other) { not revision.stamp.is_before(other.stamp) }
  }

  claim count_newer(reports, revision) <= marked(lies)

  last = reports.size - 1
  if last >= 0 {
    only_liars_are_newer(lies[..last], reports[..last], revision)
  }
}

// At least this many honest archives have both replied and confirmed.
spec fn honest_overlap(lies: [Bool], reports: [Report], confirmed: [Bool]) -> Int {
  reports.count(report => report is not none) + marked(confirmed) - reports.size - marked(lies)
}

proof fn overlap_is_newer(lies: [Bool], reports: [Report], confirmed: [Bool], revision: Revision) {
  require lies.size == reports.size, confirmed.size == reports.size
  require every at in 0..reports.size {
    if confirmed[at] and not lies[at] and reports[at] is some(other) {
      revision.stamp.is_before(other.stamp)
    }
  }

  claim count_newer(reports, revision) >= honest_overlap(lies, reports, confirmed)

  last = reports.size - 1
  if last >= 0 {
    overlap_is_newer(lies[..last], reports[..last], confirmed[..last], revision)
  }
}

proof fn overlap_supports(lies: [Bool], reports: [Report], confirmed: [Bool], revision: Revision) {
  require lies.size == reports.size, confirmed.size == reports.size
  require every at in 0..reports.size {
    if confirmed[at] and not lies[at] and reports[at] is some(other) { other == revision }
  }

  claim count_supporting(reports, revision) >= honest_overlap(lies, reports, confirmed)

  last = reports.size - 1
  if last >= 0 {
    overlap_supports(lies[..last], reports[..last], confirmed[..last], revision)
  }
}

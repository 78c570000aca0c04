// Which revision to believe, given what the archives have reported.
import ./quorum { Quorums }
import ./revision { Revision }

// What one archive has said, or none if it hasn't been heard from. A list of these has one place
// for each archive, so nobody can vote twice.
pub type Report = Revision?

pub fn count_heard(reports: [Report]) -> Int { reports.count(report => report is not none) }

pub fn count_supporting(reports: [Report], revision: Revision) -> Int {
  reports.count(report => report == revision)
}

pub fn count_newer(reports: [Report], revision: Revision) -> Int {
  reports.count(report => report is some(other) and revision.stamp.is_before(other.stamp))
}

pub fn is_believable(quorums: Quorums, reports: [Report], revision: Revision) -> Bool {
  count_heard(reports) >= quorums.needed()
    and count_supporting(reports, revision) > quorums.max_liars
    // Support alone shows that it's genuine, but not that it's current. Overlapping writes can
    // scatter the up-to-date archives over several revisions, while liars back an outdated one.
    and count_newer(reports, revision) <= quorums.max_liars
}

// Returns none if the reports don't settle it.
pub fn decide(quorums: Quorums, reports: [Report]) -> Revision? {
  claim if result is some(revision) { is_believable(quorums, reports, revision) }
  claim if result is none {
    every revision: Revision { not is_believable(quorums, reports, revision) }
  }

  if count_heard(reports) < quorums.needed() { return none }

  // Most reports repeat a few revisions, so each is only counted once.
  var rejected = List<Revision>()
  for at, report in reports {
    invariant every tried in rejected { not is_believable(quorums, reports, tried) }
    invariant every earlier in reports[..at] {
      if earlier is some(tried) { rejected.has(tried) }
    }

    revision = report else continue
    if rejected.has(revision) { continue }
    if is_believable(quorums, reports, revision) { return revision }
    rejected.push(revision)
  }

  none
}

// When a sale that finds itself on record can be shown as written. Believing a revision isn't
// enough: it may have reached too few archives, or a rival sale may be about to supersede it.
import ./quorum { Quorums }
import ./revision { Stamp }

// Which revision an archive has reported, and whether it holds that number for another sale.
pub data Testimony { stamp: Stamp, is_disputed: Bool }

pub fn is_no_older(testimony: Testimony?, found: Stamp) -> Bool {
  testimony is some(said) and not said.stamp.is_before(found)
}

pub fn is_undisputed(testimony: Testimony?, found: Stamp) -> Bool {
  testimony is some(said) and said.stamp == found and not said.is_disputed
}

pub fn count_no_older(testimonies: [Testimony?], found: Stamp) -> Int {
  testimonies.count(testimony => is_no_older(testimony, found))
}

pub fn count_undisputed(testimonies: [Testimony?], found: Stamp) -> Int {
  testimonies.count(testimony => is_undisputed(testimony, found))
}

// `testimonies` has one place for each archive.
pub fn is_vouched(quorums: Quorums, testimonies: [Testimony?], found: Stamp) -> Bool {
  // As with a completed write, no later vote can settle on anything older.
  count_no_older(testimonies, found) >= quorums.needed()
    // One of these is honest, and would have agreed to any other sale that sends this number.
    and count_undisputed(testimonies, found) >= quorums.needed() - quorums.max_liars
}

// When a sale that finds itself on record can be shown as written. Believing a revision isn't
// enough: it may have reached too few archives, or a rival sale may be about to supersede it.
import ./quorum { Quorums }
import ./revision { Stamp }

// Which revision an archive has reported, and whether it holds that number for another sale.
pub data Holding { stamp: Stamp, is_disputed: Bool }

pub fn is_no_older(holding: Holding?, found: Stamp) -> Bool {
  holding is some(held) and not held.stamp.is_before(found)
}

pub fn is_undisputed(holding: Holding?, found: Stamp) -> Bool {
  holding is some(held) and held.stamp == found and not held.is_disputed
}

pub fn count_no_older(holdings: [Holding?], found: Stamp) -> Int {
  holdings.count(holding => is_no_older(holding, found))
}

pub fn count_undisputed(holdings: [Holding?], found: Stamp) -> Int {
  holdings.count(holding => is_undisputed(holding, found))
}

// `holdings` has one place for each archive.
pub fn is_vouched(quorums: Quorums, holdings: [Holding?], found: Stamp) -> Bool {
  // As with a completed write, no later vote can settle on anything older.
  count_no_older(holdings, found) >= quorums.needed()
    // One of these is honest, and would have agreed to any other sale that sends this number.
    and count_undisputed(holdings, found) >= quorums.needed() - quorums.max_liars
}

// What clients and archives say to each other. The network says who sent each message, and which
// read, write or sale it belongs to.
import ./revision { Revision, Stamp }

// A sale's stamp has the number that it wants, and its own id. A cancellation gets no reply.
pub type Request =
  | ask(artwork: Text)
  | reserve(artwork: Text, stamp: Stamp)
  | cancel(artwork: Text, stamp: Stamp)
  | store(artwork: Text, revision: Revision)

// A report is disputed if the archive holds that revision's number for another sale.
pub type Reply = report(revision: Revision, is_disputed: Bool) | agreed | refused | stored

// What clients and archives say to each other. The network says who sent each message, and which
// read or write it belongs to.
import ./revision { Revision }

pub type Request = ask(artwork: Text) | store(artwork: Text, revision: Revision)

pub type Reply = report(Revision) | stored

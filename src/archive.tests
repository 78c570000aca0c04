import ./revision { Stamp }

const first = Revision { stamp: Stamp { number: 1, write: 0 }, history: ["Aelst"] }
const second = Revision { stamp: Stamp { number: 2, write: 1 }, history: ["Aelst", "Moreau"] }

test "an archive reports what it was sent, for that artwork alone" {
  var archive = Archive()
  expect archive.handle(:store("Harbour", first)) == :stored
  expect archive.handle(:ask("Harbour")) == :report(first)
  expect archive.handle(:ask("Orchard")) == :report(Revision.blank())
}

test "a revision that arrives late is confirmed, but doesn't replace a newer one" {
  var archive = Archive()
  expect archive.handle(:store("Harbour", second)) == :stored
  expect archive.handle(:store("Harbour", first)) == :stored
  expect archive.handle(:ask("Harbour")) == :report(second)
}

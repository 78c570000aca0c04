const first = Revision { stamp: Stamp { number: 1, write: 0 }, history: ["Aelst"] }
const second = Revision { stamp: Stamp { number: 2, write: 1 }, history: ["Aelst", "Moreau"] }

test "an archive reports what it was sent, for that artwork alone" {
  var archive = Archive()
  expect archive.handle(:store("Harbour", first)) == :stored
  expect archive.handle(:ask("Harbour")) == :report(first, false)
  expect archive.handle(:ask("Orchard")) == :report(Revision.blank(), false)
}

test "a revision that arrives late is confirmed, but doesn't replace a newer one" {
  var archive = Archive()
  expect archive.handle(:store("Harbour", second)) == :stored
  expect archive.handle(:store("Harbour", first)) == :stored
  expect archive.handle(:ask("Harbour")) == :report(second, false)
}

fn Archive.agrees(edit self, sale: Size, number: Number, artwork: Str = "Harbour") -> Bool {
  reply = @handle(:reserve(artwork, Stamp { number, write: sale }))
  expect reply == :agreed or reply == :refused
  reply == :agreed
}

fn Archive.hear_cancellation(edit self, sale: Size, number: Number) {
  expect @handle(:cancel("Harbour", Stamp { number, write: sale })) is none
}

test "a number is held for one sale, which may ask again" {
  var archive = Archive()
  expect archive.agrees(sale: 7, number: 2)
  expect not archive.agrees(sale: 8, number: 2)
  expect archive.agrees(sale: 7, number: 2)
}

test "each number of each artwork is held separately" {
  var archive = Archive()
  expect archive.agrees(sale: 7, number: 2)
  expect archive.agrees(sale: 8, number: 2, artwork: "Orchard")
  expect archive.agrees(sale: 9, number: 3)
  archive.hear_cancellation(sale: 9, number: 3)
  expect not archive.agrees(sale: 10, number: 2)
}

test "a write ignores a reservation, and then its number and the lower ones are refused" {
  var archive = Archive()
  expect archive.agrees(sale: 7, number: 2)
  expect archive.handle(:store("Harbour", second)) == :stored
  expect archive.current("Harbour") == second
  expect not archive.agrees(sale: 7, number: 2)
  expect not archive.agrees(sale: 8, number: 1)
  expect archive.agrees(sale: 9, number: 3)
}

test "a cancellation frees what its own sale held, and nothing else" {
  var archive = Archive()
  expect archive.agrees(sale: 7, number: 2)
  archive.hear_cancellation(sale: 8, number: 2)
  expect not archive.agrees(sale: 9, number: 2)
  archive.hear_cancellation(sale: 7, number: 2)
  expect archive.agrees(sale: 9, number: 2)
}

test "a request that its cancellation overtook holds nothing" {
  var archive = Archive()
  for sale in [7, 8] { archive.hear_cancellation(sale, number: 2) }
  for sale in [7, 8] { expect not archive.agrees(sale, number: 2) }
  expect archive.agrees(sale: 9, number: 2)
}

test "a report is disputed while its number is held for another sale" {
  var archive = Archive()
  rival = each(0, 7)
  expect archive.agrees(sale: rival, number: 2)
  _ = archive.handle(:store("Harbour", second))
  expect archive.handle(:ask("Harbour")) == :report(second, true)
  archive.hear_cancellation(sale: rival, number: 2)
  expect archive.handle(:ask("Harbour")) == :report(second, false)
}

test "a revision's own reservation doesn't dispute it, nor one of another number or artwork" {
  var archive = Archive()
  expect archive.agrees(sale: second.stamp.write, number: 2)
  expect archive.agrees(sale: 7, number: 1) and archive.agrees(sale: 8, number: 3)
  expect archive.agrees(sale: 9, number: 2, artwork: "Orchard")
  _ = archive.handle(:store("Harbour", second))
  expect archive.handle(:ask("Harbour")) == :report(second, false)
}

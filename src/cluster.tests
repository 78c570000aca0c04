import ./client { Goal }

// Runs one round of an operation, in which just these archives hear the request and are heard.
// Liars confirm every store, and answer every question with `lie`.
fn Cluster.exchange(
  edit self,
  operation: Size,
  archives: [Size],
  lie: Revision = Revision.blank(),
) {
  var replies = List<Ticket>()
  for archive in archives {
    ticket = @send_request(operation, archive)
    if @lies[archive] {
      body: Reply = if @intercept(ticket).body is :ask(_) { :report(lie, false) } else { :stored }
      replies.push(@send_lie(Envelope { operation, archive, body }))
    } else {
      replies.push(@serve(ticket) else panic("an honest archive didn't reply"))
    }
  }

  for ticket in replies { _ = @deliver(ticket) }
}

// Begins a write, and has it stored at just these archives.
fn Cluster.write(edit self, owner: Str, stored_at: [Size]) -> Revision {
  id = @begin(Task { artwork: "Harbour", goal: :write([owner]) })
  @exchange(id, [0, 1, 2, 3, 4])
  @exchange(id, stored_at)
  (@operations[id].phase.sent() else panic("the vote didn't settle")).revision
}

fn Cluster.begin_read(edit self) -> Size { @begin(Task { artwork: "Harbour", goal: :read }) }

fn five_with_liars(liars: [Int]) -> Cluster {
  Cluster(Quorums { archives: 5, max_liars: 1 }, List.filled_by(5, at => liars.has(at)), 3)
}

test "a read sees a write that it shares just two honest archives with" {
  var cluster = five_with_liars([0])
  written = cluster.write("Aelst", [0, 1, 2, 3])
  reader = cluster.begin_read()
  cluster.exchange(reader, [0, 2, 3, 4])
  expect cluster.operations[reader].phase == :answered(written)
  expect cluster.deception(reader) is none
}

test "an overlapping write makes a reader read again, and not fall back on an old revision" {
  var cluster = five_with_liars([0])
  first = cluster.write("Aelst", [0, 1, 2, 3, 4])
  second = cluster.write("Moreau", [0, 1, 2, 3])
  _ = cluster.write("Okafor", [3])
  reader = cluster.begin_read()
  cluster.exchange(reader, [0, 2, 3, 4], first)
  expect cluster.time_out(reader) == :send
  cluster.exchange(reader, [1])
  expect cluster.operations[reader].phase == :answered(second)
}

test "one liar too many can pass off a forgery, and that's noticed" {
  var cluster = five_with_liars([0, 1])
  written = cluster.write("Aelst", [0, 1, 2, 3])
  reader = cluster.begin_read()
  cluster.exchange(reader, [0, 1, 2, 4], Revision { ..written, history: ["Ripley"] })
  expect cluster.deception(reader) == :never_written
}

test "one liar too many can hide a completed write, and that's noticed" {
  var cluster = five_with_liars([0, 1])
  _ = cluster.write("Aelst", [0, 1, 2, 3])
  reader = cluster.begin_read()
  cluster.exchange(reader, [0, 1, 2, 4])
  expect cluster.deception(reader) == :outdated
}

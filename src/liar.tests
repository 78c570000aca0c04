import random
import ./revision { History, Stamp }

fn revised(number: Number, take history: History) -> Revision {
  Revision { stamp: Stamp { number, write: 0 }, history }
}

// What a liar says after two writes.
fn says(take conduct: Conduct, seed: Int = 1) -> Reply? {
  var liar = Liar(conduct), rng = random.new(seed)
  _ = liar.handle(:store("Harbour", revised(1, ["Aelst"])), edit rng)
  _ = liar.handle(:store("Harbour", revised(2, ["Moreau"])), edit rng)
  liar.handle(:ask("Harbour"), edit rng)
}

test "each kind of lie" {
  expect says(Conduct { forged_owner: "Ripley" })
    == :report(revised(2, ["Moreau", "Ripley"]), false)
  expect says(Conduct { inflated_number: 900 }) == :report(revised(900, ["Moreau"]), false)
  expect says(Conduct { is_stale: true }) == :report(revised(1, ["Aelst"]), false)
  expect says(Conduct { is_silent: true }) is none
}

test "a liar agrees to every reservation, and doesn't reply to a cancellation" {
  var liar = Liar(Conduct { is_stale: true }), rng = random.new(1)
  _ = liar.handle(:store("Harbour", revised(5, ["Aelst"])), edit rng)
  for write in 1..=2 {
    expect liar.handle(:reserve("Harbour", Stamp { number: 2, write }), edit rng) == :agreed
  }

  expect liar.handle(:cancel("Harbour", Stamp { number: 2, write: 1 }), edit rng) is none
}

test "lies combine" {
  expect says(Conduct { forged_owner: "Ripley", inflated_number: 900, is_stale: true })
    == :report(revised(900, ["Aelst", "Ripley"]), false)
}

test "an erratic liar sometimes lies, sometimes tells the truth and sometimes says nothing" {
  conduct = Conduct { inflated_number: 900, is_silent: true, is_erratic: true }
  replies = List.filled_by(50, seed => says(conduct, seed))
  expect replies.has(:report(revised(900, ["Moreau"]), false))
  expect replies.has(:report(revised(2, ["Moreau"]), false))
  expect replies.has(none)
}

test "an erratic liar tells each lie about half of the time" {
  conduct = Conduct {
    ..each(
      Conduct { forged_owner: "Ripley" },
      Conduct { inflated_number: 900 },
      Conduct { is_stale: true },
      Conduct { is_silent: true },
    ),
    is_erratic: true,
  }

  replies = List.filled_by(1000, seed => says(conduct, seed))
  truths = replies.count(reply => reply == :report(revised(2, ["Moreau"]), false))
  lies = replies.count(reply => reply == says(Conduct { ..conduct, is_erratic: false }))
  expect truths + lies == 1000 and 450 <= lies <= 550
}

test "a stale archive confirms every write, and keeps a first copy of each artwork" {
  var liar = Liar(Conduct { is_stale: true }), rng = random.new(1)
  for number in 1..=2 {
    for artwork in ["Harbour", "Orchard"] {
      expect liar.handle(:store(artwork, revised(number, [artwork])), edit rng) == :stored
    }
  }

  expect liar.handle(:ask("Harbour"), edit rng) == :report(revised(1, ["Harbour"]), false)
  expect liar.handle(:ask("Orchard"), edit rng) == :report(revised(1, ["Orchard"]), false)
  expect liar.handle(:ask("Dusk"), edit rng) == :report(Revision.blank(), false)
}

test "a refusing liar refuses every reservation, or about half of them if it's erratic" {
  is_erratic = each(false, true)
  var liar = Liar(Conduct { is_refusing: true, is_erratic }), rng = random.new(1), refusals = 0
  for write in 0..1000 {
    reply = liar.handle(:reserve("Harbour", Stamp { number: 1, write }), edit rng)
    if reply == :refused { refusals += 1 } else { expect reply == :agreed }
  }

  expect if is_erratic { 450 <= refusals <= 550 } else { refusals == 1000 }
  expect says(Conduct { is_refusing: true }) == :report(revised(2, ["Moreau"]), false)
}

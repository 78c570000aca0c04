// The lying archives that the simulation plays.
import random { Rng }
import ./archive { Archive }
import ./messages { Reply, Request }
import ./revision { Number, Revision }

// How an archive lies. These combine.
pub data Conduct {
  forged_owner: Text? = none,       // It adds this owner to every history.
  inflated_number: Number? = none,  // It gives every revision this number.
  is_stale: Bool = false,           // It confirms every write, but reports the first that it got.
  is_silent: Bool = false,
  is_refusing: Bool = false,  // It refuses every reservation. Other liars agree to them all.
  is_erratic: Bool = false,   // For each request, it tosses a coin on each of the above.
}

pub type Liar { conduct: Conduct, truth: Archive, first_copies: Map<Text, Revision> }

pub fn Liar.new(take conduct: Conduct) -> Liar {
  Liar { conduct, truth: Archive(), first_copies: Map() }
}

// Returns none if it stays silent, or no reply is due.
pub fn Liar.handle(edit self, request: Request, edit rng: Rng) -> Reply? {
  reply: Reply = match request {
    :ask(artwork) => :report(@distort(artwork, edit rng), false)
    :reserve(_, _) => if @conduct.is_refusing and @lies_now(edit rng) { :refused } else { :agreed }
    :cancel(_, _) => return none
    :store(artwork, sent) => {
      _ = @first_copies.get_or_insert(artwork, sent)
      try @truth.handle(request)
    }
  }

  if @conduct.is_silent and @lies_now(edit rng) { none } else { reply }
}

fn Liar.distort(self, artwork: Str, edit rng: Rng) -> Revision {
  var told = @truth.current(artwork)
  if @conduct.is_stale and @lies_now(edit rng) and @first_copies.get(artwork) is some(first) {
    told = first
  }

  if @conduct.forged_owner is some(owner) and @lies_now(edit rng) { told.history.push(owner) }
  if @conduct.inflated_number is some(number) and @lies_now(edit rng) { told.stamp.number = number }
  told
}

fn Liar.lies_now(self, edit rng: Rng) -> Bool { not @conduct.is_erratic or rng.below(2) == 0 }

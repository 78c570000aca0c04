// The rules that an honest archive follows.
import ./messages { Reply, Request }
import ./revision { Number, Revision, Stamp }

pub type Archive {
  records: Map<Text, Revision>,
  holders: Map<(Text, Number), Size>,  // The sale that each number of an artwork is held for.

  // A cancellation can overtake its sale's request, which would then hold the number for good.
  canceled: Set<(Text, Stamp)>,
}
  // A sale that has canceled holds nothing, whichever of its messages came first.
  claim every artwork: Text {
    every stamp: Stamp {
      if @canceled.has((artwork, stamp)) { @holders.get((artwork, stamp.number)) != stamp.write }
    }
  }

pub fn Archive.new() -> Archive {
  claim every artwork: Text { result.current(artwork) == Revision.blank() }
  claim every artwork: Text {
    every stamp: Stamp {
      result.holder(artwork, stamp.number) is none and not result.is_canceled(artwork, stamp)
    }
  }

  Archive { records: Map(), holders: Map(), canceled: Set() }
}

// The newest revision that this archive has been sent.
pub fn Archive.current(self, artwork: Str) -> Revision {
  @records.get(artwork) else Revision.blank()
}

// The id of the sale that this number is held for.
pub fn Archive.holder(self, artwork: Str, number: Number) -> Size? {
  @holders.get((artwork, number))
}

pub fn Archive.is_canceled(self, artwork: Str, stamp: Stamp) -> Bool {
  @canceled.has((artwork, stamp))
}

// Whether this revision's number is held for a sale that didn't make it.
pub fn Archive.disputes(self, artwork: Str, stamp: Stamp) -> Bool {
  @holder(artwork, stamp.number) is some(holder) and holder != stamp.write
}

pub fn Archive.can_reserve(self, artwork: Str, stamp: Stamp) -> Bool {
  holder = @holder(artwork, stamp.number)
  (holder is none or holder == stamp.write)
    and @current(artwork).stamp.number < stamp.number
    and not @is_canceled(artwork, stamp)
}

pub fn Archive.handle(edit self, request: Request) -> Reply? {
  // A record never goes back to an older revision.
  claim every artwork: Text {
    not @current(artwork).stamp.is_before((old self).current(artwork).stamp)
  }

  // A record only changes to what a client has asked to store for that artwork.
  claim every artwork: Text {
    @current(artwork) == (old self).current(artwork)
      or request == :store(artwork, @current(artwork))
  }

  // A number is only held for a sale that asked for it, and then until that sale cancels.
  claim every artwork: Text {
    every stamp: Stamp {
      if (old self).holder(artwork, stamp.number) == stamp.write {
        @holder(artwork, stamp.number) == stamp.write or request == :cancel(artwork, stamp)
      } else {
        @holder(artwork, stamp.number) != stamp.write or request == :reserve(artwork, stamp)
      }
    }
  }

  // A cancellation is never forgotten, or made up.
  claim every artwork: Text {
    every stamp: Stamp {
      @is_canceled(artwork, stamp)
        == ((old self).is_canceled(artwork, stamp) or request == :cancel(artwork, stamp))
    }
  }

  // A question changes nothing.
  claim if request is :ask(_) { identical(self, old self) }

  claim match request {
    :ask(artwork) =>
      result == :report(@current(artwork), @disputes(artwork, @current(artwork).stamp))
    :reserve(artwork, stamp) => if (old self).can_reserve(artwork, stamp) {
      result == :agreed and @holder(artwork, stamp.number) == stamp.write
    } else {
      result == :refused
    }
    :cancel(artwork, stamp) => result is none and @is_canceled(artwork, stamp)
    :store(artwork, sent) => result == :stored and not @current(artwork).stamp.is_before(sent.stamp)
  }

  match request {
    :ask(artwork) => {
      current = @current(artwork)
      :report(current, @disputes(artwork, current.stamp))
    }
    :reserve(artwork, stamp) => {
      if not @can_reserve(artwork, stamp) { return :refused }
      @holders[(artwork, stamp.number)] = stamp.write
      :agreed
    }
    :cancel(artwork, stamp) => {
      if @holder(artwork, stamp.number) == stamp.write {
        _ = @holders.swap_remove((artwork, stamp.number))
      }

      _ = @canceled.add((artwork, stamp))
      none
    }
    :store(artwork, sent) => {
      if @current(artwork).stamp.is_before(sent.stamp) { @records[artwork] = sent }

      // A revision that has been superseded is confirmed too, or its writer would wait forever.
      :stored
    }
  }
}

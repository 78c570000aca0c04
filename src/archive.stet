// The rules that an honest archive follows.
import ./messages { Reply, Request }
import ./revision { Revision }

pub type Archive { records: Map<Text, Revision> }

pub fn Archive.new() -> Archive {
  claim every artwork: Text { result.current(artwork) == Revision.blank() }

  Archive { records: Map() }
}

// The newest revision that this archive has been sent.
pub fn Archive.current(self, artwork: Str) -> Revision {
  @records.get(artwork) else Revision.blank()
}

pub fn Archive.handle(edit self, request: Request) -> Reply {
  // A record never goes back to an older revision.
  claim every artwork: Text {
    not @current(artwork).stamp.is_before((old self).current(artwork).stamp)
  }

  // A record only changes to what a client has asked to store for that artwork.
  claim every artwork: Text {
    @current(artwork) == (old self).current(artwork)
      or request == :store(artwork, @current(artwork))
  }

  claim match request {
    :ask(artwork) => result == :report(@current(artwork))
    :store(artwork, sent) => result == :stored and not @current(artwork).stamp.is_before(sent.stamp)
  }

  match request {
    :ask(artwork) => :report(@current(artwork))
    :store(artwork, sent) => {
      if @current(artwork).stamp.is_before(sent.stamp) { @records[artwork] = sent }

      // A revision that has been superseded is confirmed too, or its writer would wait forever.
      :stored
    }
  }
}

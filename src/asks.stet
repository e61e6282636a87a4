// Asks an encoder for the stretches that would bridge its shows' breaks. It's asked about a show
// once on each connection, since more pieces can only shrink what's needed, and afresh whenever the
// show has pieces dropped or its cuts changed.
import tasks
import server/listener
import ./show { Name, ShowId }
import ./state { State }

// The shows that one connection has been asked about, and hasn't been told are over.
pub type Asks {
  encoder: Text,
  open: Map<ShowId, Name> = Map(),
  seen_changes: Int? = none,  // the state's `repair_changes` when it last caught up
}

pub fn Asks.new(encoder: Str) -> Asks { Asks { encoder } }

pub fn Asks.is_behind(self, state: State) -> Bool { @seen_changes != state.repair_changes }

// Returns the lines that the encoder hasn't been sent yet.
pub fn Asks.catch_up(edit self, state: State) -> Text {
  if not @is_behind(state) { return "" }

  broken = state.shows_to_repair(@encoder)
  var lines = ""
  for id, name in @open {
    if not broken.has(id) { lines.add("ENOUGH {name}\n") }
  }

  for id, name in broken {
    if @is_up_to_date(id, state) { continue }

    lines.add(ask(state, name, @encoder))

    // Each ask reads all of a show's pieces, so other clients get a turn between them.
    if not tasks.yield_now() { fail listener.EndReason.aborted }
  }

  @open = broken
  @seen_changes = state.repair_changes
  lines
}

fn Asks.is_up_to_date(self, id: ShowId, state: State) -> Bool {
  @open.has(id)
    and @seen_changes is some(seen)
    and not state.has_dropped_since(id, seen)
    and not state.was_recut_since(id, seen)
}

fn ask(state: State, name: Name, encoder: Str) -> Text {
  spans = state.needs(name, encoder) catch _ { panic("the index lists only this encoder's shows") }
  spans.map(span => "NEED {name} {span.to_word()}\n").join("")
}

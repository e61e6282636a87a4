// Asks an encoder for the stretches that would bridge its shows' breaks. It's asked about a show
// just once on each connection, since more pieces can only shrink what's needed.
import ./show { Name, ShowId }
import ./state { State }

// The shows that one connection has been asked about, and hasn't been told are over.
pub type Asks { encoder: Text, open: Map<ShowId, Name> = Map() }

pub fn Asks.new(encoder: Str) -> Asks { Asks { encoder } }

pub fn Asks.is_behind(self, state: State) -> Bool { state.shows_to_repair(@encoder) != @open }

// Returns the lines that the encoder hasn't been sent yet.
pub fn Asks.catch_up(edit self, state: State) -> Text {
  broken = state.shows_to_repair(@encoder)
  var lines = ""
  for id, name in @open {
    if not broken.has(id) { lines.add("ENOUGH {name}\n") }
  }

  for id, name in broken {
    if not @open.has(id) { lines.add(ask(state, name, @encoder)) }
  }

  @open = broken
  lines
}

fn ask(state: State, name: Name, encoder: Str) -> Text {
  spans = state.needs(name, encoder) catch _ { panic("the index lists only this encoder's shows") }
  spans.map(span => "NEED {name} {span.to_word()}\n").join("")
}

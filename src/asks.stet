// Asks an encoder for the stretches that would bridge its shows' breaks. It's asked about a show
// once on each connection, and afresh whenever the show has pieces dropped or its cuts changed.
// More pieces can only shrink what's needed, but an ask withholds what's far from a break. That's
// asked for in follow-ups, if the nearer frames turn out to have no fresh point.
//
// It's also asked, once, for each lost piece of its own that has stopped a published show.
import tasks
import server/listener
import ./frames { are_separate, Span }
import ./repair { Needs }
import ./show { Name, Show, ShowId }
import ./state { State }

// The needed frames that haven't been asked for, and how many pieces the feed had at the last look.
type Withheld { spans: List<Span>, feed: Size, piece_count: Int }
  claim are_separate(@spans)

// The shows that one connection has been asked about, and hasn't been told are over.
pub type Asks {
  encoder: Text,
  open: Map<ShowId, Name> = Map(),
  withheld: Map<ShowId, Withheld> = Map(),  // for those shows that have any
  seen_changes: Int? = none,  // the state's `repair_changes` when it last caught up
  restoring: Map<ShowId, Name> = Map(),  // the published shows, which aren't in `open`
  seen_wanted: Int = 0,  // the count of changes to its wanted pieces when it last caught up
}

pub fn Asks.new(encoder: Str) -> Asks { Asks { encoder } }

pub fn Asks.is_behind(self, state: State) -> Bool {
  @seen_changes != state.repair_changes or @seen_wanted != state.wanted.count_changes(@encoder)
}

// Returns the lines that the encoder hasn't been sent yet.
pub fn Asks.catch_up(edit self, state: State) -> Text {
  if not @is_behind(state) { return "" }

  broken = state.shows_to_repair(@encoder)
  wanted = state.wanted.pieces_of(@encoder)
  restoring = Map.of(wanted, piece => (piece.id, piece.show))

  // These come first, since a new ask may be about a show of the same name.
  var lines = enough_lines(@open, broken) + enough_lines(@restoring, restoring)
  for piece in wanted {
    if piece.change > @seen_wanted { lines.add(need_line(piece.show, piece.span)) }
  }

  for id, name in broken {
    spans = if not @is_up_to_date(id, state) {
      @ask_afresh(state, name)
    } else if @has_new_pieces(id, state) {
      @follow_up(state, name)
    } else {
      continue
    }

    for span in spans { lines.add(need_line(name, span)) }

    // Each ask reads all of a show's pieces, so other clients get a turn between them.
    if not tasks.yield_now() { fail listener.EndReason.aborted }
  }

  @withheld.retain((id, _) => broken.has(id))
  @open = broken
  @seen_changes = state.repair_changes
  @restoring = restoring
  @seen_wanted = state.wanted.count_changes(@encoder)
  lines
}

fn need_line(name: Name, span: Span) -> Text { "NEED {name} {span.to_word()}\n" }

fn enough_lines(asked: Map<ShowId, Name>, left: Map<ShowId, Name>) -> Text {
  var lines = ""
  for id, name in asked {
    if not left.has(id) { lines.add("ENOUGH {name}\n") }
  }

  lines
}

fn Asks.is_up_to_date(self, id: ShowId, state: State) -> Bool {
  @open.has(id)
    and @seen_changes is some(seen)
    and not state.has_dropped_since(id, seen)
    and not state.was_recut_since(id, seen)
}

// Returns false for a show that has nothing withheld, since its pieces then don't matter.
fn Asks.has_new_pieces(self, id: ShowId, state: State) -> Bool {
  @withheld.get(id) is some(it) and state.count_pieces(id, it.feed) != it.piece_count
}

fn Asks.ask_afresh(edit self, state: State, name: Name) -> List<Span> {
  (show, feed) = @feed_of(state, name)
  Needs { near, far, .. } = take state.needs(show, feed)
  @withhold(state, show.id, feed, far)
  near
}

fn Asks.follow_up(edit self, state: State, name: Name) -> List<Span> {
  (show, feed) = @feed_of(state, name)
  var withheld = (@withheld.swap_remove(show.id) else panic("something was withheld")).spans
  spans = state.needs(show, feed).follow_up(edit withheld)
  @withhold(state, show.id, feed, withheld)
  spans
}

fn Asks.withhold(edit self, state: State, id: ShowId, feed: Size, take spans: List<Span>) {
  proved require are_separate(spans)

  if spans.is_empty() {
    _ = @withheld.swap_remove(id)
  } else {
    @withheld[id] = Withheld { spans, feed, piece_count: state.count_pieces(id, feed) }
  }
}

fn Asks.feed_of(self, state: State, name: Name) -> (Show, Size) {
  {
    show = state.show(name)
    (show, show.feed_number(@encoder))
  } catch _ {
    panic("the index lists only this encoder's shows")
  }
}

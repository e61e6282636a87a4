// Asks an encoder for the stretches that would bridge its shows' breaks. It's asked about a show
// once on each connection, and afresh whenever the show has pieces dropped or its cuts changed.
// More pieces can only shrink what's needed, but an ask withholds what's far from a break. That's
// asked for in follow-ups, if the nearer frames turn out to have no fresh point.
import tasks
import server/listener
import ./frames { are_separate, Span }
import ./notices { Notices }
import ./repair { Needs }
import ./show { Name, Show, ShowId }
import ./state { State }

// The needed frames that haven't been asked for, and how many pieces the feed had at the last look.
type Withheld { spans: List<Span>, feed: Size, piece_count: Int }
  claim are_separate(@spans)

// What one connection has been asked about repairing shows.
pub type RepairAsks {
  encoder: Text,
  open: Map<ShowId, Name> = Map(),          // the shows that it hasn't been told are over
  withheld: Map<ShowId, Withheld> = Map(),  // for those shows that have any
  seen_changes: Int? = none,                // the state's `repair_changes` when it last caught up
}

pub fn RepairAsks.new(encoder: Str) -> RepairAsks { RepairAsks { encoder } }

pub fn RepairAsks.is_behind(self, state: State) -> Bool { @seen_changes != state.repair_changes }

pub fn RepairAsks.catch_up(edit self, state: State) -> Notices {
  broken = state.shows_to_repair(@encoder)
  var notices = Notices.for_ended(@open, broken)
  for id, name in broken {
    spans = if not @is_up_to_date(id, state) {
      @ask_afresh(state, name)
    } else if @has_new_pieces(id, state) {
      @follow_up(state, name)
    } else {
      continue
    }

    for span in spans { notices.add_need(name, span) }

    // Each ask reads all of a show's pieces, so other clients get a turn between them.
    if not tasks.yield_now() { fail listener.EndReason.aborted }
  }

  @withheld.retain((id, _) => broken.has(id))
  @open = broken
  @seen_changes = state.repair_changes
  notices
}

fn RepairAsks.is_up_to_date(self, id: ShowId, state: State) -> Bool {
  @open.has(id)
    and @seen_changes is some(seen)
    and not state.has_dropped_since(id, seen)
    and not state.was_recut_since(id, seen)
}

// Returns false for a show that has nothing withheld, since its pieces then don't matter.
fn RepairAsks.has_new_pieces(self, id: ShowId, state: State) -> Bool {
  @withheld.get(id) is some(it) and state.count_pieces(id, it.feed) != it.piece_count
}

fn RepairAsks.ask_afresh(edit self, state: State, name: Name) -> List<Span> {
  (show, feed) = @feed_of(state, name)
  Needs { near, withheld, .. } = take state.needs(show, feed)
  @withhold(state, show.id, feed, withheld)
  near
}

fn RepairAsks.follow_up(edit self, state: State, name: Name) -> List<Span> {
  (show, feed) = @feed_of(state, name)
  var withheld = (@withheld.swap_remove(show.id) else panic("something was withheld")).spans
  spans = state.needs(show, feed).follow_up(edit withheld)
  @withhold(state, show.id, feed, withheld)
  spans
}

fn RepairAsks.withhold(edit self, state: State, id: ShowId, feed: Size, take spans: List<Span>) {
  proved require are_separate(spans)

  if spans.is_empty() {
    _ = @withheld.swap_remove(id)
  } else {
    @withheld[id] = Withheld { spans, feed, piece_count: state.count_pieces(id, feed) }
  }
}

fn RepairAsks.feed_of(self, state: State, name: Name) -> (Show, Size) {
  {
    show = state.show(name)
    (show, show.feed_number(@encoder))
  } catch _ {
    panic("the index lists only this encoder's shows")
  }
}

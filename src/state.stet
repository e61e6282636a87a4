// The stored data, and the rules that every change to it has to follow.
import server/saved_state
import server/store
import ./feed { Feed, Label }
import ./frames { Span }
import ./piece { Checksum }
import ./rejection { Rejection }
import ./show { Name, Show, ShowId }

const max_shows = 100_000
const max_pieces_per_feed = 100_000  // This is 27 hours of one-second pieces.

// A verified piece, whose bytes are in the file that its checksum names.
pub data StoredPiece { label: Label, checksum: Checksum }

// A show's id, a feed's number and the piece's first frame.
type PieceKey = (ShowId, Int, Int)

pub type State {
  shows: store.Table<Name, Show> = store.Table(max_rows: max_shows),
  pieces: store.Table<PieceKey, StoredPiece> = store.Table(),
}

pub State is store.Tables

pub const database = saved_state.Database<State>.new()

pub State is saved_state.Stored {
  // This runs after every change, and nothing is saved if a rule is broken.
  fn rules(before: State, after: State, edit tx: saved_state.Tx) {
    pieces_are_fixed = after.pieces.all_old_rows(before.pieces, _ => false)
    tx.guard_rule("a piece is never changed or removed", pieces_are_fixed)

    pieces_are_apart = after.pieces.all_changes(before.pieces, ((id, feed, _), _, added) => {
      added is not some(stored) or after.pieces_in(id, feed, stored.label.span).size == 1
    })

    tx.guard_rule("a feed's pieces don't overlap", pieces_are_apart)
  }
}

// ## Shows

pub fn State.show(self, name: Name) -> Show { @shows.get(name) else fail Rejection.missing }

pub fn State.all_shows(self) -> List<(Name, Show)> { @shows.all().to_list() }

pub fn State.open_show(edit self, name: Name, take opened: Show) {
  if @shows.has(name) { fail Rejection.exists }
  if @shows.size() >= max_shows { fail Rejection.full }
  @shows.insert(name, opened)
}

// ## Pieces

pub fn State.feed(self, id: ShowId, feed: Int) -> Feed {
  Feed { pieces: @pieces.all().under((id, feed)).map(row => row.value().label) }
}

// Returns a feed's pieces that have any of a span's frames, in order.
pub fn State.pieces_in(self, id: ShowId, feed: Int, span: Span) -> List<StoredPiece> {
  earlier = @pieces.all().under((id, feed)).before((id, feed, span.first)).reversed().limit(1)
  later = @pieces.all().from((id, feed, span.first)).before((id, feed, span.end))
  earlier.values().filter(stored => stored.label.span.end > span.first) + later.values()
}

// Where a new piece would go, and the pieces that already have some of its frames.
pub data Place { id: ShowId, feed: Size, overlapped: List<StoredPiece> }

// Fails unless this encoder may add those frames to the show.
pub fn State.place_for(self, name: Name, encoder: Str, span: Span) -> Place {
  found = @show(name)
  feed = found.feed_number(encoder)
  if span.end > found.frame_count { fail Rejection.bad }

  overlapped = @pieces_in(found.id, feed, span)
  new_count = span.without(overlapped.map(stored => stored.label.span)).size
  if @pieces.count_under((found.id, feed)) + new_count > max_pieces_per_feed { fail Rejection.full }
  Place { id: found.id, feed, overlapped }
}

pub fn State.add_pieces(edit self, place: Place, added: [StoredPiece]) {
  for stored in added {
    @pieces.insert((place.id, place.feed, stored.label.span.first), stored)
  }
}

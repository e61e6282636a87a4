// What the claims about the stored data mean. These read the rows themselves, and call none of the
// code that the claims are about.
part of state

type Pieces = store.Table<PieceKey, StoredPiece>

spec fn has_frame(pieces: Pieces, id: ShowId, feed: Int, frame: Int) -> Bool {
  any first: Int {
    pieces.row((id, feed, first)) is some(stored)
      and stored.label.span.first <= frame < stored.label.span.end
  }
}

spec fn is_fresh(pieces: Pieces, id: ShowId, feed: Int, frame: Frame) -> Bool {
  any first: Int {
    pieces.row((id, feed, first)) is some(stored) and stored.label.fresh.has(frame)
  }
}

// The Feed has just the frames and fresh points that are saved.
spec fn is_feed(feed: Feed, pieces: Pieces, id: ShowId, number: Int) -> Bool {
  every frame: Int { feed.has(frame) == has_frame(pieces, id, number, frame) }
    and every frame: Frame { feed.is_fresh(frame) == is_fresh(pieces, id, number, frame) }
}

// Each piece is saved under its first frame, and ends before the next one of its feed begins.
spec fn are_well_filed(pieces: Pieces) -> Bool {
  every key: PieceKey {
    if pieces.row(key) is some(stored) {
      key.2 == stored.label.span.first and every later: Int {
        if key.2 < later and pieces.row((key.0, key.1, later)) is not none {
          stored.label.span.end <= later
        }
      }
    }
  }
}

spec fn overlaps(stored: StoredPiece, span: Span) -> Bool {
  stored.label.span.first < span.end and span.first < stored.label.span.end
}

// The list has just the pieces of a feed that have any of a span's frames, in order.
spec fn are_pieces_in(
  found: [StoredPiece],
  pieces: Pieces,
  id: ShowId,
  feed: Int,
  span: Span,
) -> Bool {
  every stored in found {
    pieces.row((id, feed, stored.label.span.first)) == stored and overlaps(stored, span)
  }
    and every first: Int {
      if pieces.row((id, feed, first)) is some(stored) and overlaps(stored, span) {
        found.has(stored)
      }
    }
    and are_in_order(found)
}

spec fn are_in_order(found: [StoredPiece]) -> Bool {
  every j in 0..found.size {
    every i in 0..j { found[i].label.span.end <= found[j].label.span.first }
  }
}

// None of a feed's pieces has any of these frames.
spec fn is_gap(span: Span, pieces: Pieces, id: ShowId, feed: Int) -> Bool {
  every first: Int {
    if pieces.row((id, feed, first)) is some(stored) { not overlaps(stored, span) }
  }
}

spec fn are_gaps(spans: [Span], pieces: Pieces, id: ShowId, feed: Int) -> Bool {
  are_separate(spans) and every span in spans { is_gap(span, pieces, id, feed) }
}

// Every piece that was there still is, and any new ones are in this feed.
spec fn only_adds_to(pieces: Pieces, was: Pieces, id: ShowId, feed: Int) -> Bool {
  every key: PieceKey {
    identical(pieces.row(key), was.row(key))
      or (was.row(key) is none and key.0 == id and key.1 == feed)
  }
}

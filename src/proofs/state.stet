// Lemmas about the stored data.
part of state

spec fn follows(bound: store.Prefix<PieceKey>, key: PieceKey) -> Bool { bound.follows(key) }

// A walk's `from` and `before` compare two keys of one feed by their frames.
proof fn keys_go_by_frame(id: ShowId, feed: Int, bound: Int, first: Int) {
  claim follows((id, feed, bound), (id, feed, first)) == (first < bound)
}

// A show's paths depend only on its own pieces.
proof fn ignores_other_shows(
  found: Show,
  list: SpliceList?,
  cuts: Cuts,
  pieces: Pieces,
  was: Pieces,
) {
  require every key: PieceKey {
    if key.0 == found.id { identical(pieces.row(key), was.row(key)) }
  }

  claim is_up_to_date(found, list, pieces, cuts) == is_up_to_date(found, list, was, cuts)

  prove every splices: List<Splice> {
    is_saved_path(splices, pieces, found, cuts) == is_saved_path(splices, was, found, cuts)
  }
}

// An edit of one id's pieces leaves the shows with other ids as up to date as they were.
proof fn keeps_other_shows(state: State, was: Pieces, id: ShowId) {
  require every key: PieceKey {
    if key.0 != id { identical(state.pieces.row(key), was.row(key)) }
  }

  claim every name: Name {
    if state.shows.row(name) is some(found)
        and found.id != id
        and is_up_to_date(found, state.splice_lists.row(found.id), was, state.cuts_of(found.id)) {
      is_up_to_date(found, state.splice_lists.row(found.id), state.pieces, state.cuts_of(found.id))
    }
  } by {
    if state.shows.row(name) is some(found) {
      ignores_other_shows(
        found,
        state.splice_lists.row(found.id),
        state.cuts_of(found.id),
        state.pieces,
        was,
      )
    }
  }
}

// If a feed has all of a span's frames, the frame after each of its pieces there is in the next.
proof fn leave_no_gap(found: [StoredPiece], pieces: Pieces, id: ShowId, feed: Int, span: Span) {
  claim if are_pieces_in(found, pieces, id, feed, span)
      and every frame in span.first..span.end { has_frame(pieces, id, feed, frame) } {
    found.size > 0
      and found[0].label.span.first <= span.first
      and found[found.size - 1].label.span.end >= span.end
      and every i in 1..found.size { found[i - 1].label.span.end == found[i].label.span.first }
  }

  if are_pieces_in(found, pieces, id, feed, span)
      and every frame in span.first..span.end { has_frame(pieces, id, feed, frame) } {
    prove every i in 1..found.size { has_frame(pieces, id, feed, found[i - 1].label.span.end) }
  }
}

// What the claims about the stored data mean. These read the rows themselves, and call none of the
// code that the claims are about.
part of state

type Pieces = store.Table<PieceKey, StoredPiece>

spec fn has_frame(pieces: Pieces, id: ShowId, feed: Int, frame: Int) -> Bool {
  any first: Int {
    pieces.row((id, feed, first)) is some(stored)
      and stored.label.span.first <= frame < stored.label.span.end
  }
}

spec fn is_fresh(pieces: Pieces, id: ShowId, feed: Int, frame: Frame) -> Bool {
  any first: Int {
    pieces.row((id, feed, first)) is some(stored) and stored.label.fresh.has(frame)
  }
}

// The Feed has just the frames and fresh points that are saved.
spec fn is_feed(feed: Feed, pieces: Pieces, id: ShowId, number: Int) -> Bool {
  every frame: Int { feed.has(frame) == has_frame(pieces, id, number, frame) }
    and every frame: Frame { feed.is_fresh(frame) == is_fresh(pieces, id, number, frame) }
}

// Each piece is saved under its first frame, and ends before the next one of its feed begins.
spec fn are_well_filed(pieces: Pieces) -> Bool {
  every key: PieceKey {
    if pieces.row(key) is some(stored) {
      key.2 == stored.label.span.first and every later: Int {
        if key.2 < later and pieces.row((key.0, key.1, later)) is not none {
          stored.label.span.end <= later
        }
      }
    }
  }
}

spec fn overlaps(stored: StoredPiece, span: Span) -> Bool {
  stored.label.span.first < span.end and span.first < stored.label.span.end
}

// The list has just the pieces of a feed that have any of a span's frames, in order.
spec fn are_pieces_in(
  found: [StoredPiece],
  pieces: Pieces,
  id: ShowId,
  feed: Int,
  span: Span,
) -> Bool {
  every stored in found {
    pieces.row((id, feed, stored.label.span.first)) == stored and overlaps(stored, span)
  }
    and every first: Int {
      if pieces.row((id, feed, first)) is some(stored) and overlaps(stored, span) {
        found.has(stored)
      }
    }
    and are_in_order(found)
}

spec fn are_in_order(found: [StoredPiece]) -> Bool {
  every j in 0..found.size {
    every i in 0..j { found[i].label.span.end <= found[j].label.span.first }
  }
}

// None of a feed's pieces has any of these frames.
spec fn is_vacant(span: Span, pieces: Pieces, id: ShowId, feed: Int) -> Bool {
  every first: Int {
    if pieces.row((id, feed, first)) is some(stored) { not overlaps(stored, span) }
  }
}

spec fn are_vacant(spans: [Span], pieces: Pieces, id: ShowId, feed: Int) -> Bool {
  are_separate(spans) and every span in spans { is_vacant(span, pieces, id, feed) }
}

// Every piece that was there still is, and any new ones are in this feed.
spec fn only_adds_to(pieces: Pieces, was: Pieces, id: ShowId, feed: Int) -> Bool {
  every key: PieceKey {
    identical(pieces.row(key), was.row(key))
      or (was.row(key) is none and key.0 == id and key.1 == feed)
  }
}

// ## Shows

spec fn State.cuts_of(self, id: ShowId) -> Cuts { @cut_lists.row(id)?.cuts else Cuts {} }

// The feed has a saved fresh point at `first`, and every frame from there to `last`. None is cut.
spec fn plays_from(
  pieces: Pieces,
  id: ShowId,
  feed: Int,
  cuts: Cuts,
  first: Frame,
  last: Int,
) -> Bool {
  first <= last and is_fresh(pieces, id, feed, first) and every frame in first..last + 1 {
    has_frame(pieces, id, feed, frame) and not cuts.has(frame)
  }
}

spec fn can_play(pieces: Pieces, id: ShowId, feed: Int, cuts: Cuts, frame: Int) -> Bool {
  any first: Frame { plays_from(pieces, id, feed, cuts, first, frame) }
}

// This frame is kept, and none of the show's feeds can play it.
spec fn is_break(pieces: Pieces, found: Show, cuts: Cuts, frame: Int) -> Bool {
  not cuts.has(frame)
    and every feed in 0..found.encoders.size { not can_play(pieces, found.id, feed, cuts, frame) }
}

spec fn State.has_break(self, found: Show) -> Bool {
  any frame in 0..found.frame_count { is_break(@pieces, found, @cuts_of(found.id), frame) }
}

// The splices have each of the show's kept frames once, in order, and no other frame. Each enters
// its feed at a saved fresh point, and has only saved frames.
spec fn is_saved_path(splices: [Splice], pieces: Pieces, found: Show, cuts: Cuts) -> Bool {
  path.have_kept_frames(splices, found.frame_count, cuts) and every splice in splices {
    splice.feed < found.encoders.size
      and is_fresh(pieces, found.id, splice.feed, splice.span.first)
      and every frame in splice.span.first..splice.span.end {
        has_frame(pieces, found.id, splice.feed, frame)
      }
  }
}

spec fn is_best_path(splices: [Splice], pieces: Pieces, found: Show, cuts: Cuts) -> Bool {
  opaque
  is_saved_path(splices, pieces, found, cuts) and every other: List<Splice> {
    if is_saved_path(other, pieces, found, cuts) { path.switches(splices) <= path.switches(other) }
  }
}

spec fn has_no_path(pieces: Pieces, found: Show, cuts: Cuts) -> Bool {
  opaque
  every splices: List<Splice> { not is_saved_path(splices, pieces, found, cuts) }
}

// A show's stage and splice list are the ones that its pieces and its cuts call for.
spec fn is_up_to_date(found: Show, list: SpliceList?, pieces: Pieces, cuts: Cuts) -> Bool {
  match found.stage {
    :recording(awaited) => list is none and awaited.size > 0
    :repairing => list is none and has_no_path(pieces, found, cuts)
    :published => list is some(saved) and is_best_path(saved.splices, pieces, found, cuts)
  }
}

// Each piece that has any of the splice's frames has one of these checksums.
spec fn uses_only(splice: Splice, pieces: Pieces, id: ShowId, checksums: Set<Checksum>) -> Bool {
  every first: Int {
    if pieces.row((id, splice.feed, first)) is some(stored) and overlaps(stored, splice.span) {
      checksums.has(stored.checksum)
    }
  }
}

// If the show is published, it's played from files that have these checksums.
spec fn State.plays_only_from(self, name: Name, checksums: Set<Checksum>) -> Bool {
  if @shows.row(name) is some(found) and @splice_lists.row(found.id) is some(saved) {
    every splice in saved.splices { uses_only(splice, @pieces, found.id, checksums) }
  }
}

// No two shows have the same id, and none has a deleted show's.
spec fn State.has_own_ids(self) -> Bool {
  every name: Name {
    if @shows.row(name) is some(found) {
      @deleted.row(found.id) is none and every other: Name {
        if @shows.row(other) is some(another) and another.id == found.id { other == name }
      }
    }
  }
}

// A new store is valid, and `State.rules` claims that every change keeps it so.
spec fn State.is_valid(self) -> Bool {
  are_well_filed(@pieces) and @has_own_ids() and every name: Name {
    if @shows.row(name) is some(found) {
      is_up_to_date(found, @splice_lists.row(found.id), @pieces, @cuts_of(found.id))
    }
  }
}

// The same, except that one unpublished show may still have to be assembled.
spec fn State.is_valid_but_for(self, stale: Name) -> Bool {
  are_well_filed(@pieces) and @has_own_ids() and every name: Name {
    if @shows.row(name) is some(found) {
      if name == stale {
        @splice_lists.row(found.id) is none
      } else {
        is_up_to_date(found, @splice_lists.row(found.id), @pieces, @cuts_of(found.id))
      }
    }
  }
}

pub proof fn new_state_is_valid() { claim State {}.is_valid() }

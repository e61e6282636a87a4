// Lemmas about the stored data.
part of state

spec fn follows(bound: store.Prefix<PieceKey>, key: PieceKey) -> Bool { bound.follows(key) }

// A walk's `from` and `before` compare two keys of one feed by their frames.
proof fn keys_go_by_frame(id: ShowId, feed: Int, bound: Int, first: Int) {
  claim follows((id, feed, bound), (id, feed, first)) == (first < bound)
}

// A show's paths depend only on its own pieces.
proof fn ignores_other_shows(
  found: Show,
  list: SpliceList?,
  cuts: Cuts,
  pieces: Pieces,
  was: Pieces,
) {
  require every key: PieceKey {
    if key.0 == found.id { identical(pieces.row(key), was.row(key)) }
  }

  claim is_up_to_date(found, list, pieces, cuts) == is_up_to_date(found, list, was, cuts)

  prove every splices: List<Splice> {
    is_saved_path(splices, pieces, found, cuts) == is_saved_path(splices, was, found, cuts)
  }
}

// An edit of one id's pieces leaves the shows with other ids as up to date as they were.
proof fn keeps_other_shows(state: State, was: Pieces, id: ShowId) {
  require every key: PieceKey {
    if key.0 != id { identical(state.pieces.row(key), was.row(key)) }
  }

  claim every name: Name {
    if state.shows.row(name) is some(found)
        and found.id != id
        and is_up_to_date(found, state.splice_lists.row(found.id), was, state.cuts_of(found.id)) {
      is_up_to_date(found, state.splice_lists.row(found.id), state.pieces, state.cuts_of(found.id))
    }
  } by {
    if state.shows.row(name) is some(found) {
      ignores_other_shows(
        found,
        state.splice_lists.row(found.id),
        state.cuts_of(found.id),
        state.pieces,
        was,
      )
    }
  }
}

// If a feed has all of a span's frames, the frame after each of its pieces there is in the next.
proof fn leave_no_gap(found: [StoredPiece], pieces: Pieces, id: ShowId, feed: Int, span: Span) {
  claim if are_pieces_in(found, pieces, id, feed, span)
      and every frame in span.first..span.end { has_frame(pieces, id, feed, frame) } {
    found.size > 0
      and found[0].label.span.first <= span.first
      and found[found.size - 1].label.span.end >= span.end
      and every i in 1..found.size { found[i - 1].label.span.end == found[i].label.span.first }
  }

  if are_pieces_in(found, pieces, id, feed, span)
      and every frame in span.first..span.end { has_frame(pieces, id, feed, frame) } {
    prove every i in 1..found.size { has_frame(pieces, id, feed, found[i - 1].label.span.end) }
  }
}

proof fn play_in_turn(clips: [Clip], first: Int, end: Int) {
  require follow_on(clips, first, end)

  claim first <= end and frames_in(clips) == range_list(first, end)
  decreases clips.size

  if clips.last() is some(last) {
    play_in_turn(clips[..clips.size - 1], first, last.span.first)
  }
}

proof fn count_frames(clips: [Clip]) {
  claim frames_in(clips).size == clips.sum(clip => clip.span.size())
}

proof fn adds_clips(
  clips: [Clip],
  added: [Clip],
  splices: [Splice],
  done: Int,
  pieces: Pieces,
  id: ShowId,
) {
  require 0 <= done < splices.size

  claim if are_clips_of(clips, splices[..done], pieces, id)
      and make_up(added, splices[done], pieces, id) {
    are_clips_of(clips + added, splices[..done + 1], pieces, id)
  }

  span = splices[done].span
  if follow_on(added, span.first, span.end) { play_in_turn(added, span.first, span.end) }
}

// The feeds that were read have the breaks that the saved pieces do.
proof fn have_same_breaks(feeds: [Feed], pieces: Pieces, found: Show, cuts: Cuts) {
  require feeds.size == found.encoders.size
  require every number, feed in feeds { is_feed(feed, pieces, found.id, number) }

  claim every frame: Int {
    is_broken(feeds, frame, cuts) == is_break(pieces, found, cuts, frame)
  }
}

// Playback never ran through a break, so cutting the breaks stops none.
proof fn leaves_no_break(pieces: Pieces, found: Show, was: Cuts, cuts: Cuts) {
  require every frame in 0..found.frame_count {
    cuts.has(frame) == (was.has(frame) or is_break(pieces, found, was, frame))
  }

  claim every frame in 0..found.frame_count { not is_break(pieces, found, cuts, frame) } by {
    prove every feed in 0..found.encoders.size {
      if can_play(pieces, found.id, feed, was, frame) {
        can_play(pieces, found.id, feed, cuts, frame)
      }
    } by {
      prove every first: Frame {
        if plays_from(pieces, found.id, feed, was, first, frame) {
          plays_from(pieces, found.id, feed, cuts, first, frame)
        }
      }
    }
  }
}

// Adds pieces to a feed, and removes those of a deleted show.
part of state

// Where a new piece would go, the pieces that already have some of its frames, and the parts of the
// feed's holes that it would fill.
pub data Place {
  id: ShowId,
  feed: Size,
  span: Span,
  overlapped: List<StoredPiece>,
  holes: List<Span>,
  has_room: Bool,  // whether the feed's quota allows a piece for each hole
}

// Fails unless this encoder may add those frames to the show. A show whose id is after `newest` was
// opened too late to be the one that's meant, so it counts as missing.
pub fn State.place_for(self, name: Name, newest: ShowId, encoder: Str, span: Span) -> Place {
  claim if succeeds {
    @shows.row(name) is some(found)
      and found.id == result.id
      and found.id <= newest
      and found.stage is not :published
      and result.feed < found.encoders.size
      and found.encoders[result.feed] == encoder
      and result.span == span
  }

  claim if succeeds and are_well_filed(@pieces) {
    are_vacant(result.holes, @pieces, result.id, result.feed) and every frame: Int {
      covers(result.holes, frame)
        == (span.first <= frame < span.end
          and not has_frame(@pieces, result.id, result.feed, frame))
    }
  }

  // Whatever a repairing show's encoder has been asked for, and however it's split, there's room.
  claim if succeeds and @shows.row(name)?.stage == :repairing { result.has_room }

  found = @show(name)
  if found.id > newest { fail Rejection.missing }
  feed = found.feed_number(encoder)
  if found.stage is :published { fail Rejection.published }
  if span.end > found.frame_count { fail Rejection.bad }

  overlapped = @pieces_in(found.id, feed, span)
  filled = overlapped.map(stored => stored.label.span)
  holes = span.without(filled)
  prove if are_well_filed(@pieces) {
    every hole in holes {
      every first: Int {
        if @pieces.row((found.id, feed, first)) is some(stored) and overlaps(stored, hole) {
          covers(holes, max(first, hole.first))
            and has_frame(@pieces, found.id, feed, max(first, hole.first))
        }
      }
    }
  }

  has_room = found.stage is :repairing
    or @count_pieces(found.id, feed) + holes.size <= max_pieces_while_recording
  Place { id: found.id, feed, span, overlapped, holes, has_room }
}

// Saves a piece for each of the place's holes, together with any publication that they allow.
// Returns false, and saves nothing, if the place is out of date.
pub fn State.add_pieces(
  edit self,
  name: Name,
  encoder: Str,
  place: Place,
  added: [StoredPiece],
  sound: Set<Checksum>,
) -> Bool {
  // Only this encoder's feed of this show gets pieces, and it gets all of them.
  claim if succeeds and result {
    (old @shows).row(name) is some(found)
      and found.id == place.id
      and found.encoders.get(place.feed) == encoder
      and only_adds_to(@pieces, old @pieces, found.id, place.feed)
      and every stored in added {
        @pieces.row((found.id, place.feed, stored.label.span.first)) == stored
      }
  }

  claim identical(@cut_lists, old @cut_lists)  // An encoder leaves no frames out.
  claim if succeeds and (old self).is_valid() { @is_valid() }
  claim if succeeds and result and (old self).is_valid() { @plays_only_from(name, sound) }

  if added.map(stored => stored.label.span) != place.holes { panic("each hole gets one piece") }
  if @place_for(name, place.id, encoder, place.span) != place { return false }
  if not place.has_room { fail Rejection.full }
  fill_holes(edit @pieces, place, added)
  proof keeps_other_shows(self, old @pieces, place.id)
  if @show(name).stage is :repairing {
    if @may_need_follow_up(place) { @repair_changes += 1 }
    @assemble(name, sound)
  }

  true
}

// Counting every repair would have each encoder's connection list its broken shows each time.
fn State.may_need_follow_up(self, place: Place) -> Bool {
  nearby = @pieces_in(place.id, place.feed, place.span.widened(least_lead_in))
  repair.may_need_follow_up(Feed { pieces: nearby.map(it => it.label) }, place.span, least_lead_in)
}

fn fill_holes(edit pieces: Pieces, place: Place, added: [StoredPiece]) {
  proved require added.map(stored => stored.label.span) == place.holes

  claim pieces.has_same_origin(old pieces)
  claim only_adds_to(pieces, old pieces, place.id, place.feed)
  claim every stored in added {
    pieces.row((place.id, place.feed, stored.label.span.first)) == stored
  }

  claim if are_well_filed(old pieces)
      and are_vacant(place.holes, old pieces, place.id, place.feed) {
    are_well_filed(pieces)
  }

  for done, stored in added {
    invariant if are_well_filed(old pieces)
        and are_vacant(place.holes, old pieces, place.id, place.feed) {
      are_well_filed(pieces)
        and every i in done..added.size { is_vacant(place.holes[i], pieces, place.id, place.feed) }
    }

    pieces.insert((place.id, place.feed, stored.label.span.first), stored)
  }
}

// Removes up to `limit` of a deleted show's pieces, and returns how many.
pub fn State.remove_pieces(edit self, id: ShowId, limit: Int) -> Size {
  claim (old @deleted).row(id) is not none
  claim if result < limit {
    every key: PieceKey {
      if key.0 == id { @pieces.row(key) is none }
    }
  }

  claim if (old self).is_valid() { @is_valid() }

  if not @deleted.has(id) { panic("only a deleted show's pieces are removed") }
  removed = @pieces.remove_range(:under(id), limit)
  proof keeps_other_shows(self, old @pieces, id)
  removed.size
}

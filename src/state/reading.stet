// Reads a show's saved pieces.
part of state

pub fn State.feed(self, id: ShowId, feed: Int) -> Feed {
  claim is_feed(result, @pieces, id, feed)

  rows = @pieces.all().under((id, feed)).to_list()
  prove every (key, stored) in rows { @pieces.row((id, feed, key.2)) == stored }
  prove every first: Int {
    if @pieces.row((id, feed, first)) is some(stored) { rows.has(((id, feed, first), stored)) }
  }

  Feed { pieces: rows.map(((_, stored)) => stored.label) }
}

pub fn State.feeds(self, found: Show) -> List<Feed> {
  claim result.size == found.encoders.size
  claim every number, feed in result { is_feed(feed, @pieces, found.id, number) }

  List.filled_by(found.encoders.size, feed => @feed(found.id, feed))
}

pub fn State.breaks(self, found: Show) -> List<Span> {
  claim every frame: Int {
    covers(result, frame)
      == (0 <= frame < found.frame_count and is_break(@pieces, found, @cuts_of(found.id), frame))
  }

  (feeds, cuts) = (@feeds(found), @cuts(found.id))
  repair.find_breaks(feeds, found.span(), cuts)
}

pub fn State.needs(self, found: Show, feed: Size) -> Needs {
  // It's asked for all that it lacks of each break, and for no frame that it has or that's cut.
  claim every frame in 0..found.frame_count {
    if is_break(@pieces, found, @cuts_of(found.id), frame)
        and not has_frame(@pieces, found.id, feed, frame) {
      covers(result.near, frame)
    }
  }

  claim every frame: Int {
    if covers(result.near, frame) {
      not has_frame(@pieces, found.id, feed, frame) and not @cuts_of(found.id).has(frame)
    }
  }

  claim are_separate(result.near) and are_separate(result.withheld)

  repair.needs(@feeds(found), feed, found.span(), @cuts(found.id), least_lead_in)
}

pub fn State.has_pieces(self, id: ShowId) -> Bool { @pieces.count_under(id) > 0 }

pub fn State.count_pieces(self, id: ShowId, feed: Int) -> Int { @pieces.count_under((id, feed)) }

// Returns a feed's pieces that have any of a span's frames, in order.
pub fn State.pieces_in(self, id: ShowId, feed: Int, span: Span) -> List<StoredPiece> {
  claim if are_well_filed(@pieces) { are_pieces_in(result, @pieces, id, feed, span) }

  // A saved piece overlaps only itself, which is how `State.rules` tests that they're apart.
  claim if are_well_filed(@pieces) and @pieces.row((id, feed, span.first))?.label.span == span {
    result.size == 1
  }

  earlier = @last_piece_before(id, feed, span.first)
  earlier.filter(stored => stored.label.span.end > span.first)
    + @pieces_beginning_in(id, feed, span)
}

// Returns the last of a feed's pieces to begin before a frame, if any does.
fn State.last_piece_before(self, id: ShowId, feed: Int, frame: Int) -> List<StoredPiece> {
  claim result.size <= 1
  claim if are_well_filed(@pieces) {
    every stored in result {
      @pieces.row((id, feed, stored.label.span.first)) == stored and stored.label.span.first < frame
    }
  }

  claim if are_well_filed(@pieces) {
    every first: Int {
      if @pieces.row((id, feed, first)) is some(stored) and first < frame < stored.label.span.end {
        result.has(stored)
      }
    }
  }

  rows = @pieces.all().under((id, feed)).before((id, feed, frame)).reversed().limit(1).to_list()
  prove every (key, stored) in rows {
    key.0 == id and key.1 == feed and @pieces.row(key) == stored and follows((id, feed, frame), key)
  }

  prove every (key, _) in rows { key.2 < frame } by { keys_go_by_frame(id, feed, frame, key.2) }
  prove every first: Int {
    if first < frame and @pieces.row((id, feed, first)) is not none {
      rows.size == 1 and first <= rows[0].0.2
    }
  } by {
    keys_go_by_frame(id, feed, frame, first)
  }

  rows.map(((_, stored)) => stored)
}

fn State.pieces_beginning_in(self, id: ShowId, feed: Int, span: Span) -> List<StoredPiece> {
  claim if are_well_filed(@pieces) {
    every stored in result {
      @pieces.row((id, feed, stored.label.span.first)) == stored
        and span.first <= stored.label.span.first < span.end
    }
  }

  claim every first in span.first..span.end {
    if @pieces.row((id, feed, first)) is some(stored) { result.has(stored) }
  }

  claim if are_well_filed(@pieces) { are_in_order(result) }

  rows = @pieces.all()
    .under((id, feed))
    .from((id, feed, span.first))
    .before((id, feed, span.end))
    .to_list()
  prove every (key, stored) in rows { key.0 == id and key.1 == feed and @pieces.row(key) == stored }
  prove every (key, _) in rows { span.first <= key.2 < span.end } by {
    keys_go_by_frame(id, feed, span.first, key.2)
    keys_go_by_frame(id, feed, span.end, key.2)
  }

  prove every first in span.first..span.end {
    if @pieces.row((id, feed, first)) is some(stored) { rows.has(((id, feed, first), stored)) }
  } by {
    keys_go_by_frame(id, feed, span.first, first)
    keys_go_by_frame(id, feed, span.end, first)
  }

  prove every j in 0..rows.size {
    every i in 0..j { rows[i].0.2 < rows[j].0.2 }
  }

  rows.map(((_, stored)) => stored)
}

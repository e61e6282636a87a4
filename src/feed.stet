// What one encoder has delivered of a show, and which of it can be played.
import ./cuts { Cuts }
import ./frames { all_frames, are_separate, covers, Frame, joined, Span }

// A piece's frames, and those of them where playback can begin afresh.
pub data Label { span: Span, fresh: List<Frame> }
  where every i, frame in fresh {
    span.first <= frame < span.end and (i == 0 or fresh[i - 1] < frame)
  }

// Returns the label for just some of its frames.
pub fn Label.part(self, span: Span) -> Label {
  claim result.span == span
  claim every frame: Frame {
    result.fresh.has(frame) == (@fresh.has(frame) and span.first <= frame < span.end)
  }

  from = @fresh.partition_point(frame => frame < span.first)
  to = @fresh.partition_point(frame => frame < span.end)
  Label { span, fresh: copy @fresh[from..to] }
}

fn Label.first_fresh_in(self, span: Span) -> Frame? {
  claim if result is some(first) { @fresh.has(first) and span.first <= first < span.end }
  claim every frame in @fresh {
    if span.first <= frame < span.end { result is some(first) and first <= frame }
  }

  first = try @fresh.get(@fresh.partition_point(frame => frame < span.first))
  if first < span.end { first } else { none }
}

// A feed's verified pieces, which are in order and don't overlap.
pub data Feed { pieces: List<Label> }
  where every i in 1..pieces.size { pieces[i - 1].span.end <= pieces[i].span.first }

// Returns the stretches of a span that this feed doesn't have.
pub fn Feed.holes(self, span: Span) -> List<Span> {
  claim every frame: Int {
    covers(result, frame) == (span.first <= frame < span.end and not @has(frame))
  }

  claim are_separate(result)

  proof @is_in_order()
  from = @pieces.partition_point(piece => piece.span.end <= span.first)
  to = @pieces.partition_point(piece => piece.span.first < span.end)
  span.without(@pieces[from..to].map(piece => piece.span))
}

// Returns the stretches through which this feed can carry the show, in order. A cut asks nothing of
// a feed, so every cut is in one of them, which goes on if the feed can resume after it.
pub fn Feed.runs(self, cuts: Cuts) -> List<Span> {
  claim every frame: Int { covers(result, frame) == @carries(frame, cuts) }
  claim are_separate(result)

  if cuts.spans.is_empty() { return @playable(all_frames) }  // This saves a sort.

  stretches = cuts.kept(all_frames)
  var parts = copy cuts.spans
  for done, stretch in stretches {
    invariant every frame: Int {
      covers(parts, frame)
        == (cuts.has(frame) or (covers(stretches[..done], frame) and @can_reach(frame, cuts)))
    }

    parts.append(@playable(stretch))
  }

  joined(parts)
}

// Returns the parts of a kept stretch that can be played. Each goes from a fresh point to the next
// hole, so it leaves out any frames that come after a hole or a cut, and before a fresh point.
fn Feed.playable(self, stretch: Span) -> List<Span> {
  claim every frame: Int {
    covers(result, frame) == (frame < stretch.end and @can_reach_from(stretch.first, frame))
  }

  claim are_separate(result)

  proof @is_in_order()
  from = @pieces.partition_point(piece => piece.span.end <= stretch.first)
  to = @pieces.partition_point(piece => piece.span.first < stretch.end)

  var parts = List<Span>()
  for at in from..to {
    invariant every part in parts {
      @can_play(part) and stretch.first <= part.first and part.end <= stretch.end
    }

    invariant every part in parts { at > 0 and part.end <= @pieces[at - 1].span.end }
    invariant are_separate(parts)
    invariant every part in parts {
      part.end == stretch.end
        or every i in 0..at { not @pieces[i].span.first <= part.end < @pieces[i].span.end }
    }

    invariant every i in 0..at {
      every frame in @pieces[i].fresh {
        if stretch.first <= frame < stretch.end { covers(parts, frame) }
      }
    }

    piece = @pieces[at]
    end = min(piece.span.end, stretch.end)
    if parts.last() is some(part) and part.end == piece.span.first {
      parts[parts.size - 1] = Span { first: part.first, end }
    } else if piece.first_fresh_in(stretch) is some(first) {
      parts.push(Span { first, end })
    }
  }

  prove every part in parts { part.end == stretch.end or not @has(part.end) }

  parts
}

// ## Terms for claims

pub spec fn Feed.has(self, frame: Int) -> Bool {
  any piece in @pieces { piece.span.first <= frame < piece.span.end }
}

// How many frames this feed lacks, from `first` up to `end`, which isn't included.
pub spec fn Feed.count_lacking(self, first: Int, end: Int) -> Int {
  range_list(first, end).count(frame => not @has(frame))
}

pub spec fn Feed.is_fresh(self, frame: Frame) -> Bool {
  any piece in @pieces { piece.fresh.has(frame) }
}

// Playback can enter the feed at the span's first frame, and has every frame from there to its end.
pub spec fn Feed.can_play(self, span: Span) -> Bool {
  @is_fresh(span.first) and every frame in span.first..span.end { @has(frame) }
}

// Playback can get to this frame in this feed, from a fresh point at it or before it, with no cut
// on the way.
pub spec fn Feed.can_reach(self, frame: Int, cuts: Cuts) -> Bool {
  any first: Frame {
    first <= frame
      and @is_fresh(first)
      and every between in first..frame + 1 { @has(between) and not cuts.has(between) }
  }
}

spec fn Feed.can_reach_from(self, earliest: Int, frame: Int) -> Bool {
  any first: Frame {
    earliest <= first <= frame
      and @is_fresh(first)
      and every between in first..frame + 1 { @has(between) }
  }
}

// The show needs no other feed for this frame.
pub spec fn Feed.carries(self, frame: Int, cuts: Cuts) -> Bool {
  cuts.has(frame) or @can_reach(frame, cuts)
}

// Both ends are included.
pub spec fn Feed.has_no_fresh_point(self, first: Int, last: Int) -> Bool {
  every frame: Frame {
    if first <= frame <= last { not @is_fresh(frame) }
  }
}

// Both feeds have this frame, and it's fresh in both or in neither.
pub spec fn Feed.agrees_at(self, other: Feed, frame: Frame) -> Bool {
  @has(frame) and other.has(frame) and @is_fresh(frame) == other.is_fresh(frame)
}

// This frame is kept, and no feed can play it.
pub spec fn is_broken(feeds: [Feed], frame: Int, cuts: Cuts) -> Bool {
  not cuts.has(frame) and every feed in feeds { not feed.can_reach(frame, cuts) }
}

proof fn Feed.is_in_order(self) {
  claim every j in 0..@pieces.size {
    every i in 0..j { @pieces[i].span.end <= @pieces[j].span.first }
  }
}

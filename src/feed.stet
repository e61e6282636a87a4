// What one encoder has delivered of a show, and which of it can be played.
import ./frames { are_separate, covers, Frame, Span }

// A piece's frames, and those of them where playback can begin afresh.
pub data Label { span: Span, fresh: List<Frame> }
  where every i, frame in fresh {
    span.first <= frame < span.end and (i == 0 or fresh[i - 1] < frame)
  }

// Returns the label for just some of its frames.
pub fn Label.part(self, span: Span) -> Label {
  claim result.span == span
  claim every frame: Frame {
    result.fresh.has(frame) == (@fresh.has(frame) and span.first <= frame < span.end)
  }

  from = @fresh.partition_point(frame => frame < span.first)
  to = @fresh.partition_point(frame => frame < span.end)
  Label { span, fresh: copy @fresh[from..to] }
}

// A feed's verified pieces, which are in order and don't overlap.
pub data Feed { pieces: List<Label> }
  where every i in 1..pieces.size { pieces[i - 1].span.end <= pieces[i].span.first }

// Returns the stretches of a span that this feed doesn't have.
pub fn Feed.holes(self, span: Span) -> List<Span> {
  claim every frame: Int {
    covers(result, frame) == (span.first <= frame < span.end and not @has(frame))
  }

  claim are_separate(result)

  proof @is_in_order()
  from = @pieces.partition_point(piece => piece.span.end <= span.first)
  to = @pieces.partition_point(piece => piece.span.first < span.end)
  span.without(@pieces[from..to].map(piece => piece.span))
}

// Returns the stretches that can be played, in order. Each goes from a fresh point to the next
// hole, so it leaves out any frames that come after a hole and before a fresh point.
pub fn Feed.playable(self) -> List<Span> {
  claim every run in result { @can_play(run) and not @has(run.end) }
  claim every frame: Frame {
    if @is_fresh(frame) {
      any run in result { run.first <= frame < run.end }
    }
  }

  claim every frame: Int { covers(result, frame) == @can_reach(frame) }
  claim are_separate(result)

  var runs = List<Span>()
  for at, piece in @pieces {
    invariant every run in runs { @can_play(run) }
    invariant every run in runs { at > 0 and run.end <= @pieces[at - 1].span.end }
    invariant are_separate(runs)
    invariant every run in runs {
      every i in 0..at { not @pieces[i].span.first <= run.end < @pieces[i].span.end }
    }

    if runs.last() is some(run) and run.end == piece.span.first {
      runs[runs.size - 1] = Span { first: run.first, end: piece.span.end }
    } else if piece.fresh.first() is some(first) {
      runs.push(Span { first, end: piece.span.end })
    }
  }

  runs
}

// ## Terms for claims

pub spec fn Feed.has(self, frame: Int) -> Bool {
  any piece in @pieces { piece.span.first <= frame < piece.span.end }
}

pub spec fn Feed.is_fresh(self, frame: Frame) -> Bool {
  any piece in @pieces { piece.fresh.has(frame) }
}

// Playback can enter the feed at the span's first frame, and has every frame from there to its end.
pub spec fn Feed.can_play(self, span: Span) -> Bool {
  @is_fresh(span.first) and every frame in span.first..span.end { @has(frame) }
}

// Playback can get to this frame in this feed, from a fresh point at it or before it.
pub spec fn Feed.can_reach(self, frame: Int) -> Bool {
  any first: Frame {
    first <= frame and @is_fresh(first) and every between in first..frame + 1 { @has(between) }
  }
}

// Both ends are included.
pub spec fn Feed.has_no_fresh_point(self, first: Int, last: Int) -> Bool {
  every frame: Frame {
    if first <= frame <= last { not @is_fresh(frame) }
  }
}

// Both feeds have this frame, and it's fresh in both or in neither.
pub spec fn Feed.agrees_at(self, other: Feed, frame: Frame) -> Bool {
  @has(frame) and other.has(frame) and @is_fresh(frame) == other.is_fresh(frame)
}

// No feed can play this frame.
pub spec fn is_broken(feeds: [Feed], frame: Int) -> Bool {
  every feed in feeds { not feed.can_reach(frame) }
}

proof fn Feed.is_in_order(self) {
  claim every j in 0..@pieces.size {
    every i in 0..j { @pieces[i].span.end <= @pieces[j].span.first }
  }
}

// The frames that a producer has left out of a show. The others are kept.
import ./frames { are_separate, covers, joined, Span }
import ./rejection { Rejection }

pub const max_cuts = 10_000

// The cuts are in order, and no two of them touch.
pub data Cuts { spans: List<Span> = [] }
  where every i in 1..spans.size { spans[i - 1].end < spans[i].first }

pub type Action = cut | uncut

// Returns the cuts that a show would have after a request, whose ranges may overlap and be in any
// order. `whole` is all of the show's frames.
pub fn Cuts.after(self, action: Action, ranges: [Span], whole: Span) -> Cuts {
  claim if succeeds {
    every frame in whole.first..whole.end {
      result.has(frame) == if covers(ranges, frame) { action is :cut } else { @has(frame) }
    }
  }

  claim if succeeds {
    result.spans.size <= max_cuts and any frame in whole.first..whole.end { not result.has(frame) }
  }

  if ranges.any(range => range.end > whole.end) { fail Rejection.bad }
  spans = match action {
    :cut => joined(@spans + ranges)
    :uncut => whole.without(joined(@kept(whole) + ranges))
  }

  cuts = Cuts { spans }
  kept = cuts.kept(whole)
  if kept.is_empty() { fail Rejection.bad }
  prove covers(kept, kept[0].first)
  if spans.size > max_cuts { fail Rejection.full }
  cuts
}

// Returns the stretches of a span that aren't cut.
pub fn Cuts.kept(self, span: Span) -> List<Span> {
  claim every frame: Int {
    covers(result, frame) == (span.first <= frame < span.end and not @has(frame))
  }

  claim are_separate(result)

  // Each stretch begins where the span does, or just after a cut.
  claim every stretch in result {
    span.first <= stretch.first
      and stretch.end <= span.end
      and @has_none(stretch.first, stretch.end - 1)
      and (stretch.first == span.first or @has(stretch.first - 1))
  }

  stretches = span.without(@spans[@spans.partition_point(cut => cut.end <= span.first)..])

  prove every stretch in stretches {
    not covers(stretches, stretch.first - 1)
      and covers(stretches, stretch.first)
      and covers(stretches, stretch.end - 1)
  }

  stretches
}

// ## Terms for claims

pub spec fn Cuts.has(self, frame: Int) -> Bool { covers(@spans, frame) }

// Both ends are included.
pub spec fn Cuts.has_none(self, first: Int, last: Int) -> Bool {
  every frame in first..last + 1 { not @has(frame) }
}

// The numbers of the kept frames from `first` up to `end`, in order.
pub spec fn Cuts.kept_frames(self, first: Int, end: Int) -> [Int] {
  range_list(first, end).filter(frame => not @has(frame))
}

pub proof fn Cuts.split_frames(self, first: Int, middle: Int, end: Int) {
  require first <= middle <= end

  claim @kept_frames(first, end) == @kept_frames(first, middle) + @kept_frames(middle, end)
  claim if @has_none(middle, end - 1) { @kept_frames(middle, end) == range_list(middle, end) }
  claim if every frame in middle..end { @has(frame) } { @kept_frames(middle, end) == [] }

  prove range_list(first, end) == range_list(first, middle) + range_list(middle, end)
}

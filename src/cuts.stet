// The frames that a producer has left out of a show. The others are kept.
import ./frames { are_separate, covers, joined, Span }
import ./rejection { Rejection }

pub const max_cuts = 10_000

// The cuts are in order, and no two of them touch.
pub data Cuts { spans: List<Span> = [] }
  where every i in 1..spans.size { spans[i - 1].end < spans[i].first }

pub type Action = cut | uncut

// Returns the cuts that a show would have after a request, whose ranges may overlap and be in any
// order. `whole` is all of the show's frames.
pub fn Cuts.after(self, action: Action, ranges: [Span], whole: Span) -> Cuts {
  claim if succeeds {
    every frame in whole.first..whole.end {
      result.has(frame) == if covers(ranges, frame) { action is :cut } else { @has(frame) }
    }
  }

  claim if succeeds {
    result.spans.size <= max_cuts and any frame in whole.first..whole.end { not result.has(frame) }
  }

  if ranges.any(range => range.end > whole.end) { fail Rejection.bad }
  spans = match action {
    :cut => joined(@spans + ranges)
    :uncut => whole.without(joined(@kept(whole) + ranges))
  }

  cuts = Cuts { spans }
  if cuts.kept(whole).is_empty() { fail Rejection.bad }
  if spans.size > max_cuts { fail Rejection.full }
  cuts
}

// Returns the stretches of a span that aren't cut.
pub fn Cuts.kept(self, span: Span) -> List<Span> {
  claim every frame: Int {
    covers(result, frame) == (span.first <= frame < span.end and not @has(frame))
  }

  claim are_separate(result)

  span.without(@spans[@spans.partition_point(cut => cut.end <= span.first)..])
}

// ## Terms for claims

pub spec fn Cuts.has(self, frame: Int) -> Bool { covers(@spans, frame) }

// Both ends are included.
pub spec fn Cuts.has_none(self, first: Int, last: Int) -> Bool {
  every frame in first..last + 1 { not @has(frame) }
}

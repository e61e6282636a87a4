// Frame numbers. All of a show's encoders number its frames alike, from 0.

pub const max_frames = 10_000_000  // This is 46 hours at 60 frames a second.

pub type FrameCount = Int where 1 <= it <= max_frames

// A frame's number, or the place just after a show's last frame.
pub type Frame = Int where 0 <= it <= max_frames

// The frames from `first` up to `end`, which isn't included.
pub data Span { first: Frame, end: Frame } where first < end

pub const all_frames = Span { first: 0, end: max_frames }

pub fn Span.size(self) -> Int { @end - @first }

pub fn Span.has(self, frame: Int) -> Bool { @first <= frame < @end }

pub fn Span.has_all(self, other: Span) -> Bool { @first <= other.first and other.end <= @end }

// Adds `margin` frames at each end, as far as a show's frames can go.
pub fn Span.widened(self, margin: Size) -> Span {
  Span { first: max(@first - margin, 0), end: min(@end + margin, max_frames) }
}

// Returns the frames that are in both spans, if there are any.
pub fn Span.overlap(self, other: Span) -> Span? {
  (first, end) = (max(@first, other.first), min(@end, other.end))
  if first < end { Span { first, end } } else { none }
}

// Returns the stretches of this span that are in none of `others`, which have to be in the order of
// their first frames.
pub fn Span.without(self, others: [Span]) -> List<Span> {
  claim if begin_in_order(others) {
    every frame: Int {
      covers(result, frame) == (@first <= frame < @end and not covers(others, frame))
    }
  }

  claim are_separate(result)

  var parts = List<Span>(), at = @first
  for done, other in others {
    invariant at >= @first
      and are_separate(parts)
      and every part in parts { part.end < at and part.end < @end }
    invariant every i in 0..done { others[i].end <= at }
    invariant if begin_in_order(others) {
      every frame: Int {
        covers(parts, frame) == (@first <= frame < min(at, @end) and not covers(others, frame))
      }
    }

    if other.first >= @end { break }
    if at < other.first { parts.push(Span { first: at, end: other.first }) }
    at = max(at, other.end)
  }

  if at < @end { parts.push(Span { first: at, end: @end }) }
  parts
}

// Returns the same frames in order, with any spans that overlap or touch made into one.
pub fn joined(take spans: List<Span>) -> List<Span> {
  claim every frame: Int { covers(result, frame) == covers(old spans, frame) }
  claim are_separate(result)

  spans.sort_by(span => span.first)
  all_frames.without(all_frames.without(spans))
}

// Returns the frames of `spans` that are in none of `others`.
pub fn difference(spans: [Span], others: [Span]) -> List<Span> {
  proved require are_separate(spans)

  claim every frame: Int {
    covers(result, frame) == (covers(spans, frame) and not covers(others, frame))
  }

  claim are_separate(result)

  if spans.is_empty() or others.is_empty() { return copy spans }  // This saves a sort.

  all_frames.without(joined(all_frames.without(spans) + others))
}

// In the protocol, a span is its first and last frames, as in `60-119`.
pub fn Span.to_word(self) -> Text { "{@first}-{@end - 1}" }

pub fn Span.from_word(word: [u8]) -> Span? {
  (before, after) = word.cut('-')
  first = try before.parse_digits(10)
  last = try (try after).parse_digits(10)
  if 0 <= first <= last < max_frames { Span { first, end: last + 1 } } else { none }
}

// ## Terms for claims

pub spec fn covers(spans: [Span], frame: Int) -> Bool {
  any span in spans { span.first <= frame < span.end }
}

pub spec fn begin_in_order(spans: [Span]) -> Bool {
  every i in 0..spans.size {
    every j in i..spans.size { spans[i].first <= spans[j].first }
  }
}

// The spans are in order, and no two of them overlap or touch.
pub spec fn are_separate(spans: [Span]) -> Bool {
  every j in 0..spans.size {
    every i in 0..j { spans[i].end < spans[j].first }
  }
}

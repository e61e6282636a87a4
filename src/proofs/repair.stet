// Why the asks are the frames that are needed, and why those are enough.
part of repair

spec fn are_breaks(gaps: [Span], feeds: [Feed], whole: Span, cuts: Cuts) -> Bool {
  are_separate(gaps) and every frame: Int {
    covers(gaps, frame) == (whole.first <= frame < whole.end and is_broken(feeds, frame, cuts))
  }
}

// This stretch is kept, and the feed can play none of it. If the show goes on, the frame after it
// is cut or can be played.
spec fn is_unplayable(feed: Feed, stretch: Span, whole: Span, cuts: Cuts) -> Bool {
  whole.first <= stretch.first
    and stretch.end <= whole.end
    and every frame in stretch.first..stretch.end { not feed.carries(frame, cuts) }
    and (stretch.end == whole.end or feed.carries(stretch.end, cuts))
}

proof fn has_fresh_point_only_after(feed: Feed, stretch: Span, whole: Span, cuts: Cuts) {
  require is_unplayable(feed, stretch, whole, cuts)

  claim feed.has_no_fresh_point(stretch.first, stretch.end - 1)
  claim stretch.end == whole.end or cuts.has(stretch.end) or feed.is_fresh(stretch.end)
}

// The original plays from `first` to a broken frame. If the feed has a later fresh point on the
// way, begin there instead. Otherwise it was asked for every frame on the way that it lacks.
proof fn is_bridged(
  feeds: [Feed],
  feed: Feed,
  original: Feed,
  repaired: Feed,
  whole: Span,
  cuts: Cuts,
  first: Frame,
  broken: Int,
) {
  require is_answer(feed, original, repaired, feeds, whole, cuts)
  require whole.first <= first <= broken < whole.end,
    is_broken(feeds, broken, cuts),
    cuts.has_none(first, broken)
  require original.is_fresh(first), every frame in first..broken + 1 { original.has(frame) }

  claim repaired.can_reach(broken, cuts)
  decreases broken - first

  if feed.has_no_fresh_point(first + 1, broken) {
    prove every frame in first..broken + 1 {
      feed.has(frame) or feed.has_no_fresh_point(frame, broken)
    }

    prove every frame in first..broken + 1 { repaired.agrees_at(original, frame) }
    prove repaired.is_fresh(first)
  } else {
    prove every later: Frame {
      if first < later <= broken and feed.is_fresh(later) { repaired.can_reach(broken, cuts) }
    } by {
      is_bridged(feeds, feed, original, repaired, whole, cuts, later, broken)
    }
  }
}

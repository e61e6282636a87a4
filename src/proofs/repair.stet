// Why the right frames are needed, why those are enough, and which of them are near a break.
part of repair

spec fn are_breaks(gaps: [Span], feeds: [Feed], whole: Span, cuts: Cuts) -> Bool {
  are_separate(gaps) and every frame: Int {
    covers(gaps, frame) == (whole.first <= frame < whole.end and is_broken(feeds, frame, cuts))
  }
}

// This stretch is kept, and the feed can play none of it. If the show goes on, the frame after it
// is cut or can be played.
spec fn is_unplayable(feed: Feed, stretch: Span, whole: Span, cuts: Cuts) -> Bool {
  whole.first <= stretch.first
    and stretch.end <= whole.end
    and every frame in stretch.first..stretch.end { not feed.carries(frame, cuts) }
    and (stretch.end == whole.end or feed.carries(stretch.end, cuts))
}

proof fn has_fresh_point_only_after(feed: Feed, stretch: Span, whole: Span, cuts: Cuts) {
  require is_unplayable(feed, stretch, whole, cuts)

  claim feed.has_no_fresh_point(stretch.first, stretch.end - 1)
  claim stretch.end == whole.end or cuts.has(stretch.end) or feed.is_fresh(stretch.end)
}

// The original plays from `first` to a broken frame. If the feed has a later fresh point on the
// way, begin there instead. Otherwise every frame on the way that it lacks is needed.
proof fn is_bridged(
  feeds: [Feed],
  feed: Feed,
  original: Feed,
  repaired: Feed,
  whole: Span,
  cuts: Cuts,
  first: Frame,
  broken: Int,
) {
  require is_answer(feed, original, repaired, feeds, whole, cuts)
  require whole.first <= first <= broken < whole.end,
    is_broken(feeds, broken, cuts),
    cuts.has_none(first, broken)
  require original.is_fresh(first), every frame in first..broken + 1 { original.has(frame) }

  claim repaired.can_reach(broken, cuts)
  decreases broken - first

  if feed.has_no_fresh_point(first + 1, broken) {
    prove every frame in first..broken + 1 {
      feed.has(frame) or feed.has_no_fresh_point(frame, broken)
    }

    prove every frame in first..broken + 1 { repaired.agrees_at(original, frame) }
    prove repaired.is_fresh(first)
  } else {
    prove every later: Frame {
      if first < later <= broken and feed.is_fresh(later) { repaired.can_reach(broken, cuts) }
    } by {
      is_bridged(feeds, feed, original, repaired, whole, cuts, later, broken)
    }
  }
}

// ## Lead-ins

spec fn count_covered(spans: [Span], first: Int, end: Int) -> Int {
  range_list(first, end).count(frame => covers(spans, frame))
}

proof fn split_count(spans: [Span], first: Int, middle: Int, end: Int) {
  require first <= middle <= end

  claim count_covered(spans, first, end)
    == count_covered(spans, first, middle) + count_covered(spans, middle, end)
}

spec fn start_of(spans: [Span], i: Int) -> Int {
  if 0 <= i < spans.size { spans[i].first } else { max_frames }
}

spec fn end_before(spans: [Span], i: Int) -> Int {
  if 0 < i <= spans.size { spans[i - 1].end } else { 0 }
}

// Going back through a span, the count rises by one at each frame. It never falls.
proof fn counts_back(spans: [Span], i: Int) {
  require are_separate(spans), 0 <= i < spans.size

  spec later = count_covered(spans, start_of(spans, i + 1), max_frames)
  claim every frame in spans[i].first..spans[i].end + 1 {
    count_covered(spans, frame, max_frames) == later + spans[i].end - frame
  } by {
    split_count(spans, frame, spans[i].end, max_frames)
    split_count(spans, spans[i].end, start_of(spans, i + 1), max_frames)
  }

  claim every frame in 0..spans[i].first {
    count_covered(spans, frame, max_frames) >= count_covered(spans, spans[i].first, max_frames)
  }

  claim every frame in spans[i].end..max_frames { count_covered(spans, frame, max_frames) <= later }
}

// `far` has the needed frames that come too long before one of the first `done` breaks.
spec fn are_far(far: [Span], needed: [Span], gaps: [Span], done: Int, lead_in: Int) -> Bool {
  0 <= done <= gaps.size and every frame: Int {
    covers(far, frame)
      == (covers(needed, frame) and any i in 0..done {
        end_before(gaps, i) <= frame < gaps[i].first
          and count_covered(needed, frame, gaps[i].first) > lead_in
      })
  }
}

// All that a feed lacks from a needed frame up to the next break is needed too, so counting needed
// frames is counting those that it lacks.
proof fn is_near_unless_far(
  feed: Feed,
  feeds: [Feed],
  whole: Span,
  cuts: Cuts,
  gaps: [Span],
  needed: [Span],
  far: [Span],
  lead_in: Size,
  frame: Int,
) {
  require are_breaks(gaps, feeds, whole, cuts), are_far(far, needed, gaps, gaps.size, lead_in)
  require every f: Int { covers(needed, f) == is_needed(feed, f, feeds, whole, cuts) }
  require covers(needed, frame)

  claim covers(far, frame) != is_near(feed, frame, feeds, whole, cuts, lead_in)

  if is_broken(feeds, frame, cuts) {
    prove feed.count_lacking(frame, frame) == 0  // A broken frame is near to itself.
  } else if gaps.find_where(gap => gap.first > frame) is some(i) {
    spec next = gaps[i].first
    prove covers(gaps, next) and end_before(gaps, i) <= frame
    prove every f in frame..next { not covers(gaps, f) }
    prove every f in frame..next { covers(needed, f) == not feed.has(f) }
  }
}

// The feed lacks nothing else on the way, so any lead-in takes this frame.
proof fn next_is_near(
  feeds: [Feed],
  number: Size,
  whole: Span,
  cuts: Cuts,
  lead_in: Size,
  frame: Int,
  broken: Int,
) {
  require number < feeds.size, lead_in > 0, whole.first <= frame, broken < whole.end
  require is_broken(feeds, broken, cuts), is_next(feeds[number], frame, broken, cuts)

  claim is_needed(feeds[number], frame, feeds, whole, cuts)
  claim is_near(feeds[number], frame, feeds, whole, cuts, lead_in)

  if frame < broken {
    prove range_list(frame, broken) == [frame] + range_list(frame + 1, broken)
  }
}

// Returns the last frame from `first` to `last` that a feed lacks, or one before `first`.
spec fn last_lacking(feed: Feed, first: Int, last: Int) -> Int {
  claim result <= last and (result < first or not feed.has(result))
  claim every frame in result + 1..last + 1 { feed.has(frame) }
  decreases last - first + 1

  if last < first or not feed.has(last) { last } else { last_lacking(feed, first, last - 1) }
}

// Why the right frames are needed, why those are enough, and which of them are near a break.
part of repair

spec fn are_breaks(breaks: [Span], feeds: [Feed], whole: Span, cuts: Cuts) -> Bool {
  are_separate(breaks) and every frame: Int {
    covers(breaks, frame) == (whole.first <= frame < whole.end and is_broken(feeds, frame, cuts))
  }
}

// The original plays from `first` to a broken frame. If the feed has a later fresh point on the
// way, begin there instead. Otherwise every frame on the way that it lacks is needed.
proof fn is_bridged(
  feeds: [Feed],
  feed: Feed,
  original: Feed,
  repaired: Feed,
  whole: Span,
  cuts: Cuts,
  first: Frame,
  broken: Int,
) {
  require is_answer(feed, original, repaired, feeds, whole, cuts)
  require whole.first <= first <= broken < whole.end,
    is_broken(feeds, broken, cuts),
    cuts.has_none(first, broken)
  require original.is_fresh(first), every frame in first..broken + 1 { original.has(frame) }

  claim repaired.can_reach(broken, cuts)
  decreases broken - first

  if feed.has_no_fresh_point(first + 1, broken) {
    // Each frame on the way was either there or needed, so the repaired feed has them all.
    prove every frame in first..broken + 1 { repaired.agrees_at(original, frame) }
  } else {
    prove every later: Frame {
      if first < later <= broken and feed.is_fresh(later) { repaired.can_reach(broken, cuts) }
    } by {
      is_bridged(feeds, feed, original, repaired, whole, cuts, later, broken)
    }
  }
}

// ## Lead-ins

spec fn are_holes(holes: [Span], feed: Feed) -> Bool {
  are_separate(holes)
    and every frame in 0..max_frames { covers(holes, frame) == not feed.has(frame) }
}

spec fn are_totals(totals: [Int], holes: [Span], feed: Feed) -> Bool {
  totals.size == holes.size
    and every i in 0..holes.size { totals[i] == feed.count_lacking(0, holes[i].first) }
}

spec fn end_before(spans: [Span], i: Int) -> Int {
  if 0 < i <= spans.size { spans[i - 1].end } else { 0 }
}

proof fn split_count(feed: Feed, first: Int, middle: Int, end: Int) {
  require first <= middle <= end

  claim feed.count_lacking(first, end)
    == feed.count_lacking(first, middle) + feed.count_lacking(middle, end)
}

// The count stays the same from one hole to the next, and rises by one at each frame of a hole.
proof fn counts_through(feed: Feed, holes: [Span], i: Int) {
  require are_holes(holes, feed), 0 <= i < holes.size

  spec hole = holes[i]
  claim feed.count_lacking(0, hole.first) == feed.count_lacking(0, end_before(holes, i)) by {
    prove every frame in end_before(holes, i)..hole.first { not covers(holes, frame) }
  }

  claim every frame in hole.first..hole.end + 1 {
    feed.count_lacking(0, frame) == feed.count_lacking(0, hole.first) + frame - hole.first
  }
}

// The feed has the frames from `had_from` up to `first`. Those that it lacks from `start` on are as
// many as the lead-in takes, or all that there are.
proof fn reaches_back(
  feed: Feed,
  frame: Int,
  start: Int,
  had_from: Int,
  first: Int,
  lead_in: Size,
) {
  require 0 <= frame < first, 0 <= start <= had_from <= first, not feed.has(frame)
  require not feed.has(had_from - 1), every had in had_from..first { feed.has(had) }
  require feed.count_lacking(0, start)
    == max(feed.count_lacking(0, had_from) - max(lead_in, first - had_from), 0)

  claim (frame >= start) == is_in_reach(feed, frame, first, lead_in)

  split_count(feed, 0, frame, first)
  split_count(feed, 0, had_from, first)
  if frame >= start {
    split_count(feed, 0, start, frame)
  } else {
    split_count(feed, 0, frame, start)
    prove range_list(frame, start) == [frame] + range_list(frame + 1, start)
  }
}

// Of the frames that the feed lacks, each way has those that are in its break or lead to it.
spec fn are_ways(ways: [Span], breaks: [Span], feed: Feed, whole: Span, cuts: Cuts) -> Bool {
  ways.size == breaks.size and every i in 0..breaks.size {
    whole.first <= ways[i].first <= breaks[i].first
      and ways[i].end == breaks[i].end
      and every frame in whole.first..breaks[i].first {
        if not feed.has(frame) {
          (frame >= ways[i].first) == leads_to(feed, frame, breaks[i].first, cuts)
        }
      }
  }
}

// The same, except that each goes back only as far as its lead-in reaches.
spec fn are_asks(
  asks: [Span],
  breaks: [Span],
  feed: Feed,
  whole: Span,
  cuts: Cuts,
  lead_in: Int,
) -> Bool {
  asks.size == breaks.size and every i in 0..breaks.size {
    asks[i].first <= breaks[i].first
      and asks[i].end == breaks[i].end
      and every frame in whole.first..breaks[i].first {
        if not feed.has(frame) {
          (frame >= asks[i].first)
            == (leads_to(feed, frame, breaks[i].first, cuts)
              and is_in_reach(feed, frame, breaks[i].first, lead_in))
        }
      }
  }
}

proof fn is_needed_on_a_way(
  feeds: [Feed],
  number: Size,
  whole: Span,
  cuts: Cuts,
  breaks: [Span],
  ways: [Span],
  frame: Int,
) {
  require number < feeds.size
  require are_breaks(breaks, feeds, whole, cuts), are_ways(ways, breaks, feeds[number], whole, cuts)

  claim is_needed(feeds[number], frame, feeds, whole, cuts)
    == (covers(ways, frame) and not feeds[number].has(frame))

  // A frame in a break is needed for its own sake, and an earlier one for the break's first.
  if ways.find_where(way => way.first <= frame < way.end) is some(i) {
    spec broken = max(frame, breaks[i].first)
    prove covers(breaks, broken)
    prove feeds[number].has(frame) or leads_to(feeds[number], frame, broken, cuts)
  }
}

proof fn is_near_in_an_ask(
  feed: Feed,
  feeds: [Feed],
  whole: Span,
  cuts: Cuts,
  breaks: [Span],
  asks: [Span],
  lead_in: Size,
  frame: Int,
) {
  require are_breaks(breaks, feeds, whole, cuts), are_asks(asks, breaks, feed, whole, cuts, lead_in)
  require whole.first <= frame < whole.end, not feed.has(frame)

  claim covers(asks, frame) == is_near(feed, frame, feeds, whole, cuts, lead_in)

  prove every break_span in breaks {
    covers(breaks, break_span.first) and not covers(breaks, break_span.first - 1)
  }
}

// The feed lacks nothing else on the way, so any lead-in takes this frame.
proof fn next_is_near(
  feeds: [Feed],
  number: Size,
  whole: Span,
  cuts: Cuts,
  lead_in: Size,
  frame: Int,
  broken: Int,
) {
  require number < feeds.size, lead_in > 0, whole.first <= frame, broken < whole.end
  require is_broken(feeds, broken, cuts), is_next(feeds[number], frame, broken, cuts)
  require broken == whole.first or not is_broken(feeds, broken - 1, cuts)

  claim is_needed(feeds[number], frame, feeds, whole, cuts)
  claim is_near(feeds[number], frame, feeds, whole, cuts, lead_in)

  if frame < broken {
    prove range_list(frame, broken) == [frame] + range_list(frame + 1, broken)
  }
}

// Returns the last frame from `first` to `last` that a feed lacks, or one before `first`.
spec fn last_lacking(feed: Feed, first: Int, last: Int) -> Int {
  claim result <= last and (result < first or not feed.has(result))
  claim every frame in result + 1..last + 1 { feed.has(frame) }
  decreases last - first + 1

  if last < first or not feed.has(last) { last } else { last_lacking(feed, first, last - 1) }
}

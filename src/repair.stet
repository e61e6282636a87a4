// Works out where a show is broken, and what each encoder could send to bridge the breaks.
part proofs/repair

import ./cuts { Cuts }
import ./feed { Feed, is_broken }
import ./frames { are_separate, covers, difference, Frame, FrameCount, joined, max_frames, Span }
import ./path

// Of the frames that a feed lacks before a break, an ask takes at most this many.
pub const max_lead_in = 300

// Returns the kept stretches of a show that no feed can play.
pub fn breaks(feeds: [Feed], whole: Span, cuts: Cuts) -> List<Span> {
  require not feeds.is_empty()

  claim every frame: Int {
    covers(result, frame) == (whole.first <= frame < whole.end and is_broken(feeds, frame, cuts))
  }

  claim are_separate(result)

  whole.without(feeds.flat_map(feed => feed.runs(cuts)).sorted_by(run => run.first))
}

// The search finds a path exactly if there's no break.
pub proof fn has_path_unless_broken(feeds: [Feed], frame_count: FrameCount, cuts: Cuts) {
  require feeds.size > 0

  claim if path.shortest(feeds, frame_count, cuts) returns found {
    if breaks(feeds, Span { first: 0, end: frame_count }, cuts) returns gaps {
      (found is not none) == gaps.is_empty()
    }
  }

  if breaks(feeds, Span { first: 0, end: frame_count }, cuts) returns gaps {
    prove gaps.is_empty() or covers(gaps, gaps[0].first)
  }
}

// A feed lacks this frame, and would have to play through it to get to a broken one. That goes back
// to its last fresh point, since nobody but its encoder knows whether it has a later one, and never
// past a cut.
pub spec fn is_needed(feed: Feed, frame: Int, feeds: [Feed], whole: Span, cuts: Cuts) -> Bool {
  whole.first <= frame and not feed.has(frame) and any broken in frame..whole.end {
    is_broken(feeds, broken, cuts)
      and feed.has_no_fresh_point(frame, broken)
      and cuts.has_none(frame, broken)
  }
}

// This frame is broken, or the feed lacks at most `lead_in` frames from it up to a broken one.
pub spec fn is_near(
  feed: Feed,
  frame: Int,
  feeds: [Feed],
  whole: Span,
  cuts: Cuts,
  lead_in: Int,
) -> Bool {
  any broken in frame..whole.end {
    is_broken(feeds, broken, cuts) and feed.count_lacking(frame, broken) <= lead_in
  }
}

// This is the last frame that the feed lacks on its way to a broken one.
pub spec fn is_next(feed: Feed, frame: Int, broken: Int, cuts: Cuts) -> Bool {
  frame <= broken
    and not feed.has(frame)
    and cuts.has_none(frame, broken)
    and every later in frame + 1..broken + 1 { feed.has(later) }
}

// The frames that a feed lacks to play through a show's breaks.
pub data Needs {
  near: List<Span>,  // those in a break or in its lead-in, which the encoder is asked for
  far: List<Span>,   // the rest, which only matter if a lead-in has no fresh point
  breaks: List<Span>,
}

// This is the last near frame up to a break's first.
pub spec fn Needs.is_last_for(self, gap: Span, frame: Int) -> Bool {
  frame <= gap.first
    and covers(@near, frame)
    and every later in frame + 1..gap.first + 1 { not covers(@near, later) }
}

pub fn needs(feeds: [Feed], number: Size, whole: Span, cuts: Cuts, lead_in: Size) -> Needs {
  require number < feeds.size

  claim every frame: Int {
    (covers(result.near, frame) or covers(result.far, frame))
      == is_needed(feeds[number], frame, feeds, whole, cuts)
  }

  claim every frame: Int {
    if is_needed(feeds[number], frame, feeds, whole, cuts) {
      covers(result.near, frame) == is_near(feeds[number], frame, feeds, whole, cuts, lead_in)
        and covers(result.far, frame) != covers(result.near, frame)
    }
  }

  claim are_separate(result.near) and are_separate(result.far)
  claim are_breaks(result.breaks, feeds, whole, cuts)

  // A feed is asked for all that it lacks of a break, and for no frame that it has or that's cut.
  claim every frame in whole.first..whole.end {
    if is_broken(feeds, frame, cuts) and not feeds[number].has(frame) { covers(result.near, frame) }
  }

  claim every frame: Int {
    if covers(result.near, frame) { not feeds[number].has(frame) and not cuts.has(frame) }
  }

  // The frame that a feed lacks next is never left out, however short the lead-in.
  claim every gap in result.breaks {
    every frame in whole.first..whole.end {
      if lead_in > 0 and is_next(feeds[number], frame, gap.first, cuts) {
        result.is_last_for(gap, frame)
      }
    }
  }

  gaps = breaks(feeds, whole, cuts)
  needed = all_needed(feeds, number, whole, cuts, gaps)
  far = before_lead_ins(needed, gaps, lead_in)
  prove every frame: Int {
    if covers(needed, frame) {
      covers(far, frame) != is_near(feeds[number], frame, feeds, whole, cuts, lead_in)
    }
  } by {
    is_near_unless_far(feeds[number], feeds, whole, cuts, gaps, needed, far, lead_in, frame)
  }

  prove every gap in gaps {
    every frame in whole.first..whole.end {
      if lead_in > 0 and is_next(feeds[number], frame, gap.first, cuts) {
        covers(needed, frame) and not covers(far, frame)
      }
    }
  } by {
    next_is_near(feeds, number, whole, cuts, lead_in, frame, gap.first)
  }

  Needs { near: difference(needed, far), far, breaks: gaps }
}

// Returns the needed frames between breaks, apart from the last `lead_in` before each break. A
// lead-in that went back past the previous break would take nothing that its lead-in doesn't.
fn before_lead_ins(needed: [Span], gaps: [Span], lead_in: Size) -> List<Span> {
  proved require are_separate(needed) and are_separate(gaps)

  claim are_far(result, needed, gaps, gaps.size, lead_in) and are_separate(result)

  var far = List<Span>()
  for i, gap in gaps {
    invariant are_far(far, needed, gaps, i, lead_in)  // The earlier breaks are done.
    invariant every span in far { span.end < end_before(gaps, i) }

    first = if i == 0 { 0 } else { gaps[i - 1].end }
    if gap.first - first <= lead_in { continue }

    between = within(needed, Span { first, end: gap.first })
    added = without_last(between, lead_in)
    prove every frame in first..gap.first {
      count_covered(between, frame, max_frames) == count_covered(needed, frame, gap.first)
    } by {
      split_count(between, frame, gap.first, max_frames)
    }

    prove every span in added { covers(added, span.first) and covers(added, span.end - 1) }
    far.append(added)
  }

  far
}

// Returns the parts of `spans` that are in `window`.
fn within(spans: [Span], window: Span) -> List<Span> {
  proved require are_separate(spans)

  claim every frame: Int {
    covers(result, frame) == (covers(spans, frame) and window.first <= frame < window.end)
  }

  claim are_separate(result)

  from = spans.partition_point(span => span.end <= window.first)
  to = spans.partition_point(span => span.first < window.end)
  window.without(window.without(spans[from..to]))
}

// Returns all but the last `count` frames of `spans`.
fn without_last(spans: [Span], count: Size) -> List<Span> {
  proved require are_separate(spans)

  claim every frame: Int {
    covers(result, frame)
      == (covers(spans, frame) and count_covered(spans, frame, max_frames) > count)
  }

  claim are_separate(result)

  var left = count
  for i, span in reverse spans {
    invariant left == count - count_covered(spans, start_of(spans, i), max_frames)

    proof counts_back(spans, i)
    if span.size() > left {
      return spans[..i] + [Span { first: span.first, end: span.end - left }]
    }

    left -= span.size()
  }

  []
}

fn all_needed(feeds: [Feed], number: Size, whole: Span, cuts: Cuts, gaps: [Span]) -> List<Span> {
  require number < feeds.size
  proved require are_breaks(gaps, feeds, whole, cuts)

  claim every frame: Int {
    covers(result, frame) == is_needed(feeds[number], frame, feeds, whole, cuts)
  }

  claim are_separate(result)

  feed = feeds[number]
  stretches = whole.without(feed.runs(cuts))
  prove every stretch in stretches {
    not covers(stretches, stretch.end) and covers(stretches, stretch.end - 1)
  }

  prove every stretch in stretches {
    every frame in stretch.first..stretch.end { covers(stretches, frame) }
  }

  // This is what `needs_in` relies on.
  prove every stretch in stretches { is_unplayable(feed, stretch, whole, cuts) }

  var needed = List<Span>()
  for done, stretch in stretches {
    invariant every frame: Int {
      covers(needed, frame)
        == (covers(stretches[..done], frame) and is_needed(feed, frame, feeds, whole, cuts))
    }

    invariant every span in needed { done > 0 and span.end <= stretches[done - 1].end }

    needed.append(needs_in(feeds, number, whole, cuts, gaps, stretch))
  }

  needed
}

// Returns a feed's holes in a stretch that it can't play, up to the end of the last break there.
fn needs_in(
  feeds: [Feed],
  number: Size,
  whole: Span,
  cuts: Cuts,
  gaps: [Span],
  stretch: Span,
) -> List<Span> {
  require number < feeds.size
  proved require is_unplayable(feeds[number], stretch, whole, cuts)
  proved require are_breaks(gaps, feeds, whole, cuts)

  claim every frame: Int {
    covers(result, frame)
      == (stretch.first <= frame < stretch.end
        and is_needed(feeds[number], frame, feeds, whole, cuts))
  }

  claim are_separate(result)
  claim every span in result { stretch.first <= span.first and span.end <= stretch.end }

  proof has_fresh_point_only_after(feeds[number], stretch, whole, cuts)
  begun = gaps[..gaps.partition_point(gap => gap.first < stretch.end)]

  if begun.last() is some(gap) and gap.end > stretch.first {
    prove covers(gaps, gap.end - 1) and is_broken(feeds, gap.end - 1, cuts)

    holes = feeds[number].holes(Span { first: stretch.first, end: gap.end })
    prove every hole in holes { covers(holes, hole.first) and covers(holes, hole.end - 1) }

    holes
  } else {
    []
  }
}

// ## Asking for more

// Returns more to ask of an encoder whose lead-in has turned out to have no fresh point, and takes
// that out of `withheld`, the frames that its earlier asks left out. It returns nothing while every
// break is still waiting for a frame that has been asked for.
pub fn Needs.follow_up(self, edit withheld: List<Span>) -> List<Span> {
  proved require are_separate(@near) and are_separate(withheld)

  claim are_separate(withheld)

  // It asks only for near frames, and all that it doesn't ask for stays withheld.
  claim every frame: Int {
    covers(old withheld, frame) == (covers(result, frame) or covers(withheld, frame))
      and if covers(result, frame) { covers(@near, frame) and not covers(withheld, frame) }
  }

  // No break is left waiting for a frame that hasn't been asked for, and that's its only reason.
  claim every gap in @breaks {
    every frame: Int {
      if @is_last_for(gap, frame) { not covers(withheld, frame) }
    }
  }

  claim result.is_empty() or any gap in @breaks {
    any frame: Int { @is_last_for(gap, frame) and covers(old withheld, frame) }
  }

  if not @breaks.any(gap => @waits_for(gap, withheld)) { return [] }

  still_withheld = difference(withheld, @near)
  difference(replace(edit withheld, still_withheld), withheld)
}

// Returns whether the last frame that's needed to get to a break's first is a withheld one.
fn Needs.waits_for(self, gap: Span, withheld: [Span]) -> Bool {
  proved require are_separate(@near) and are_separate(withheld)

  claim result == any frame: Int { @is_last_for(gap, frame) and covers(withheld, frame) }

  span = @near[..@near.partition_point(it => it.first <= gap.first)].last() else return false
  frame = min(span.end - 1, gap.first)
  prove @is_last_for(gap, frame)
  withheld.get(withheld.partition_point(it => it.end <= frame)) is some(it) and it.has(frame)
}

// Returns false if the frames that were just added can't have called for a follow-up. That takes
// more than `lead_in` frames in a row that the feed has and can't play, so `nearby` needs only its
// pieces that are within `lead_in` of them.
pub fn may_need_follow_up(nearby: Feed, added: Span, lead_in: Size) -> Bool {
  window = added.widened(lead_in)
  unplayable = window.without(joined(nearby.holes(window) + nearby.runs(Cuts {})))
  unplayable.any(stretch => stretch.size() > lead_in)
}

// The rounds can't stall. If an encoder's own copy can play a broken frame, then it has the frame
// that its feed lacks next, which is one that it's asked for.
pub proof fn has_next_frame(feed: Feed, original: Feed, broken: Int, cuts: Cuts) {
  require every frame: Frame {
    if feed.has(frame) { feed.agrees_at(original, frame) }
  }

  require original.can_reach(broken, cuts), not feed.can_reach(broken, cuts)

  claim any frame: Frame { is_next(feed, frame, broken, cuts) and original.has(frame) }

  prove every first: Frame {
    if first <= broken
        and original.is_fresh(first)
        and every f in first..broken + 1 { original.has(f) and not cuts.has(f) } {
      any frame: Frame { is_next(feed, frame, broken, cuts) and original.has(frame) }
    }
  } by {
    spec last = last_lacking(feed, first, broken)
    prove first <= last
    prove is_next(feed, last, broken, cuts) and original.has(last)
  }
}

// `feed` was uploaded from an encoder's `original`. `repaired` has its frames, and those of the
// needed ones that the original has. It may have others too.
pub spec fn is_answer(
  feed: Feed,
  original: Feed,
  repaired: Feed,
  feeds: [Feed],
  whole: Span,
  cuts: Cuts,
) -> Bool {
  every frame: Frame {
    if feed.has(frame) {
      feed.agrees_at(original, frame) and repaired.agrees_at(original, frame)
    } else if original.has(frame) and is_needed(feed, frame, feeds, whole, cuts) {
      repaired.agrees_at(original, frame)
    }
  }
}

// The needed frames are enough. If the encoders' own copies have a path, then so do the feeds, once
// each encoder has sent what it has of them, near and far.
pub proof fn asks_bridge_the_breaks(
  feeds: [Feed],
  originals: [Feed],
  repaired: [Feed],
  whole: Span,
  cuts: Cuts,
) {
  require whole.first == 0, originals.size == feeds.size, repaired.size == feeds.size
  require every i in 0..feeds.size {
    is_answer(feeds[i], originals[i], repaired[i], feeds, whole, cuts)
  }

  claim every frame in 0..whole.end {
    if is_broken(repaired, frame, cuts) { is_broken(originals, frame, cuts) }
  } by {
    if originals.find_where(original => original.can_reach(frame, cuts)) is some(i) {
      if not is_broken(feeds, frame, cuts) {
        prove every k in 0..feeds.size {
          if feeds[k].can_reach(frame, cuts) { repaired[k].can_reach(frame, cuts) }
        }
      } else {
        prove every first: Frame {
          if first <= frame
              and originals[i].is_fresh(first)
              and every f in first..frame + 1 { originals[i].has(f) and not cuts.has(f) } {
            repaired[i].can_reach(frame, cuts)
          }
        } by {
          is_bridged(feeds, feeds[i], originals[i], repaired[i], whole, cuts, first, frame)
        }
      }
    }
  }
}

// Works out where a show is broken, and what each encoder could send to bridge the breaks.
part proofs/repair

import ./cuts { Cuts }
import ./feed { Feed, is_broken }
import ./frames {
  all_frames, are_separate, covers, difference, Frame, FrameCount, joined, max_frames, Span,
}
import ./path

// Of the frames that a feed lacks before a break, an ask takes this many. If the feed has more than
// that in a row just before the break, it takes as many, so each follow-up doubles the way back.
pub const least_lead_in = 300

// Returns the kept stretches of a show that no feed can play.
pub fn find_breaks(feeds: [Feed], whole: Span, cuts: Cuts) -> List<Span> {
  require not feeds.is_empty()

  claim every frame: Int {
    covers(result, frame) == (whole.first <= frame < whole.end and is_broken(feeds, frame, cuts))
  }

  claim are_separate(result)

  whole.without(feeds.flat_map(feed => feed.runs(cuts)).sorted_by(run => run.first))
}

// The search finds a path exactly if there's no break.
pub proof fn has_path_unless_broken(feeds: [Feed], frame_count: FrameCount, cuts: Cuts) {
  require feeds.size > 0

  claim if path.shortest(feeds, frame_count, cuts) returns found {
    if find_breaks(feeds, Span { first: 0, end: frame_count }, cuts) returns breaks {
      (found is not none) == breaks.is_empty()
    }
  }

  if find_breaks(feeds, Span { first: 0, end: frame_count }, cuts) returns breaks {
    prove breaks.is_empty() or covers(breaks, breaks[0].first)
  }
}

// A feed lacks this frame, and would have to play through it to get to a broken one. That goes back
// to its last fresh point, since nobody but its encoder knows whether it has a later one, and never
// past a cut.
pub spec fn is_needed(feed: Feed, frame: Int, feeds: [Feed], whole: Span, cuts: Cuts) -> Bool {
  whole.first <= frame and not feed.has(frame) and any broken in frame..whole.end {
    is_broken(feeds, broken, cuts)
      and feed.has_no_fresh_point(frame, broken)
      and cuts.has_none(frame, broken)
  }
}

// Playback would go from this frame to the later one with no fresh point and no cut on the way.
pub spec fn leads_to(feed: Feed, frame: Int, later: Int, cuts: Cuts) -> Bool {
  feed.has_no_fresh_point(frame, later) and cuts.has_none(frame, later)
}

// From this frame up to `first`, the feed lacks at most `lead_in` frames, or no more than it has in
// a row just before `first`.
pub spec fn is_in_reach(feed: Feed, frame: Int, first: Int, lead_in: Int) -> Bool {
  count = feed.count_lacking(frame, first)
  count <= lead_in or every had in first - count..first { feed.has(had) }
}

// This frame is broken, or in the lead-in of a break.
pub spec fn is_near(
  feed: Feed,
  frame: Int,
  feeds: [Feed],
  whole: Span,
  cuts: Cuts,
  lead_in: Int,
) -> Bool {
  is_broken(feeds, frame, cuts) or any first in frame + 1..whole.end {
    is_broken(feeds, first, cuts)
      and not is_broken(feeds, first - 1, cuts)
      and leads_to(feed, frame, first, cuts)
      and is_in_reach(feed, frame, first, lead_in)
  }
}

// This is the last frame that the feed lacks on its way to a broken one.
pub spec fn is_next(feed: Feed, frame: Int, broken: Int, cuts: Cuts) -> Bool {
  frame <= broken
    and not feed.has(frame)
    and cuts.has_none(frame, broken)
    and every later in frame + 1..broken + 1 { feed.has(later) }
}

// The frames that a feed lacks to play through a show's breaks.
pub data Needs {
  near: List<Span>,      // those in a break or in its lead-in, which the encoder is asked for
  withheld: List<Span>,  // the rest, which only matter if a lead-in has no fresh point
  breaks: List<Span>,
}

// This is the last near frame up to a break's first.
pub spec fn Needs.is_last_for(self, break_span: Span, frame: Int) -> Bool {
  frame <= break_span.first
    and covers(@near, frame)
    and every later in frame + 1..break_span.first + 1 { not covers(@near, later) }
}

pub fn needs(feeds: [Feed], number: Size, whole: Span, cuts: Cuts, lead_in: Size) -> Needs {
  require number < feeds.size

  claim every frame: Int {
    (covers(result.near, frame) or covers(result.withheld, frame))
      == is_needed(feeds[number], frame, feeds, whole, cuts)
  }

  claim every frame: Int {
    if is_needed(feeds[number], frame, feeds, whole, cuts) {
      covers(result.near, frame) == is_near(feeds[number], frame, feeds, whole, cuts, lead_in)
        and covers(result.withheld, frame) != covers(result.near, frame)
    }
  }

  claim are_separate(result.near) and are_separate(result.withheld)
  claim are_breaks(result.breaks, feeds, whole, cuts)

  // A feed is asked for all that it lacks of a break, and for no frame that it has or that's cut.
  claim every frame in whole.first..whole.end {
    if is_broken(feeds, frame, cuts) and not feeds[number].has(frame) { covers(result.near, frame) }
  }

  claim every frame: Int {
    if covers(result.near, frame) { not feeds[number].has(frame) and not cuts.has(frame) }
  }

  // The frame that a feed lacks next is never left out, however short the lead-in.
  claim every break_span in result.breaks {
    every frame in whole.first..whole.end {
      if lead_in > 0 and is_next(feeds[number], frame, break_span.first, cuts) {
        result.is_last_for(break_span, frame)
      }
    }
  }

  feed = feeds[number]
  breaks = find_breaks(feeds, whole, cuts)
  (runs, holes) = (feed.runs(cuts), feed.holes(all_frames))
  totals = running_totals(feed, holes)

  // Each break has its own way and its own ask, which may go back past earlier breaks.
  var ways = List<Span>(), asks = List<Span>()
  for done, break_span in breaks {
    invariant are_ways(ways, breaks[..done], feed, whole, cuts)

    // An ask is the part of its way that the lead-in reaches.
    invariant are_asks(asks, breaks[..done], feed, whole, cuts, lead_in)

    first = max(way_start(feed, cuts, runs, break_span.first), whole.first)
    ways.push(Span { first, end: break_span.end })
    asks.push(Span {
      first: max(first, lead_in_start(feed, holes, totals, break_span.first, lead_in)),
      end: break_span.end,
    })
  }

  needed = difference(holes, difference([all_frames], ways))
  withheld = difference(needed, asks)
  prove every frame: Int {
    covers(needed, frame) == is_needed(feed, frame, feeds, whole, cuts)
  } by {
    is_needed_on_a_way(feeds, number, whole, cuts, breaks, ways, frame)
  }

  prove every frame: Int {
    if covers(needed, frame) {
      covers(asks, frame) == is_near(feed, frame, feeds, whole, cuts, lead_in)
    }
  } by {
    is_near_in_an_ask(feed, feeds, whole, cuts, breaks, asks, lead_in, frame)
  }

  prove every break_span in breaks {
    every frame in whole.first..whole.end {
      if lead_in > 0 and is_next(feeds[number], frame, break_span.first, cuts) {
        covers(needed, frame) and not covers(withheld, frame)
      }
    }
  } by {
    next_is_near(feeds, number, whole, cuts, lead_in, frame, break_span.first)
  }

  Needs { near: difference(needed, withheld), withheld, breaks }
}

// Returns where a feed's way to a broken frame begins, which is where its last run before it ends.
fn way_start(feed: Feed, cuts: Cuts, runs: [Span], broken: Frame) -> Frame {
  proved require are_separate(runs) and not feed.carries(broken, cuts)
  proved require every frame: Int { covers(runs, frame) == feed.carries(frame, cuts) }

  claim result <= broken
  claim every frame in 0..broken {
    if not feed.has(frame) { (frame >= result) == leads_to(feed, frame, broken, cuts) }
  }

  start = runs[..runs.partition_point(run => run.end <= broken)].last()?.end else 0
  prove start == 0 or covers(runs, start - 1)
  start
}

// Returns how many frames a feed lacks before each of its holes.
fn running_totals(feed: Feed, holes: [Span]) -> List<Int> {
  proved require are_holes(holes, feed)

  claim are_totals(result, holes, feed)

  var totals = List<Int>(), total = 0
  for i, hole in holes {
    invariant total == feed.count_lacking(0, end_before(holes, i))

    proof counts_through(feed, holes, i)
    totals.push(total)
    total += hole.size()
  }

  totals
}

// Returns how far back the lead-in of the break at `first` reaches, if nothing stops it sooner.
fn lead_in_start(feed: Feed, holes: [Span], totals: [Int], first: Frame, lead_in: Size) -> Int {
  proved require are_holes(holes, feed) and are_totals(totals, holes, feed)

  claim result <= first
  claim every frame in 0..first {
    if not feed.has(frame) {
      (frame >= result) == is_in_reach(feed, frame, first, lead_in)
    }
  }

  begun = holes.partition_point(hole => hole.first < first)
  if begun == 0 { return 0 }

  last = holes[begun - 1]
  had_from = min(last.end, first)
  lacking = totals[begun - 1] + had_from - last.first
  left_out = max(lacking - max(lead_in, first - had_from), 0)

  at = totals[..begun].partition_point(total => total <= left_out) - 1
  start = holes[at].first + left_out - totals[at]
  proof counts_through(feed, holes, begun - 1)
  proof counts_through(feed, holes, at)
  prove if at + 1 < begun { start <= holes[at].end } by {
    if at + 1 < begun { counts_through(feed, holes, at + 1) }
  }

  // The lead-in begins just after the lacking frames that it leaves out.
  prove feed.count_lacking(0, start) == left_out
  prove every frame in 0..first {
    if not feed.has(frame) { (frame >= start) == is_in_reach(feed, frame, first, lead_in) }
  } by {
    reaches_back(feed, frame, start, had_from, first, lead_in)
  }

  start
}

// ## Asking for more

// Returns more to ask of an encoder whose lead-in has turned out to have no fresh point, and takes
// that out of `withheld`, the frames that its earlier asks left out, which may be more than a new
// ask would. It returns nothing while every break is waiting for a frame that has been asked for.
pub fn Needs.follow_up(self, edit withheld: List<Span>) -> List<Span> {
  proved require are_separate(@near) and are_separate(withheld)

  claim are_separate(withheld)

  // It asks only for near frames, and all that it doesn't ask for stays withheld.
  claim every frame: Int {
    covers(old withheld, frame) == (covers(result, frame) or covers(withheld, frame))
      and if covers(result, frame) { covers(@near, frame) and not covers(withheld, frame) }
  }

  // No break is left waiting for a frame that hasn't been asked for, and that's its only reason.
  claim every break_span in @breaks {
    every frame: Int {
      if @is_last_for(break_span, frame) { not covers(withheld, frame) }
    }
  }

  claim result.is_empty() or any break_span in @breaks {
    any frame: Int {
      @is_last_for(break_span, frame) and covers(old withheld, frame)
    }
  }

  if not @breaks.any(break_span => @waits_for(break_span, withheld)) { return [] }

  still_withheld = difference(withheld, @near)
  difference(replace(edit withheld, still_withheld), withheld)
}

// Returns whether the last frame that's needed to get to a break's first is a withheld one.
fn Needs.waits_for(self, break_span: Span, withheld: [Span]) -> Bool {
  proved require are_separate(@near) and are_separate(withheld)

  claim result == any frame: Int { @is_last_for(break_span, frame) and covers(withheld, frame) }

  span = @near[..@near.partition_point(it => it.first <= break_span.first)].last() else return false
  frame = min(span.end - 1, break_span.first)
  prove @is_last_for(break_span, frame)
  withheld.get(withheld.partition_point(it => it.end <= frame)) is some(it) and it.has(frame)
}

// Returns false if the frames that were just added can't have called for a follow-up. That takes
// more than `lead_in` frames in a row that the feed has and can't play, so `nearby` needs only its
// pieces that are within `lead_in` of them.
pub fn may_need_follow_up(nearby: Feed, added: Span, lead_in: Size) -> Bool {
  window = added.widened(lead_in)
  unplayable = window.without(joined(nearby.holes(window) + nearby.runs(Cuts {})))
  unplayable.any(stretch => stretch.size() > lead_in)
}

// The rounds can't stall. If an encoder's own copy can play a broken frame, then it has the frame
// that its feed lacks next, which is one that it's asked for.
pub proof fn has_next_frame(feed: Feed, original: Feed, broken: Int, cuts: Cuts) {
  require every frame: Frame {
    if feed.has(frame) { feed.agrees_at(original, frame) }
  }

  require original.can_reach(broken, cuts), not feed.can_reach(broken, cuts)

  claim any frame: Frame { is_next(feed, frame, broken, cuts) and original.has(frame) }

  prove every first: Frame {
    if first <= broken
        and original.is_fresh(first)
        and every f in first..broken + 1 { original.has(f) and not cuts.has(f) } {
      any frame: Frame { is_next(feed, frame, broken, cuts) and original.has(frame) }
    }
  } by {
    spec last = last_lacking(feed, first, broken)
    prove first <= last
    prove is_next(feed, last, broken, cuts) and original.has(last)
  }
}

// `feed` was uploaded from an encoder's `original`. `repaired` has its frames, and those of the
// needed ones that the original has. It may have others too.
pub spec fn is_answer(
  feed: Feed,
  original: Feed,
  repaired: Feed,
  feeds: [Feed],
  whole: Span,
  cuts: Cuts,
) -> Bool {
  every frame: Frame {
    if feed.has(frame) {
      feed.agrees_at(original, frame) and repaired.agrees_at(original, frame)
    } else if original.has(frame) and is_needed(feed, frame, feeds, whole, cuts) {
      repaired.agrees_at(original, frame)
    }
  }
}

// The needed frames are enough. If the encoders' own copies have a path, then so do the feeds, once
// each encoder has sent what it has of them, including those that were withheld at first.
pub proof fn needed_frames_bridge_the_breaks(
  feeds: [Feed],
  originals: [Feed],
  repaired: [Feed],
  whole: Span,
  cuts: Cuts,
) {
  require whole.first == 0, originals.size == feeds.size, repaired.size == feeds.size
  require every i in 0..feeds.size {
    is_answer(feeds[i], originals[i], repaired[i], feeds, whole, cuts)
  }

  claim every frame in 0..whole.end {
    if is_broken(repaired, frame, cuts) { is_broken(originals, frame, cuts) }
  } by {
    if originals.find_where(original => original.can_reach(frame, cuts)) is some(i) {
      if not is_broken(feeds, frame, cuts) {
        prove every k in 0..feeds.size {
          if feeds[k].can_reach(frame, cuts) { repaired[k].can_reach(frame, cuts) }
        }
      } else {
        prove every first: Frame {
          if first <= frame
              and originals[i].is_fresh(first)
              and every f in first..frame + 1 { originals[i].has(f) and not cuts.has(f) } {
            repaired[i].can_reach(frame, cuts)
          }
        } by {
          is_bridged(feeds, feeds[i], originals[i], repaired[i], whole, cuts, first, frame)
        }
      }
    }
  }
}

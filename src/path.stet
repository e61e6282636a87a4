// Finds the path through a show's feeds that has the fewest switches.
part proofs/path

import ./cuts { Cuts }
import ./feed { Feed, is_broken }
import ./frames { are_separate, covers, Frame, FrameCount, Span }

// A stretch of one feed, by its position in the show's list of feeds.
pub data Splice { feed: Size, span: Span }

pub spec fn is_on_air(splices: [Splice], frame: Int) -> Bool {
  any splice in splices { splice.span.first <= frame < splice.span.end }
}

// The splices have each of the show's kept frames once, in order, and no other frame.
pub spec fn have_kept_frames(splices: [Splice], frame_count: Int, cuts: Cuts) -> Bool {
  every j in 0..splices.size {
    every i in 0..j { splices[i].span.end <= splices[j].span.first }
  }
    and every frame: Int {
      is_on_air(splices, frame) == (0 <= frame < frame_count and not cuts.has(frame))
    }
}

// Each splice of a complete path enters its feed at a fresh point, and takes only frames that the
// feed has. No splice spans a cut, so that goes for each place where the show resumes.
pub spec fn is_path(splices: [Splice], feeds: [Feed], frame_count: Int, cuts: Cuts) -> Bool {
  have_kept_frames(splices, frame_count, cuts) and every splice in splices {
    splice.feed < feeds.size and feeds[splice.feed].can_play(splice.span)
  }
}

// Each splice after the first is a real switch, or comes after a cut.
spec fn are_apart(splices: [Splice]) -> Bool {
  every i in 1..splices.size {
    splices[i - 1].feed != splices[i].feed or splices[i - 1].span.end < splices[i].span.first
  }
}

// How many splices are from another feed than the one before them.
pub spec fn switches(splices: [Splice]) -> Int {
  claim result >= 0

  last = splices.size - 1
  if last < 1 { return 0 }
  switches(splices[..last]) + if splices[last - 1].feed == splices[last].feed { 0 } else { 1 }
}

pub spec fn frames_of(splices: [Splice]) -> [Int] {
  splices.flat_map(splice => range_list(splice.span.first, splice.span.end))
}

// Played one after another, a path's splices give each of the show's kept frames once, in order.
pub proof fn plays_each_frame_once(splices: [Splice], frame_count: Int, cuts: Cuts) {
  require have_kept_frames(splices, frame_count, cuts), frame_count >= 0

  claim frames_of(splices) == cuts.kept_frames(0, frame_count)

  plays_up_to(splices, frame_count, cuts, splices.size)
  skips_only_cuts(splices, frame_count, cuts, splices.size)
  cuts.split_frames(0, reach_of(splices, splices.size), frame_count)
}

// Returns the splice list, or none if there's no complete path. Where paths tie, it takes the feed
// that's listed first.
pub fn shortest(feeds: [Feed], frame_count: FrameCount, cuts: Cuts) -> List<Splice>? {
  require not feeds.is_empty()

  claim if result is some(splices) { is_path(splices, feeds, frame_count, cuts) }
  claim if result is some(splices) { are_apart(splices) }

  // If there's any path then one is found, and it has no more switches.
  claim every other: List<Splice> {
    if is_path(other, feeds, frame_count, cuts) {
      result is some(splices) and switches(splices) <= switches(other)
    }
  }

  // One is found exactly if each kept frame can be played in some feed.
  claim (result is none) == any frame in 0..frame_count { is_broken(feeds, frame, cuts) }

  runs = all_runs(feeds, cuts)
  chain = cover(runs, frame_count)
  prove every other: List<Splice> {
    if is_path(other, feeds, frame_count, cuts) {
      reach_of(chain, chain.size) >= frame_count and chain.size <= switches(other) + 1
    }
  } by {
    no_path_is_shorter(feeds, frame_count, cuts, runs, chain, other)
  }

  if chain.last() is not some(last) or last.span.end < frame_count {
    prove is_broken(feeds, reach_of(chain, chain.size), cuts)
    return none
  }

  splices = follow(chain, frame_count, cuts)
  prove every splice in splices {
    splice.feed < feeds.size and feeds[splice.feed].can_play(splice.span)
  } by {
    can_play_part(splice, chain, feeds, cuts)
  }

  proof has_no_broken_frame(splices, feeds, frame_count, cuts)
  splices
}

// Enters each run where it begins, leaves it where the next one does, and leaves out the cuts.
fn follow(chain: [Splice], frame_count: FrameCount, cuts: Cuts) -> List<Splice> {
  proved require chain.size > 0 and chain[0].span.first == 0
  proved require every i in 0..chain.size { entry(chain, i + 1, frame_count) <= chain[i].span.end }
  proved require every i in 0..chain.size { chain[i].span.first <= frame_count }
  proved require every i in 1..chain.size { chain[i - 1].feed != chain[i].feed }

  claim have_kept_frames(result, frame_count, cuts)
  claim switches(result) < chain.size and are_apart(result)
  claim every splice in result {
    any run in chain { is_part_of(splice, run, cuts) }
  }

  var splices = List<Splice>()
  for i, run in chain {
    invariant have_kept_frames(splices, entry(chain, i, frame_count), cuts)
    invariant (splices.size == 0 or switches(splices) < i) and are_apart(splices)

    invariant if splices.last() is some(last) {
      i > 0 and (last.span.end < entry(chain, i, frame_count) or last.feed == chain[i - 1].feed)
    }

    end = if i + 1 < chain.size { chain[i + 1].span.first } else { frame_count }
    spans = cuts.kept(Span { first: run.span.first, end })
    added = spans.map(span => Splice { feed: run.feed, span })
    proof adds_one_switch(splices, added, run.feed)
    proof adds_kept_frames(splices, spans, added, run.span.first, end, cuts)
    splices.append(added)
  }

  splices
}

// Returns all the feeds' runs, in the order of their first frames.
fn all_runs(feeds: [Feed], cuts: Cuts) -> List<Splice> {
  claim are_runs(result, feeds, cuts)
  claim every i in 0..result.size {
    every j in i..result.size { result[i].span.first <= result[j].span.first }
  }

  var runs = List<Splice>()
  for number, feed in feeds {
    spans = feed.runs(cuts)
    runs.append(spans.map(span => Splice { feed: number, span }))
  }

  runs.sort_by(run => run.span.first)
  runs
}

// Returns the fewest runs that get to the show's end, or else as far as any can. Of the runs that
// begin in time to carry on from those already chosen, it always takes the one that goes furthest.
fn cover(runs: [Splice], frame_count: FrameCount) -> List<Splice> {
  proved require every i in 0..runs.size {
    every j in i..runs.size { runs[i].span.first <= runs[j].span.first }
  }

  claim is_greedy(result, runs, frame_count)
  claim reach_of(result, result.size) >= frame_count
    or none_passes(runs, reach_of(result, result.size), reach_of(result, result.size))

  var chain = List<Splice>(), reach: Frame = 0, next = 0
  while reach < frame_count {
    invariant reach == reach_of(chain, chain.size) and is_greedy(chain, runs, frame_count)
    invariant 0 <= next <= runs.size and every i in 0..next { runs[i].span.end <= reach }

    var best: Splice? = none
    while next < runs.size and runs[next].span.first <= reach {
      invariant every i in 0..next { runs[i].span.end <= (best?.span.end else reach) }
      invariant if best is some(found) {
        runs.has(found) and found.span.first <= reach < found.span.end
      }

      run = runs[next]
      if run.span.end > reach and (best is not some(other) or is_better(run, other)) { best = run }
      next += 1
    }

    chosen = best else break
    chain.push(chosen)
    reach = chosen.span.end
  }

  chain
}

fn is_better(run: Splice, other: Splice) -> Bool {
  run.span.end > other.span.end or (run.span.end == other.span.end and run.feed < other.feed)
}

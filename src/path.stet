// Finds the path through a show's feeds that has the fewest switches.
part proofs/path

import ./feed { Feed, is_broken }
import ./frames { Frame, FrameCount, Span }

// A stretch of one feed, by its position in the show's list of feeds.
pub data Splice { feed: Size, span: Span }

// A complete path goes from the show's first frame to its last, with no gap and no overlap. It
// enters each feed at a fresh point, and takes only frames that the feed has.
pub spec fn is_path(splices: [Splice], feeds: [Feed], frame_count: Int) -> Bool {
  splices.size > 0
    and splices[0].span.first == 0
    and splices[splices.size - 1].span.end == frame_count
    and every i in 1..splices.size { splices[i - 1].span.end == splices[i].span.first }
    and every splice in splices {
      splice.feed < feeds.size and feeds[splice.feed].can_play(splice.span)
    }
}

// Played one after another, a path's splices give each of the show's frames once, in order.
pub proof fn plays_each_frame_once(splices: [Splice], feeds: [Feed], frame_count: Int) {
  require is_path(splices, feeds, frame_count)

  claim splices.flat_map(splice => range_list(splice.span.first, splice.span.end))
    == range_list(0, frame_count)

  plays_up_to(splices, feeds, frame_count, splices.size)
}

// Returns the splice list, or none if there's no complete path. Where paths tie, it takes the feed
// that's listed first.
pub fn shortest(feeds: [Feed], frame_count: FrameCount) -> List<Splice>? {
  claim if result is some(splices) { is_path(splices, feeds, frame_count) }

  // Each splice after the first is a real switch.
  claim if result is some(splices) {
    every i in 1..splices.size { splices[i - 1].feed != splices[i].feed }
  }

  // If there's any path then one is found, and it's no longer.
  claim every other: List<Splice> {
    if is_path(other, feeds, frame_count) { result is some(splices) and splices.size <= other.size }
  }

  // One is found exactly if each frame can be played in some feed.
  claim (result is none) == any frame in 0..frame_count { is_broken(feeds, frame) }

  runs = playable_runs(feeds)
  chain = cover(runs, frame_count)
  prove every other: List<Splice> {
    if is_path(other, feeds, frame_count) {
      reach_of(chain, chain.size) >= frame_count and chain.size <= other.size
    }
  } by {
    no_path_is_shorter(feeds, frame_count, runs, chain, other)
  }

  if chain.last() is not some(last) or last.span.end < frame_count {
    prove is_broken(feeds, reach_of(chain, chain.size))
    return none
  }

  // Each run is entered where it begins, and is left where the next one does.
  var splices = List<Splice>()
  for i, run in chain {
    invariant splices.size == i
    invariant every j in 0..i {
      splices[j].feed == chain[j].feed
        and splices[j].span.first == chain[j].span.first
        and splices[j].span.end
          == if j + 1 < chain.size { chain[j + 1].span.first } else { frame_count }
    }

    end = if i + 1 < chain.size { chain[i + 1].span.first } else { frame_count }
    splices.push(Splice { feed: run.feed, span: Span { first: run.span.first, end } })
  }

  prove every j in 0..chain.size {
    runs.has(chain[j]) and splices[j].span.end <= chain[j].span.end
  }

  prove every j in 0..chain.size {
    chain[j].feed < feeds.size and feeds[chain[j].feed].can_play(chain[j].span)
  }

  proof has_no_broken_frame(splices, feeds, frame_count, splices.size)
  splices
}

// Returns all the feeds' playable stretches, in the order of their first frames.
fn playable_runs(feeds: [Feed]) -> List<Splice> {
  claim are_runs(result, feeds)
  claim every i in 0..result.size {
    every j in i..result.size { result[i].span.first <= result[j].span.first }
  }

  var runs = List<Splice>()
  for number, feed in feeds {
    spans = feed.playable()
    runs.append(spans.map(span => Splice { feed: number, span }))
  }

  runs.sort_by(run => run.span.first)
  runs
}

// Returns the fewest runs that get to the show's end, or else as far as any can. Of the runs that
// begin in time to carry on from those already chosen, it always takes the one that goes furthest.
fn cover(runs: [Splice], frame_count: FrameCount) -> List<Splice> {
  proved require every i in 0..runs.size {
    every j in i..runs.size { runs[i].span.first <= runs[j].span.first }
  }

  claim is_greedy(result, runs, frame_count)
  claim reach_of(result, result.size) >= frame_count
    or none_passes(runs, reach_of(result, result.size), reach_of(result, result.size))

  var chain = List<Splice>(), reach: Frame = 0, next = 0
  while reach < frame_count {
    invariant reach == reach_of(chain, chain.size) and is_greedy(chain, runs, frame_count)
    invariant 0 <= next <= runs.size and every i in 0..next { runs[i].span.end <= reach }

    var best: Splice? = none
    while next < runs.size and runs[next].span.first <= reach {
      invariant every i in 0..next { runs[i].span.end <= (best?.span.end else reach) }
      invariant if best is some(found) {
        runs.has(found) and found.span.first <= reach < found.span.end
      }

      run = runs[next]
      if run.span.end > reach and (best is not some(other) or is_better(run, other)) { best = run }
      next += 1
    }

    chosen = best else break
    chain.push(chosen)
    reach = chosen.span.end
  }

  chain
}

fn is_better(run: Splice, other: Splice) -> Bool {
  run.span.end > other.span.end or (run.span.end == other.span.end and run.feed < other.feed)
}

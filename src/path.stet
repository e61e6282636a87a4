// Finds the path through a show's feeds that has the fewest switches.
import ./feed { Feed }
import ./frames { Frame, FrameCount, Span }

// A stretch of one feed, by its position in the show's list of feeds.
pub data Splice { feed: Size, span: Span }

// Returns the splice list, or none if there's no complete path. Where paths tie, it takes the feed
// that's listed first.
pub fn shortest(feeds: [Feed], frame_count: FrameCount) -> List<Splice>? {
  chain = try cover(playable_runs(feeds), frame_count)

  // Each run is entered where it begins, and is left where the next one does.
  List.filled_by(chain.size, i => {
    end = if i + 1 < chain.size { chain[i + 1].span.first } else { frame_count }
    Splice { feed: chain[i].feed, span: Span { first: chain[i].span.first, end } }
  })
}

// Returns all the feeds' playable stretches, in the order of their first frames.
fn playable_runs(feeds: [Feed]) -> List<Splice> {
  var runs = List<Splice>()
  for number, feed in feeds {
    for span in feed.playable() { runs.push(Splice { feed: number, span }) }
  }

  runs.sort_by(run => run.span.first)
  runs
}

// Returns the fewest runs that have every frame between them. Of the runs that begin in time to
// carry on from those already chosen, it always takes the one that goes furthest.
fn cover(runs: [Splice], frame_count: FrameCount) -> List<Splice>? {
  var chain = List<Splice>(), reach: Frame = 0, next = 0
  while reach < frame_count {
    var best: Splice? = none
    while next < runs.size and runs[next].span.first <= reach {
      run = runs[next]
      if run.span.end > reach and (best is not some(other) or is_better(run, other)) { best = run }
      next += 1
    }

    chosen = try best
    chain.push(chosen)
    reach = chosen.span.end
  }

  chain
}

fn is_better(run: Splice, other: Splice) -> Bool {
  run.span.end > other.span.end or (run.span.end == other.span.end and run.feed < other.feed)
}

// Why the greedy choice is the best: after any number of splices, no path has got further.
part of path

// A run can be played, and ends at a hole in its feed.
spec fn is_run(run: Splice, feeds: [Feed]) -> Bool {
  run.feed < feeds.size
    and feeds[run.feed].can_play(run.span)
    and not feeds[run.feed].has(run.span.end)
}

// Each of a feed's fresh points is in one of that feed's runs.
spec fn has_runs_of(runs: [Splice], feeds: [Feed], number: Int) -> Bool {
  0 <= number < feeds.size and every frame: Frame {
    if feeds[number].is_fresh(frame) {
      any run in runs {
        run.feed == number and run.span.first <= frame < run.span.end
      }
    }
  }
}

spec fn are_runs(runs: [Splice], feeds: [Feed]) -> Bool {
  every run in runs { is_run(run, feeds) }
    and every number in 0..feeds.size { has_runs_of(runs, feeds, number) }
}

// Returns where the first `count` splices end.
spec fn reach_of(splices: [Splice], count: Int) -> Int {
  if 0 < count <= splices.size { splices[count - 1].span.end } else { 0 }
}

// No run that begins by `reach` goes past `limit`.
spec fn none_passes(runs: [Splice], reach: Int, limit: Int) -> Bool {
  every run in runs {
    if run.span.first <= reach { run.span.end <= limit }
  }
}

// Each link of the chain was needed, and goes as far as any run that could have taken its place.
spec fn is_greedy(chain: [Splice], runs: [Splice], frame_count: Int) -> Bool {
  every i in 0..chain.size {
    runs.has(chain[i])
      and chain[i].span.first <= reach_of(chain, i) < chain[i].span.end
      and reach_of(chain, i) < frame_count
      and none_passes(runs, reach_of(chain, i), chain[i].span.end)
  }
}

// Each of the other path's splices begins at a fresh point and has no hole, so it lies within a
// run. If the chain was level or ahead before that splice, it could have chosen that run.
proof fn stays_ahead(
  feeds: [Feed],
  frame_count: Int,
  runs: [Splice],
  chain: [Splice],
  other: [Splice],
  count: Int,
) {
  require are_runs(runs, feeds),
    is_greedy(chain, runs, frame_count),
    is_path(other, feeds, frame_count)
  require 0 <= count <= other.size
  require count <= chain.size
    or none_passes(runs, reach_of(chain, chain.size), reach_of(chain, chain.size))

  claim reach_of(other, count) <= reach_of(chain, min(count, chain.size))
  decreases count

  if count > 0 {
    stays_ahead(feeds, frame_count, runs, chain, other, count - 1)
  }
}

proof fn no_path_is_shorter(
  feeds: [Feed],
  frame_count: Int,
  runs: [Splice],
  chain: [Splice],
  other: [Splice],
) {
  require are_runs(runs, feeds),
    is_greedy(chain, runs, frame_count),
    is_path(other, feeds, frame_count)
  require reach_of(chain, chain.size) >= frame_count
    or none_passes(runs, reach_of(chain, chain.size), reach_of(chain, chain.size))

  claim reach_of(chain, chain.size) >= frame_count and chain.size <= other.size

  if other.size < chain.size or reach_of(chain, chain.size) < frame_count {
    stays_ahead(feeds, frame_count, runs, chain, other, other.size)
  }
}

proof fn plays_up_to(splices: [Splice], feeds: [Feed], frame_count: Int, count: Int) {
  require is_path(splices, feeds, frame_count), 0 <= count <= splices.size

  claim splices[..count].flat_map(splice => range_list(splice.span.first, splice.span.end))
    == range_list(0, reach_of(splices, count))
  decreases count

  if count > 0 { plays_up_to(splices, feeds, frame_count, count - 1) }
}

proof fn has_no_broken_frame(splices: [Splice], feeds: [Feed], frame_count: Int, count: Int) {
  require is_path(splices, feeds, frame_count), 0 <= count <= splices.size

  claim every frame in 0..reach_of(splices, count) { not is_broken(feeds, frame) }
  decreases count

  if count > 0 { has_no_broken_frame(splices, feeds, frame_count, count - 1) }
}

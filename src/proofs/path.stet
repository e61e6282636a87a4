// Why the greedy choice is the best: after any number of switches, no path has got further.
part of path

// A run's feed carries the show through all of it, and no further either way.
spec fn is_run(run: Splice, feeds: [Feed], cuts: Cuts) -> Bool {
  run.feed < feeds.size
    and every frame in run.span.first..run.span.end { feeds[run.feed].carries(frame, cuts) }
    and not feeds[run.feed].carries(run.span.first - 1, cuts)
    and not feeds[run.feed].carries(run.span.end, cuts)
}

// Each frame that a feed carries is in one of that feed's runs.
spec fn has_runs_of(runs: [Splice], feeds: [Feed], cuts: Cuts, number: Int) -> Bool {
  0 <= number < feeds.size and every frame: Int {
    if feeds[number].carries(frame, cuts) {
      any run in runs {
        run.feed == number and run.span.first <= frame < run.span.end
      }
    }
  }
}

spec fn are_runs(runs: [Splice], feeds: [Feed], cuts: Cuts) -> Bool {
  every run in runs { is_run(run, feeds, cuts) }
    and every number in 0..feeds.size { has_runs_of(runs, feeds, cuts, number) }
}

// Returns where the first `count` splices end.
spec fn reach_of(splices: [Splice], count: Int) -> Int {
  if 0 < count <= splices.size { splices[count - 1].span.end } else { 0 }
}

// No run that begins by `reach` goes past `limit`.
spec fn none_passes(runs: [Splice], reach: Int, limit: Int) -> Bool {
  every run in runs {
    if run.span.first <= reach { run.span.end <= limit }
  }
}

// Each link of the chain was needed, and goes as far as any run that could have taken its place.
spec fn is_greedy(chain: [Splice], runs: [Splice], frame_count: Int) -> Bool {
  every i in 0..chain.size {
    runs.has(chain[i])
      and chain[i].span.first <= reach_of(chain, i) < chain[i].span.end
      and reach_of(chain, i) < frame_count
      and none_passes(runs, reach_of(chain, i), chain[i].span.end)
  }
}

// Each of the other path's splices lies within a run, as do any that follow it on the same feed.
// If the chain was level or ahead before that splice, it could have chosen that run.
proof fn stays_ahead(
  feeds: [Feed],
  frame_count: Int,
  cuts: Cuts,
  runs: [Splice],
  chain: [Splice],
  other: [Splice],
  count: Int,
) {
  require are_runs(runs, feeds, cuts),
    is_greedy(chain, runs, frame_count),
    is_path(other, feeds, frame_count, cuts)
  require 0 < count <= other.size
  require switches(other[..count]) < chain.size
    or none_passes(runs, reach_of(chain, chain.size), reach_of(chain, chain.size))

  claim any run in runs {
    run.feed == other[count - 1].feed
      and run.span.first <= reach_of(chain, min(switches(other[..count]), chain.size))
      and run.span.first < other[count - 1].span.end <= run.span.end
  }

  decreases count

  if count > 1 {
    stays_ahead(feeds, frame_count, cuts, runs, chain, other, count - 1)
  }
}

proof fn no_path_is_shorter(
  feeds: [Feed],
  frame_count: Int,
  cuts: Cuts,
  runs: [Splice],
  chain: [Splice],
  other: [Splice],
) {
  require are_runs(runs, feeds, cuts),
    is_greedy(chain, runs, frame_count),
    is_path(other, feeds, frame_count, cuts)
  require reach_of(chain, chain.size) >= frame_count
    or none_passes(runs, reach_of(chain, chain.size), reach_of(chain, chain.size))

  claim reach_of(chain, chain.size) >= frame_count and chain.size <= switches(other) + 1

  if switches(other) + 1 < chain.size or reach_of(chain, chain.size) < frame_count {
    stays_ahead(feeds, frame_count, cuts, runs, chain, other, other.size)
  }
}

proof fn plays_up_to(splices: [Splice], frame_count: Int, cuts: Cuts, count: Int) {
  require have_kept_frames(splices, frame_count, cuts), 0 <= count <= splices.size

  claim splices[..count].flat_map(splice => range_list(splice.span.first, splice.span.end))
    == range_list(0, reach_of(splices, count)).filter(frame => not cuts.has(frame))
  decreases count

  if count > 0 { plays_up_to(splices, frame_count, cuts, count - 1) }
}

// Why the greedy choice is the best: after any number of switches, no path has got further.
part of path

// A run's feed carries the show through all of it, and no further either way.
spec fn is_run(run: Splice, feeds: [Feed], cuts: Cuts) -> Bool {
  run.feed < feeds.size
    and every frame in run.span.first..run.span.end { feeds[run.feed].carries(frame, cuts) }
    and not feeds[run.feed].carries(run.span.first - 1, cuts)
    and not feeds[run.feed].carries(run.span.end, cuts)
}

// Each frame that a feed carries is in one of that feed's runs.
spec fn has_runs_of(runs: [Splice], feeds: [Feed], cuts: Cuts, number: Int) -> Bool {
  0 <= number < feeds.size and every frame: Int {
    if feeds[number].carries(frame, cuts) {
      any run in runs {
        run.feed == number and run.span.first <= frame < run.span.end
      }
    }
  }
}

spec fn are_runs(runs: [Splice], feeds: [Feed], cuts: Cuts) -> Bool {
  every run in runs { is_run(run, feeds, cuts) }
    and every number in 0..feeds.size { has_runs_of(runs, feeds, cuts, number) }
}

// Returns where the first `count` splices end.
spec fn reach_of(splices: [Splice], count: Int) -> Int {
  if 0 < count <= splices.size { splices[count - 1].span.end } else { 0 }
}

// No run that begins by `reach` goes past `limit`.
spec fn none_passes(runs: [Splice], reach: Int, limit: Int) -> Bool {
  every run in runs {
    if run.span.first <= reach { run.span.end <= limit }
  }
}

// Each link of the chain was needed, and goes as far as any run that could have taken its place.
spec fn is_greedy(chain: [Splice], runs: [Splice], frame_count: Int) -> Bool {
  every i in 0..chain.size {
    runs.has(chain[i])
      and chain[i].span.first <= reach_of(chain, i) < chain[i].span.end
      and reach_of(chain, i) < frame_count
      and none_passes(runs, reach_of(chain, i), chain[i].span.end)
  }
}

// Each of the other path's splices lies within a run, as do any that follow it on the same feed.
// If the chain was level or ahead before that splice, it could have chosen that run.
proof fn stays_ahead(
  feeds: [Feed],
  frame_count: Int,
  cuts: Cuts,
  runs: [Splice],
  chain: [Splice],
  other: [Splice],
  count: Int,
) {
  require are_runs(runs, feeds, cuts),
    is_greedy(chain, runs, frame_count),
    is_path(other, feeds, frame_count, cuts)
  require 0 < count <= other.size
  require switches(other[..count]) < chain.size
    or none_passes(runs, reach_of(chain, chain.size), reach_of(chain, chain.size))

  claim any run in runs {
    run.feed == other[count - 1].feed
      and run.span.first <= reach_of(chain, min(switches(other[..count]), chain.size))
      and run.span.first < other[count - 1].span.end <= run.span.end
  }

  decreases count

  splice = other[count - 1]
  from = reach_of(other, count - 1)
  prove every frame in from..splice.span.end { feeds[splice.feed].carries(frame, cuts) }

  if count > 1 {
    // A switch can't come later than the chain's own, and resuming stays in the same run.
    prove switches(other[..count])
      == switches(other[..count - 1]) + if other[count - 2].feed == splice.feed { 0 } else { 1 }
    stays_ahead(feeds, frame_count, cuts, runs, chain, other, count - 1)
  }
}

proof fn no_path_is_shorter(
  feeds: [Feed],
  frame_count: Int,
  cuts: Cuts,
  runs: [Splice],
  chain: [Splice],
  other: [Splice],
) {
  require are_runs(runs, feeds, cuts),
    is_greedy(chain, runs, frame_count),
    is_path(other, feeds, frame_count, cuts)
  require feeds.size > 0
  require reach_of(chain, chain.size) >= frame_count
    or none_passes(runs, reach_of(chain, chain.size), reach_of(chain, chain.size))

  claim reach_of(chain, chain.size) >= frame_count and chain.size <= switches(other) + 1

  if other.size > 0
      and (switches(other) + 1 < chain.size or reach_of(chain, chain.size) < frame_count) {
    stays_ahead(feeds, frame_count, cuts, runs, chain, other, other.size)
  }
}

// Returns where the nth splice begins, or the show's end if there are no more.
spec fn entry(splices: [Splice], n: Int, frame_count: Int) -> Int {
  if 0 <= n < splices.size { splices[n].span.first } else { frame_count }
}

// The frames that are just before a splice, or after the last, are all cut.
proof fn skips_only_cuts(splices: [Splice], frame_count: Int, cuts: Cuts, n: Int) {
  require have_kept_frames(splices, frame_count, cuts), 0 <= n <= splices.size

  claim every frame in reach_of(splices, n)..entry(splices, n, frame_count) { cuts.has(frame) }
  claim frame_count < 0 or reach_of(splices, n) <= entry(splices, n, frame_count) <= frame_count
  claim if n < splices.size {
    cuts.has_none(splices[n].span.first, splices[n].span.end - 1)
  }

  prove every splice in splices { is_on_air(splices, splice.span.end - 1) }
}

// The splice has only kept frames of the run, and begins where that does or just after a cut.
spec fn is_part_of(splice: Splice, run: Splice, cuts: Cuts) -> Bool {
  splice.feed == run.feed
    and run.span.first <= splice.span.first
    and splice.span.end <= run.span.end
    and cuts.has_none(splice.span.first, splice.span.end - 1)
    and (splice.span.first == run.span.first or cuts.has(splice.span.first - 1))
}

proof fn can_play_part(splice: Splice, chain: [Splice], feeds: [Feed], cuts: Cuts) {
  require every run in chain { is_run(run, feeds, cuts) }
  require any run in chain { is_part_of(splice, run, cuts) }

  claim splice.feed < feeds.size and feeds[splice.feed].can_play(splice.span)
}

proof fn adds_one_switch(splices: [Splice], added: [Splice], feed: Int) {
  require every splice in added { splice.feed == feed }

  claim switches(splices + added) <= if splices.size == 0 { 0 } else { switches(splices) + 1 }
  decreases added.size

  if added.size > 0 {
    rest = added[..added.size - 1]
    adds_one_switch(splices, rest, feed)
  }
}

proof fn adds_kept_frames(
  splices: [Splice],
  spans: [Span],
  added: [Splice],
  first: Int,
  end: Int,
  cuts: Cuts,
) {
  require have_kept_frames(splices, first, cuts), 0 <= first <= end
  require added.size == spans.size, every i in 0..spans.size { added[i].span == spans[i] }
  require are_separate(spans)
  require every frame: Int {
    covers(spans, frame) == (first <= frame < end and not cuts.has(frame))
  }

  claim have_kept_frames(splices + added, end, cuts)
  claim every splice in splices { splice.span.end <= first }

  prove every splice in splices { is_on_air(splices, splice.span.end - 1) }
  prove every span in spans { covers(spans, span.first) }
}

proof fn plays_up_to(splices: [Splice], frame_count: Int, cuts: Cuts, count: Int) {
  require have_kept_frames(splices, frame_count, cuts), 0 <= count <= splices.size

  claim frames_of(splices[..count]) == cuts.kept_frames(0, reach_of(splices, count))
  decreases count

  if count > 0 {
    span = splices[count - 1].span
    plays_up_to(splices, frame_count, cuts, count - 1)
    skips_only_cuts(splices, frame_count, cuts, count - 1)
    cuts.split_frames(0, reach_of(splices, count - 1), span.first)
    cuts.split_frames(0, span.first, span.end)
  }
}

proof fn has_no_broken_frame(splices: [Splice], feeds: [Feed], frame_count: Int, cuts: Cuts) {
  require is_path(splices, feeds, frame_count, cuts)

  claim every frame in 0..frame_count { not is_broken(feeds, frame, cuts) }

  prove every frame in 0..frame_count { cuts.has(frame) or is_on_air(splices, frame) }
}

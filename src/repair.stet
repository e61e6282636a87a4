// Works out where a show is broken, and what each encoder could send to bridge the breaks.
import ./feed { Feed, is_broken }
import ./frames { are_separate, covers, FrameCount, Span }
import ./path

// Returns the stretches of a show that no feed can play.
pub fn breaks(feeds: [Feed], whole: Span) -> List<Span> {
  claim every frame: Int {
    covers(result, frame) == (whole.first <= frame < whole.end and is_broken(feeds, frame))
  }

  claim are_separate(result)

  whole.without(feeds.flat_map(feed => feed.playable()).sorted_by(run => run.first))
}

// The search finds a path exactly if there's no break.
pub proof fn has_path_unless_broken(feeds: [Feed], frame_count: FrameCount) {
  claim if path.shortest(feeds, frame_count) returns found {
    if breaks(feeds, Span { first: 0, end: frame_count }) returns gaps {
      (found is not none) == gaps.is_empty()
    }
  }

  if breaks(feeds, Span { first: 0, end: frame_count }) returns gaps {
    prove gaps.is_empty() or covers(gaps, gaps[0].first)
  }
}

// Returns the frames that a feed lacks to play through the breaks. Those go back to its last fresh
// point before each break, since nobody but its encoder knows whether it has a later one.
pub fn needs(feed: Feed, breaks: [Span], whole: Span) -> List<Span> {
  whole.without(feed.playable()).flat_map(unplayable => {
    begun = breaks[..breaks.partition_point(gap => gap.first < unplayable.end)]
    if begun.last() is some(gap) and gap.end > unplayable.first {
      feed.holes(Span { first: unplayable.first, end: gap.end })
    } else {
      []
    }
  })
}

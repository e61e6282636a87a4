// Works out where a show is broken, and what each encoder could send to bridge the breaks.
import ./feed { Feed }
import ./frames { Span }

// Returns the stretches of a show that no feed can play. There's a path exactly if there are none.
pub fn breaks(feeds: [Feed], whole: Span) -> List<Span> {
  whole.without(feeds.flat_map(feed => feed.playable()).sorted_by(run => run.first))
}

// Returns the frames that a feed lacks to play through the breaks. Those go back to its last fresh
// point before each break, since nobody but its encoder knows whether it has a later one.
pub fn needs(feed: Feed, breaks: [Span], whole: Span) -> List<Span> {
  whole.without(feed.playable()).flat_map(unplayable => {
    begun = breaks[..breaks.partition_point(gap => gap.first < unplayable.end)]
    if begun.last() is some(gap) and gap.end > unplayable.first {
      feed.holes(Span { first: unplayable.first, end: gap.end })
    } else {
      []
    }
  })
}

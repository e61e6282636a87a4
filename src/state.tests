fn stored(first: Int, end: Int) -> StoredPiece {
  StoredPiece {
    label: Label { span: Span { first, end }, fresh: [first] },
    checksum: [0; 32],
    size: 0,
  }
}

fn all_sound() -> Set<Checksum> { Set.of([stored(0, 1).checksum]) }

// Opens a show, in which a has sent every `step`th frame as a piece of its own. A scene would take
// minutes to upload as many as some tests need, so only their labels are saved.
pub fn record_labels(edit state: State, name: Name, frame_count: Int, step: Int = 1) -> ShowId {
  id = "{name}-id"
  state.open_show(name, Show(id, frame_count, ["a", "b"]))
  for n in 0..frame_count by step {
    place = state.place_for(name, id, "a", Span { first: n, end: n + 1 })
    expect state.add_pieces(name, "a", place, [stored(n, n + 1)], Set())
  }

  id
}

fn asks_of_a(state: State) -> List<Span> { state.needs(state.show("news"), 0).near }

// ## Quotas

test "a show has up to 16 feeds" {
  encoders = List<Name>.filled_by(17, n => "encoder-{n}")
  expect Show("news-id", 8, encoders[..16]) succeeds
  expect Show("news-id", 8, encoders) fails :bad
}

test "a recording takes 100,000 pieces a feed, and an upload counts once for each hole it fills" {
  var state = State {}
  state.open_show("news", Show("news-id", 200_000, ["a", "b"]))
  for n in 0..99_998 {
    state.pieces.insert(("news-id", 0, 2 * n), stored(2 * n, 2 * n + 1))
  }

  expect state.place_for("news", "news-id", "a", Span { first: 0, end: 5 }).has_room
  expect not state.place_for("news", "news-id", "a", Span { first: 0, end: 6 }).has_room

  for first in [1, 3] {
    state.pieces.insert(("news-id", 0, first), stored(first, first + 1))
  }

  expect state.place_for("news", "news-id", "a", Span { first: 0, end: 5 }).has_room
  expect not state.place_for("news", "news-id", "a", Span { first: 5, end: 6 }).has_room
  expect state.place_for("news", "news-id", "b", Span { first: 5, end: 6 }).has_room

  place = state.place_for("news", "news-id", "a", Span { first: 5, end: 6 })
  expect state.add_pieces("news", "a", place, [stored(5, 6)], all_sound()) fails :full
}

// Each frame that b sends moves its lead-in back by one, and a new connection hears that first. So
// only a quota of a piece for each frame is enough.
test "an encoder that's cut off after each answer may be asked for its frames one at a time" {
  var state = State {}
  state.open_show("news", Show("news-id", 2_000, ["a", "b"]))
  state.pieces.insert(("news-id", 0, 0), stored(0, 1_999))
  state.close_show("news", all_sound())

  var span = Span { first: 1_699, end: 1_700 }
  while span.first > 0 {
    place = state.place_for("news", "news-id", "b", span)
    piece = StoredPiece { ..stored(0, 1), label: Label { span, fresh: [] } }
    expect state.add_pieces("news", "b", place, [piece], all_sound())
    span = state.needs(state.show("news"), 1).near[0]
    expect span.size() == 1
  }

  expect state.count_pieces("news-id", 1) == 1_699
}

// ## Repairs
// `State.place_for` claims that a repair always has room. These tests check what it doesn't say:
// which frames are asked for, and that the answers are saved and complete the show.

const full_feed = 100_000  // the most pieces that a feed can have when its recording ends

// Has feed a send these frames, and expects that this publishes the show.
fn expect_published_by(edit state: State, span: Span) {
  place = state.place_for("news", "news-id", "a", span)
  added = place.holes.map(hole => stored(hole.first, hole.end))
  expect state.add_pieces("news", "a", place, added, all_sound())
  expect state.show("news").stage is :published
}

// The same, with a piece for each answer. Each would search the show, so only the one that comes
// last is added in the usual way.
fn expect_published_by_each(edit state: State, answers: [Span]) {
  for span in answers[1..] {
    state.pieces.insert(("news-id", 0, span.first), stored(span.first, span.end))
  }

  expect_published_by(edit state, answers[0])
}

// The feed's pieces have one frame each, with holes of some size before, between and after them.
test "however a full feed's pieces lie, it's asked for its holes, and filling them publishes it" {
  set_time_limit(120s)
  (before, between, after) = (each(0, 3), each(0, 1), each(1, 5))
  frame_count = before + full_feed + (full_feed - 1) * between + after

  var state = State {}
  state.open_show("news", Show("news-id", frame_count, ["a", "b"]))
  for n in 0..full_feed {
    first = before + n * (1 + between)
    state.pieces.insert(("news-id", 0, first), stored(first, first + 1))
  }

  state.close_show("news", all_sound())
  (asks, whole) = (asks_of_a(state), state.show("news").span())
  expect asks == state.place_for("news", "news-id", "a", whole).holes
  expect asks.last() == Span { first: frame_count - after, end: frame_count }
  expect_published_by(edit state, whole)
}

test "a repair is saved though its feed has far more pieces than a recording allows" {
  set_time_limit(120s)
  var state = State {}
  state.open_show("news", Show("news-id", 600_000, ["a", "b"]))
  for n in 1..600_000 by 2 { state.pieces.insert(("news-id", 0, n), stored(n, n + 1)) }
  state.close_show("news", all_sound())

  expect_published_by(edit state, Span { first: 0, end: 600_000 })
  expect state.count_pieces("news-id", 0) == 600_000
}

// Feed a has only the last of each four frames, and the second of them is cut.
test "each of the most cuts splits an ask in two, and the answers publish the show" {
  var state = State {}
  state.open_show("news", Show("news-id", 40_000, ["a", "b"]))
  for n in 3..40_000 by 4 { state.pieces.insert(("news-id", 0, n), stored(n, n + 1)) }

  ranges = List.filled_by(10_000, n => Span { first: 4 * n + 1, end: 4 * n + 2 })
  state.change_cuts("news", :cut, ranges, all_sound())
  state.close_show("news", all_sound())
  asks = asks_of_a(state)
  expect asks == List.filled_by(20_000, n => Span { first: 2 * n, end: 2 * n + 1 })
  expect_published_by_each(edit state, asks)
}

// Feed a has every other frame until it's full, and then drops out. Feed b has 399 of each 400
// frames after that.
test "a full feed's asks are shortened too, and its answers publish the show" {
  set_time_limit(120s)
  starts = List.filled_by(10, n => 2 * full_feed + 400 * n)

  var state = State {}
  state.open_show("news", Show("news-id", 2 * full_feed + 400 * starts.size, ["a", "b"]))
  for n in 1..2 * full_feed by 2 { state.pieces.insert(("news-id", 0, n), stored(n, n + 1)) }
  for n in starts { state.pieces.insert(("news-id", 1, n), stored(n, n + 399)) }
  state.close_show("news", all_sound())

  needs = state.needs(state.show("news"), 0)
  expect needs.near[full_feed..] == starts.map(n => Span { first: n + 99, end: n + 400 })
  expect needs.withheld == starts.map(n => Span { first: n, end: n + 99 })
  expect_published_by_each(edit state, needs.near + needs.withheld)
}

// Feed a has lost the end of each 1,000 frames, and all of the tail, of which b has every other
// frame. Feed b has no fresh point in its first lead-ins. slow/most_asks.py does this at full size.
test "a feed's follow-ups mend every break, though another repairs some that it was asked about" {
  (break_count, tail, frame_count) = (20, 20_000, 21_000)

  var state = State {}
  state.open_show("news", Show("news-id", frame_count, ["a", "b"]))
  for n in 0..tail by 1000 { state.pieces.insert(("news-id", 0, n), stored(n, n + 990)) }
  for n in tail..frame_count by 2 { state.pieces.insert(("news-id", 1, n), stored(n, n + 1)) }
  state.close_show("news", all_sound())

  first_needs = state.needs(state.show("news"), 1)
  var asks = copy first_needs.near, withheld = copy first_needs.withheld
  state.pieces.insert(("news-id", 0, tail), stored(tail, frame_count))
  while not asks.is_empty() {
    // The answers come in batches, so that follow-ups arrive while earlier asks are still open.
    later = asks.split_off(min(asks.size, break_count))
    for span in asks {
      expect state.place_for("news", "news-id", "b", span).holes == [span]
      var piece = stored(span.first, span.end)
      if span.first % 1000 != 0 { piece.label = Label { span, fresh: [] } }
      state.pieces.insert(("news-id", 1, span.first), piece)
    }

    asks = later + state.needs(state.show("news"), 1).follow_up(edit withheld)
  }

  expect state.breaks(state.show("news")) == []
}

// ## The rules
// These tests break each rule in `State.rules` on purpose, which the commands never do.

// Returns whether the rules allow this edit. Before it, the shows "news" and "film" each have
// frames 2 to 5 in their first feed, and the film has the rest too and is published.
fn is_allowed(make_edit: fn(edit State) fails Rejection) -> Bool {
  var before = State {}
  for name in ["news", "film"] {
    before.open_show(name, Show("{name}-id", 8, ["a", "b"]))
    before.pieces.insert(("{name}-id", 0, 2), stored(2, 6))
  }

  before.pieces.insert(("film-id", 0, 0), stored(0, 2))
  before.pieces.insert(("film-id", 0, 6), stored(6, 8))
  before.close_show("film", all_sound())

  var after = copy before, tx = saved_state.fake_tx("", Moment.epoch())
  make_edit(edit after)
  saved_state.run_rules(before, after, edit tx)
  tx.broken_rule is none
}

test "a piece can't be changed or removed" {
  expect not is_allowed(state => state.pieces.put(("news-id", 0, 2), stored(2, 5)))
  expect not is_allowed(state => state.pieces.remove(("news-id", 0, 2)))
}

test "a piece can be dropped from an unpublished show, if that's counted" {
  expect is_allowed(state => {
    expect state.drop_pieces("news", "news-id", [stored(2, 6).file(0)]).size == 1
  })

  for (id, counted_for) in [("film-id", "film-id"), ("news-id", "film-id")] {
    expect not is_allowed(state => {
      state.pieces.remove((id, 0, 2))
      state.repair_changes += 1
      state.last_drops.put(counted_for, LastDrop { change: state.repair_changes })
    })
  }
}

test "a drop leaves a piece that has taken the lost one's place, and a show that has taken the name" {
  var state = State {}
  state.open_show("news", Show("news-id", 8, ["a", "b"]))
  state.pieces.insert(("news-id", 0, 2), stored(2, 6))

  lost = stored(2, 6).file(0)
  expect state.drop_pieces("news", "news-id", [PieceFile { ..lost, checksum: [1; 32] }]) == []
  expect state.drop_pieces("news", "earlier-id", [lost]) fails :missing
  expect state.pieces.size() == 1 and state.repair_changes == 0
}

test "a feed's pieces can't overlap" {
  expect is_allowed(state => state.pieces.insert(("news-id", 0, 0), stored(0, 2)))
  expect is_allowed(state => state.pieces.insert(("news-id", 1, 0), stored(0, 3)))
  expect not is_allowed(state => state.pieces.insert(("news-id", 0, 0), stored(0, 3)))
  expect not is_allowed(state => state.pieces.insert(("news-id", 0, 5), stored(5, 8)))
}

test "a published show can't get another piece, or another splice list" {
  expect not is_allowed(state => state.pieces.insert(("film-id", 1, 0), stored(0, 8)))
  expect not is_allowed(state => state.splice_lists.put("film-id", SpliceList { splices: [] }))
  expect not is_allowed(state => state.splice_lists.remove("film-id"))
}

test "a published show's cuts can't change" {
  list = CutList { cuts: Cuts { spans: [Span { first: 0, end: 2 }] }, change: 0 }
  expect is_allowed(state => state.cut_lists.put("news-id", list))
  expect not is_allowed(state => state.cut_lists.put("film-id", list))
}

test "a show can't go back a stage, change its length or its encoders, or vanish" {
  expect is_allowed(state => state.set_stage("news", :repairing))
  expect not is_allowed(state => state.set_stage("film", :repairing))
  expect not is_allowed(state => state.set_stage("film", :recording(["a"])))
  expect not is_allowed(state => { _ = state.shows.update("film", row => row.frame_count = 7) })
  expect not is_allowed(state => {
    _ = state.shows.update("film", row => row.encoders.reverse())
  })

  expect not is_allowed(state => state.shows.remove("film"))
}

test "a show can't begin repairing uncounted, or its encoders wouldn't be asked" {
  expect not is_allowed(state => {
    _ = state.shows.update("news", row => row.stage = :repairing)
  })
}

test "deleting one show doesn't free another's pieces" {
  expect is_allowed(state => { _ = state.remove_pieces(state.remove_show("film"), 9) })
  expect not is_allowed(state => {
    _ = state.remove_show("film")
    _ = state.pieces.remove_range(:under("news-id"))
  })
}

fn stored(first: Int, end: Int) -> StoredPiece {
  StoredPiece {
    label: Label { span: Span { first, end }, fresh: [first] },
    checksum: [0; 32],
    size: 0,
  }
}

fn all_sound() -> Set<Checksum> { Set.of([stored(0, 1).checksum]) }

fn asks_of_a(state: State) -> List<Span> { state.needs(state.show("news"), 0).near }

// ## Quotas

test "a show has up to 16 feeds" {
  encoders = List<Name>.filled_by(17, n => "encoder-{n}")
  expect Show("news-id", 8, encoders[..16]) succeeds
  expect Show("news-id", 8, encoders) fails :bad
}

test "a feed takes 100,000 pieces, and an upload counts once for each hole that it fills" {
  var state = State {}
  state.open_show("news", Show("news-id", 200_000, ["a", "b"]))
  for n in 0..99_998 {
    state.pieces.insert(("news-id", 0, 2 * n), stored(2 * n, 2 * n + 1))
  }

  expect state.place_for("news", "news-id", "a", Span { first: 0, end: 5 }).has_room
  expect not state.place_for("news", "news-id", "a", Span { first: 0, end: 6 }).has_room

  for first in [1, 3] {
    state.pieces.insert(("news-id", 0, first), stored(first, first + 1))
  }

  expect state.place_for("news", "news-id", "a", Span { first: 0, end: 5 }).has_room
  expect not state.place_for("news", "news-id", "a", Span { first: 5, end: 6 }).has_room
  expect state.place_for("news", "news-id", "b", Span { first: 5, end: 6 }).has_room

  place = state.place_for("news", "news-id", "a", Span { first: 5, end: 6 })
  expect state.add_pieces("news", "a", place, [stored(5, 6)], all_sound()) fails :full
}

test "a feed that's at its quota can send the frame that it's asked for" {
  var state = State {}
  state.open_show("news", Show("news-id", 100_001, ["a", "b"]))
  for n in 0..100_000 { state.pieces.insert(("news-id", 0, n), stored(n, n + 1)) }
  state.close_show("news", all_sound())

  last = Span { first: 100_000, end: 100_001 }
  expect asks_of_a(state) == [last]
  expect state.place_for("news", "news-id", "a", last).has_room
}

test "a repairing show's feed takes a piece for each frame" {
  var state = State {}
  state.open_show("news", Show("news-id", 600_000, ["a", "b"]))
  for n in 1..600_000 by 2 { state.pieces.insert(("news-id", 0, n), stored(n, n + 1)) }
  state.close_show("news", all_sound())

  place = state.place_for("news", "news-id", "a", state.show("news").span())
  expect place.has_room and place.holes.size == 300_000
}

// The feed has 100,000 one-frame pieces, with holes of some size before, between and after them.
test "however a full feed's pieces lie, there's room for a piece for each ask, which publishes it" {
  set_time_limit(120s)
  (before, between, after) = (each(0, 3), each(0, 1), each(1, 5))
  frame_count = before + 100_000 + 99_999 * between + after

  var state = State {}
  state.open_show("news", Show("news-id", frame_count, ["a", "b"]))
  for n in 0..100_000 {
    first = before + n * (1 + between)
    state.pieces.insert(("news-id", 0, first), stored(first, first + 1))
  }

  state.close_show("news", all_sound())
  place = state.place_for("news", "news-id", "a", state.show("news").span())
  expect place.holes == asks_of_a(state)
  expect state.add_pieces(
    "news",
    "a",
    place,
    place.holes.map(hole => stored(hole.first, hole.end)),
    all_sound(),
  )
  expect state.show("news").stage is :published
}

test "a full feed has room for a piece for each ask, when the most cuts split them" {
  set_time_limit(120s)
  var state = State {}
  state.open_show("news", Show("news-id", 400_003, ["a", "b"]))
  for first in 3..400_003 by 4 {
    state.pieces.insert(("news-id", 0, first), stored(first, first + 1))
  }

  ranges = List.filled_by(10_000, n => Span { first: 4 * n + 1, end: 4 * n + 2 })
  state.change_cuts("news", :cut, ranges, all_sound())
  state.close_show("news", all_sound())
  asks = asks_of_a(state)
  expect asks.size == 110_001

  // Each repair would search the show, so only the last is added in the usual way.
  for span in asks[1..] {
    state.pieces.insert(("news-id", 0, span.first), stored(span.first, span.end))
  }

  place = state.place_for("news", "news-id", "a", asks[0])
  expect state.add_pieces("news", "a", place, [stored(0, 1)], all_sound())
  expect state.show("news").stage is :published
}

// Feed b has no fresh point in its lead-ins, and a repairs a break that b was already asked about.
test "a full feed has room for each ask and follow-up, though another repairs some of its breaks" {
  set_time_limit(120s)
  var state = State {}
  state.open_show("news", Show("news-id", 3_600_000, ["a", "b"]))
  for n in 0..3_400_000 by 1000 { state.pieces.insert(("news-id", 0, n), stored(n, n + 990)) }
  for n in 3_400_000..3_600_000 by 2 { state.pieces.insert(("news-id", 1, n), stored(n, n + 1)) }
  state.close_show("news", all_sound())

  first_needs = state.needs(state.show("news"), 1)
  var asks = copy first_needs.near, withheld = copy first_needs.withheld
  state.pieces.insert(("news-id", 0, 3_400_000), stored(3_400_000, 3_600_000))
  while not asks.is_empty() {
    // Each repair would search the show, so they're added in batches, and not in the usual way.
    later = asks.split_off(min(asks.size, 3_400))
    for span in asks {
      expect state.place_for("news", "news-id", "b", span).has_room
      var piece = stored(span.first, span.end)
      if span.first % 1000 != 0 { piece.label = Label { span, fresh: [] } }
      state.pieces.insert(("news-id", 1, span.first), piece)
    }

    asks = later + state.needs(state.show("news"), 1).follow_up(edit withheld)
  }

  expect state.breaks(state.show("news")) == []
}

// Each frame that b sends moves its lead-in back by one, and a new connection hears that first. So
// only a quota of a piece for each frame is enough.
test "an encoder that's cut off after each answer may be asked for its frames one at a time" {
  var state = State {}
  state.open_show("news", Show("news-id", 2_000, ["a", "b"]))
  state.pieces.insert(("news-id", 0, 0), stored(0, 1_999))
  state.close_show("news", all_sound())

  var span = Span { first: 1_699, end: 1_700 }
  while span.first > 0 {
    place = state.place_for("news", "news-id", "b", span)
    piece = StoredPiece { ..stored(0, 1), label: Label { span, fresh: [] } }
    expect state.add_pieces("news", "b", place, [piece], all_sound())
    span = state.needs(state.show("news"), 1).near[0]
    expect span.size() == 1
  }

  expect state.count_pieces("news-id", 1) == 1_699
}

// Feed a has every other one of the first 200,000 frames, and then drops out. Feed b has 399 of
// each 400 frames after that, so each of its holes would split a's last hole twice.
test "a full feed's asks are shortened too, and it has room for a piece for each, and each follow-up" {
  set_time_limit(120s)
  break_count = each(5_000, 5_001)
  frame_count = 200_000 + 400 * break_count

  var state = State {}
  state.open_show("news", Show("news-id", frame_count, ["a", "b"]))
  for first in 1..200_000 by 2 {
    state.pieces.insert(("news-id", 0, first), stored(first, first + 1))
  }

  for first in 200_000..frame_count by 400 {
    state.pieces.insert(("news-id", 1, first), stored(first, first + 399))
  }

  state.close_show("news", all_sound())
  needs = state.needs(state.show("news"), 0)
  expect (needs.near.size, needs.withheld.size) == (100_000 + break_count, break_count)

  spans = needs.near + needs.withheld
  for span in spans[1..] {
    state.pieces.insert(("news-id", 0, span.first), stored(span.first, span.end))
  }

  place = state.place_for("news", "news-id", "a", spans[0])
  expect state.add_pieces("news", "a", place, [stored(0, 1)], all_sound())
  expect state.show("news").stage is :published
}

// ## The rules
// These tests break each rule in `State.rules` on purpose, which the commands never do.

// Returns whether the rules allow this edit. Before it, the shows "news" and "film" each have
// frames 2 to 5 in their first feed, and the film has the rest too and is published.
fn is_allowed(make_edit: fn(edit State) fails Rejection) -> Bool {
  var before = State {}
  for name in ["news", "film"] {
    before.open_show(name, Show("{name}-id", 8, ["a", "b"]))
    before.pieces.insert(("{name}-id", 0, 2), stored(2, 6))
  }

  before.pieces.insert(("film-id", 0, 0), stored(0, 2))
  before.pieces.insert(("film-id", 0, 6), stored(6, 8))
  before.close_show("film", all_sound())

  var after = copy before, tx = saved_state.fake_tx("", Moment.epoch())
  make_edit(edit after)
  saved_state.run_rules(before, after, edit tx)
  tx.broken_rule is none
}

test "a piece can't be changed or removed" {
  expect not is_allowed(state => state.pieces.put(("news-id", 0, 2), stored(2, 5)))
  expect not is_allowed(state => state.pieces.remove(("news-id", 0, 2)))
}

test "a piece can be dropped from an unpublished show, if that's counted" {
  expect is_allowed(state => {
    expect state.drop_pieces("news", "news-id", [stored(2, 6).file(0)]).size == 1
  })

  for (id, counted_for) in [("film-id", "film-id"), ("news-id", "film-id")] {
    expect not is_allowed(state => {
      state.pieces.remove((id, 0, 2))
      state.repair_changes += 1
      state.last_drops.put(counted_for, LastDrop { change: state.repair_changes })
    })
  }
}

test "a drop leaves a piece that has taken the lost one's place, and a show that has taken the name" {
  var state = State {}
  state.open_show("news", Show("news-id", 8, ["a", "b"]))
  state.pieces.insert(("news-id", 0, 2), stored(2, 6))

  lost = stored(2, 6).file(0)
  expect state.drop_pieces("news", "news-id", [PieceFile { ..lost, checksum: [1; 32] }]) == []
  expect state.drop_pieces("news", "earlier-id", [lost]) fails :missing
  expect state.pieces.size() == 1 and state.repair_changes == 0
}

test "a feed's pieces can't overlap" {
  expect is_allowed(state => state.pieces.insert(("news-id", 0, 0), stored(0, 2)))
  expect is_allowed(state => state.pieces.insert(("news-id", 1, 0), stored(0, 3)))
  expect not is_allowed(state => state.pieces.insert(("news-id", 0, 0), stored(0, 3)))
  expect not is_allowed(state => state.pieces.insert(("news-id", 0, 5), stored(5, 8)))
}

test "a published show can't get another piece, or another splice list" {
  expect not is_allowed(state => state.pieces.insert(("film-id", 1, 0), stored(0, 8)))
  expect not is_allowed(state => state.splice_lists.put("film-id", SpliceList { splices: [] }))
  expect not is_allowed(state => state.splice_lists.remove("film-id"))
}

test "a published show's cuts can't change" {
  list = CutList { cuts: Cuts { spans: [Span { first: 0, end: 2 }] }, change: 0 }
  expect is_allowed(state => state.cut_lists.put("news-id", list))
  expect not is_allowed(state => state.cut_lists.put("film-id", list))
}

test "a show can't go back a stage, change its length or its encoders, or vanish" {
  expect is_allowed(state => state.set_stage("news", :repairing))
  expect not is_allowed(state => state.set_stage("film", :repairing))
  expect not is_allowed(state => state.set_stage("film", :recording(["a"])))
  expect not is_allowed(state => { _ = state.shows.update("film", row => row.frame_count = 7) })
  expect not is_allowed(state => {
    _ = state.shows.update("film", row => row.encoders.reverse())
  })

  expect not is_allowed(state => state.shows.remove("film"))
}

test "a show can't begin repairing uncounted, or its encoders wouldn't be asked" {
  expect not is_allowed(state => {
    _ = state.shows.update("news", row => row.stage = :repairing)
  })
}

test "deleting one show doesn't free another's pieces" {
  expect is_allowed(state => { _ = state.remove_pieces(state.remove_show("film"), 9) })
  expect not is_allowed(state => {
    _ = state.remove_show("film")
    _ = state.pieces.remove_range(:under("news-id"))
  })
}

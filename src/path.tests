import ./tapes {
  cut_in, cuts_of, feeds_of, feeds_on_air, fewest_switches, kept_frames, nth_cut, nth_tape,
  random_cut, random_tape, Tape, tape_of,
}

// Returns the feed that each kept frame is taken from, as a letter.
fn sources(drawings: [Str], cut: Str = "") -> Text {
  feeds = feeds_of(drawings.map(drawing => tape_of(drawing)))
  splices = shortest(feeds, drawings[0].size, cuts_of(cut_in(cut))) else return "no path"
  splices
    .map(splice => ["a", "b", "c"][splice.feed].repeat(splice.span.end - splice.span.first))
    .join("")
}

test "a whole feed needs no switch, and the first feed wins a tie" {
  expect sources(["F--F.-", "F-F---"]) == "bbbbbb"
  expect sources(["F--F--", "F-F---"]) == "aaaaaa"
  expect sources(["F--...", "..F---", ".F----"]) == "aabbbb"
}

test "a switch comes before a hole if the other feed has no fresh point at it" {
  expect sources(["F----.--", "..F-----"]) == "aabbbbbb"
}

test "a feed that goes further saves a switch" {
  expect sources(["F--..F--F-", "..F---....", ".F--------"]) == "accccccccc"
}

test "a path can go back to a feed that it left" {
  expect sources(["F--.-F---", "..F---..."]) == "aabbbaaaa"
}

test "having every frame isn't enough without a fresh point to enter at" {
  expect sources(["F--...", "...-F-"]) == "no path"
  expect sources(["-F----", "--F---"]) == "no path"
  expect sources(["F----.", "F-F--."]) == "no path"
  expect sources(["......", "......"]) == "no path"
}

test "after a cut, even the feed that was playing needs a fresh point" {
  expect sources(["F-F---", "......"], "--x---") == "no path"
  expect sources(["F-F---", "...F--"], "--x---") == "aabbb"
  expect sources(["F-F---", "-F----"], "x----x") == "bbbb"
}

test "a feed that can resume after a cut carries on, whatever it has of the cut" {
  expect sources(["F--F--F-", "F-.F-.F-"], "--x--x--") == "aaaaaa"
  expect sources(["F--F----", "F-.F-.F-"], "--x--x--") == "bbbbbb"
  expect sources(["F--F-...", ".F.F----"], "--x-----") == "abbbbbb"
}

fn expect_same_as_model(tapes: [Tape], cut: [Int]) {
  found = shortest(feeds_of(tapes), tapes[0].size, cuts_of(cut))
  switch_count = found.map(splices => splices.chunks_by(splice => splice.feed).size - 1)
  expect switch_count == fewest_switches(tapes, cut)

  splices = found else return
  var played = List<(Int, Int)>()
  for i, splice in splices {
    expect i == 0 or splices[i - 1].feed != splice.feed or cut.has(splice.span.first - 1)
    expect tapes[splice.feed][splice.span.first] is :fresh
    for frame in splice.span.first..splice.span.end {
      expect tapes[splice.feed][frame] is not :hole
      played.push((frame, splice.feed))
    }
  }

  expect played.map(((frame, _)) => frame) == kept_frames(tapes, cut)
  expect some(played) == feeds_on_air(tapes, cut)
}

test "every pair of five-frame feeds agrees with the model" {
  tapes = List.filled_by(3.pow(5), n => nth_tape(n, 5))
  for first in tapes {
    for second in tapes { expect_same_as_model([first, second], []) }
  }
}

test "every pair of four-frame feeds agrees with the model, however it's cut" {
  tapes = List.filled_by(3.pow(4), n => nth_tape(n, 4))
  cut = nth_cut(each(1..15), tapes[0])
  for first in tapes {
    for second in tapes { expect_same_as_model([first, second], cut) }
  }
}

test "longer shows with more feeds agree with the model" (length: u8, extra_feeds: u8) {
  tapes = List.filled_by(2 + extra_feeds % 5, _ => random_tape(1 + length % 60))
  expect_same_as_model(tapes, [])
  expect_same_as_model(tapes, random_cut(tapes))
}

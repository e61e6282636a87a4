import ./tapes { feeds_of, fewest_switches, nth_tape, random_tape, Tape, tape_of }

// Returns the feed that each frame is taken from, as a letter.
fn sources(drawings: [Str]) -> Text {
  feeds = feeds_of(drawings.map(drawing => tape_of(drawing)))
  splices = shortest(feeds, drawings[0].size) else return "no path"
  splices
    .map(splice => ["a", "b", "c"][splice.feed].repeat(splice.span.end - splice.span.first))
    .join("")
}

test "a whole feed needs no switch, and the first feed wins a tie" {
  expect sources(["F--F.-", "F-F---"]) == "bbbbbb"
  expect sources(["F--F--", "F-F---"]) == "aaaaaa"
  expect sources(["F--...", "..F---", ".F----"]) == "aabbbb"
}

test "a switch comes before a hole if the other feed has no fresh point at it" {
  expect sources(["F----.--", "..F-----"]) == "aabbbbbb"
}

test "a feed that goes further saves a switch" {
  expect sources(["F--..F--F-", "..F---....", ".F--------"]) == "accccccccc"
}

test "a path can go back to a feed that it left" {
  expect sources(["F--.-F---", "..F---..."]) == "aabbbaaaa"
}

test "having every frame isn't enough without a fresh point to enter at" {
  expect sources(["F--...", "...-F-"]) == "no path"
  expect sources(["-F----", "--F---"]) == "no path"
  expect sources(["F----.", "F-F--."]) == "no path"
  expect sources(["......", "......"]) == "no path"
}

fn expect_same_as_model(tapes: [Tape]) {
  found = shortest(feeds_of(tapes), tapes[0].size)
  expect found.map(splices => splices.size - 1) == fewest_switches(tapes)

  splices = found else return
  var played = List<Int>()
  for i, splice in splices {
    expect i == 0 or splices[i - 1].feed != splice.feed
    expect tapes[splice.feed][splice.span.first] is :fresh
    for frame in splice.span.first..splice.span.end {
      expect tapes[splice.feed][frame] is not :hole
      played.push(frame)
    }
  }

  expect played == List.filled_by(tapes[0].size, frame => frame)
}

test "every pair of five-frame feeds agrees with the model" {
  tapes = List.filled_by(3.pow(5), n => nth_tape(n, 5))
  for first in tapes {
    for second in tapes { expect_same_as_model([first, second]) }
  }
}

test "longer shows with more feeds agree with the model" (length: u8, extra_feeds: u8) {
  expect_same_as_model(List.filled_by(2 + extra_feeds % 5, _ => random_tape(1 + length % 60)))
}

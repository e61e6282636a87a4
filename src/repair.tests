import sim
import ./tapes {
  asked_frames, broken_frames, Cell, cut_in, cuts_of, nth_cut, random_cut, feeds_of,
  fewest_switches, needed_frames, nth_tape, random_tape, Tape, tape_of, waits_unasked,
}

fn whole_of(tapes: [Tape]) -> Span { Span { first: 0, end: tapes[0].size } }

fn all_needs(tapes: [Tape], cut: [Int], lead_in: Size = least_lead_in) -> List<Needs> {
  feeds = feeds_of(tapes)
  List.filled_by(feeds.size, number => needs(feeds, number, whole_of(tapes), cuts_of(cut), lead_in))
}

fn words_for(spans: [Span]) -> Text { spans.map(span => span.to_word()).join(" ") }

fn asks(drawings: [Str], cut: Str = "", lead_in: Size = least_lead_in) -> List<Text> {
  all_needs(drawings.map(drawing => tape_of(drawing)), cut_in(cut), lead_in)
    .map(found => words_for(found.near))
}

test "nothing is asked for if there's a path" { expect asks(["F--.-F--", "..F---.."]) == ["", ""] }

test "each feed is asked for its own way across the break, and not for its other holes" {
  expect asks(["F.F--..-F-", "F--..-..F."]) == ["5-6", "3-4 6-7"]
}

test "a feed that has only frames after its hole is asked for the hole" {
  expect asks(["F-.--F", "F...-."]) == ["2-2", "1-3"]
}

test "a feed with no fresh point is asked for everything up to the last break" {
  expect asks(["F.F-.F-", "......."]) == ["1-1 4-4", "0-4"]
}

test "a feed isn't asked for what wouldn't help" { expect asks(["--F-", ".-F-"]) == ["", "0-0"] }

test "an ask has no cut frame, and goes back no further than a cut" {
  expect asks(["F--.....", "........"], "-----x--") == ["3-4 6-7", "0-4 6-7"]
  expect asks(["F-------", "........"], "-----x--") == ["", "6-7"]
}

test "an ask takes all of a break, and only the last few frames that the feed lacks before it" {
  expect asks(["F-----....F", "F.........."], lead_in: 2) == ["6-9", "4-9"]
  expect asks(["F-----....F", "F...-......"], lead_in: 2) == ["6-9", "3-3 5-9"]
  expect asks(["F-----....F", "F...F......"], lead_in: 2) == ["6-9", "5-9"]
}

test "each break has its own lead-in, and those that touch are joined" {
  expect asks(["F---.F-.F--.", "............"], lead_in: 2) == ["4-4 7-7 11-11", "2-7 9-11"]
}

fn frames_in(spans: [Span]) -> List<Int> {
  spans.flat_map(span => List.filled_by(span.end - span.first, i => span.first + i))
}

fn expect_same_as_model(tapes: [Tape], cut: [Int], lead_in: Size) {
  broken = broken_frames(tapes, cut)
  expect frames_in(find_breaks(feeds_of(tapes), whole_of(tapes), cuts_of(cut))) == broken
  expect broken.is_empty() == (fewest_switches(tapes, cut) is not none)
  for i, found in all_needs(tapes, cut, lead_in) {
    expect frames_in(found.near + found.withheld).sorted() == needed_frames(tapes, i, cut)
    expect frames_in(found.near) == asked_frames(tapes, i, cut, lead_in)
  }
}

test "every pair of four-frame feeds agrees with the model, with any cuts or none" {
  tapes = List.filled_by(3.pow(4), n => nth_tape(n, 4))
  cut = nth_cut(each(0..15), tapes[0])
  for first in tapes {
    for second in tapes { expect_same_as_model([first, second], cut, 1) }
  }
}

test "longer shows with more feeds agree with the model" (length: u8, extra_feeds: u8) {
  tapes = List.filled_by(2 + extra_feeds % 3, _ => random_tape(1 + length % 60))
  expect_same_as_model(tapes, [], least_lead_in)
  expect_same_as_model(tapes, random_cut(tapes), least_lead_in)
}

// Returns what's been uploaded of a tape by an encoder that keeps dropping out.
fn with_dropouts(tape: Tape) -> Tape {
  var is_out = false
  tape.map(cell => {
    if Sim.below(if is_out { 8 } else { 3 }) == 0 { is_out = not is_out }
    if is_out { Cell.hole } else { cell }
  })
}

test "a feed that dropped out agrees with the model, whatever the lead-in" (length: u8) {
  tapes = [random_tape(1 + length % 60), with_dropouts(random_tape(1 + length % 60))]
  for lead_in in 1..5 {
    expect_same_as_model(tapes, [], lead_in)
    expect_same_as_model(tapes, random_cut(tapes), lead_in)
  }
}

// The encoders' own copies have holes too, so each may be able to send only some of what's needed.
test "in a show that's shorter than a lead-in, the first asks are enough for any path" (
  length: u8,
) {
  originals = List.filled_by(3, _ => random_tape(1 + length % 30))
  cut: List<Int> = if each(false, true) { random_cut(originals) } else { [] }
  var uploads =
    originals.map(tape => tape.map(cell => if Sim.below(4) == 0 { Cell.hole } else { cell }))
  for i, found in all_needs(uploads, cut) {
    expect found.withheld == []
    for frame in frames_in(found.near) { uploads[i][frame] = originals[i][frame] }
  }

  expect (fewest_switches(uploads, cut) is none) == (fewest_switches(originals, cut) is none)
}

// ## Asking for more

// The second feed had one frame, and was asked for 4-8. This is what it's asked for once it has
// become `drawing`.
fn follow_up_for(drawing: Str) -> Text {
  main = tape_of("F-----...F")
  var withheld = copy all_needs([main, tape_of("F.........")], [], 2)[1].withheld
  words_for(all_needs([main, tape_of(drawing)], [], 2)[1].follow_up(edit withheld))
}

test "a feed is asked for more once it has got to a break with no fresh point" {
  expect follow_up_for(each("F...-----.", "F...---...", "F...---F-.", "F...---.-.")) == "2-3"
  expect follow_up_for("F.-------.") == "1-1"
}

test "a feed isn't asked for more while what it has been asked for may be enough" {
  drawing = each("F.........", "F...-.....", "F...--....", "F....----.", "F...--.--.", "F...-F-...")
  expect follow_up_for(drawing) == ""
}

// The feeds answer their asks a frame at a time, in any order, as far as their own copies allow.
test "follow-ups agree with the model, and end in a path if the encoders' copies have one" (
  length: u8,
) {
  lead_in = 1 + Sim.below(3)
  originals = List.filled_by(2, _ => random_tape(1 + length % 30))
  cut: List<Int> = if each(false, true) { random_cut(originals) } else { [] }
  var tapes = originals.map(tape => with_dropouts(tape))
  var asked = all_needs(tapes, cut, lead_in).map(found => frames_in(found.near))
  var withheld = all_needs(tapes, cut, lead_in).map(found => found.withheld)

  loop {
    owed = [0, 1].flat_map(i => {
      asked[i].filter(frame => tapes[i][frame] != originals[i][frame]).map(frame => (i, frame))
    })

    if owed.is_empty() { break }
    (sender, frame) = owed[Sim.below(owed.size)]
    tapes[sender][frame] = originals[sender][frame]

    for i, found in all_needs(tapes, cut, lead_in) {
      more = frames_in(found.follow_up(edit withheld[i]))
      if waits_unasked(tapes, i, cut, asked[i]) {
        expect more == asked_frames(tapes, i, cut, lead_in).filter(n => not asked[i].has(n))
        added = Span { first: frame, end: frame + 1 }
        expect i == sender and may_need_follow_up(feeds_of(tapes)[i], added, lead_in)
      } else {
        expect more == []
      }

      asked[i].append(more)
    }
  }

  expect (fewest_switches(tapes, cut) is none) == (fewest_switches(originals, cut) is none)
}

// The second feed can be entered only at its first frame, so it has to go all the way back.
test "the rounds of a repair grow only with the logarithm of the show's length" (length: u8) {
  lead_in = 1 + Sim.below(3)
  original = tape_of("F" + "-".repeat(length))
  var tapes = [copy original, with_dropouts(original)]
  for _ in 0..2 {
    tapes[0][original.size - 1 - Sim.below(original.size)] = :hole
  }

  first_needs = all_needs(tapes, [], lead_in)[1]
  var asks = copy first_needs.near, withheld = copy first_needs.withheld, rounds = 0
  while not asks.is_empty() {
    for frame in frames_in(asks) { tapes[1][frame] = original[frame] }
    asks = all_needs(tapes, [], lead_in)[1].follow_up(edit withheld)
    rounds += 1
  }

  expect fewest_switches(tapes, []) is not none
  expect rounds <= 1 or lead_in * 2.pow(rounds - 2) < original.size
}

// Feeds that are written a frame at a time, and a slow model of the spec that works on them.
import sim
import ./cuts { Cuts }
import ./feed { Feed, Label }
import ./frames { Frame, Span }

// What a feed has at one frame. Playback can begin at a `fresh` one.
pub type Cell = hole | plain | fresh

pub type Tape = List<Cell>

// In a drawing, `F` is a fresh point, `-` is any other frame, and `.` is a hole.
pub fn tape_of(drawing: Str) -> Tape {
  drawing.bytes.map(byte => match byte {
    'F' => Cell.fresh
    '-' => Cell.plain
    else => Cell.hole
  })
}

// Cuts a tape into pieces at its holes, and at each multiple of `piece_size`.
pub fn feed_of(tape: Tape, piece_size: Int) -> Feed {
  var pieces = List<Label>()
  for frame, cell in tape {
    if cell is :hole { continue }
    var first = frame, fresh = List<Frame>()
    if frame % piece_size != 0 and tape[frame - 1] is not :hole {
      before = pieces.pop() else panic("the frame before is in a piece")
      first = before.span.first
      fresh = before.fresh
    }

    if cell is :fresh { fresh.push(frame) }
    pieces.push(Label { span: Span { first, end: frame + 1 }, fresh })
  }

  Feed { pieces }
}

// The feeds' pieces have different boundaries.
pub fn feeds_of(tapes: [Tape]) -> List<Feed> {
  List.filled_by(tapes.size, i => feed_of(tapes[i], 2 + i))
}

// Returns the nth of the 3^length tapes of that length.
pub fn nth_tape(n: Int, length: Size) -> Tape {
  List.filled_by(length, frame => Cell.all[n / 3.pow(frame) % 3])
}

// Holes and fresh points are rare enough here that a path usually has a few long stretches.
pub fn random_tape(length: Size) -> Tape {
  var tape = Tape()
  for frame in 0..length {
    roll = Sim.below(if frame == 0 { 5 } else { 10 })
    tape.push(if roll == 0 { :hole } else if roll <= 3 { :fresh } else { :plain })
  }

  tape
}

// ## Cuts
// The model takes a list of the frames that are cut.

// In a drawing, `x` is a cut frame.
pub fn cut_in(drawing: Str) -> List<Int> {
  frames_where(tape_of(drawing), frame => drawing[frame] == 'x')
}

// Returns the nth of the 2^length - 1 ways to cut a tape. Each keeps a frame.
pub fn nth_cut(n: Int, tape: Tape) -> List<Int> {
  frames_where(tape, frame => (n >> frame) % 2 == 1)
}

// Most of these cuts end just before a fresh point of one of the tapes, so that there's often a
// path.
pub fn random_cut(tapes: [Tape]) -> List<Int> {
  var cut = frames_where(tapes[0], frame => {
    can_resume = tapes.any(tape => tape.get(frame + 1) == :fresh)
    Sim.below(if can_resume { 3 } else { 12 }) == 0
  })

  cut.truncate(tapes[0].size - 1)
  cut
}

// Returns the first and last frames of each unbroken stretch.
pub fn stretches(frames: [Int]) -> List<(Int, Int)> {
  lasts = frames.filter(frame => not frames.has(frame + 1))
  firsts = frames.filter(frame => not frames.has(frame - 1))
  List.filled_by(firsts.size, i => (firsts[i], lasts[i]))
}

pub fn cuts_of(cut: [Int]) -> Cuts {
  Cuts { spans: stretches(cut).map(((first, last)) => Span { first, end: last + 1 }) }
}

// ## The model

pub fn kept_frames(tapes: [Tape], cut: [Int]) -> List<Int> {
  frames_where(tapes[0], frame => not cut.has(frame))
}

// Works out, frame by frame, the fewest switches with which each feed could be on the air.
pub fn fewest_switches(tapes: [Tape], cut: [Int]) -> Int? {
  var costs: List<Int?> = tapes.map(_ => some(0))
  for frame in kept_frames(tapes, cut) {
    by_switching = costs.filter_map(cost => cost).min().map(cost => cost + 1)
    for i, tape in tapes {
      costs[i] = match tape[frame] {
        :hole => none
        :plain => if frame == 0 or cut.has(frame - 1) { none } else { costs[i] }
        :fresh => [costs[i], by_switching].filter_map(cost => cost).min()
      }
    }
  }

  costs.filter_map(cost => cost).min()
}

// A kept frame can be played if it's fresh, or if it's there and the one before it can be played.
fn can_play(tape: Tape, frame: Int, cut: [Int]) -> Bool {
  if frame < 0 or cut.has(frame) { return false }
  tape[frame] is :fresh or (tape[frame] is :plain and can_play(tape, frame - 1, cut))
}

// Returns each kept frame and the feed that it's taken from, if there's a path. The show goes on in
// the feed that carries it furthest, or the first of those, which it enters as early as it can.
pub fn feeds_on_air(tapes: [Tape], cut: [Int]) -> List<(Int, Int)>? {
  kept = kept_frames(tapes, cut)
  var on_air = List<Int>()
  while on_air.size < kept.size {
    at = on_air.size
    ends = tapes.map(tape => {
      at + (kept[at..].find_where(frame => not can_play(tape, frame, cut)) else kept.size - at)
    })

    feed = try ends.find(try ends.max())
    if ends[feed] == at { return none }
    while not on_air.is_empty() and can_play(tapes[feed], kept[on_air.size - 1], cut) {
      _ = on_air.pop()
    }

    on_air.grow_to(ends[feed], feed)
  }

  List.filled_by(kept.size, n => (kept[n], on_air[n]))
}

pub fn frames_where(tape: Tape, is_wanted: fn(Int) -> Bool) -> List<Int> {
  List.filled_by(tape.size, frame => frame).filter(is_wanted)
}

pub fn broken_frames(tapes: [Tape], cut: [Int]) -> List<Int> {
  kept_frames(tapes, cut).filter(frame => not tapes.any(tape => can_play(tape, frame, cut)))
}

// A frame is needed if it's missing, and a broken frame depends on it for all that we know.
pub fn needed_frames(tapes: [Tape], feed: Int, cut: [Int]) -> List<Int> {
  (tape, broken) = (tapes[feed], broken_frames(tapes, cut))
  frames_where(tape, frame => {
    tape[frame] is :hole and broken.any(later => {
      later >= frame
        and not tape[frame..later + 1].has(:fresh)
        and not cut.any(between => frame <= between <= later)
    })
  })
}

// Each break takes the frames that the feed lacks in it, and the last `lead_in` of those that it
// lacks before it, or as many as it has in a row just before it, if that's more. Those go back no
// further than a fresh point or the start of the kept stretch.
pub fn asked_frames(tapes: [Tape], feed: Int, cut: [Int], lead_in: Size) -> List<Int> {
  tape = tapes[feed]
  taken = stretches(broken_frames(tapes, cut)).flat_map(((first, last)) => {
    stop = frames_where(tape, n => n < first and (tape[n] is :fresh or cut.has(n))).last() else -1
    before = frames_where(tape, n => stop < n < first and tape[n] is :hole)
    in_a_row = tape[..first].reversed().find(:hole) else first
    before.last_items(max(lead_in, in_a_row))
      + frames_where(tape, n => first <= n <= last and tape[n] is :hole)
  })

  frames_where(tape, frame => taken.has(frame))
}

// Returns whether the last frame that the feed lacks on its way to some broken frame is one that it
// hasn't been asked for.
pub fn waits_unasked(tapes: [Tape], feed: Int, cut: [Int], asked: [Int]) -> Bool {
  broken_frames(tapes, cut).any(broken => {
    stops = frames_where(tapes[feed], n => n <= broken and (tapes[feed][n] != :plain or cut.has(n)))
    stops.last() is some(stop) and not cut.has(stop) and not asked.has(stop)
  })
}

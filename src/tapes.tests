// Feeds that are written a frame at a time, and a slow model of the spec that works on them.
import sim
import ./feed { Feed, Label }
import ./frames { Frame, Span }

// What a feed has at one frame. Playback can begin at a `fresh` one.
pub type Cell = hole | plain | fresh

pub type Tape = List<Cell>

// In a drawing, `F` is a fresh point, `-` is any other frame, and `.` is a hole.
pub fn tape_of(drawing: Str) -> Tape {
  drawing.bytes.map(byte => match byte {
    'F' => Cell.fresh
    '-' => Cell.plain
    else => Cell.hole
  })
}

// Cuts a tape into pieces at its holes, and at each multiple of `piece_size`.
pub fn feed_of(tape: Tape, piece_size: Int) -> Feed {
  var pieces = List<Label>()
  for frame, cell in tape {
    if cell is :hole { continue }
    var first = frame, fresh = List<Frame>()
    if frame % piece_size != 0 and tape[frame - 1] is not :hole {
      before = pieces.pop() else panic("the frame before is in a piece")
      first = before.span.first
      fresh = before.fresh
    }

    if cell is :fresh { fresh.push(frame) }
    pieces.push(Label { span: Span { first, end: frame + 1 }, fresh })
  }

  Feed { pieces }
}

// The feeds' pieces have different boundaries.
pub fn feeds_of(tapes: [Tape]) -> List<Feed> {
  List.filled_by(tapes.size, i => feed_of(tapes[i], 2 + i))
}

// Returns the nth of the 3^length tapes of that length.
pub fn nth_tape(n: Int, length: Size) -> Tape {
  List.filled_by(length, frame => Cell.all[n / 3.pow(frame) % 3])
}

// Holes and fresh points are rare enough here that a path usually has a few long stretches.
pub fn random_tape(length: Size) -> Tape {
  var tape = Tape()
  for frame in 0..length {
    roll = Sim.below(if frame == 0 { 5 } else { 10 })
    tape.push(if roll == 0 { :hole } else if roll <= 3 { :fresh } else { :plain })
  }

  tape
}

// Works out, frame by frame, the fewest switches with which each feed could be on the air.
pub fn fewest_switches(tapes: [Tape]) -> Int? {
  var costs: List<Int?> = tapes.map(tape => if tape[0] is :fresh { some(0) } else { none })
  for frame in 1..tapes[0].size {
    by_switching = costs.filter_map(cost => cost).min().map(cost => cost + 1)
    for i, tape in tapes {
      costs[i] = match tape[frame] {
        :hole => none
        :plain => costs[i]
        :fresh => [costs[i], by_switching].filter_map(cost => cost).min()
      }
    }
  }

  costs.filter_map(cost => cost).min()
}

// A frame can be played if it's fresh, or if it's there and the one before it can be played.
fn can_play(tape: Tape, frame: Int) -> Bool {
  tape[frame] is :fresh or (tape[frame] is :plain and frame > 0 and can_play(tape, frame - 1))
}

// Returns the feed that each frame is taken from, if there's a path. The show goes on in the feed
// that carries it furthest, or the first of those, which it enters as early as it can.
pub fn feeds_on_air(tapes: [Tape]) -> List<Int>? {
  var on_air = List<Int>()
  while on_air.size < tapes[0].size {
    at = on_air.size
    ends = tapes.map(tape => {
      frames_where(tape, frame => frame >= at and not can_play(tape, frame)).first() else tape.size
    })

    feed = try ends.find(try ends.max())
    if ends[feed] == at { return none }
    while not on_air.is_empty() and can_play(tapes[feed], on_air.size - 1) { _ = on_air.pop() }
    on_air.grow_to(ends[feed], feed)
  }

  on_air
}

pub fn frames_where(tape: Tape, is_wanted: fn(Int) -> Bool) -> List<Int> {
  List.filled_by(tape.size, frame => frame).filter(is_wanted)
}

pub fn broken_frames(tapes: [Tape]) -> List<Int> {
  frames_where(tapes[0], frame => not tapes.any(tape => can_play(tape, frame)))
}

// A frame is needed if it's missing, and a broken frame depends on it for all that we know.
pub fn needed_frames(tapes: [Tape], feed: Int) -> List<Int> {
  (tape, broken) = (tapes[feed], broken_frames(tapes))
  frames_where(tape, frame => {
    tape[frame] is :hole
      and broken.any(later => later >= frame and not tape[frame..later + 1].has(:fresh))
  })
}

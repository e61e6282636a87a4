// A show, and the encoders that record it.
import ./frames { FrameCount, Span }
import ./rejection { Rejection }

const max_feeds = 16
const name_bytes = ascii_set_where(c => c is 'a'..='z' | 'A'..='Z' | '0'..='9' | '-' | '_' | '.')

// The name of a show or of an encoder.
pub type Name = Text where 1 <= it.size <= 64 and it.bytes.all(byte => name_bytes.has(byte))

// A show's pieces are kept under its id, since its name may be used again once it's deleted.
pub type ShowId = Text

pub type Stage =
  | recording(awaited: List<Name>)  // These encoders haven't said that they're done.
  | repairing  // The recording is over, and there's no complete path through its pieces.
  | published

pub data Show {
  id: ShowId,
  frame_count: FrameCount,
  encoders: List<Name>,  // A feed's number is its encoder's position here.
  stage: Stage,
}

pub fn Show.new(id: ShowId, frame_count: FrameCount, encoders: [Name]) -> Show {
  has_repeats = Set.of(encoders).size < encoders.size
  if has_repeats or not 2 <= encoders.size <= max_feeds { fail Rejection.bad }
  Show { id, frame_count, encoders: copy encoders, stage: :recording(copy encoders) }
}

pub fn Show.span(self) -> Span { Span { first: 0, end: @frame_count } }

// Returns whether this is the same show as `earlier`, and its stage hasn't gone back.
pub fn Show.can_follow(self, earlier: Show) -> Bool {
  self == Show { ..earlier, stage: @stage } and match (earlier.stage, @stage) {
    (:recording(_), _) | (:repairing, :repairing | :published) | (:published, :published) => true
    else => false
  }
}

// An encoder isn't told of a show that it doesn't record.
pub fn Show.feed_number(self, encoder: Str) -> Size {
  @encoders.find_where(name => name == encoder) else fail Rejection.missing
}

pub spec fn Show.awaits_repair_by(self, encoder: Str) -> Bool {
  @stage is :repairing and any name in @encoders { name == encoder }
}

// A show, and the encoders that record it.
import ./frames { FrameCount }
import ./rejection { Rejection }

const max_feeds = 16
const name_bytes = ascii_set_where(c => c is 'a'..='z' | 'A'..='Z' | '0'..='9' | '-' | '_' | '.')

// The name of a show or of an encoder.
pub type Name = Text where 1 <= it.size <= 64 and it.bytes.all(byte => name_bytes.has(byte))

pub data Show {
  frame_count: FrameCount,
  encoders: List<Name>,  // A feed's number is its encoder's position here.
}

pub fn Show.new(frame_count: FrameCount, encoders: [Name]) -> Show {
  has_repeats = Set.of(encoders).size < encoders.size
  if has_repeats or not 2 <= encoders.size <= max_feeds { fail Rejection.bad }
  Show { frame_count, encoders: copy encoders }
}

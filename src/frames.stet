// Frame numbers. All of a show's encoders number its frames alike, from 0.

pub const max_frames = 10_000_000  // This is 46 hours at 60 frames a second.

pub type FrameCount = Int where 1 <= it <= max_frames

// A frame's number, or the place just after a show's last frame.
pub type Frame = Int where 0 <= it <= max_frames

// The frames from `first` up to `end`, which isn't included.
pub data Span { first: Frame, end: Frame } where first < end

pub fn Span.has(self, frame: Int) -> Bool { @first <= frame < @end }

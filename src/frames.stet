// Frame numbers. All of a show's encoders number its frames alike, from 0.

pub const max_frames = 10_000_000  // This is 46 hours at 60 frames a second.

pub type FrameCount = Int where 1 <= it <= max_frames

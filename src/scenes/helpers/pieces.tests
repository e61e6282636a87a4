// Writes pieces and uploads them, and records the shows that several files' tests begin with.
import codec
import sha256
import /src/frames { Span }
import ./server { exchange, open_news }

// Returns a piece's bytes. Each word of `frames` is a frame.
pub fn piece_of(label: Str, frames: Str) -> List<u8> {
  var bytes = concat([label, "\n"])
  for frame in frames.words() {
    bytes.put_be32(u32(frame.size))
    bytes.extend(frame)
  }

  bytes
}

pub fn header_for(bytes: [u8]) -> Text { "PIECE {bytes.size} {codec.hex(sha256.sha256(bytes))}\n" }

pub fn upload(connection: Str, label: Str, frames: Str) -> Text {
  bytes = piece_of(label, frames)
  exchange(connection, concat([header_for(bytes), bytes]))
}

// Uploads the piece with a label such as `2-3 2`, whose frames from a are `a2` and `a3`.
pub fn sends(encoder: Str, label: Str) -> Text {
  upload(encoder, "news {label}", frames_for(encoder, label))
}

pub fn frames_for(encoder: Str, label: Str) -> Text {
  span = Span.from_word(label.cut(' ').0) else panic("that isn't a label")
  List.filled_by(span.size(), n => "{encoder}{span.first + n}").join(" ")
}

pub fn record(encoder: Str, labels: [Str]) {
  for label in labels { expect sends(encoder, label) == "OK" }
}

// ## Recordings

// Feed a has lost frames 4 and 5, and feed b has only frames 2 to 7.
pub fn record_news() {
  open_news(10)
  expect upload("a", "news 0-3 0", "a0 a1 a2 a3") == "OK"
  expect upload("a", "news 6-9 7", "a6 a7 a8 a9") == "OK"
  expect upload("b", "news 2-4 3", "b2 b3 b4") == "OK"
  expect upload("b", "news 5-7", "b5 b6 b7") == "OK"
}

// Neither feed can play frames 4 to 6.
pub fn record_broken_news() {
  open_news(10)
  expect upload("a", "news 0-3 0", "a0 a1 a2 a3") == "OK"
  expect upload("a", "news 6-9 7", "a6 a7 a8 a9") == "OK"
  expect upload("b", "news 0-1 0", "b0 b1") == "OK"
  expect upload("b", "news 4-5", "b4 b5") == "OK"
}

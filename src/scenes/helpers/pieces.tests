// Writes pieces and uploads them, and records the shows that several files' tests begin with.
import codec
import sha256
import /src/frames { Span }
import ./server { exchange, open_news, send }

pub data TestPiece { show: Text, label: Text, frames: List<Text> }

// A piece is written by its label, and each frame is `prefix` and its number. So the piece
// ("a", "2-3 2") has the frames `a2` and `a3`, and the first of them is a fresh point.
pub fn piece(prefix: Str, label: Str, show: Str = "news") -> TestPiece {
  span = span_of(label)
  TestPiece { show, label, frames: List.filled_by(span.size(), n => "{prefix}{span.first + n}") }
}

fn span_of(label: Str) -> Span {
  Span.from_word(label.cut(' ').0) else panic("that isn't a label")
}

// Returns the piece with other contents in the frame that has this number.
pub fn TestPiece.with_frame(take self, number: Int, contents: Str) -> TestPiece {
  @frames[number - span_of(@label).first] = contents
  self
}

pub fn TestPiece.bytes(self) -> List<u8> {
  var bytes = concat(["{@show} {@label}\n"])
  for frame in @frames {
    bytes.put_be32(u32(frame.size))
    bytes.extend(frame)
  }

  bytes
}

pub fn TestPiece.checksum(self) -> Text { codec.hex(sha256.sha256(@bytes())) }

// The line that comes before the piece's bytes.
pub fn TestPiece.header(self) -> Text { "PIECE {@bytes().size} {@checksum()}\n" }

pub fn TestPiece.request(self) -> List<u8> { concat([@header(), @bytes()]) }

// ## Uploading

pub fn send_piece(connection: Str, sent: TestPiece) -> Text { exchange(connection, sent.request()) }

// Has an encoder send a piece of its own frames, on the connection that has its name.
pub fn upload(encoder: Str, label: Str) -> Text { send_piece(encoder, piece(encoder, label)) }

// The same, for pieces that just get "OK".
pub fn record(encoder: Str, labels: [Str]) {
  for label in labels { expect upload(encoder, label) == "OK" }
}

// ## Recordings

// Feed a has lost frames 4 and 5, and feed b has only frames 2 to 7.
pub fn record_news() {
  open_news(10)
  record("a", ["0-3 0", "6-9 7"])
  record("b", ["2-4 3", "5-7"])
}

// Neither feed can play frames 4 to 6.
pub fn record_broken_news() {
  open_news(10)
  record("a", ["0-3 0", "6-9 7"])
  record("b", ["0-1 0", "4-5"])
}

// The show is published from a's two pieces.
pub fn publish_news() {
  open_news(8)
  record("a", ["0-3 0", "4-7"])
  record("b", ["0-7 0"])
  expect send("pat", "CLOSE news") == "OK"
}

pub fn record_two_whole_feeds() {
  open_news(4)
  record("a", ["0-3 0"])
  record("b", ["0-3 0"])
}

// A piece's bytes, as an encoder sends them and as they're kept on disk. They begin with a line
// that labels them, so the checksum covers the label too:
//
//     SHOW FIRST-LAST FRESH FRESH …
//
// Each frame follows, as its size in four bytes, big-endian, and then its contents.
import sha256
import ./feed { Label }
import ./frames { Frame, Span }
import ./rejection { Rejection }
import ./show { Name }

pub const max_size = 64 << 20

pub type Checksum = [u8; 32]

// Only `verify` makes one of these.
pub type Piece {
  pub readonly show: Name,
  pub readonly label: Label,
  bytes: List<u8>,
  offsets: List<Size>,  // where each frame begins in `bytes`, and where the last one ends
}
  claim @offsets.size == @label.span.end - @label.span.first + 1
  claim every n, offset in @offsets { offset == frame_start(@bytes, n) }

// Whether the piece is made of bytes that have this checksum.
pub spec fn Piece.matches(self, checksum: Checksum) -> Bool { sha256.sha256(@bytes) == checksum }

// Where a piece's nth frame begins, counting from 0: after its label, and then n sizes and
// contents.
spec fn frame_start(bytes: [u8], n: Int) -> Int {
  if n <= 0 { return (bytes.find_where(byte => byte == '\n') else 0) + 1 }
  at = frame_start(bytes, n - 1)
  if 0 <= at <= bytes.size - 4 { at + 4 + big_endian(bytes[at..at + 4]) } else { bytes.size }
}

pub fn verify(take bytes: List<u8>, checksum: Checksum) -> Piece fails Rejection {
  claim if succeeds { result.matches(checksum) }

  if sha256.sha256(bytes) != checksum { fail Rejection.damaged }
  line_end = bytes.find('\n') else fail Rejection.bad
  (show, label) = parse_label(bytes[..line_end]) else fail Rejection.bad
  offsets = find_frames(bytes, line_end + 1, label.span) else fail Rejection.bad
  Piece { show, label, bytes, offsets }
}

fn parse_label(line: [u8]) -> (Name, Label)? {
  var words = line.words()
  show = try Name.of(try (try words.next()).utf8())
  span = try Span.from_word(try words.next())

  var fresh = List<Frame>()
  while words.next() is some(word) {
    frame = try word.parse_digits(10)
    if not span.has(frame) or (fresh.last() is some(last) and frame <= last) { return none }
    fresh.push(frame)
  }

  (show, Label { span, fresh })
}

// Returns none unless the bytes from `start` on are exactly as many frames as the span has.
fn find_frames(bytes: [u8], start: Size, span: Span) -> List<Size>? {
  proved require start == frame_start(bytes, 0)

  claim if result is some(offsets) {
    offsets.size == span.end - span.first + 1
      and every n, offset in offsets { offset == frame_start(bytes, n) }
  }

  var offsets: List<Size> = [start], at = start
  for frame in span.first..span.end {
    invariant offsets.size == frame - span.first + 1 and at == offsets[offsets.size - 1]

    size = try bytes.be32(at)
    if size > bytes.size - at - 4 { return none }
    at += 4 + size
    offsets.push(at)
  }

  if at == bytes.size { offsets } else { none }
}

// Returns some of the piece's frames, each with its size before it.
pub fn Piece.frames(self, span: Span) -> [u8] {
  claim @label.span.first <= span.first and span.end <= @label.span.end
  claim result
    == @bytes[
      frame_start(@bytes, span.first - @label.span.first)..frame_start(
        @bytes,
        span.end - @label.span.first,
      )
    ]

  first = @label.span.first
  @bytes[@offsets[span.first - first]..@offsets[span.end - first]]
}

// Returns the bytes of a piece that has just some of this one's frames.
pub fn Piece.encode_part(self, span: Span) -> List<u8> {
  var line = "{@show} {span.to_word()}"
  for frame in @label.part(span).fresh { line.add(" {frame}") }

  concat([line, "\n", @frames(span)])
}

// Returns whether the frames that both pieces have are the same, and are labeled alike.
pub fn Piece.agrees_with(self, other: Piece) -> Bool {
  both = @label.span.overlap(other.label.span) else return true
  @label.part(both) == other.label.part(both) and @frames(both) == other.frames(both)
}

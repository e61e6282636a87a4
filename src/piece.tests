fn framed(frames: [Str]) -> List<u8> {
  var bytes = List<u8>()
  for frame in frames {
    bytes.put_be32(u32(frame.size))
    bytes.extend(frame)
  }

  bytes
}

fn encoded(label: Str, frames: [Str]) -> List<u8> { concat([label, "\n", framed(frames)]) }

fn checked(bytes: [u8]) -> Piece { verify(bytes, sha256.sha256(bytes)) }

test "a piece gives its label and its frames" {
  piece = checked(encoded("news 10-13 10 12", ["ten", "", "twelve\n", "x"]))
  expect piece.show == "news"
  expect piece.label == Label { span: Span { first: 10, end: 14 }, fresh: [10, 12] }
  expect piece.frames(Span { first: 11, end: 13 }) == framed(["", "twelve\n"])
  expect piece.encode_part(Span { first: 11, end: 13 })
    == encoded("news 11-12 12", ["", "twelve\n"])
  expect piece.encode_part(Span { first: 11, end: 12 }) == encoded("news 11-11", [""])
}

test "a flipped bit is noticed, in the label or in a frame" {
  bytes = encoded("news 10-11 10", ["ten", "eleven"])
  var damaged = copy bytes
  damaged[each(0..bytes.size)] ^= u8(1) << each(0..8)
  expect verify(damaged, sha256.sha256(bytes)) fails :damaged
}

test "a label has to make sense" {
  label = each(
    "",
    "news",
    "news 5",
    "news 6-5",
    "news -5-6",
    "news 5-6-7",
    "news 9999999-10000000",
    "news 5-6 4",
    "news 5-6 7",
    "news 5-6 6 5",
    "news 5-6 5 5",
    "news 5-6 five",
    "../news 5-6",
  )
  expect checked(encoded(label, ["five", "six"])) fails :bad
}

test "a piece has exactly the frames that its label says" {
  expect checked(encoded("news 5-6", ["five"])) fails :bad
  expect checked(encoded("news 5-6", ["five", "six", ""])) fails :bad

  whole = encoded("news 5-6", ["five", "six"])
  expect checked(whole[..each(0..whole.size)]) fails :bad
  expect checked(concat([whole, "x"])) fails :bad
}

test "any bytes after a label are rejected, unless they're a frame" (body: List<u8>) {
  is_frame = body.be32(0) is some(size) and size == body.size - 4
  is_accepted = {
    _ = checked(concat(["news 0-0\n", body]))
    true
  } catch _ {
    false
  }

  expect is_accepted == is_frame
}

test "any frames read back as they were sent" (first: Text, rest: List<Text>) {
  frames: List<Str> = [first[..]] + rest.map(frame => frame[..])
  piece = checked(encoded("news 7-{7 + rest.size}", frames))
  for i, frame in frames {
    expect piece.frames(Span { first: 7 + i, end: 8 + i }) == framed([frame])
  }
}

test "two pieces agree if the frames that they share are the same" {
  piece = checked(encoded("news 0-2 0 2", ["a", "b", "c"]))
  expect piece.agrees_with(checked(encoded("news 1-3 2 3", ["b", "c", "d"])))
  expect piece.agrees_with(checked(encoded("news 3-3", ["z"])))
  expect not piece.agrees_with(checked(encoded("news 1-3 2", ["b", "C", "d"])))
  expect not piece.agrees_with(checked(encoded("news 1-3 1 2", ["b", "c", "d"])))
  expect not piece.agrees_with(checked(encoded("news 1-3", ["b", "c", "d"])))
}

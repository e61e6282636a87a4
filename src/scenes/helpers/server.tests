// Runs the real main on a simulated network, disk and clock, and talks to it. Each connection has a
// name, and the show is "news" unless a test says otherwise.
import server/scenarios { close, power_loss, start, write_bytes }
import /src/main
import /src/tapes { stretches }

// Runs `scenario` against a server that has the producer pat, and the encoders a to d.
pub fn with_server(scenario: fn()) {
  scenarios.run(
    main.main,
    settings: [
      "--listen",
      "127.0.0.1:8090",
      "PRODUCER_TOKENS=pat:{token_of("pat")}",
      "ENCODER_TOKENS=a:{token_of("a")},b:{token_of("b")},c:{token_of("c")},d:{token_of("d")}",
    ],
    scenario,
  )
}

pub fn token_of(name: Str) -> Text { "the-secret-token-of-{name}" }

// ## Connections

// Sends bytes on the named connection, which stays open, and returns what arrives.
pub fn exchange(connection: Str, bytes: [u8]) -> Text {
  write_bytes(connection, bytes, 5s).bytes().utf8_lossy().trim_end()
}

pub fn send(connection: Str, line: Str) -> Text { exchange(connection, "{line}\n") }

pub fn receive(connection: Str) -> Text { exchange(connection, "") }

// Returns what a connection is told, and expects that the server then closes it.
pub fn last_words(connection: Str, bytes: [u8]) -> Text {
  reply = write_bytes(connection, bytes, 5s)
  expect reply.is_closed()
  reply.bytes().utf8_lossy().trim_end()
}

pub fn sign_in_producer(connection: Str) {
  expect send(connection, "PRODUCER {token_of("pat")}") == "OK"
}

// Returns the reply, and the asks that follow it.
pub fn greet(connection: Str, encoder: Str) -> Text {
  send(connection, "ENCODER {token_of(encoder)}")
}

// Expects that the encoder isn't asked for anything.
pub fn sign_in_encoder(connection: Str, encoder: Str) { expect greet(connection, encoder) == "OK" }

// Signs everyone in on a connection of their own name, and opens the show "news" for a and b.
pub fn open_news(frame_count: Int) {
  sign_in_producer("pat")
  for encoder in ["a", "b", "c"] { sign_in_encoder(encoder, encoder) }
  expect send("pat", "OPEN news {frame_count} a b") == "OK"
}

// Cuts the power, starts the server again, and signs pat back in. An encoder has to `reconnect`.
pub fn restart() {
  power_loss()
  start([])
  close("pat")
  sign_in_producer("pat")
}

// Replaces the connection that has this encoder's name. Returns the reply, and any asks.
pub fn reconnect(encoder: Str) -> Text {
  close(encoder)
  greet(encoder, encoder)
}

// ## Replies

// Returns each stretch of these frames as the protocol writes it.
pub fn ranges_of(frames: [Int], scale: Size) -> List<Text> {
  stretches(frames).map(((first, last)) => "{first * scale}-{(last + 1) * scale - 1}")
}

pub fn listing_of(frames: [Int], scale: Size = 1) -> Text {
  lines = ranges_of(frames, scale).map(range => "\n{range}")
  "OK {lines.size}{lines.join("")}"
}

// Returns the published show's frames, with spaces between them.
pub fn play(connection: Str) -> Text {
  reply = write_bytes(connection, "PLAY news\n", 5s).bytes()
  header = reply.cut('\n').0.utf8_lossy()
  frames = frames_after(header, reply)
  expect header == "OK {frames.size}"
  frames.join(" ")
}

// Returns the frames that a producer gets before its connection is ended.
pub fn play_cut_short(connection: Str, frame_count: Int) -> Text {
  sign_in_producer(connection)
  reply = write_bytes(connection, "PLAY news\n", 5s)
  expect reply.is_closed()
  close(connection)
  frames_after("OK {frame_count}", reply.bytes()).join(" ")
}

// Returns the frames of a reply to PLAY, which has to begin with this line.
fn frames_after(header: Str, reply: [u8]) -> List<Text> {
  var frames = List<Text>(), rest = reply.strip_prefix("{header}\n") else panic("wrong header")
  while rest.be32(0) is some(size) {
    frames.push(rest[4..4 + size].utf8_lossy())
    rest = rest[4 + size..]
  }

  expect rest.is_empty()
  frames
}

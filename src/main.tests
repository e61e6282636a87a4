// These tests run the real main on a simulated network, disk and clock.
import tasks
import server/scenarios { checkpoint, power_loss, send_sigterm, start, write_bytes }

with scenarios

// Runs `scenario` against a server that has the producer pat, and the encoders a, b and c.
fn with_server(scenario: fn()) {
  scenarios.run(
    main,
    settings: [
      "--listen",
      "127.0.0.1:8090",
      "PRODUCER_TOKENS=pat:{token_of("pat")}",
      "ENCODER_TOKENS=a:{token_of("a")},b:{token_of("b")},c:{token_of("c")}",
    ],
    scenario,
  )
}

fn token_of(name: Str) -> Text { "the-secret-token-of-{name}" }

// Sends bytes on the named connection, which stays open, and returns what arrives.
fn exchange(connection: Str, bytes: [u8]) -> Text {
  write_bytes(connection, bytes, 5s).bytes().utf8_lossy().trim_end()
}

fn send(connection: Str, line: Str) -> Text { exchange(connection, "{line}\n") }

fn sign_in_producer(connection: Str) {
  expect send(connection, "PRODUCER {token_of("pat")}") == "OK"
}

// Returns what a connection is told, and expects that the server then closes it.
fn last_words(connection: Str, bytes: [u8]) -> Text {
  reply = write_bytes(connection, bytes, 5s)
  expect reply.is_closed()
  reply.bytes().utf8_lossy().trim_end()
}

// ## Signing in, and opening a show

test "a client that hasn't signed in as a producer can't open a show" {
  with_server(() => {
    expect last_words("stranger", "OPEN news 10 a b\n") == "ERR unknown"
    expect last_words("guesser", "PRODUCER guess\nOPEN news 10 a b\n") == "ERR denied"
    expect last_words("a", "PRODUCER {token_of("a")}\nOPEN news 10 a b\n") == "ERR denied"

    sign_in_producer("pat")
    expect send("pat", "SHOWS") == "OK 0"
  })
}

test "a show needs a free name, a length, and two or more different encoders" {
  with_server(() => {
    sign_in_producer("pat")
    for (request, reply) in [
      ("OPEN news 10 a b", "OK"),
      ("OPEN news 20 a c", "ERR exists"),
      ("OPEN ../film 10 a b", "ERR bad"),
      ("OPEN film 0 a b", "ERR bad"),
      ("OPEN film 10000001 a b", "ERR bad"),
      ("OPEN film 99999999999999999999 a b", "ERR bad"),
      ("OPEN film 10 a", "ERR bad"),
      ("OPEN film 10 a a", "ERR bad"),
      ("OPEN film 10 a z", "ERR encoder"),
      ("OPEN film 10000000 a b c", "OK"),
    ] {
      expect send("pat", request) == reply
    }

    power_loss()
    start([])
    sign_in_producer("again")
    expect send("again", "SHOWS") == "OK 2\nfilm 10000000\nnews 10"
  })
}

test "a line that isn't a command closes the connection, and the lines after it aren't run" {
  with_server(() => {
    for connection in ["first", "second", "third"] { sign_in_producer(connection) }
    expect last_words("first", "HELLO\nOPEN news 10 a b\n") == "ERR unknown"
    expect last_words("second", "{"x".repeat(5_000)}\nOPEN news 10 a b\n") == "ERR long"
    expect send("third", "SHOWS") == "OK 0"
  })
}

test "when two producers open the same show at once, only one succeeds" {
  with_server(() => {
    for i in 0..2 { sign_in_producer("pat-{i}") }
    replies = simulate(only: [], () => tasks.map_index(2, i => send("pat-{i}", "OPEN news 9 a b")))
    expect replies.sorted() == ["ERR exists", "OK"]
  })
}

test "a shutdown doesn't wait for an idle client" {
  with_server(() => {
    sign_in_producer("pat")
    since = checkpoint()
    send_sigterm()
    expect since.exit_codes() == [0]
    expect checkpoint().at - since.at < 1000
  })
}

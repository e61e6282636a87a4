// Signing in, opening a show, how a request is read, and how a connection ends.
import sim
import tasks
import server/scenarios { checkpoint, send_sigterm, start }
import ./helpers/pieces { piece, publish_news }
import ./helpers/server {
  exchange, last_words, restart, send, sign_in_producer, token_of, with_server,
}

with scenarios

test "a client that hasn't signed in as a producer can't open a show" {
  with_server(() => {
    expect last_words("stranger", "OPEN news 10 a b\n") == "ERR unknown"
    expect last_words("guesser", "PRODUCER guess\nOPEN news 10 a b\n") == "ERR denied"
    expect last_words("a", "PRODUCER {token_of("a")}\nOPEN news 10 a b\n") == "ERR denied"

    sign_in_producer("pat")
    expect send("pat", "SHOWS") == "OK 0"
  })
}

test "a token that's in both roles' lists is a bad setting, and isn't printed" {
  with_server(() => {
    send_sigterm()
    since = checkpoint()
    encoders = each("a:{token_of("pat")}", "a:{token_of("a")},b:{token_of("pat")}")
    start(["ENCODER_TOKENS={encoders}"])
    expect since.exit_codes() == [2]
    expect since.was_logged("ENCODER_TOKENS") and since.was_logged("PRODUCER_TOKENS")
    expect not since.was_logged(token_of("pat"))
    expect since.output() == ""
  })
}

test "a show needs a free name, a length, and two or more different encoders" {
  with_server(() => {
    sign_in_producer("pat")
    for (request, reply) in [
      ("OPEN news 10 a b", "OK"),
      ("OPEN news 20 a c", "ERR exists"),
      ("OPEN ../film 10 a b", "ERR bad"),
      ("OPEN film 0 a b", "ERR bad"),
      ("OPEN film 10000001 a b", "ERR bad"),
      ("OPEN film 99999999999999999999 a b", "ERR bad"),
      ("OPEN film 10 a", "ERR bad"),
      ("OPEN film 10 a a", "ERR bad"),
      ("OPEN film 10 a z", "ERR encoder"),
      ("OPEN film 10000000 a b c", "OK"),
    ] {
      expect send("pat", request) == reply
    }

    restart()
    expect send("pat", "SHOWS") == "OK 2\nfilm 10000000 recording a b c\nnews 10 recording a b"
  })
}

test "a line that isn't a command closes the connection, and the lines after it aren't run" {
  with_server(() => {
    for connection in ["first", "second", "third"] { sign_in_producer(connection) }
    expect last_words("first", "HELLO\nOPEN news 10 a b\n") == "ERR unknown"
    expect last_words("second", "{"x".repeat(5_000)}\nOPEN news 10 a b\n") == "ERR long"
    expect send("third", "SHOWS") == "OK 0"
  })
}

test "a connection goes on after a request is refused, and a malformed one is bad at any stage" {
  with_server(() => {
    publish_news()
    expect send("pat", "CUT news 5-4") == "ERR bad"
    expect send("pat", "SALVAGE news x") == "ERR bad"
    expect send("pat", "CUT news 7-8") == "ERR published"
    expect send("pat", "PLAY film") == "ERR missing"
    expect send("pat", "STATUS news") == "OK published"
  })
}

test "a request may have a carriage return, extra spaces, and a checksum in capitals" {
  with_server(() => {
    expect send("pat", "PRODUCER {token_of("pat")}\r") == "OK"
    expect send("a", "ENCODER {token_of("a")}\r") == "OK"
    expect send("pat", "OPEN news 8 a b\r") == "OK"

    whole = piece("a", "0-7 0")
    header = whole.header().upper_ascii().replace("\n", "\r\n")
    expect exchange("a", concat([header, whole.bytes()])) == "OK"
    expect send("pat", "CLOSE  news\r") == "OK"
    expect send("pat", "STATUS news\r") == "OK published"
  })
}

test "when two producers open the same show at once, only one succeeds" {
  with_server(() => {
    for i in 0..2 { sign_in_producer("pat-{i}") }
    replies = simulate(only: [], () => tasks.map_index(2, i => send("pat-{i}", "OPEN news 9 a b")))
    expect replies.sorted() == ["ERR exists", "OK"]
  })
}

test "a shutdown doesn't wait for an idle client" {
  with_server(() => {
    sign_in_producer("pat")
    since = checkpoint()
    send_sigterm()
    expect since.exit_codes() == [0]
    expect checkpoint().at - since.at < 1000
  })
}

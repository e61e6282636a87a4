// These tests run the real main on a simulated network, disk and clock.
import sim
import tasks
import server/scenarios { checkpoint, send_sigterm, set_disk_fault, start, wait }
import ./tapes { fewest_switches, tape_of }
import ./scenes/helpers/pieces { piece, record, record_news, send_piece, TestPiece, upload }
import ./scenes/helpers/server {
  exchange, last_words, open_news, play, reconnect, restart, send, sign_in_encoder,
  sign_in_producer, token_of, with_server,
}

with scenarios

// ## Signing in, and opening a show

test "a client that hasn't signed in as a producer can't open a show" {
  with_server(() => {
    expect last_words("stranger", "OPEN news 10 a b\n") == "ERR unknown"
    expect last_words("guesser", "PRODUCER guess\nOPEN news 10 a b\n") == "ERR denied"
    expect last_words("a", "PRODUCER {token_of("a")}\nOPEN news 10 a b\n") == "ERR denied"

    sign_in_producer("pat")
    expect send("pat", "SHOWS") == "OK 0"
  })
}

test "a token that's in both roles' lists is a bad setting, and isn't printed" {
  with_server(() => {
    send_sigterm()
    since = checkpoint()
    encoders = each("a:{token_of("pat")}", "a:{token_of("a")},b:{token_of("pat")}")
    start(["ENCODER_TOKENS={encoders}"])
    expect since.exit_codes() == [2]
    expect since.was_logged("ENCODER_TOKENS") and since.was_logged("PRODUCER_TOKENS")
    expect not since.was_logged(token_of("pat"))
    expect since.output() == ""
  })
}

test "a show needs a free name, a length, and two or more different encoders" {
  with_server(() => {
    sign_in_producer("pat")
    for (request, reply) in [
      ("OPEN news 10 a b", "OK"),
      ("OPEN news 20 a c", "ERR exists"),
      ("OPEN ../film 10 a b", "ERR bad"),
      ("OPEN film 0 a b", "ERR bad"),
      ("OPEN film 10000001 a b", "ERR bad"),
      ("OPEN film 99999999999999999999 a b", "ERR bad"),
      ("OPEN film 10 a", "ERR bad"),
      ("OPEN film 10 a a", "ERR bad"),
      ("OPEN film 10 a z", "ERR encoder"),
      ("OPEN film 10000000 a b c", "OK"),
    ] {
      expect send("pat", request) == reply
    }

    restart()
    expect send("pat", "SHOWS") == "OK 2\nfilm 10000000 recording a b c\nnews 10 recording a b"
  })
}

test "a line that isn't a command closes the connection, and the lines after it aren't run" {
  with_server(() => {
    for connection in ["first", "second", "third"] { sign_in_producer(connection) }
    expect last_words("first", "HELLO\nOPEN news 10 a b\n") == "ERR unknown"
    expect last_words("second", "{"x".repeat(5_000)}\nOPEN news 10 a b\n") == "ERR long"
    expect send("third", "SHOWS") == "OK 0"
  })
}

test "when two producers open the same show at once, only one succeeds" {
  with_server(() => {
    for i in 0..2 { sign_in_producer("pat-{i}") }
    replies = simulate(only: [], () => tasks.map_index(2, i => send("pat-{i}", "OPEN news 9 a b")))
    expect replies.sorted() == ["ERR exists", "OK"]
  })
}

test "a shutdown doesn't wait for an idle client" {
  with_server(() => {
    sign_in_producer("pat")
    since = checkpoint()
    send_sigterm()
    expect since.exit_codes() == [0]
    expect checkpoint().at - since.at < 1000
  })
}

// ## Uploading

test "pieces may come in any order, again, or across others, and each feed has its own" {
  with_server(() => {
    open_news(10)
    record("a", ["6-7", "2-3 2", "2-3 2"])
    expect send("a", "HOLES news") == "OK 3\n0-1\n4-5\n8-9"
    record("a", ["3-8 5"])
    expect send("a", "HOLES news") == "OK 2\n0-1\n9-9"
    expect send("b", "HOLES news") == "OK 1\n0-9"
  })
}

test "a piece that's damaged, or contradicts its feed, or isn't for this show, adds nothing" {
  with_server(() => {
    open_news(10)
    record("a", ["2-3 2"])

    sound = piece("a", "4-5")
    for damaged in [sound.with_frame(5, "a?"), TestPiece { ..sound, label: "5-6" }] {
      expect exchange("a", concat([sound.header(), damaged.bytes()])) == "ERR damaged"
    }

    expect send_piece("a", piece("a", "3-4").with_frame(3, "other")) == "ERR conflict"
    expect upload("a", "1-2") == "ERR conflict"
    expect send_piece("a", TestPiece { ..sound, label: "4-6" }) == "ERR bad"
    expect upload("a", "9-10") == "ERR bad"
    expect send_piece("a", piece("a", "4-5", "film")) == "ERR missing"
    expect upload("c", "4-5") == "ERR missing"
    expect send("c", "HOLES news") == "ERR missing"
    expect send("a", "HOLES news") == "OK 2\n0-1\n4-9"
  })
}

test "a piece that lies across several is refused if it contradicts any one of them" {
  with_server(() => {
    open_news(5)
    for n in [0, 2, 4] { record("a", ["{n}-{n}"]) }

    changed = each(0, 2, 4)
    expect send_piece("a", piece("a", "0-4").with_frame(changed, "other")) == "ERR conflict"
    expect upload("a", "0-4 {changed}") == "ERR conflict"
    expect send("a", "HOLES news") == "OK 2\n1-1\n3-3"
    record("a", ["0-4"])
  })
}

test "a piece's bytes are never run as commands" {
  with_server(() => {
    open_news(10)
    zeros = "0".repeat(64)
    expect last_words("a", "PIECE -1 {zeros}\nHOLES news\n") == "ERR unknown"
    expect last_words("b", "PIECE 11 00\nHOLES news\n") == "ERR unknown"
    expect last_words("c", "PIECE {(64 << 20) + 1} {zeros}\nHOLES news\n") == "ERR long"
  })
}

test "encoders and producers don't have each other's commands" {
  with_server(() => {
    open_news(10)
    expect last_words("pretender", "ENCODER {token_of("pat")}\n") == "ERR denied"
    expect last_words("a", "OPEN film 10 a b\n") == "ERR unknown"
    expect send_piece("pat", piece("p", "0-0 0")) == "ERR unknown"
  })
}

test "when overlapping pieces arrive at once, both are kept only if they agree" {
  with_server(() => {
    open_news(4)
    sign_in_encoder("a-again", "a")
    shared_frame = each("a1", "other")
    (first, second) = simulate(
      only: [],
      () => tasks.all(
        () => upload("a", "0-1 0"),
        () => send_piece("a-again", piece("a", "1-2").with_frame(1, shared_frame)),
      ),
    )

    outcome = (first[..], second[..], send("a", "HOLES news"))
    if shared_frame == "a1" {
      expect outcome == ("OK", "OK", "OK 1\n3-3")
    } else {
      expect outcome == ("OK", "ERR conflict", "OK 1\n2-3")
        or outcome == ("ERR conflict", "OK", "OK 2\n0-0\n3-3")
    }
  })
}

test "a piece that can't be saved isn't confirmed, and can be sent again" {
  with_server(() => {
    open_news(2)
    set_disk_fault(:full)
    expect upload("a", "0-1 0") == "ERR down"
    expect send("a", "HOLES news") == "OK 1\n0-1"

    set_disk_fault(:ok)
    record("a", ["0-1 0"])
    expect send("a", "HOLES news") == "OK 0"
  })
}

// ## Publishing

test "a show is published once all of its encoders are done" {
  with_server(() => {
    record_news()
    expect send("a", "DONE news") == "OK"
    expect send("a", "DONE news") == "OK"
    expect send("c", "DONE news") == "ERR missing"
    expect send("pat", "STATUS news") == "OK recording b"
    expect send("pat", "SPLICES news") == "ERR pending"

    expect send("b", "DONE news") == "OK"
    expect send("pat", "STATUS news") == "OK published"
    expect send("pat", "SPLICES news") == "OK 3\n0-2 a\n3-6 b\n7-9 a"
  })
}

test "a piece that comes before the end of the recording can save switches" {
  with_server(() => {
    record_news()
    expect send("a", "DONE news") == "OK"
    record("a", ["4-5"])
    expect send("b", "DONE news") == "OK"
    expect send("pat", "SPLICES news") == "OK 1\n0-9 a"
  })
}

test "a producer needn't wait for the encoders, and a published show doesn't change" {
  with_server(() => {
    record_news()
    expect send("pat", "CLOSE film") == "ERR missing"
    expect send("pat", "CLOSE news") == "OK"

    expect upload("a", "4-5") == "ERR published"
    expect send("a", "DONE news") == "OK"
    expect send("pat", "CLOSE news") == "OK"
    expect send("pat", "SPLICES news") == "OK 3\n0-2 a\n3-6 b\n7-9 a"
  })
}

test "a piece that races with the close is either refused or counted" {
  with_server(() => {
    record_news()
    set_disk_fault(:slow(10ms))
    delay = Duration.from_ms(20 * each(0..6))
    (uploaded, closed) = simulate(
      only: [],
      () => tasks.all(
        () => upload("a", "4-5"),
        () => {
          wait(delay)
          send("pat", "CLOSE news")
        },
      ),
    )

    expect closed == "OK"
    if uploaded == "OK" {
      expect send("pat", "SPLICES news") == "OK 1\n0-9 a"
    } else {
      expect uploaded == "ERR published"
      expect send("pat", "SPLICES news") == "OK 3\n0-2 a\n3-6 b\n7-9 a"
    }
  })
}

test "when the encoders finish at once, neither is forgotten" {
  with_server(() => {
    record_news()
    replies = simulate(only: [], () => tasks.map(["a", "b"], encoder => send(encoder, "DONE news")))
    expect replies == ["OK", "OK"]
    expect send("pat", "STATUS news") == "OK published"
  })
}

// ## Playing

test "a show plays each frame once, from the feed that its splice list names" {
  with_server(() => {
    record_news()
    expect send("pat", "PLAY news") == "ERR pending"
    expect send("pat", "CLOSE news") == "OK"
    expect play("pat") == "a0 a1 a2 b3 b4 b5 b6 a7 a8 a9"
    expect last_words("a", "PLAY news\n") == "ERR unknown"
  })
}

test "frames that were uploaded twice are played once" {
  with_server(() => {
    record_news()
    record("a", ["2-7 7"])
    expect send("pat", "CLOSE news") == "OK"
    expect play("pat") == "a0 a1 a2 a3 a4 a5 a6 a7 a8 a9"
  })
}

// Each upload is an encoder, a first frame and a length. A feed has a fresh point at every second
// or third frame.
test "any overlapping uploads play as the model says" (uploads: List<(Bool, u8, u8)>) {
  with_server(() => {
    open_news(6)
    var sent = [tape_of("......"), tape_of("......")]
    for (is_a, start, length) in uploads.first_items(8) {
      (feed, encoder) = if is_a { (0, "a") } else { (1, "b") }
      first = Int(start % 6)
      last = min(first + length % 5, 5)
      var label = "{first}-{last}"
      for frame in first..=last {
        sent[feed][frame] = if frame % (2 + feed) == 0 { :fresh } else { :plain }
        if sent[feed][frame] is :fresh { label.add(" {frame}") }
      }

      record(encoder, [label])
    }

    expect send("pat", "CLOSE news") == "OK"
    switches = fewest_switches(sent, []) else {
      expect send("pat", "STATUS news") == "OK repairing"
      return
    }

    played = play("pat")
    frames = played.words().list()
    expect frames.map(frame => frame[1..]).join(" ") == "0 1 2 3 4 5"
    expect frames.chunks_by(frame => frame[0]).size == switches + 1
  })
}

// This runs many times, each with a different fault inside `simulate`: a crash, a power loss, a
// full disk or a failed sync, at each write and sync in turn.
test "whatever fails, a confirmed piece is kept, and a show that's published can be played" {
  with_server(() => {
    open_news(4)
    record("b", ["1-3 2"])
    (uploaded, closed) = simulate(() => (upload("a", "0-2 0"), send("pat", "CLOSE news")))

    restart()
    greeting = reconnect("a")
    if greeting == "OK\nNEED news 0-1" {
      expect uploaded != "OK"
      expect upload("a", "0-2 0") == "OK\nENOUGH news"
    } else if uploaded != "OK" {
      expect upload("a", "0-2 0") is "OK" | "ERR published"
    }

    if closed != "OK" { expect send("pat", "CLOSE news") == "OK" }
    expect play("pat") == "a0 a1 b2 b3"
  })
}

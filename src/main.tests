// These tests run the real main on a simulated network, disk and clock.
import sim
import tasks
import server/scenarios {
  checkpoint, count_files_containing, send_sigterm, set_disk_fault, start, stored_rows, wait,
  write_file,
}
import ./tapes { fewest_switches, tape_of }
import ./scenes/helpers/disk { during_check, lose, while_unreadable }
import ./scenes/helpers/pieces {
  piece, record, record_broken_news, record_news, send_piece, TestPiece, upload,
}
import ./scenes/helpers/server {
  exchange, last_words, listing_of, open_news, play, receive, reconnect, restart, send,
  sign_in_encoder, sign_in_producer, token_of, with_server,
}

with scenarios

// ## Signing in, and opening a show

test "a client that hasn't signed in as a producer can't open a show" {
  with_server(() => {
    expect last_words("stranger", "OPEN news 10 a b\n") == "ERR unknown"
    expect last_words("guesser", "PRODUCER guess\nOPEN news 10 a b\n") == "ERR denied"
    expect last_words("a", "PRODUCER {token_of("a")}\nOPEN news 10 a b\n") == "ERR denied"

    sign_in_producer("pat")
    expect send("pat", "SHOWS") == "OK 0"
  })
}

test "a token that's in both roles' lists is a bad setting, and isn't printed" {
  with_server(() => {
    send_sigterm()
    since = checkpoint()
    encoders = each("a:{token_of("pat")}", "a:{token_of("a")},b:{token_of("pat")}")
    start(["ENCODER_TOKENS={encoders}"])
    expect since.exit_codes() == [2]
    expect since.was_logged("ENCODER_TOKENS") and since.was_logged("PRODUCER_TOKENS")
    expect not since.was_logged(token_of("pat"))
    expect since.output() == ""
  })
}

test "a show needs a free name, a length, and two or more different encoders" {
  with_server(() => {
    sign_in_producer("pat")
    for (request, reply) in [
      ("OPEN news 10 a b", "OK"),
      ("OPEN news 20 a c", "ERR exists"),
      ("OPEN ../film 10 a b", "ERR bad"),
      ("OPEN film 0 a b", "ERR bad"),
      ("OPEN film 10000001 a b", "ERR bad"),
      ("OPEN film 99999999999999999999 a b", "ERR bad"),
      ("OPEN film 10 a", "ERR bad"),
      ("OPEN film 10 a a", "ERR bad"),
      ("OPEN film 10 a z", "ERR encoder"),
      ("OPEN film 10000000 a b c", "OK"),
    ] {
      expect send("pat", request) == reply
    }

    restart()
    expect send("pat", "SHOWS") == "OK 2\nfilm 10000000 recording a b c\nnews 10 recording a b"
  })
}

test "a line that isn't a command closes the connection, and the lines after it aren't run" {
  with_server(() => {
    for connection in ["first", "second", "third"] { sign_in_producer(connection) }
    expect last_words("first", "HELLO\nOPEN news 10 a b\n") == "ERR unknown"
    expect last_words("second", "{"x".repeat(5_000)}\nOPEN news 10 a b\n") == "ERR long"
    expect send("third", "SHOWS") == "OK 0"
  })
}

test "when two producers open the same show at once, only one succeeds" {
  with_server(() => {
    for i in 0..2 { sign_in_producer("pat-{i}") }
    replies = simulate(only: [], () => tasks.map_index(2, i => send("pat-{i}", "OPEN news 9 a b")))
    expect replies.sorted() == ["ERR exists", "OK"]
  })
}

test "a shutdown doesn't wait for an idle client" {
  with_server(() => {
    sign_in_producer("pat")
    since = checkpoint()
    send_sigterm()
    expect since.exit_codes() == [0]
    expect checkpoint().at - since.at < 1000
  })
}

// ## Uploading

test "pieces may come in any order, again, or across others, and each feed has its own" {
  with_server(() => {
    open_news(10)
    record("a", ["6-7", "2-3 2", "2-3 2"])
    expect send("a", "HOLES news") == "OK 3\n0-1\n4-5\n8-9"
    record("a", ["3-8 5"])
    expect send("a", "HOLES news") == "OK 2\n0-1\n9-9"
    expect send("b", "HOLES news") == "OK 1\n0-9"
  })
}

test "a piece that's damaged, or contradicts its feed, or isn't for this show, adds nothing" {
  with_server(() => {
    open_news(10)
    record("a", ["2-3 2"])

    sound = piece("a", "4-5")
    for damaged in [sound.with_frame(5, "a?"), TestPiece { ..sound, label: "5-6" }] {
      expect exchange("a", concat([sound.header(), damaged.bytes()])) == "ERR damaged"
    }

    expect send_piece("a", piece("a", "3-4").with_frame(3, "other")) == "ERR conflict"
    expect upload("a", "1-2") == "ERR conflict"
    expect send_piece("a", TestPiece { ..sound, label: "4-6" }) == "ERR bad"
    expect upload("a", "9-10") == "ERR bad"
    expect send_piece("a", piece("a", "4-5", "film")) == "ERR missing"
    expect upload("c", "4-5") == "ERR missing"
    expect send("c", "HOLES news") == "ERR missing"
    expect send("a", "HOLES news") == "OK 2\n0-1\n4-9"
  })
}

test "a piece that lies across several is refused if it contradicts any one of them" {
  with_server(() => {
    open_news(5)
    for n in [0, 2, 4] { record("a", ["{n}-{n}"]) }

    changed = each(0, 2, 4)
    expect send_piece("a", piece("a", "0-4").with_frame(changed, "other")) == "ERR conflict"
    expect upload("a", "0-4 {changed}") == "ERR conflict"
    expect send("a", "HOLES news") == "OK 2\n1-1\n3-3"
    record("a", ["0-4"])
  })
}

test "a piece's bytes are never run as commands" {
  with_server(() => {
    open_news(10)
    zeros = "0".repeat(64)
    expect last_words("a", "PIECE -1 {zeros}\nHOLES news\n") == "ERR unknown"
    expect last_words("b", "PIECE 11 00\nHOLES news\n") == "ERR unknown"
    expect last_words("c", "PIECE {(64 << 20) + 1} {zeros}\nHOLES news\n") == "ERR long"
  })
}

test "encoders and producers don't have each other's commands" {
  with_server(() => {
    open_news(10)
    expect last_words("pretender", "ENCODER {token_of("pat")}\n") == "ERR denied"
    expect last_words("a", "OPEN film 10 a b\n") == "ERR unknown"
    expect send_piece("pat", piece("p", "0-0 0")) == "ERR unknown"
  })
}

test "when overlapping pieces arrive at once, both are kept only if they agree" {
  with_server(() => {
    open_news(4)
    sign_in_encoder("a-again", "a")
    shared_frame = each("a1", "other")
    (first, second) = simulate(
      only: [],
      () => tasks.all(
        () => upload("a", "0-1 0"),
        () => send_piece("a-again", piece("a", "1-2").with_frame(1, shared_frame)),
      ),
    )

    outcome = (first[..], second[..], send("a", "HOLES news"))
    if shared_frame == "a1" {
      expect outcome == ("OK", "OK", "OK 1\n3-3")
    } else {
      expect outcome == ("OK", "ERR conflict", "OK 1\n2-3")
        or outcome == ("ERR conflict", "OK", "OK 2\n0-0\n3-3")
    }
  })
}

test "a piece that can't be saved isn't confirmed, and can be sent again" {
  with_server(() => {
    open_news(2)
    set_disk_fault(:full)
    expect upload("a", "0-1 0") == "ERR down"
    expect send("a", "HOLES news") == "OK 1\n0-1"

    set_disk_fault(:ok)
    record("a", ["0-1 0"])
    expect send("a", "HOLES news") == "OK 0"
  })
}

// ## Publishing

test "a show is published once all of its encoders are done" {
  with_server(() => {
    record_news()
    expect send("a", "DONE news") == "OK"
    expect send("a", "DONE news") == "OK"
    expect send("c", "DONE news") == "ERR missing"
    expect send("pat", "STATUS news") == "OK recording b"
    expect send("pat", "SPLICES news") == "ERR pending"

    expect send("b", "DONE news") == "OK"
    expect send("pat", "STATUS news") == "OK published"
    expect send("pat", "SPLICES news") == "OK 3\n0-2 a\n3-6 b\n7-9 a"
  })
}

test "a piece that comes before the end of the recording can save switches" {
  with_server(() => {
    record_news()
    expect send("a", "DONE news") == "OK"
    record("a", ["4-5"])
    expect send("b", "DONE news") == "OK"
    expect send("pat", "SPLICES news") == "OK 1\n0-9 a"
  })
}

test "a producer needn't wait for the encoders, and a published show doesn't change" {
  with_server(() => {
    record_news()
    expect send("pat", "CLOSE film") == "ERR missing"
    expect send("pat", "CLOSE news") == "OK"

    expect upload("a", "4-5") == "ERR published"
    expect send("a", "DONE news") == "OK"
    expect send("pat", "CLOSE news") == "OK"
    expect send("pat", "SPLICES news") == "OK 3\n0-2 a\n3-6 b\n7-9 a"
  })
}

test "a piece that races with the close is either refused or counted" {
  with_server(() => {
    record_news()
    set_disk_fault(:slow(10ms))
    delay = Duration.from_ms(20 * each(0..6))
    (uploaded, closed) = simulate(
      only: [],
      () => tasks.all(
        () => upload("a", "4-5"),
        () => {
          wait(delay)
          send("pat", "CLOSE news")
        },
      ),
    )

    expect closed == "OK"
    if uploaded == "OK" {
      expect send("pat", "SPLICES news") == "OK 1\n0-9 a"
    } else {
      expect uploaded == "ERR published"
      expect send("pat", "SPLICES news") == "OK 3\n0-2 a\n3-6 b\n7-9 a"
    }
  })
}

test "when the encoders finish at once, neither is forgotten" {
  with_server(() => {
    record_news()
    replies = simulate(only: [], () => tasks.map(["a", "b"], encoder => send(encoder, "DONE news")))
    expect replies == ["OK", "OK"]
    expect send("pat", "STATUS news") == "OK published"
  })
}

// ## Playing

test "a show plays each frame once, from the feed that its splice list names" {
  with_server(() => {
    record_news()
    expect send("pat", "PLAY news") == "ERR pending"
    expect send("pat", "CLOSE news") == "OK"
    expect play("pat") == "a0 a1 a2 b3 b4 b5 b6 a7 a8 a9"
    expect last_words("a", "PLAY news\n") == "ERR unknown"
  })
}

test "frames that were uploaded twice are played once" {
  with_server(() => {
    record_news()
    record("a", ["2-7 7"])
    expect send("pat", "CLOSE news") == "OK"
    expect play("pat") == "a0 a1 a2 a3 a4 a5 a6 a7 a8 a9"
  })
}

// Each upload is an encoder, a first frame and a length. A feed has a fresh point at every second
// or third frame.
test "any overlapping uploads play as the model says" (uploads: List<(Bool, u8, u8)>) {
  with_server(() => {
    open_news(6)
    var sent = [tape_of("......"), tape_of("......")]
    for (is_a, start, length) in uploads.first_items(8) {
      (feed, encoder) = if is_a { (0, "a") } else { (1, "b") }
      first = Int(start % 6)
      last = min(first + length % 5, 5)
      var label = "{first}-{last}"
      for frame in first..=last {
        sent[feed][frame] = if frame % (2 + feed) == 0 { :fresh } else { :plain }
        if sent[feed][frame] is :fresh { label.add(" {frame}") }
      }

      record(encoder, [label])
    }

    expect send("pat", "CLOSE news") == "OK"
    switches = fewest_switches(sent, []) else {
      expect send("pat", "STATUS news") == "OK repairing"
      return
    }

    played = play("pat")
    frames = played.words().list()
    expect frames.map(frame => frame[1..]).join(" ") == "0 1 2 3 4 5"
    expect frames.chunks_by(frame => frame[0]).size == switches + 1
  })
}

// This runs many times, each with a different fault inside `simulate`: a crash, a power loss, a
// full disk or a failed sync, at each write and sync in turn.
test "whatever fails, a confirmed piece is kept, and a show that's published can be played" {
  with_server(() => {
    open_news(4)
    record("b", ["1-3 2"])
    (uploaded, closed) = simulate(() => (upload("a", "0-2 0"), send("pat", "CLOSE news")))

    restart()
    greeting = reconnect("a")
    if greeting == "OK\nNEED news 0-1" {
      expect uploaded != "OK"
      expect upload("a", "0-2 0") == "OK\nENOUGH news"
    } else if uploaded != "OK" {
      expect upload("a", "0-2 0") is "OK" | "ERR published"
    }

    if closed != "OK" { expect send("pat", "CLOSE news") == "OK" }
    expect play("pat") == "a0 a1 b2 b3"
  })
}

// ## Cutting

test "in and out points survive a restart, and are fixed once the show is published" {
  with_server(() => {
    open_news(10)
    record("a", ["0-7 0 2"])
    record("b", ["0-7 0 4"])
    expect send("pat", "CUT news 8-9 0-1") == "OK"
    expect send("pat", "STATUS news") == "OK recording a b"

    restart()
    expect send("pat", "CUTS news") == "OK 2\n0-1\n8-9"
    expect send("pat", "CLOSE news") == "OK"
    expect send("pat", "SPLICES news") == "OK 1\n2-7 a"
    expect play("pat") == "a2 a3 a4 a5 a6 a7"
    expect send("pat", "SHOWS") == "OK 1\nnews 10 published"

    for request in ["CUT news 2-2", "UNCUT news 0-1", "CUT news 0-1", "SALVAGE news 5"] {
      expect send("pat", request) == "ERR published"
    }

    expect send("pat", "CUTS news") == "OK 2\n0-1\n8-9"
  })
}

test "a show resumes only at fresh points, and staying on its feed isn't a switch" {
  with_server(() => {
    (label, splices, frames) = each(
      ("0-11 0 4 8", "0-1 b\n4-5 b\n8-11 b", "b0 b1 b4 b5 b8 b9 b10 b11"),
      ("0-11 8", "0-1 a\n4-5 a\n8-11 b", "a0 a1 a4 a5 b8 b9 b10 b11"),
    )

    open_news(12)
    record("a", ["0-11 0 4"])
    record("b", [label])
    expect send("pat", "CUT news 2-3 6-7\nCLOSE news") == "OK\nOK"
    expect send("pat", "SPLICES news") == "OK 3\n{splices}"
    expect play("pat") == frames
  })
}

test "a cut that ends before a fresh point breaks the show, and moving its end publishes it" {
  with_server(() => {
    open_news(8)
    record("a", ["0-7 0 3 5"])
    expect send("pat", "CUT news 2-3\nCLOSE news") == "OK\nOK"
    expect send("pat", "STATUS news") == "OK repairing"
    expect send("pat", "BREAKS news") == "OK 1\n4-4"
    expect (receive("a"), receive("b")) == ("", "NEED news 4-4")

    expect send("pat", "UNCUT news 3-3") == "OK"
    expect (receive("a"), receive("b")) == ("ENOUGH news", "ENOUGH news")
    expect send("pat", "SPLICES news") == "OK 2\n0-1 a\n3-7 a"
  })
}

test "a broken show's encoders are asked afresh when its cuts change, and only then" {
  with_server(() => {
    open_news(12)
    record("a", ["0-3 0"])
    expect send("pat", "CLOSE news") == "OK"
    expect (receive("a"), receive("b")) == ("NEED news 4-11", "NEED news 0-11")

    expect send("pat", "CUT news 6-7") == "OK"
    expect receive("a") == "NEED news 4-5\nNEED news 8-11"
    expect receive("b") == "NEED news 0-5\nNEED news 8-11"

    expect send("pat", "CUT news 6-7\nUNCUT news 0-5") == "OK\nOK"
    expect send("pat", "OPEN film 2 c d\nCLOSE film\nCUT film 0-0") == "OK\nOK\nOK"
    expect (receive("a"), receive("b")) == ("", "")
    expect send("a", "HOLES news") == "OK 1\n4-11"

    record("a", ["4-5"])
    expect upload("b", "6-11 6 8") == "OK\nENOUGH news"
    expect send("pat", "SPLICES news") == "OK 2\n0-5 a\n8-11 b"
  })
}

test "a cut whose check finds a lost piece stands, and everyone is asked afresh once" {
  with_server(() => {
    open_news(6)
    record("a", ["0-1 0", "4-5 4"])
    expect send("pat", "CLOSE news") == "OK"
    expect (receive("a"), receive("b")) == ("NEED news 2-3", "NEED news 0-3")

    lose(piece("a", "4-5 4"))
    expect send("pat", "CUT news 2-3\nCUTS news") == "OK\nOK 1\n2-3"
    expect (receive("a"), receive("b")) == ("NEED news 4-5", "NEED news 4-5")
    expect send("pat", "UNCUT news 2-3") == "OK"
    expect (receive("a"), receive("b")) == ("NEED news 2-5", "NEED news 0-5")
  })
}

test "a file that can't be read stops a cut that would publish it, but not one that leaves it out" {
  with_server(() => {
    open_news(6)
    record("a", ["0-1 0", "4-5 4"])
    expect send("pat", "CLOSE news") == "OK"
    while_unreadable(piece("a", "4-5 4"), () => {
      expect send("pat", "CUT news 2-3") == "ERR down"
      expect send("pat", "SALVAGE news 2") == "ERR down"
      expect send("pat", "CUTS news") == "OK 0"
      expect send("pat", "CUT news 2-5") == "OK"
      expect play("pat") == "a0 a1"
    })
  })
}

test "a lost piece that cuts have split into several splices is dropped like any other" {
  with_server(() => {
    open_news(5)
    for encoder in ["a", "b"] { record(encoder, ["0-4 0 2 4"]) }
    lose(piece("a", "0-4 0 2 4"))
    expect send("pat", "CUT news 1-1 3-3\nCLOSE news") == "OK\nOK"
    expect play("pat") == "b0 b2 b4"
  })
}

test "cuts are joined and split, and a request that's refused changes none" {
  with_server(() => {
    open_news(8)
    expect send("pat", "CUT news 1-2\nCUT news 3-4\nUNCUT news 2-2 7-7") == "OK\nOK\nOK"
    for request in [
      "CUT news", "UNCUT news", "CUT news 5-4", "CUT news 0-0 x", "CUT news 0-0 7-8",
      "UNCUT news 1-8", "CUT news 0-2 5-7",
    ] {
      expect send("pat", request) == "ERR bad"
    }

    expect send("pat", "CUT film 0-0\nCUTS film") == "ERR missing\nERR missing"
    request = each("CUT news 0-0", "UNCUT news 1-1", "CUTS news", "SALVAGE news 8")
    expect last_words("a", "{request}\n") == "ERR unknown"
    expect send("pat", "CUTS news") == "OK 2\n1-1\n3-4"
  })
}

// Cuts each even frame from 0 to 19,998.
fn make_most_cuts() {
  for ranges in List.filled_by(10_000, n => "{2 * n}-{2 * n}").chunks(300) {
    expect send("pat", "CUT news {ranges.join(" ")}") == "OK"
  }
}

test "a show has up to 10,000 cuts, whichever command would add one" {
  with_server(() => {
    open_news(20_002)
    make_most_cuts()
    expect send("pat", "CUT news 20000-20000") == "ERR full"
    expect send("pat", "CUT news 19999-20000") == "OK"
    expect send("pat", "UNCUT news 19999-19999") == "ERR full"
  })
}

test "a deleted show's cuts go with it" {
  with_server(() => {
    open_news(4)
    expect send("pat", "CUT news 1-2\nDELETE news\nOPEN news 4 a b") == "OK\nOK\nOK"
    expect send("pat", "CUTS news") == "OK 0"
    expect stored_rows("cut_lists").is_empty()
  })
}

// ## Salvaging

test "a show's breaks are cut and it's published, only if they're no more than the producer allows" {
  with_server(() => {
    open_news(14)
    record("a", ["0-3 0", "6-11 9"])
    record("b", ["0-4 0", "7-11 8"])
    expect send("pat", "CUT news 12-13\nSALVAGE news 9") == "OK\nERR pending"
    expect send("pat", "CLOSE news\nBREAKS news") == "OK\nOK 1\n5-7"
    expect (receive("a"), receive("b")) == ("NEED news 4-5", "NEED news 5-6")
    expect send("pat", "SALVAGE news 2\nCUTS news") == "ERR broken\nOK 1\n12-13"

    expect send("pat", "SALVAGE news {each("3", "9".repeat(30))}") == "OK 1\n5-7"
    expect (receive("a"), receive("b")) == ("ENOUGH news", "ENOUGH news")
    expect send("pat", "CUTS news") == "OK 2\n5-7\n12-13"
    expect send("pat", "SPLICES news") == "OK 2\n0-4 b\n8-11 b"
    expect play("pat") == "b0 b1 b2 b3 b4 b8 b9 b10 b11"
  })
}

test "salvaging needs a whole number, and a frame to keep" {
  with_server(() => {
    open_news(8)
    expect send("pat", "CUT news 1-1 3-4\nCLOSE news") == "OK\nOK"
    for most in ["-1", "+8", "1.5", "all"] {
      expect send("pat", "SALVAGE news {most}") == "ERR bad"
    }

    expect send("pat", "SALVAGE news 8\nSALVAGE film 8") == "ERR broken\nERR missing"
    expect send("pat", "CUTS news") == "OK 2\n1-1\n3-4"
  })
}

// Frames 4 and 5 are broken.
fn close_with_a_break() {
  open_news(8)
  record("a", ["0-1 0", "2-3 2", "6-7 6"])
  expect send("pat", "CLOSE news") == "OK"
  expect (receive("a"), receive("b")) == ("NEED news 4-5", "NEED news 0-5")
}

test "a lost piece counts toward what's salvaged, and stays dropped if that's too much" {
  with_server(() => {
    close_with_a_break()
    lose(piece("a", "2-3 2"))
    if each(false, true) {
      expect send("pat", "SALVAGE news 2") == "ERR broken"
      expect send("pat", "CUTS news\nBREAKS news") == "OK 0\nOK 1\n2-5"
      expect receive("a") == "NEED news 2-5"
    }

    expect send("pat", "SALVAGE news 4") == "OK 1\n2-5"
    expect receive("a") == "ENOUGH news"
    expect play("pat") == "a0 a1 a6 a7"
  })
}

test "salvaging can't leave more than 10,000 cuts, though its drops stand" {
  with_server(() => {
    open_news(20_004)
    make_most_cuts()
    record("a", ["20000-20000 20000", "20001-20001 20001", "20002-20002 20002"])
    frames = List.filled_by(10_000, n => " {2 * n + 1}").join("")
    record("b", ["0-19999{frames}"])
    expect send("pat", "CLOSE news\nSALVAGE news 0") == "OK\nERR broken"
    expect send("pat", "SALVAGE news 9") == "ERR full"

    expect send("pat", "CUT news 1-1") == "OK"
    lose(piece("a", "20001-20001 20001"))
    expect send("pat", "SALVAGE news 9\nBREAKS news") == "ERR full\nOK 2\n20001-20001\n20003-20003"
    expect send("pat", "CUT news 3-3\nSALVAGE news 9") == "OK\nOK 2\n20001-20001\n20003-20003"
  })
}

test "a repair or a mended file that comes during the check isn't cut" {
  with_server(() => {
    close_with_a_break()
    lose(piece("a", "2-3 2"))
    reply = during_check("pat", "SALVAGE news 2\n", piece("a", "6-7 6"), () => {
      expect upload("a", "2-4 2") == "OK\nNEED news 5-5"
    })

    expect reply == "OK 1\n5-5"
    expect play("pat") == "a0 a1 a2 a3 a4 a6 a7"
  })
}

test "a show that's published during another request's check keeps the cuts that it had" {
  with_server(() => {
    close_with_a_break()
    request = each("SALVAGE news 2\n", "CUT news 4-5\n")
    reply = during_check("pat", request, piece("a", "6-7 6"), () => {
      expect upload("b", "0-7 0") == "OK\nENOUGH news"
    })

    expect reply == "ERR published"
    expect send("pat", "CUTS news") == "OK 0"
    expect play("pat") == "b0 b1 b2 b3 b4 b5 b6 b7"
  })
}

test "cuts that another producer makes during the check count for it" {
  with_server(() => {
    close_with_a_break()
    sign_in_producer("pat-again")
    most = each(2, 3)
    reply = during_check("pat", "SALVAGE news {most}\n", piece("a", "6-7 6"), () => {
      expect send("pat-again", "CUT news 0-0") == "OK"
    })

    expect reply == if most == 2 { "ERR broken" } else { "OK 2\n1-1\n4-5" }
    expect send("pat", "CUTS news") == if most == 2 { "OK 1\n0-0" } else { "OK 2\n0-1\n4-5" }
  })
}

test "when producers cut a show at once, no cut is forgotten, and a frame is still kept" {
  with_server(() => {
    open_news(3)
    for i in 0..3 { sign_in_producer("pat-{i}") }
    replies = simulate(only: [], () => tasks.map_index(3, i => send("pat-{i}", "CUT news {i}-{i}")))

    expect replies.sorted() == ["ERR bad", "OK", "OK"]
    expect send("pat", "CUTS news") == listing_of([0, 1, 2].filter(i => replies[i] == "OK"))
  })
}

test "when a repair races with salvaging, the reply says which frames were left out" {
  with_server(() => {
    close_with_a_break()
    set_disk_fault(:slow(10ms))
    delay = Duration.from_ms(20 * each(0..6))
    (uploaded, salvaged) = simulate(
      only: [],
      () => tasks.all(
        () => upload("a", "4-5"),
        () => {
          wait(delay)
          send("pat", "SALVAGE news 2")
        },
      ),
    )

    outcome = (uploaded, salvaged, send("pat", "CUTS news"), play("pat"))
    expect outcome == ("OK\nENOUGH news", "ERR published", "OK 0", "a0 a1 a2 a3 a4 a5 a6 a7")
      or outcome == ("ERR published\nENOUGH news", "OK 1\n4-5", "OK 1\n4-5", "a0 a1 a2 a3 a6 a7")
  })
}

test "whatever fails, a show is salvaged whole or not at all" {
  with_server(() => {
    close_with_a_break()
    lose(piece("a", "2-3 2"))
    reply = simulate(() => send("pat", "SALVAGE news 4"))

    restart()
    if send("pat", "STATUS news") == "OK repairing" {
      expect not reply.starts_with("OK")
      expect send("pat", "CUTS news\nSALVAGE news 4") == "OK 0\nOK 1\n2-5"
    }

    expect send("pat", "CUTS news") == "OK 1\n2-5"
    expect play("pat") == "a0 a1 a6 a7"
  })
}

// ## Deleting

test "a deleted show leaves nothing to one that takes its name, and its encoders are told" {
  with_server(() => {
    record_broken_news()
    expect send("pat", "CLOSE news") == "OK"
    expect receive("a") == "NEED news 4-5"
    expect count_files_containing("news 0-3 0") == 1

    expect send("pat", "DELETE news") == "OK"
    expect receive("a") == "ENOUGH news"
    expect send("pat", "DELETE news") == "ERR missing"
    expect count_files_containing("news 0-3 0") == 0
    expect stored_rows("pieces").is_empty()

    expect send("pat", "OPEN news 10 a b") == "OK"
    expect send("a", "HOLES news") == "OK 1\n0-9"
  })
}

// An encoder isn't told anything in the middle of a piece. So a busy one never sees the name
// unused, and has to tell the two shows apart.
test "a broken show that takes a deleted one's name is asked about afresh" {
  with_server(() => {
    record_broken_news()
    expect send("pat", "OPEN film 2 a b") == "OK"
    expect send("pat", "CLOSE news") == "OK"
    expect receive("a") == "NEED news 4-5"
    expect receive("b").starts_with("NEED")

    is_busy = each(false, true)
    film = piece("f", "0-1 0", "film")
    if is_busy { expect exchange("a", film.header()) == "" }
    for line in ["DELETE news", "OPEN news 3 c a", "CLOSE news"] {
      expect send("pat", line) == "OK"
    }

    if is_busy {
      expect exchange("a", film.bytes()) == "OK\nENOUGH news\nNEED news 0-2"
    } else {
      expect receive("a") == "ENOUGH news\nNEED news 0-2"
    }

    expect receive("b") == "ENOUGH news"
    expect upload("b", "2-2") == "ERR missing"
    expect send_piece("a", piece("x", "0-2 0")) == "OK\nENOUGH news"
    expect send("pat", "SPLICES news") == "OK 1\n0-2 a"
    expect play("pat") == "x0 x1 x2"
  })
}

test "a piece that had begun to arrive for a deleted show isn't played in one that takes its name" {
  with_server(() => {
    open_news(2)
    request = piece("old", "0-1 0").request()
    expect exchange("a", request[..request.size - 1]) == ""
    expect send("pat", "DELETE news\nOPEN news 2 a b") == "OK\nOK"
    expect exchange("a", request[request.size - 1..]) == "ERR missing"

    expect send_piece("a", piece("new", "0-1 0")) == "OK"
    expect send("pat", "CLOSE news") == "OK"
    expect play("pat") == "new0 new1"
  })
}

// The piece may be cut off anywhere after its first line. The new show may have the encoder in
// another place, or be too short for the piece, or be broken so that the piece would publish it.
test "a show gets nothing from a piece that began to arrive before it was opened" (cut: u8) {
  with_server(() => {
    open_news(4)
    if each(false, true) { expect send("pat", "DELETE news") == "OK" }

    late = piece("a", "0-3 0")
    bytes = late.bytes()
    at = cut % bytes.size
    expect exchange("a", concat([late.header(), bytes[..at]])) == ""

    (length, encoders) = (each(2, 4), each("a b", "b a"))
    expect send("pat", "DELETE news\nOPEN news {length} {encoders}").ends_with("\nOK")
    if each(false, true) { expect send("pat", "CLOSE news") == "OK" }

    expect exchange("a", bytes[at..]).lines()[0] == "ERR missing"
    expect stored_rows("pieces").is_empty()
  })
}

// The encoders change places, so a piece that kept the old show's feed number would go to b.
test "a piece that's being saved as its show's name is reused goes only to its own encoder's feed" {
  with_server(() => {
    open_news(4)
    set_disk_fault(:slow(10ms))
    delay = Duration.from_ms(20 * each(0..4))
    (uploaded, reopened) = simulate(
      only: [],
      () => tasks.all(
        () => {
          wait(delay)
          upload("a", "0-3 0")
        },
        () => send("pat", "DELETE news\nOPEN news 4 b a"),
      ),
    )

    expect reopened == "OK\nOK"
    expect send("b", "HOLES news") == "OK 1\n0-3"
    holes = send("a", "HOLES news")
    expect uploaded is "OK" | "ERR missing"
    expect holes == "OK 1\n0-3" or (holes == "OK 0" and uploaded == "OK")
  })
}

// The piece fills eight holes, so it's still being saved when the old show's folder is erased.
test "an upload that's overtaken by the reuse of its show's name is refused" {
  with_server(() => {
    open_news(16)
    sign_in_producer("pat-again")
    for n in 1..16 by 2 { record("a", ["{n}-{n}"]) }

    set_disk_fault(:slow(50ms))
    delay = Duration.from_ms(10 + 25 * each(0..12))
    replies = tasks.all(
      () => upload("a", "0-15 0"),
      () => {
        wait(delay)
        send("pat", "DELETE news")
      },
      () => {
        wait(delay + 5ms)
        send("pat-again", "OPEN news 16 b a")
      },
    )

    expect replies == ("ERR missing", "OK", "OK")
    for encoder in ["a", "b"] { expect send(encoder, "HOLES news") == "OK 1\n0-15" }

    record("a", ["0-15 0"])
    expect send("pat", "CLOSE news") == "OK"
    expect send("pat", "SPLICES news") == "OK 1\n0-15 a"
    expect play("pat") == piece("a", "0-15 0").frames.join(" ")
  })
}

test "a piece that races with its show's deletion is gone after the next start" {
  with_server(() => {
    open_news(4)
    (uploaded, deleted) = simulate(
      only: [],
      () => tasks.all(() => upload("a", "0-3 0"), () => send("pat", "DELETE news")),
    )
    expect deleted == "OK"
    expect uploaded is "OK" | "ERR missing"

    send_sigterm()
    start([])
    wait(1s)
    expect count_files_containing("news 0-3 0") == 0
    expect stored_rows("pieces").is_empty()
  })
}

test "a start erases no recording but those that were deleted" {
  with_server(() => {
    open_news(4)
    expect send("pat", "DELETE news") == "OK"
    write_file("data/media/unknown-to-this-store/piece", "a recording")

    send_sigterm()
    start([])
    wait(1s)
    expect count_files_containing("a recording") == 1
    expect stored_rows("deleted").is_empty()
  })
}

test "whatever fails, a show is deleted whole or not at all, and other shows are kept" {
  with_server(() => {
    open_news(2)
    record("a", ["0-1 0"])
    expect send("pat", "CLOSE news") == "OK"
    expect send("pat", "OPEN film 2 a b") == "OK"
    expect send_piece("a", piece("f", "0-1 0", "film")) == "OK"
    reply = simulate(() => send("pat", "DELETE news"))

    restart()
    wait(1s)
    expect count_files_containing("film 0-1 0") == 1
    if send("pat", "STATUS news") == "ERR missing" {
      expect count_files_containing("news 0-1 0") == 0
      expect stored_rows("pieces").size == 1
    } else {
      expect reply != "OK"
      expect play("pat") == "a0 a1"
    }
  })
}

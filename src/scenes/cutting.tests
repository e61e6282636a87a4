// Leaving frames out of a show.
import sim
import tasks
import server/scenarios { set_disk_fault, stored_rows, wait }
import ./helpers/disk { during_check, lose, while_unreadable }
import ./helpers/pieces { piece, record, upload }
import ./helpers/server {
  last_words, listing_of, open_news, play, receive, restart, send, sign_in_producer, with_server,
}

with scenarios

// ## CUT and UNCUT

test "in and out points survive a restart, and are fixed once the show is published" {
  with_server(() => {
    open_news(10)
    record("a", ["0-7 0 2"])
    record("b", ["0-7 0 4"])
    expect send("pat", "CUT news 8-9 0-1") == "OK"
    expect send("pat", "STATUS news") == "OK recording a b"

    restart()
    expect send("pat", "CUTS news") == "OK 2\n0-1\n8-9"
    expect send("pat", "CLOSE news") == "OK"
    expect send("pat", "SPLICES news") == "OK 1\n2-7 a"
    expect play("pat") == "a2 a3 a4 a5 a6 a7"
    expect send("pat", "SHOWS") == "OK 1\nnews 10 published"

    for request in ["CUT news 2-2", "UNCUT news 0-1", "CUT news 0-1", "SALVAGE news 5"] {
      expect send("pat", request) == "ERR published"
    }

    expect send("pat", "CUTS news") == "OK 2\n0-1\n8-9"
  })
}

test "a show resumes only at fresh points, and staying on its feed isn't a switch" {
  with_server(() => {
    (label, splices, frames) = each(
      ("0-11 0 4 8", "0-1 b\n4-5 b\n8-11 b", "b0 b1 b4 b5 b8 b9 b10 b11"),
      ("0-11 8", "0-1 a\n4-5 a\n8-11 b", "a0 a1 a4 a5 b8 b9 b10 b11"),
    )

    open_news(12)
    record("a", ["0-11 0 4"])
    record("b", [label])
    expect send("pat", "CUT news 2-3 6-7\nCLOSE news") == "OK\nOK"
    expect send("pat", "SPLICES news") == "OK 3\n{splices}"
    expect play("pat") == frames
  })
}

test "a cut that ends before a fresh point breaks the show, and moving its end publishes it" {
  with_server(() => {
    open_news(8)
    record("a", ["0-7 0 3 5"])
    expect send("pat", "CUT news 2-3\nCLOSE news") == "OK\nOK"
    expect send("pat", "STATUS news") == "OK repairing"
    expect send("pat", "BREAKS news") == "OK 1\n4-4"
    expect (receive("a"), receive("b")) == ("", "NEED news 4-4")

    expect send("pat", "UNCUT news 3-3") == "OK"
    expect (receive("a"), receive("b")) == ("ENOUGH news", "ENOUGH news")
    expect send("pat", "SPLICES news") == "OK 2\n0-1 a\n3-7 a"
  })
}

test "a broken show's encoders are asked afresh when its cuts change, and only then" {
  with_server(() => {
    open_news(12)
    record("a", ["0-3 0"])
    expect send("pat", "CLOSE news") == "OK"
    expect (receive("a"), receive("b")) == ("NEED news 4-11", "NEED news 0-11")

    expect send("pat", "CUT news 6-7") == "OK"
    expect receive("a") == "NEED news 4-5\nNEED news 8-11"
    expect receive("b") == "NEED news 0-5\nNEED news 8-11"

    expect send("pat", "CUT news 6-7\nUNCUT news 0-5") == "OK\nOK"
    expect send("pat", "OPEN film 2 c d\nCLOSE film\nCUT film 0-0") == "OK\nOK\nOK"
    expect (receive("a"), receive("b")) == ("", "")
    expect send("a", "HOLES news") == "OK 1\n4-11"

    record("a", ["4-5"])
    expect upload("b", "6-11 6 8") == "OK\nENOUGH news"
    expect send("pat", "SPLICES news") == "OK 2\n0-5 a\n8-11 b"
  })
}

test "a cut whose check finds a lost piece stands, and everyone is asked afresh once" {
  with_server(() => {
    open_news(6)
    record("a", ["0-1 0", "4-5 4"])
    expect send("pat", "CLOSE news") == "OK"
    expect (receive("a"), receive("b")) == ("NEED news 2-3", "NEED news 0-3")

    lose(piece("a", "4-5 4"))
    expect send("pat", "CUT news 2-3\nCUTS news") == "OK\nOK 1\n2-3"
    expect (receive("a"), receive("b")) == ("NEED news 4-5", "NEED news 4-5")
    expect send("pat", "UNCUT news 2-3") == "OK"
    expect (receive("a"), receive("b")) == ("NEED news 2-5", "NEED news 0-5")
  })
}

test "a file that can't be read stops a cut that would publish it, but not one that leaves it out" {
  with_server(() => {
    open_news(6)
    record("a", ["0-1 0", "4-5 4"])
    expect send("pat", "CLOSE news") == "OK"
    while_unreadable(piece("a", "4-5 4"), () => {
      expect send("pat", "CUT news 2-3") == "ERR down"
      expect send("pat", "SALVAGE news 2") == "ERR down"
      expect send("pat", "CUTS news") == "OK 0"
      expect send("pat", "CUT news 2-5") == "OK"
      expect play("pat") == "a0 a1"
    })
  })
}

test "a lost piece that cuts have split into several splices is dropped like any other" {
  with_server(() => {
    open_news(5)
    for encoder in ["a", "b"] { record(encoder, ["0-4 0 2 4"]) }
    lose(piece("a", "0-4 0 2 4"))
    expect send("pat", "CUT news 1-1 3-3\nCLOSE news") == "OK\nOK"
    expect play("pat") == "b0 b2 b4"
  })
}

test "cuts are joined and split, and a request that's refused changes none" {
  with_server(() => {
    open_news(8)
    expect send("pat", "CUT news 1-2\nCUT news 3-4\nUNCUT news 2-2 7-7") == "OK\nOK\nOK"
    for request in [
      "CUT news", "UNCUT news", "CUT news 5-4", "CUT news 0-0 x", "CUT news 0-0 7-8",
      "UNCUT news 1-8", "CUT news 0-2 5-7",
    ] {
      expect send("pat", request) == "ERR bad"
    }

    expect send("pat", "CUT film 0-0\nCUTS film") == "ERR missing\nERR missing"
    request = each("CUT news 0-0", "UNCUT news 1-1", "CUTS news", "SALVAGE news 8")
    expect last_words("a", "{request}\n") == "ERR unknown"
    expect send("pat", "CUTS news") == "OK 2\n1-1\n3-4"
  })
}

// Cuts each even frame from 0 to 19,998.
fn make_most_cuts() {
  for ranges in List.filled_by(10_000, n => "{2 * n}-{2 * n}").chunks(300) {
    expect send("pat", "CUT news {ranges.join(" ")}") == "OK"
  }
}

test "a show has up to 10,000 cuts, whichever command would add one" {
  with_server(() => {
    open_news(20_002)
    make_most_cuts()
    expect send("pat", "CUT news 20000-20000") == "ERR full"
    expect send("pat", "CUT news 19999-20000") == "OK"
    expect send("pat", "UNCUT news 19999-19999") == "ERR full"
  })
}

test "a deleted show's cuts go with it" {
  with_server(() => {
    open_news(4)
    expect send("pat", "CUT news 1-2\nDELETE news\nOPEN news 4 a b") == "OK\nOK\nOK"
    expect send("pat", "CUTS news") == "OK 0"
    expect stored_rows("cut_lists").is_empty()
  })
}

test "when producers cut a show at once, no cut is forgotten, and a frame is still kept" {
  with_server(() => {
    open_news(3)
    for i in 0..3 { sign_in_producer("pat-{i}") }
    replies = simulate(only: [], () => tasks.map_index(3, i => send("pat-{i}", "CUT news {i}-{i}")))

    expect replies.sorted() == ["ERR bad", "OK", "OK"]
    expect send("pat", "CUTS news") == listing_of([0, 1, 2].filter(i => replies[i] == "OK"))
  })
}

// ## SALVAGE

test "a show's breaks are cut and it's published, only if they're no more than the producer allows" {
  with_server(() => {
    open_news(14)
    record("a", ["0-3 0", "6-11 9"])
    record("b", ["0-4 0", "7-11 8"])
    expect send("pat", "CUT news 12-13\nSALVAGE news 9") == "OK\nERR pending"
    expect send("pat", "CLOSE news\nBREAKS news") == "OK\nOK 1\n5-7"
    expect (receive("a"), receive("b")) == ("NEED news 4-5", "NEED news 5-6")
    expect send("pat", "SALVAGE news 2\nCUTS news") == "ERR broken\nOK 1\n12-13"

    expect send("pat", "SALVAGE news {each("3", "9".repeat(30))}") == "OK 1\n5-7"
    expect (receive("a"), receive("b")) == ("ENOUGH news", "ENOUGH news")
    expect send("pat", "CUTS news") == "OK 2\n5-7\n12-13"
    expect send("pat", "SPLICES news") == "OK 2\n0-4 b\n8-11 b"
    expect play("pat") == "b0 b1 b2 b3 b4 b8 b9 b10 b11"
  })
}

test "salvaging needs a whole number, and a frame to keep" {
  with_server(() => {
    open_news(8)
    expect send("pat", "CUT news 1-1 3-4\nCLOSE news") == "OK\nOK"
    for most in ["-1", "+8", "1.5", "all"] {
      expect send("pat", "SALVAGE news {most}") == "ERR bad"
    }

    expect send("pat", "SALVAGE news 8\nSALVAGE film 8") == "ERR broken\nERR missing"
    expect send("pat", "CUTS news") == "OK 2\n1-1\n3-4"
  })
}

// Frames 4 and 5 are broken.
fn close_with_a_break() {
  open_news(8)
  record("a", ["0-1 0", "2-3 2", "6-7 6"])
  expect send("pat", "CLOSE news") == "OK"
  expect (receive("a"), receive("b")) == ("NEED news 4-5", "NEED news 0-5")
}

test "a lost piece counts toward what's salvaged, and stays dropped if that's too much" {
  with_server(() => {
    close_with_a_break()
    lose(piece("a", "2-3 2"))
    if each(false, true) {
      expect send("pat", "SALVAGE news 2") == "ERR broken"
      expect send("pat", "CUTS news\nBREAKS news") == "OK 0\nOK 1\n2-5"
      expect receive("a") == "NEED news 2-5"
    }

    expect send("pat", "SALVAGE news 4") == "OK 1\n2-5"
    expect receive("a") == "ENOUGH news"
    expect play("pat") == "a0 a1 a6 a7"
  })
}

test "salvaging can't leave more than 10,000 cuts, though its drops stand" {
  with_server(() => {
    open_news(20_004)
    make_most_cuts()
    record("a", ["20000-20000 20000", "20001-20001 20001", "20002-20002 20002"])
    frames = List.filled_by(10_000, n => " {2 * n + 1}").join("")
    record("b", ["0-19999{frames}"])
    expect send("pat", "CLOSE news\nSALVAGE news 0") == "OK\nERR broken"
    expect send("pat", "SALVAGE news 9") == "ERR full"

    expect send("pat", "CUT news 1-1") == "OK"
    lose(piece("a", "20001-20001 20001"))
    expect send("pat", "SALVAGE news 9\nBREAKS news") == "ERR full\nOK 2\n20001-20001\n20003-20003"
    expect send("pat", "CUT news 3-3\nSALVAGE news 9") == "OK\nOK 2\n20001-20001\n20003-20003"
  })
}

test "a repair or a mended file that comes during the check isn't cut" {
  with_server(() => {
    close_with_a_break()
    lose(piece("a", "2-3 2"))
    reply = during_check("pat", "SALVAGE news 2\n", piece("a", "6-7 6"), () => {
      expect upload("a", "2-4 2") == "OK\nNEED news 5-5"
    })

    expect reply == "OK 1\n5-5"
    expect play("pat") == "a0 a1 a2 a3 a4 a6 a7"
  })
}

test "a show that's published during another request's check keeps the cuts that it had" {
  with_server(() => {
    close_with_a_break()
    request = each("SALVAGE news 2\n", "CUT news 4-5\n")
    reply = during_check("pat", request, piece("a", "6-7 6"), () => {
      expect upload("b", "0-7 0") == "OK\nENOUGH news"
    })

    expect reply == "ERR published"
    expect send("pat", "CUTS news") == "OK 0"
    expect play("pat") == "b0 b1 b2 b3 b4 b5 b6 b7"
  })
}

test "cuts that another producer makes during the check count for it" {
  with_server(() => {
    close_with_a_break()
    sign_in_producer("pat-again")
    most = each(2, 3)
    reply = during_check("pat", "SALVAGE news {most}\n", piece("a", "6-7 6"), () => {
      expect send("pat-again", "CUT news 0-0") == "OK"
    })

    expect reply == if most == 2 { "ERR broken" } else { "OK 2\n1-1\n4-5" }
    expect send("pat", "CUTS news") == if most == 2 { "OK 1\n0-0" } else { "OK 2\n0-1\n4-5" }
  })
}

test "when a repair races with salvaging, the reply says which frames were left out" {
  with_server(() => {
    close_with_a_break()
    set_disk_fault(:slow(10ms))
    delay = Duration.from_ms(20 * each(0..6))
    (uploaded, salvaged) = simulate(
      only: [],
      () => tasks.all(
        () => upload("a", "4-5"),
        () => {
          wait(delay)
          send("pat", "SALVAGE news 2")
        },
      ),
    )

    outcome = (uploaded, salvaged, send("pat", "CUTS news"), play("pat"))
    expect outcome == ("OK\nENOUGH news", "ERR published", "OK 0", "a0 a1 a2 a3 a4 a5 a6 a7")
      or outcome == ("ERR published\nENOUGH news", "OK 1\n4-5", "OK 1\n4-5", "a0 a1 a2 a3 a6 a7")
  })
}

test "whatever fails, a show is salvaged whole or not at all" {
  with_server(() => {
    close_with_a_break()
    lose(piece("a", "2-3 2"))
    reply = simulate(() => send("pat", "SALVAGE news 4"))

    restart()
    if send("pat", "STATUS news") == "OK repairing" {
      expect not reply.starts_with("OK")
      expect send("pat", "CUTS news\nSALVAGE news 4") == "OK 0\nOK 1\n2-5"
    }

    expect send("pat", "CUTS news") == "OK 1\n2-5"
    expect play("pat") == "a0 a1 a6 a7"
  })
}

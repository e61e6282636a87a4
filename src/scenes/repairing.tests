// What a broken show's encoders are asked for, and what their answers do.
import sim
import tasks
import server/scenarios { set_disk_fault, wait }
import ./helpers/disk { lose }
import ./helpers/pieces { piece, record, record_broken_news, send_piece, upload }
import ./helpers/server {
  exchange, greet, open_news, play, receive, reconnect, restart, send, sign_in_producer,
  with_server,
}

with scenarios

// ## Asks

test "a broken show's encoders are asked for bridges, and the first bridge publishes it" {
  with_server(() => {
    record_broken_news()
    expect send("a", "DONE news") == "OK"
    wait(1h, jumps: 2)
    expect send("b", "DONE news") == "OK\nNEED news 2-3\nNEED news 6-6"
    expect receive("a") == "NEED news 4-5"
    expect receive("c") == ""

    sign_in_producer("pat-again")
    expect send("pat-again", "STATUS news") == "OK repairing"
    expect send("pat-again", "BREAKS news") == "OK 1\n4-6"
    expect send("pat-again", "PLAY news") == "ERR pending"

    record("b", ["2-3 3"])
    expect send("a", "BREAKS news") == "OK 1\n6-6"
    expect send("c", "BREAKS news") == "ERR missing"
    expect upload("b", "6-6") == "OK\nENOUGH news"
    expect receive("a") == "ENOUGH news"
    expect send("pat-again", "SPLICES news") == "OK 2\n0-6 b\n7-9 a"
    expect play("pat-again") == "b0 b1 b2 b3 b4 b5 b6 a7 a8 a9"
  })
}

test "an encoder that comes back after a restart is asked for what's still needed" {
  with_server(() => {
    record_broken_news()
    expect send("pat", "CLOSE news") == "OK"
    expect receive("a") == "NEED news 4-5"
    record("a", ["4-4"])

    restart()
    expect reconnect("a") == "OK\nNEED news 5-5"
    expect upload("a", "5-5") == "OK\nENOUGH news"
  })
}

test "an ask doesn't disturb a piece that's on its way" {
  with_server(() => {
    record_broken_news()
    request = piece("a", "4-4").request()
    cut = each(3, request.size - 3)
    before = exchange("a", request[..cut])
    expect send("pat", "CLOSE news") == "OK"

    after = exchange("a", request[cut..])
    expect before == ""
    expect after == if cut == 3 { "NEED news 4-5\nOK" } else { "OK\nNEED news 5-5" }
  })
}

test "when both encoders bridge a break at once, the show is published once" {
  with_server(() => {
    record_broken_news()
    expect send("pat", "CLOSE news") == "OK"
    for encoder in ["a", "b"] { expect receive(encoder).starts_with("NEED") }

    // Feed b's piece fills two holes and takes longer to save, so it needs a head start to win.
    set_disk_fault(:slow(10ms))
    head_start = Duration.from_ms(30 * each(0..4))
    replies = simulate(
      only: [],
      () => tasks.all(
        () => {
          wait(head_start)
          upload("a", "4-5")
        },
        () => upload("b", "2-6"),
      ),
    )

    if replies.0.lines().has("OK") {
      expect replies.1.lines().sorted() == ["ENOUGH news", "ERR published"]
      expect play("pat") == "a0 a1 a2 a3 a4 a5 a6 a7 a8 a9"
    } else {
      expect replies.0.lines().sorted() == ["ENOUGH news", "ERR published"]
      expect play("pat") == "b0 b1 b2 b3 b4 b5 b6 a7 a8 a9"
    }
  })
}

test "an encoder with two broken shows is asked about each once, and told when each is over" {
  with_server(() => {
    record_broken_news()
    expect send("pat", "OPEN film 4 c a") == "OK"
    expect send_piece("a", piece("f", "0-1 0", "film")) == "OK"
    expect send("pat", "CLOSE news") == "OK"
    expect receive("a") == "NEED news 4-5"
    expect send("pat", "CLOSE film") == "OK"
    expect receive("a") == "NEED film 2-3"
    expect receive("b") == "NEED news 2-3\nNEED news 6-6"
    expect receive("c") == "NEED film 0-3"
    expect greet("a-again", "a") == "OK\nNEED film 2-3\nNEED news 4-5"

    expect send_piece("a", piece("f", "2-3", "film")) == "OK\nENOUGH film"
    expect receive("b") == ""
    expect receive("c") == "ENOUGH film"
    expect send("pat", "SHOWS") == "OK 2\nfilm 4 published\nnews 10 repairing"

    expect upload("a", "4-5") == "OK\nENOUGH news"
    expect receive("a-again") == "ENOUGH film\nENOUGH news"
    expect receive("b") == "ENOUGH news"
    expect receive("c") == ""
    expect play("pat") == "a0 a1 a2 a3 a4 a5 a6 a7 a8 a9"
  })
}

test "when one show is mended as another breaks, their encoder hears of both" {
  with_server(() => {
    record_broken_news()
    expect send("pat", "OPEN film 4 c a") == "OK"
    expect send("pat", "CLOSE news") == "OK"
    for encoder in ["a", "b"] { expect receive(encoder).starts_with("NEED") }

    replies =
      simulate(only: [], () => tasks.all(() => upload("b", "2-6"), () => send("pat", "CLOSE film")))

    expect replies == ("OK\nENOUGH news", "OK")
    expect receive("a").lines().sorted() == ["ENOUGH news", "NEED film 0-3"]
  })
}

// ## Lead-ins

// Only a could play frames 1000 to 1059, and it has lost them.
fn close_with_backup(labels: [Str]) {
  open_news(2000)
  record("a", ["0-999 0 800", "1060-1999 1060"])
  record("b", labels)
  expect send("pat", "CLOSE news") == "OK"
  expect receive("a") == "NEED news 1000-1059"
}

// Only a could play frames 5000 to 5059, and b has no fresh point after frame 0.
fn close_with_distant_backup(labels: [Str]) {
  open_news(6000)
  record("a", ["0-4999 0", "5060-5999 5060"])
  record("b", labels)
  expect send("pat", "CLOSE news") == "OK"
}

test "a feed that dropped out is asked for a break, and the 300 frames before it" {
  with_server(() => {
    close_with_backup(["0-99 0"])
    expect receive("b") == "NEED news 700-1059"
    expect send("b", "HOLES news") == "OK 1\n100-1999"
    expect send("b", "BREAKS news") == "OK 1\n1000-1059"

    expect upload("b", "700-1059 720 960") == "OK\nENOUGH news"
    expect receive("a") == "ENOUGH news"
    expect send("pat", "SPLICES news") == "OK 3\n0-719 a\n720-1059 b\n1060-1999 a"
  })
}

test "the 300 count only frames that the feed lacks, and stop at its last fresh point" {
  with_server(() => {
    (labels, asks) = each(
      ("0-698 0", "NEED news 700-1059"),
      ("0-699 0", "NEED news 700-1059"),
      ("0-700 0", "NEED news 701-1059"),
      ("0-99 0,900-949", "NEED news 650-899\nNEED news 950-1059"),
      ("0-99 0,900-949 920", "NEED news 950-1059"),
    )

    close_with_backup(labels.split(',').list())
    expect receive("b") == asks
  })
}

test "a feed that's asked afresh after a change of cuts is asked for less too" {
  with_server(() => {
    close_with_backup(["0-99 0"])
    expect receive("b") == "NEED news 700-1059"
    expect send("pat", "CUT news 500-799") == "OK"
    expect (receive("a"), receive("b")) == ("NEED news 1000-1059", "NEED news 800-1059")
    expect send("pat", "UNCUT news 500-799") == "OK"
    expect (receive("a"), receive("b")) == ("NEED news 1000-1059", "NEED news 700-1059")
  })
}

test "each break has its own 300 frames, and asks that overlap are joined" {
  with_server(() => {
    open_news(3000)
    record("a", ["0-999 0", "1010-1209 1010", "1220-1999 1220", "2010-2999 2010"])
    expect send("pat", "CLOSE news") == "OK"
    expect receive("b") == "NEED news 700-1219\nNEED news 1700-2009"
    expect receive("a") == "NEED news 1000-1009\nNEED news 1210-1219\nNEED news 2000-2009"
  })
}

test "a long break is asked for whole, and the same after a restart" {
  with_server(() => {
    (label, of_a, of_b) = each(
      ("0-499 0", "NEED news 500-1999", "NEED news 200-1999"),
      ("0-99 0", "NEED news 100-1999", "NEED news 0-1999"),
    )

    open_news(2000)
    record("a", [label])
    expect send("pat", "CLOSE news") == "OK"
    expect (receive("a"), receive("b")) == (of_a, of_b)

    restart()
    expect reconnect("a") == "OK\n{of_a}"
    expect reconnect("b") == "OK\n{of_b}"
  })
}

test "a feed that's asked afresh after a drop is asked for less too" {
  with_server(() => {
    open_news(2000)
    record("a", ["0-499 0", "500-999", "1060-1999 1060"])
    expect send("pat", "CLOSE news") == "OK"
    expect (receive("a"), receive("b")) == ("NEED news 1000-1059", "NEED news 700-1059")

    lose(piece("a", "500-999"))
    expect upload("a", "1000-1059") == "OK\nNEED news 500-999"
    expect receive("b") == "NEED news 200-1059"
  })
}

test "a first ask has the longer lead-in too" {
  with_server(() => {
    close_with_distant_backup(["0-99 0", "4000-4999"])
    expect receive("b") == "NEED news 3000-3999\nNEED news 5000-5059"
  })
}

test "a long lead-in goes back past an earlier break, but not past a fresh point or a cut" {
  with_server(() => {
    open_news(6000)
    record("a", ["0-3499 0", "3510-4999 3510", "5060-5999 5060"])
    record("b", ["0-99 0", "4000-4999"])
    asks = match each("", "fresh", "cut") {
      "fresh" => {
        record("b", ["3600-3600 3600"])
        "3200-3509 3601-3999"
      }
      "cut" => {
        expect send("pat", "CUT news 3509-3509") == "OK"
        "3200-3508 3510-3999"
      }
      else => "3000-3999"
    }

    expect send("pat", "CLOSE news") == "OK"
    expect receive("b").replace("NEED news ", "").lines().join(" ") == "{asks} 5000-5059"
  })
}

// ## Follow-ups

test "an encoder whose 300 frames have no fresh point is asked for earlier ones, until it has one" {
  with_server(() => {
    close_with_backup(["0-99 0"])
    expect receive("b") == "NEED news 700-1059"
    expect upload("b", "700-1059") == "OK\nNEED news 400-699"
    expect upload("b", "400-699") == "OK\nNEED news 100-399"
    record("b", ["400-699"])
    expect receive("a") == ""

    expect upload("b", "100-399") == "OK\nENOUGH news"
    expect send("pat", "SPLICES news") == "OK 2\n0-1059 b\n1060-1999 a"
  })
}

test "an encoder is asked for more by whichever piece completes its way to the break" {
  with_server(() => {
    close_with_backup(["0-99 0"])
    expect receive("b") == "NEED news 700-1059"
    labels = ["700-700", "701-999", "1000-1000"]
    last = each(0..3)
    record("b", labels.filter(label => label != labels[last]))
    expect upload("b", labels[last]) == "OK\nNEED news 400-699"
    record("b", ["1001-1059"])
  })
}

test "an encoder isn't asked for more if the break's first frame turns out to be fresh" {
  with_server(() => {
    close_with_backup(["0-99 0"])
    expect receive("b") == "NEED news 700-1059"
    record("b", ["700-999", "1000-1029 1000"])
    expect upload("b", "1030-1059") == "OK\nENOUGH news"
  })
}

test "when an encoder answers on several connections at once, each is asked for more once" {
  with_server(() => {
    close_with_backup(["0-99 0"])
    expect receive("b") == "NEED news 700-1059"
    senders = [("b-1", "700-849"), ("b-2", "850-1059")]
    for (connection, _) in senders { expect greet(connection, "b") == "OK\nNEED news 700-1059" }

    replies = simulate(only: [], () => tasks.map(senders, ((connection, label)) => {
      send_piece(connection, piece("b", label))
    }))

    expect replies == ["OK\nNEED news 400-699", "OK\nNEED news 400-699"]
    expect (receive("a"), receive("b")) == ("", "NEED news 400-699")

    restart()
    expect reconnect("b") == "OK\nNEED news 400-699"
    expect upload("b", "400-699") == "OK\nNEED news 100-399"
  })
}

test "each follow-up goes back as far again as the frames that the feed has before the break" {
  with_server(() => {
    close_with_distant_backup(["0-99 0"])
    asks = ["4700-5059", "4400-4699", "3800-4399", "2600-3799", "200-2599", "100-199"]
    restarts = each(false, true)
    expect receive("b") == "NEED news {asks[0]}"
    for i in 1..asks.size {
      expect upload("b", asks[i - 1]) == "OK\nNEED news {asks[i]}"
      if restarts and i == 3 {
        restart()
        expect reconnect("b") == "OK\nNEED news 2600-3799"
      }
    }

    expect upload("b", "100-199") == "OK\nENOUGH news"
    expect send("pat", "SPLICES news") == "OK 2\n0-5059 b\n5060-5999 a"
  })
}

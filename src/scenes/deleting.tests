// Deleting a show, and using its name again.
import sim
import tasks
import server/scenarios {
  count_files_containing, send_sigterm, set_disk_fault, start, stored_rows, wait, write_file,
}
import ./helpers/pieces { piece, record, record_broken_news, send_piece, upload }
import ./helpers/server {
  exchange, open_news, play, receive, restart, send, sign_in_producer, with_server,
}

with scenarios

test "a deleted show leaves nothing to one that takes its name, and its encoders are told" {
  with_server(() => {
    record_broken_news()
    expect send("pat", "CLOSE news") == "OK"
    expect receive("a") == "NEED news 4-5"
    expect count_files_containing("news 0-3 0") == 1

    expect send("pat", "DELETE news") == "OK"
    expect receive("a") == "ENOUGH news"
    expect send("pat", "DELETE news") == "ERR missing"
    expect count_files_containing("news 0-3 0") == 0
    expect stored_rows("pieces").is_empty()

    expect send("pat", "OPEN news 10 a b") == "OK"
    expect send("a", "HOLES news") == "OK 1\n0-9"
  })
}

// An encoder isn't told anything in the middle of a piece. So a busy one never sees the name
// unused, and has to tell the two shows apart.
test "a broken show that takes a deleted one's name is asked about afresh" {
  with_server(() => {
    record_broken_news()
    expect send("pat", "OPEN film 2 a b") == "OK"
    expect send("pat", "CLOSE news") == "OK"
    expect receive("a") == "NEED news 4-5"
    expect receive("b").starts_with("NEED")

    is_busy = each(false, true)
    film = piece("f", "0-1 0", "film")
    if is_busy { expect exchange("a", film.header()) == "" }
    for line in ["DELETE news", "OPEN news 3 c a", "CLOSE news"] {
      expect send("pat", line) == "OK"
    }

    if is_busy {
      expect exchange("a", film.bytes()) == "OK\nENOUGH news\nNEED news 0-2"
    } else {
      expect receive("a") == "ENOUGH news\nNEED news 0-2"
    }

    expect receive("b") == "ENOUGH news"
    expect upload("b", "2-2") == "ERR missing"
    expect send_piece("a", piece("x", "0-2 0")) == "OK\nENOUGH news"
    expect send("pat", "SPLICES news") == "OK 1\n0-2 a"
    expect play("pat") == "x0 x1 x2"
  })
}

test "a piece that had begun to arrive for a deleted show isn't played in one that takes its name" {
  with_server(() => {
    open_news(2)
    request = piece("old", "0-1 0").request()
    expect exchange("a", request[..request.size - 1]) == ""
    expect send("pat", "DELETE news\nOPEN news 2 a b") == "OK\nOK"
    expect exchange("a", request[request.size - 1..]) == "ERR missing"

    expect send_piece("a", piece("new", "0-1 0")) == "OK"
    expect send("pat", "CLOSE news") == "OK"
    expect play("pat") == "new0 new1"
  })
}

// The piece may be cut off anywhere after its first line. The new show may have the encoder in
// another place, or be too short for the piece, or be broken so that the piece would publish it.
test "a show gets nothing from a piece that began to arrive before it was opened" (cut: u8) {
  with_server(() => {
    open_news(4)
    if each(false, true) { expect send("pat", "DELETE news") == "OK" }

    late = piece("a", "0-3 0")
    bytes = late.bytes()
    at = cut % bytes.size
    expect exchange("a", concat([late.header(), bytes[..at]])) == ""

    (length, encoders) = (each(2, 4), each("a b", "b a"))
    expect send("pat", "DELETE news\nOPEN news {length} {encoders}").ends_with("\nOK")
    if each(false, true) { expect send("pat", "CLOSE news") == "OK" }

    expect exchange("a", bytes[at..]).lines()[0] == "ERR missing"
    expect stored_rows("pieces").is_empty()
  })
}

// The encoders change places, so a piece that kept the old show's feed number would go to b.
test "a piece that's being saved as its show's name is reused goes only to its own encoder's feed" {
  with_server(() => {
    open_news(4)
    set_disk_fault(:slow(10ms))
    delay = Duration.from_ms(20 * each(0..4))
    (uploaded, reopened) = simulate(
      only: [],
      () => tasks.all(
        () => {
          wait(delay)
          upload("a", "0-3 0")
        },
        () => send("pat", "DELETE news\nOPEN news 4 b a"),
      ),
    )

    expect reopened == "OK\nOK"
    expect send("b", "HOLES news") == "OK 1\n0-3"
    holes = send("a", "HOLES news")
    expect uploaded is "OK" | "ERR missing"
    expect holes == "OK 1\n0-3" or (holes == "OK 0" and uploaded == "OK")
  })
}

// The piece fills eight holes, so it's still being saved when the old show's folder is erased.
test "an upload that's overtaken by the reuse of its show's name is refused" {
  with_server(() => {
    open_news(16)
    sign_in_producer("pat-again")
    for n in 1..16 by 2 { record("a", ["{n}-{n}"]) }

    set_disk_fault(:slow(50ms))
    delay = Duration.from_ms(10 + 25 * each(0..12))
    replies = tasks.all(
      () => upload("a", "0-15 0"),
      () => {
        wait(delay)
        send("pat", "DELETE news")
      },
      () => {
        wait(delay + 5ms)
        send("pat-again", "OPEN news 16 b a")
      },
    )

    expect replies == ("ERR missing", "OK", "OK")
    for encoder in ["a", "b"] { expect send(encoder, "HOLES news") == "OK 1\n0-15" }

    record("a", ["0-15 0"])
    expect send("pat", "CLOSE news") == "OK"
    expect send("pat", "SPLICES news") == "OK 1\n0-15 a"
    expect play("pat") == piece("a", "0-15 0").frames.join(" ")
  })
}

test "a piece that races with its show's deletion is gone after the next start" {
  with_server(() => {
    open_news(4)
    (uploaded, deleted) = simulate(
      only: [],
      () => tasks.all(() => upload("a", "0-3 0"), () => send("pat", "DELETE news")),
    )
    expect deleted == "OK"
    expect uploaded is "OK" | "ERR missing"

    send_sigterm()
    start([])
    wait(1s)
    expect count_files_containing("news 0-3 0") == 0
    expect stored_rows("pieces").is_empty()
  })
}

test "a start erases no recording but those that were deleted" {
  with_server(() => {
    open_news(4)
    expect send("pat", "DELETE news") == "OK"
    write_file("data/media/unknown-to-this-store/piece", "a recording")

    send_sigterm()
    start([])
    wait(1s)
    expect count_files_containing("a recording") == 1
    expect stored_rows("deleted").is_empty()
  })
}

test "whatever fails, a show is deleted whole or not at all, and other shows are kept" {
  with_server(() => {
    open_news(2)
    record("a", ["0-1 0"])
    expect send("pat", "CLOSE news") == "OK"
    expect send("pat", "OPEN film 2 a b") == "OK"
    expect send_piece("a", piece("f", "0-1 0", "film")) == "OK"
    reply = simulate(() => send("pat", "DELETE news"))

    restart()
    wait(1s)
    expect count_files_containing("film 0-1 0") == 1
    if send("pat", "STATUS news") == "ERR missing" {
      expect count_files_containing("news 0-1 0") == 0
      expect stored_rows("pieces").size == 1
    } else {
      expect reply != "OK"
      expect play("pat") == "a0 a1"
    }
  })
}

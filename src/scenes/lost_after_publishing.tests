// Files that are lost once their show is published.
import sim
import tasks
import server/scenarios { set_disk_fault, stored_rows, wait, write_file }
import ./helpers/disk {
  during_check, file_of, lose, Loss, mend, remove_media_folder, while_unreadable,
}
import ./helpers/pieces {
  piece, publish_news, record, record_news, record_two_whole_feeds, send_piece, upload,
}
import ./helpers/server {
  exchange, greet, open_news, play, play_cut_short, receive, reconnect, restart, send,
  sign_in_encoder, sign_in_producer, with_server,
}

with scenarios

// ## Playing and restoring

test "a piece that has been damaged on disk cuts the playback short" {
  with_server(() => {
    record_news()
    expect send("pat", "CLOSE news") == "OK"
    saved = piece("b", "5-7")
    write_file(file_of(saved), saved.with_frame(6, "??").bytes())
    expect play_cut_short("player", 10) == "a0 a1 a2 b3 b4"
  })
}

test "a published show's lost piece is restored by its own encoder's exact copy, and nothing else" {
  with_server(() => {
    open_news(4)
    record("a", ["0-3 0"])
    expect send("pat", "CLOSE news") == "OK"
    lose(piece("a", "0-3 0"), each(Loss.all))
    expect upload("a", "0-1 0") == "ERR published"
    expect send_piece("a", piece("x", "0-3 0")) == "ERR published"
    expect upload("a", "0-3 0 2") == "ERR published"
    expect send_piece("b", piece("a", "0-3 0")) == "ERR published"
    expect send("a", "HOLES news") == "OK 0"

    record("a", ["0-3 0"])
    expect play("pat") == "a0 a1 a2 a3"
    expect upload("a", "0-3 0") == "ERR published"
  })
}

test "a piece that would restore a show that's deleted meanwhile is refused" {
  with_server(() => {
    record_two_whole_feeds()
    expect send("pat", "CLOSE news") == "OK"
    lost = piece("a", "0-3 0")
    lose(lost)
    reply = during_check("a", lost.request(), lost, () => { _ = send("pat", "DELETE news") })

    expect reply == "ERR missing"
  })
}

test "a show whose folder is missing can be deleted, and a published one can be restored" {
  with_server(() => {
    open_news(4)
    record("a", ["0-3 0"])
    is_published = each(false, true)
    if is_published { expect send("pat", "CLOSE news") == "OK" }
    remove_media_folder()
    if is_published {
      record("a", ["0-3 0"])
      expect play("pat") == "a0 a1 a2 a3"
    }

    expect send("pat", "DELETE news") == "OK"
    expect stored_rows("pieces").is_empty()
  })
}

// ## Wanted pieces, which have stopped a PLAY

fn publish_and_spoil() {
  publish_news()
  lose(piece("a", "4-7"))
}

test "the encoder of a piece that cuts a show short is asked for it, once on each connection" {
  with_server(() => {
    publish_and_spoil()
    for told in ["NEED news 4-7", ""] {
      expect play_cut_short("player", 8) == "a0 a1 a2 a3"
      expect receive("a") == told
    }

    expect greet("a-again", "a") == "OK\nNEED news 4-7"
    expect send("pat", "STATUS news") == "OK published"
    expect send("a", "HOLES news") == "OK 0"
    expect upload("a", "4-6") == "ERR published"
    expect upload("b", "0-7 0") == "ERR published"

    expect upload("a", "4-7") == "OK\nENOUGH news"
    expect receive("a-again") == "ENOUGH news"
    expect play("pat") == "a0 a1 a2 a3 a4 a5 a6 a7"
    expect (receive("a"), receive("b")) == ("", "")
  })
}

test "a restart forgets the ask, until the next PLAY" {
  with_server(() => {
    publish_and_spoil()
    _ = play_cut_short("player", 8)
    expect receive("a") == "NEED news 4-7"

    restart()
    expect reconnect("a") == "OK"
    expect play_cut_short("player", 8) == "a0 a1 a2 a3"
    expect receive("a") == "NEED news 4-7"
  })
}

test "only the first lost piece is asked for, and an upload that goes past the end restores both" {
  with_server(() => {
    publish_and_spoil()
    lose(piece("a", "0-3 0"))
    expect play_cut_short("player", 8) == ""
    expect receive("a") == "NEED news 0-3"
    expect upload("a", "0-8 0") == "OK\nENOUGH news"
    expect play("pat") == "a0 a1 a2 a3 a4 a5 a6 a7"
  })
}

test "an ask for a lost piece and one for another show's repair don't disturb each other" {
  with_server(() => {
    publish_and_spoil()
    expect send("pat", "OPEN film 4 a b\nCLOSE film") == "OK\nOK"
    _ = play_cut_short("player", 8)
    expect receive("a") == "NEED film 0-3\nNEED news 4-7"
    expect greet("a-again", "a") == "OK\nNEED news 4-7\nNEED film 0-3"

    expect send("pat", "CUT film 0-0") == "OK"
    expect (receive("a"), receive("a-again")) == ("NEED film 1-3", "NEED film 1-3")
    expect upload("a", "4-7") == "OK\nENOUGH news"
    expect receive("a-again") == "ENOUGH news"
    expect send("pat", "STATUS film") == "OK repairing"
  })
}

test "an ask for a file that's put right by hand ends once it's played or sent" {
  with_server(() => {
    publish_and_spoil()
    _ = play_cut_short("player", 8)
    expect receive("a") == "NEED news 4-7"
    mend(piece("a", "4-7"))
    expect receive("a") == ""
    if each(false, true) {
      expect play("pat") == "a0 a1 a2 a3 a4 a5 a6 a7"
      expect receive("a") == "ENOUGH news"
    } else {
      expect upload("a", "4-7") == "ERR published\nENOUGH news"
    }
  })
}

test "a lost piece is asked for whole, cut frames and all, until its show is deleted" {
  with_server(() => {
    open_news(8)
    record("a", ["0-7 0 4"])
    expect send("pat", "CUT news 2-3\nCLOSE news") == "OK\nOK"
    if each(false, true) { remove_media_folder() } else { lose(piece("a", "0-7 0 4"), :removed) }

    expect play_cut_short("player", 6) == ""
    expect receive("a") == "NEED news 0-7"
    expect send("pat", "DELETE news") == "OK"
    expect (receive("a"), receive("b")) == ("ENOUGH news", "")
  })
}

test "an encoder hears ENOUGH only once none of a show's pieces is asked for" {
  with_server(() => {
    publish_and_spoil()
    _ = play_cut_short("player", 8)
    lose(piece("a", "0-3 0"))
    _ = play_cut_short("player", 8)
    expect receive("a") == "NEED news 4-7\nNEED news 0-3"
    expect greet("a-again", "a") == "OK\nNEED news 0-3\nNEED news 4-7"
    record("a", ["0-3 0"])
    expect upload("a", "4-7") == "OK\nENOUGH news"
  })
}

test "a file that can't be read isn't asked for" {
  with_server(() => {
    publish_and_spoil()
    while_unreadable(piece("a", "4-7"), () => {
      expect play_cut_short("player", 8) == "a0 a1 a2 a3"
      expect receive("a") == ""
    })
  })
}

test "a lost piece is asked for even when the disk is full" {
  with_server(() => {
    publish_and_spoil()
    set_disk_fault(:full)
    _ = play_cut_short("player", 8)
    expect receive("a") == "NEED news 4-7"
    expect upload("a", "4-7") == "ERR down"
    set_disk_fault(:ok)
    expect upload("a", "4-7") == "OK\nENOUGH news"
  })
}

test "an ask for a file that two feeds share ends when either restores it" {
  with_server(() => {
    open_news(2)
    for encoder in ["a", "b"] { expect send_piece(encoder, piece("x", "0-1 0")) == "OK" }
    expect send("pat", "CLOSE news") == "OK"
    lose(piece("x", "0-1 0"))
    _ = play_cut_short("player", 2)
    expect (receive("a"), receive("b")) == ("NEED news 0-1", "")
    expect send_piece("b", piece("x", "0-1 0")) == "OK"
    expect receive("a") == "ENOUGH news"
  })
}

// An encoder isn't told anything in the middle of a piece, so it may miss an ask's end.
test "a busy encoder hears of a piece that's lost again, or of a show that takes the name" {
  with_server(() => {
    publish_and_spoil()
    _ = play_cut_short("player", 8)
    expect receive("a") == "NEED news 4-7"
    film = piece("f", "0-0", "film")
    expect exchange("a", film.header()) == ""
    if each(false, true) {
      mend(piece("a", "4-7"))
      _ = play("pat")
      lose(piece("a", "4-7"))
      _ = play_cut_short("player", 8)
      expect exchange("a", film.bytes()) == "ERR missing\nNEED news 4-7"
    } else {
      expect send("pat", "DELETE news\nOPEN news 3 a b\nCLOSE news") == "OK\nOK\nOK"
      expect exchange("a", film.bytes()) == "ERR missing\nENOUGH news\nNEED news 0-2"
    }
  })
}

test "a busy encoder hears of the asks that are over, repairs first, before any that are new" {
  with_server(() => {
    publish_and_spoil()
    expect send("pat", "OPEN film 4 a b\nCLOSE film") == "OK\nOK"
    _ = play_cut_short("player", 8)
    expect receive("a") == "NEED film 0-3\nNEED news 4-7"

    quiz = piece("q", "0-0", "quiz")
    expect exchange("a", quiz.header()) == ""
    expect send("pat", "DELETE news\nDELETE film\nOPEN film 2 a b\nCLOSE film") == "OK\nOK\nOK\nOK"
    expect exchange("a", quiz.bytes()) == "ERR missing\nENOUGH film\nENOUGH news\nNEED film 0-1"
  })
}

test "when players race with a restore or a deletion, no ask is left standing" {
  with_server(() => {
    publish_and_spoil()
    for i in 0..2 { sign_in_producer("player-{i}") }
    set_disk_fault(:slow(10ms))
    (is_deleted, delay) = (each(false, true), Duration.from_ms(10 * each(0..4)))
    _ = simulate(
      only: [],
      () => tasks.all(
        () => if is_deleted { send("pat", "DELETE news") } else { upload("a", "4-7") },
        () => tasks.map_index(2, i => {
          wait(delay * i)
          send("player-{i}", "PLAY news")
        }),
      ),
    )

    sign_in_encoder("a-again", "a")
  })
}

// Files that are lost, unreadable or away while their show is unpublished.
import io
import sim
import tasks
import server/scenarios { checkpoint, main_host, set_disk_fault, stored_rows, wait }
import ./helpers/disk {
  during_check, file_of, is_on_disk, lose, Loss, media_folder, mend, remove_media_folder,
  while_media_is_away, while_unreadable,
}
import ./helpers/pieces {
  piece, record, record_broken_news, record_news, record_two_whole_feeds, send_piece, upload,
}
import ./helpers/server {
  open_news, play, receive, reconnect, restart, send, sign_in_producer, with_server,
}

with scenarios

// ## The check before publishing

test "a show whose first feed has a lost piece is published from the other" {
  with_server(() => {
    record_two_whole_feeds()
    lose(piece("a", "0-3 0"), each(Loss.all))
    expect send("pat", "CLOSE news") == "OK"
    expect send("pat", "SPLICES news") == "OK 1\n0-3 b"
    expect play("pat") == "b0 b1 b2 b3"
  })
}

test "a repair that finds a lost piece leaves the show repairing, and everyone is asked afresh" {
  with_server(() => {
    open_news(6)
    record("a", ["0-1 0", "2-3"])
    expect send("pat", "CLOSE news") == "OK"
    expect (receive("a"), receive("b")) == ("NEED news 4-5", "NEED news 0-5")

    lose(piece("a", "2-3"))
    since = checkpoint()
    expect upload("a", "4-5") == "OK\nNEED news 2-3"
    expect since.was_logged("dropped a lost piece of news, from a: 2-3")
    expect (receive("b"), receive("c")) == ("NEED news 0-5", "")
    expect send("pat", "STATUS news") == "OK repairing"
    expect send("pat", "BREAKS news") == "OK 1\n2-5"

    restart()
    expect reconnect("a") == "OK\nNEED news 2-3"
    expect send("a", "HOLES news") == "OK 1\n2-3"
    expect upload("a", "2-3") == "OK\nENOUGH news"
    expect play("pat") == "a0 a1 a2 a3 a4 a5"
  })
}

test "others are served while a show is checked, and a piece that comes meanwhile is checked too" {
  with_server(() => {
    record_news()
    sign_in_producer("pat-again")
    is_lost = each(false, true)
    reply = during_check("pat", "CLOSE news\n", piece("b", "5-7"), () => {
      expect send("pat-again", "STATUS news") == "OK recording a b"
      record("a", ["4-5"])
      if is_lost { lose(piece("a", "4-5")) }
    })

    expect reply == "OK"
    expect play("pat")
      == if is_lost { "a0 a1 a2 b3 b4 b5 b6 a7 a8 a9" } else { "a0 a1 a2 a3 a4 a5 a6 a7 a8 a9" }
  })
}

test "a check that's overtaken by its show's deletion does nothing to a show that takes the name" {
  with_server(() => {
    record_news()
    sign_in_producer("pat-again")
    lose(piece("a", "0-3 0"))
    reply = during_check("pat", "CLOSE news\n", piece("b", "5-7"), () => {
      _ = send("pat-again", "DELETE news")
      sign_in_producer("pat-third")
      expect send("pat-third", "OPEN news 4 a b") == "OK"
      record("a", ["0-3 0"])
    })

    expect reply == "ERR missing"
    expect send("pat", "STATUS news") == "OK recording a b"
    expect send("a", "HOLES news") == "OK 0"
  })
}

// Two feeds that have the very same piece share its file, so either encoder's upload mends it.
test "a piece whose file is mended after it was found lost isn't dropped" {
  with_server(() => {
    open_news(4)
    record("a", ["0-1 0", "2-3"])
    lose(piece("a", "0-1 0"))
    since = checkpoint()
    reply = during_check("pat", "CLOSE news\n", piece("a", "2-3"), () => {
      if each(false, true) {
        expect send_piece("b", piece("a", "0-1 0")) == "OK"
      } else {
        mend(piece("a", "0-1 0"))
      }
    })

    expect reply == "OK" and not since.was_logged("dropped")
    expect send("pat", "SPLICES news") == "OK 1\n0-3 a"
    expect play("pat") == "a0 a1 a2 a3"
  })
}

// The check is held up at the last piece, and then at the second as it reads the lost ones again.
test "an upload of a file waits while its piece is being dropped, and other uploads don't" {
  with_server(() => {
    open_news(3)
    for n in 0..3 { record("a", ["{n}-{n} {n}"]) }
    for n in 0..2 { lose(piece("a", "{n}-{n} {n}")) }
    reply = during_check("pat", "CLOSE news\n", piece("a", "2-2 2"), () => {
      set_disk_fault(:stalled(file_of(piece("a", "1-1 1"))))
      wait(1s)
      record("b", ["1-1 1"])
      expect send_piece("b", piece("a", "0-0 0")) == ""
    })

    expect reply == "OK"
    expect receive("b").lines().has("OK")
    expect send("pat", "SPLICES news") == "OK 2\n0-1 b\n2-2 a"
    expect play("pat") == "a0 b1 a2"
  })
}

test "a repair whose own file is lost before it's read back isn't confirmed" {
  with_server(() => {
    record_broken_news()
    expect send("pat", "CLOSE news") == "OK"
    expect receive("a") == "NEED news 4-5"
    repair = piece("a", "4-5")
    reply = during_check("a", repair.request(), piece("a", "0-3 0"), () => lose(repair))

    expect reply == "ERR down"
    expect upload("a", "4-5") == "OK\nENOUGH news"
  })
}

// ## Uploads that overlap a lost piece

test "an upload drops a lost piece that it overlaps" {
  with_server(() => {
    open_news(4)
    record("a", ["0-3 0"])
    lose(piece("a", "0-3 0"), each(Loss.all))
    record("a", ["0-1 0"])
    expect send("a", "HOLES news") == "OK 1\n2-3"
    record("a", ["0-3 0"])
    expect send("pat", "CLOSE news") == "OK"
    expect play("pat") == "a0 a1 a2 a3"
  })
}

test "a lost piece causes no conflict, and is dropped even by an upload that has one" {
  with_server(() => {
    open_news(3)
    for n in 0..3 { record("a", ["{n}-{n}"]) }
    lost = each(0..3)
    lose(piece("a", "{lost}-{lost}"))
    expect send_piece("a", piece("x", "0-2")) == "ERR conflict"
    expect send("a", "HOLES news") == "OK 1\n{lost}-{lost}"

    record("a", ["{lost}-{lost}"])
    lose(piece("a", "{lost}-{lost}"))
    expect send_piece("a", piece("other", "{lost}-{lost} {lost}")) == "OK"
    expect send("a", "HOLES news") == "OK 0"
  })
}

test "a piece that's sent again after the check has found it lost is kept" {
  with_server(() => {
    record_news()
    lose(piece("a", "0-3 0"))
    reply = during_check("pat", "CLOSE news\n", piece("b", "5-7"), () => record("a", ["0-3 0"]))

    expect reply == "OK"
    expect play("pat") == "a0 a1 a2 b3 b4 b5 b6 a7 a8 a9"
  })
}

test "a lost piece that's sent again as its show is closed is either kept or refused" {
  with_server(() => {
    record_two_whole_feeds()
    lose(piece("a", "0-3 0"), each(Loss.spoiled, Loss.removed))
    set_disk_fault(:slow(10ms))
    delay = Duration.from_ms(10 * each(-2..6))
    (uploaded, closed) = simulate(
      only: [],
      () => tasks.all(
        () => {
          wait(max(0s - delay, 0s))
          upload("a", "0-3 0")
        },
        () => {
          wait(max(delay, 0s))
          send("pat", "CLOSE news")
        },
      ),
    )

    expect closed == "OK"
    outcome = (uploaded, send("a", "HOLES news"), play("pat"))
    expect outcome == ("OK", "OK 0", "a0 a1 a2 a3")
      or outcome == ("ERR published", "OK 1\n0-3", "b0 b1 b2 b3")
  })
}

test "whatever fails, only a lost piece is dropped, and the show is published without it" {
  with_server(() => {
    record_two_whole_feeds()
    lose(piece("a", "0-3 0"))
    (uploaded, closed) = simulate(() => (upload("a", "0-1 0"), send("pat", "CLOSE news")))

    restart()
    expect reconnect("a") == "OK"
    if closed != "OK" { expect send("pat", "CLOSE news") == "OK" }
    holes = send("a", "HOLES news")
    expect holes == "OK 1\n2-3" or (holes == "OK 1\n0-3" and uploaded != "OK")
    expect play("pat") == "b0 b1 b2 b3"
  })
}

// ## Files that can't be read

test "a file that can't be read isn't lost, and the show isn't published until it can be" {
  with_server(() => {
    record_two_whole_feeds()
    expect send("a", "DONE news") == "OK"
    (client, request) = each(("pat", "CLOSE news"), ("b", "DONE news"))
    while_unreadable(piece("a", "0-3 0"), () => {
      expect send(client, request) == "ERR down"
      expect send("pat", "SPLICES news") == "ERR pending"
      expect send("pat", "STATUS news") == "OK recording b"
      expect send("a", "HOLES news") == "OK 0"
    })

    expect send(client, request) == "OK"
    expect send("pat", "SPLICES news") == "OK 1\n0-3 a"
  })
}

test "a repair that meets a file that can't be read isn't kept, and can be sent again" {
  with_server(() => {
    record_broken_news()
    expect send("pat", "CLOSE news") == "OK"
    expect receive("a") == "NEED news 4-5"
    while_unreadable(piece("a", "6-9 7"), () => {
      expect upload("a", "4-5") == "ERR down"
      expect send("a", "HOLES news") == "OK 1\n4-5"
    })

    expect upload("a", "4-5") == "OK\nENOUGH news"
  })
}

test "an upload that overlaps a file that can't be read drops nothing" {
  with_server(() => {
    record_two_whole_feeds()
    while_unreadable(piece("a", "0-3 0"), () => {
      expect upload("a", "0-1 0") == "ERR down"
      expect send("a", "HOLES news") == "OK 0"
    })
  })
}

// ## Missing folders

test "a show whose disk is away for a moment keeps its pieces" {
  with_server(() => {
    open_news(8)
    for encoder in ["a", "b"] { record(encoder, ["0-7 0"]) }
    folder = media_folder()
    (has_stand_in, restarts) = each((false, false), (true, false), (true, true))
    while_media_is_away(has_stand_in, () => {
      if restarts {
        restart()
        for encoder in ["a", "b"] { expect reconnect(encoder) == "OK" }
        expect send("pat", "OPEN film 1 a b") == "OK"
        expect send_piece("a", piece("f", "0-0 0", "film")) == "OK"
      }

      since = checkpoint()
      expect send("pat", "CLOSE news") == "ERR down"
      expect since.was_logged(folder)
      expect upload("a", "0-7 0") == "ERR down"
      expect send("pat", "STATUS news") == "OK recording a b"
      for encoder in ["a", "b"] { expect send(encoder, "HOLES news") == "OK 0" }
      expect not is_on_disk(folder) and is_on_disk("data/media") == has_stand_in
    })

    expect send("pat", "CLOSE news") == "OK"
    expect send("pat", "SPLICES news") == "OK 1\n0-7 a"
  })
}

test "no upload makes a show's missing folder, and making it by hand gives its pieces up" {
  with_server(() => {
    open_news(8)
    record("a", ["0-3 0"])
    folder = media_folder()
    remove_media_folder()
    for (encoder, label) in [("a", "4-7"), ("b", "0-7 0")] {
      since = checkpoint()
      expect upload(encoder, label) == "ERR down"
      expect since.was_logged(folder) and not is_on_disk(folder)
    }

    main_host().edit_disk(disk => disk.folders[folder] = true)
    record("a", ["4-7"])
    record("b", ["0-7 0"])
    expect send("pat", "CLOSE news") == "OK"
    expect send("pat", "SPLICES news") == "OK 1\n0-7 b"
    expect send("a", "HOLES news") == "OK 1\n0-3"
  })
}

test "a request that reads no file and saves none works while the show's folder is missing" {
  with_server(() => {
    open_news(8)
    record("a", ["0-3 0"])
    remove_media_folder()
    expect send("pat", "CLOSE news\nSTATUS news") == "OK\nOK repairing"
    expect (receive("a"), receive("b")) == ("NEED news 4-7", "NEED news 0-7")
    expect upload("a", "4-7") == "ERR down"
    expect send("pat", "SALVAGE news 3") == "ERR broken"
    expect send("pat", "SALVAGE news 4\nCUTS news") == "ERR down\nOK 0"
  })
}

test "a show whose pieces have all been dropped gets its folder from its next piece" {
  with_server(() => {
    open_news(8)
    record("a", ["0-7 0"])
    lose(piece("a", "0-7 0"))
    expect send("pat", "CLOSE news") == "OK"
    expect receive("a") == "NEED news 0-7"

    remove_media_folder()
    expect upload("a", "0-7 0") == "OK\nENOUGH news"
    expect play("pat") == "a0 a1 a2 a3 a4 a5 a6 a7"
  })
}

test "a disk that comes and goes in the middle of requests costs no piece" (pauses: [u8; 6]) {
  with_server(() => {
    record_news()
    before = stored_rows("pieces")
    (folder, has_stand_in) = (media_folder(), each(false, true))
    set_disk_fault(:slow(1ms))
    simulate(only: [], () => {
      _ = tasks.all(
        () => upload("a", "2-5"),
        () => upload("b", "0-3 0 3"),
        () => send("pat", "CLOSE news"),
        () => for pair in pauses.chunks(2) {
          wait(Duration.from_ms(pair[0] % 8))
          while_media_is_away(has_stand_in, () => {
            wait(Duration.from_ms(pair[1] % 8))
            expect not is_on_disk(folder)
          })
        },
      )
    })

    after = stored_rows("pieces")
    expect before.all(row => after.has(row))
  })
}

test "a show's second piece doesn't make its folder anew while the first is being saved" {
  with_server(() => {
    open_news(4)
    main_host().run_function(() => io.make_folders("data/media"))
    set_disk_fault(:slow(10ms))
    delay = Duration.from_ms(5 + 10 * each(0..10))
    (first, second) = tasks.all(
      () => upload("a", "0-1 0"),
      () => {
        wait(delay)
        main_host().run_function(() => io.rename("data/media", "data/away", durable: false))
        upload("b", "2-3 2")
      },
    )

    expect (first, second) != ("OK", "OK")
  })
}

test "a show that's deleted during its check is missing, though its folder is gone too" {
  with_server(() => {
    record_news()
    sign_in_producer("pat-again")
    reply = during_check("pat", "CLOSE news\n", piece("b", "5-7"), () => {
      remove_media_folder()
      expect send("pat-again", "DELETE news") == "OK"
    })

    expect reply == "ERR missing"
  })
}

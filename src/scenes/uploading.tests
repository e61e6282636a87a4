// Which pieces a feed takes, and which it refuses.
import sim
import tasks
import server/scenarios { set_disk_fault }
import ./helpers/pieces { piece, record, send_piece, TestPiece, upload }
import ./helpers/server {
  exchange, last_words, open_news, send, sign_in_encoder, token_of, with_server,
}

with scenarios

test "pieces may come in any order, again, or across others, and each feed has its own" {
  with_server(() => {
    open_news(10)
    record("a", ["6-7", "2-3 2", "2-3 2"])
    expect send("a", "HOLES news") == "OK 3\n0-1\n4-5\n8-9"
    record("a", ["3-8 5"])
    expect send("a", "HOLES news") == "OK 2\n0-1\n9-9"
    expect send("b", "HOLES news") == "OK 1\n0-9"
  })
}

test "a piece that's damaged, or contradicts its feed, or isn't for this show, adds nothing" {
  with_server(() => {
    open_news(10)
    record("a", ["2-3 2"])

    sound = piece("a", "4-5")
    for damaged in [sound.with_frame(5, "a?"), TestPiece { ..sound, label: "5-6" }] {
      expect exchange("a", concat([sound.header(), damaged.bytes()])) == "ERR damaged"
    }

    expect send_piece("a", piece("a", "3-4").with_frame(3, "other")) == "ERR conflict"
    expect upload("a", "1-2") == "ERR conflict"
    expect send_piece("a", TestPiece { ..sound, label: "4-6" }) == "ERR bad"
    expect upload("a", "9-10") == "ERR bad"
    expect send_piece("a", piece("a", "4-5", "film")) == "ERR missing"
    expect upload("c", "4-5") == "ERR missing"
    expect send("c", "HOLES news") == "ERR missing"
    expect send("a", "HOLES news") == "OK 2\n0-1\n4-9"
  })
}

test "a piece that lies across several is refused if it contradicts any one of them" {
  with_server(() => {
    open_news(5)
    for n in [0, 2, 4] { record("a", ["{n}-{n}"]) }

    changed = each(0, 2, 4)
    expect send_piece("a", piece("a", "0-4").with_frame(changed, "other")) == "ERR conflict"
    expect upload("a", "0-4 {changed}") == "ERR conflict"
    expect send("a", "HOLES news") == "OK 2\n1-1\n3-3"
    record("a", ["0-4"])
  })
}

test "a piece's bytes are never run as commands" {
  with_server(() => {
    open_news(10)
    zeros = "0".repeat(64)
    expect last_words("a", "PIECE -1 {zeros}\nHOLES news\n") == "ERR unknown"
    expect last_words("b", "PIECE 11 00\nHOLES news\n") == "ERR unknown"
    expect last_words("c", "PIECE {(64 << 20) + 1} {zeros}\nHOLES news\n") == "ERR long"
  })
}

test "encoders and producers don't have each other's commands" {
  with_server(() => {
    open_news(10)
    expect last_words("pretender", "ENCODER {token_of("pat")}\n") == "ERR denied"
    expect last_words("a", "OPEN film 10 a b\n") == "ERR unknown"
    expect send_piece("pat", piece("p", "0-0 0")) == "ERR unknown"
  })
}

test "when overlapping pieces arrive at once, both are kept only if they agree" {
  with_server(() => {
    open_news(4)
    sign_in_encoder("a-again", "a")
    shared_frame = each("a1", "other")
    (first, second) = simulate(
      only: [],
      () => tasks.all(
        () => upload("a", "0-1 0"),
        () => send_piece("a-again", piece("a", "1-2").with_frame(1, shared_frame)),
      ),
    )

    outcome = (first[..], second[..], send("a", "HOLES news"))
    if shared_frame == "a1" {
      expect outcome == ("OK", "OK", "OK 1\n3-3")
    } else {
      expect outcome == ("OK", "ERR conflict", "OK 1\n2-3")
        or outcome == ("ERR conflict", "OK", "OK 2\n0-0\n3-3")
    }
  })
}

test "a piece that can't be saved isn't confirmed, and can be sent again" {
  with_server(() => {
    open_news(2)
    set_disk_fault(:full)
    expect upload("a", "0-1 0") == "ERR down"
    expect send("a", "HOLES news") == "OK 1\n0-1"

    set_disk_fault(:ok)
    record("a", ["0-1 0"])
    expect send("a", "HOLES news") == "OK 0"
  })
}

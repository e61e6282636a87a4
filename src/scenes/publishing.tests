// Ending a recording that has a path, and playing the show.
import sim
import tasks
import server/scenarios { set_disk_fault, wait }
import /src/tapes { fewest_switches, tape_of }
import ./helpers/pieces { record, record_news, upload }
import ./helpers/server { last_words, open_news, play, reconnect, restart, send, with_server }

with scenarios

// ## Publishing

test "a show is published once all of its encoders are done" {
  with_server(() => {
    record_news()
    expect send("a", "DONE news") == "OK"
    expect send("a", "DONE news") == "OK"
    expect send("c", "DONE news") == "ERR missing"
    expect send("pat", "STATUS news") == "OK recording b"
    expect send("pat", "SPLICES news") == "ERR pending"

    expect send("b", "DONE news") == "OK"
    expect send("pat", "STATUS news") == "OK published"
    expect send("pat", "SPLICES news") == "OK 3\n0-2 a\n3-6 b\n7-9 a"
  })
}

test "a piece that comes before the end of the recording can save switches" {
  with_server(() => {
    record_news()
    expect send("a", "DONE news") == "OK"
    record("a", ["4-5"])
    expect send("b", "DONE news") == "OK"
    expect send("pat", "SPLICES news") == "OK 1\n0-9 a"
  })
}

test "a producer needn't wait for the encoders, and a published show doesn't change" {
  with_server(() => {
    record_news()
    expect send("pat", "CLOSE film") == "ERR missing"
    expect send("pat", "CLOSE news") == "OK"

    expect upload("a", "4-5") == "ERR published"
    expect send("a", "DONE news") == "OK"
    expect send("pat", "CLOSE news") == "OK"
    expect send("pat", "SPLICES news") == "OK 3\n0-2 a\n3-6 b\n7-9 a"
  })
}

test "a piece that races with the close is either refused or counted" {
  with_server(() => {
    record_news()
    set_disk_fault(:slow(10ms))
    delay = Duration.from_ms(20 * each(0..6))
    (uploaded, closed) = simulate(
      only: [],
      () => tasks.all(
        () => upload("a", "4-5"),
        () => {
          wait(delay)
          send("pat", "CLOSE news")
        },
      ),
    )

    expect closed == "OK"
    if uploaded == "OK" {
      expect send("pat", "SPLICES news") == "OK 1\n0-9 a"
    } else {
      expect uploaded == "ERR published"
      expect send("pat", "SPLICES news") == "OK 3\n0-2 a\n3-6 b\n7-9 a"
    }
  })
}

test "when the encoders finish at once, neither is forgotten" {
  with_server(() => {
    record_news()
    replies = simulate(only: [], () => tasks.map(["a", "b"], encoder => send(encoder, "DONE news")))
    expect replies == ["OK", "OK"]
    expect send("pat", "STATUS news") == "OK published"
  })
}

// ## Playing

test "a show plays each frame once, from the feed that its splice list names" {
  with_server(() => {
    record_news()
    expect send("pat", "PLAY news") == "ERR pending"
    expect send("pat", "CLOSE news") == "OK"
    expect play("pat") == "a0 a1 a2 b3 b4 b5 b6 a7 a8 a9"
    expect last_words("a", "PLAY news\n") == "ERR unknown"
  })
}

test "frames that were uploaded twice are played once" {
  with_server(() => {
    record_news()
    record("a", ["2-7 7"])
    expect send("pat", "CLOSE news") == "OK"
    expect play("pat") == "a0 a1 a2 a3 a4 a5 a6 a7 a8 a9"
  })
}

// Each upload is an encoder, a first frame and a length. A feed has a fresh point at every second
// or third frame.
test "any overlapping uploads play as the model says" (uploads: List<(Bool, u8, u8)>) {
  with_server(() => {
    open_news(6)
    var sent = [tape_of("......"), tape_of("......")]
    for (is_a, start, length) in uploads.first_items(8) {
      (feed, encoder) = if is_a { (0, "a") } else { (1, "b") }
      first = Int(start % 6)
      last = min(first + length % 5, 5)
      var label = "{first}-{last}"
      for frame in first..=last {
        sent[feed][frame] = if frame % (2 + feed) == 0 { :fresh } else { :plain }
        if sent[feed][frame] is :fresh { label.add(" {frame}") }
      }

      record(encoder, [label])
    }

    expect send("pat", "CLOSE news") == "OK"
    switches = fewest_switches(sent, []) else {
      expect send("pat", "STATUS news") == "OK repairing"
      return
    }

    played = play("pat")
    frames = played.words().list()
    expect frames.map(frame => frame[1..]).join(" ") == "0 1 2 3 4 5"
    expect frames.chunks_by(frame => frame[0]).size == switches + 1
  })
}

// This runs many times, each with a different fault inside `simulate`: a crash, a power loss, a
// full disk or a failed sync, at each write and sync in turn.
test "whatever fails, a confirmed piece is kept, and a show that's published can be played" {
  with_server(() => {
    open_news(4)
    record("b", ["1-3 2"])
    (uploaded, closed) = simulate(() => (upload("a", "0-2 0"), send("pat", "CLOSE news")))

    restart()
    greeting = reconnect("a")
    if greeting == "OK\nNEED news 0-1" {
      expect uploaded != "OK"
      expect upload("a", "0-2 0") == "OK\nENOUGH news"
    } else if uploaded != "OK" {
      expect upload("a", "0-2 0") is "OK" | "ERR published"
    }

    if closed != "OK" { expect send("pat", "CLOSE news") == "OK" }
    expect play("pat") == "a0 a1 b2 b3"
  })
}

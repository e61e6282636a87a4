import system { FakeDisk }
import server/saved_state
import ./feed { Label }
import ./frames { Span }
import ./show { Show }
import ./state { StoredPiece }

with Fs, Disk, FileInfo, FileControl = FakeDisk.new()

// Opens a show, in which a has sent each frame as a piece of its own. A scene would take minutes to
// upload this many, so only their labels are saved.
fn record(name: Name, frame_count: Int) -> ShowId {
  database.change(rules.no_caller(), (state, tx) => {
    id = tx.new_id()
    state.open_show(name, Show(id, frame_count, ["a", "b"]))
    for n in 0..frame_count {
      span = Span { first: n, end: n + 1 }
      stored = StoredPiece { label: Label { span, fresh: [] }, checksum: [0; 32], size: 0 }
      _ = state.add_pieces(name, "a", state.place_for(name, id, "a", span), [stored], Set())
    }

    id
  })
}

test "deleting a show removes all of its pieces from the store, with no restart" {
  count = each(9_999, 10_000, 10_001, 20_001)
  with saved_state.Store = database.open_in("data") {
    (news, film) = (record("news", count), record("film", 3))
    expect database.state().feed(news, 0).pieces.size == count

    delete_show("news", Media.inside("data"))
    expect database.state().feed(news, 0).pieces.size == 0
    expect database.state().feed(film, 0).pieces.size == 3
  }
}

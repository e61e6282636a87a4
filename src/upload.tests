import sha256
import system { FakeDisk }
import server/rules
import server/saved_state
import ./feed { Label }
import ./frames { Span }
import ./piece { verify }
import ./show { Show }
import ./state { database }

with Fs, Disk, FileInfo, FileControl = FakeDisk.new()

// Uploads some empty frames of "news" from a.
fn send(first: Int, last: Int) {
  bytes = concat(["news {first}-{last}\n", List.filled(4 * (last - first + 1), u8(0))])
  add(verify(bytes, sha256.sha256(bytes)), "news-id", "a", Media.inside("data"))
}

test "the lost pieces that an upload overlaps don't count against its feed's quota" {
  set_time_limit(120s)
  with saved_state.Store = database.open_in("data") {
    // The feed is full, with a piece at each even frame. None of them has a file in its folder.
    Media.inside("data").make_folder("news-id")
    database.change(rules.no_caller(), (state, _) => {
      state.open_show("news", Show("news-id", 200_000, ["a", "b"]))
      for n in 0..200_000 by 2 {
        span = Span { first: n, end: n + 1 }
        stored = StoredPiece { label: Label { span, fresh: [] }, checksum: [0; 32], size: 0 }
        place = state.place_for("news", "news-id", "a", span)
        _ = state.add_pieces("news", "a", place, [stored], Set())
      }
    })

    expect send(5, 5) fails :full
    expect send(0, 2) succeeds
    expect send(5, 5) succeeds
    expect send(7, 7) fails :full
  }
}

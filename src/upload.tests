import sha256
import system { FakeDisk }
import server/rules
import server/saved_state
import ./piece { verify }
import ./state { database, record_labels }

with Fs, Disk, FileInfo, FileControl = FakeDisk.new()

// Uploads some empty frames of "news" from a.
fn send(first: Int, last: Int) {
  bytes = concat(["news {first}-{last}\n", List.filled(4 * (last - first + 1), u8(0))])
  add(verify(bytes, sha256.sha256(bytes)), "news-id", "a", Media.inside("data"))
}

test "the lost pieces that an upload overlaps don't count against its feed's quota" {
  set_time_limit(120s)
  with saved_state.Store = database.open_in("data") {
    // The feed is full, with a piece at each even frame. None of them has a file in its folder.
    id = database.change(rules.no_caller(), (state, _) => {
      record_labels(edit state, "news", 200_000, step: 2)
    })

    Media.inside("data").make_folder(id)

    expect send(5, 5) fails :full
    expect send(0, 2) succeeds
    expect send(5, 5) succeeds
    expect send(7, 7) fails :full
  }
}

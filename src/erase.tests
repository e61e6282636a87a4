import system { FakeDisk }
import server/saved_state
import ./state { record_labels }

with Fs, Disk, FileInfo, FileControl = FakeDisk.new()

test "deleting a show removes all of its pieces from the store, with no restart" {
  count = each(9_999, 10_000, 10_001, 20_001)
  with saved_state.Store = database.open_in("data") {
    (news, film) = database.change(rules.no_caller(), (state, _) => {
      (record_labels(edit state, "news", count), record_labels(edit state, "film", 3))
    })

    expect database.state().feed(news, 0).pieces.size == count

    delete_show("news", Media.inside("data"))
    expect database.state().feed(news, 0).pieces.size == 0
    expect database.state().feed(film, 0).pieces.size == 3
  }
}

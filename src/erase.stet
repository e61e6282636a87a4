// Deletes shows. One change hides a show and marks it as deleted, and its pieces are erased after
// that. A folder is never erased just because the store doesn't know it, or starting with a lost or
// an older store would destroy recordings.
import server/rules
import ./media { Media }
import ./show { Name, ShowId }
import ./state { database, State }

const rows_per_change = 10_000  // Other writers wait for each change.

pub fn delete_show(name: Name, media: Media) {
  id = database.change(rules.no_caller(), (state, tx) => {
    tx.allow_when_full()
    state.remove_show(name)
  })

  erase(id, media) catch e { Log.line("{name} will be erased at the next start: {e}") }
}

// Runs at each start. It erases what was left by a deletion that was cut short, or by an upload
// that raced with one, which is why a show's mark is kept until now.
pub fn sweep(media: Media) {
  for id in database.state().deleted_ids() {
    erase_and_forget(id, media) catch e { Log.line("can't erase the deleted show {id}: {e}") }
  }
}

fn erase_and_forget(id: ShowId, media: Media) {
  erase(id, media)
  database.change(rules.no_caller(), (state, _) => state.forget_deleted(id))
}

fn erase(id: ShowId, media: Media) {
  // A folder goes only after `remove_pieces`, which panics unless that show is marked as deleted.
  claim before Media.remove(_, erased) { State.remove_pieces(id: erased) returned _ }

  // It goes on until the store has none of the show's pieces, which a short batch shows.
  claim if succeeds {
    any State.remove_pieces(_, erased, limit) returned count { erased == id and count < limit }
  }

  loop {
    removed = database.change(rules.no_caller(), (state, tx) => {
      tx.allow_when_full()
      state.remove_pieces(id, rows_per_change)
    })

    if removed < rows_per_change { break }
  }

  media.remove(id)
}

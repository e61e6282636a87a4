// Deletes shows. A show's row goes first, which is all that clients can see, then its pieces' rows,
// and its folder last. So any folder that has no show marks work that's left to do.
import server/rules
import ./media { Media }
import ./show { Name, ShowId }
import ./state { database }

const rows_per_change = 10_000  // Other writers wait for each change.

pub fn delete_show(name: Name, media: Media) {
  id = database.change(rules.no_caller(), (state, tx) => {
    tx.allow_when_full()
    state.remove_show(name)
  })

  erase(id, media) catch e { Log.line("{name} will be erased at the next start: {e}") }
}

// Erases what was left by a deletion that was cut short, or by an upload that raced with one.
pub fn sweep(media: Media) {
  {
    // A show's row is saved before its folder is made, so this can't take a new show for an old
    // one.
    for id in media.show_ids() {
      if not database.state().has_show_id(id) { erase(id, media) }
    }
  } catch e {
    Log.line("can't erase the deleted shows: {e}")
  }
}

fn erase(id: ShowId, media: Media) {
  loop {
    removed = database.change(rules.no_caller(), (state, tx) => {
      tx.allow_when_full()
      state.remove_pieces(id, rows_per_change)
    })

    if removed < rows_per_change { break }
  }

  media.remove(id)
}

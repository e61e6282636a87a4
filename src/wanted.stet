// A published show's piece is wanted from when a PLAY finds it lost, until its file is saved again
// or found sound, or the show is deleted. Its encoder is asked for it meanwhile. The list of these
// pieces is in state/wanted.stet.
import server/rules
import ./holds { Hold }
import ./media { Media }
import ./notices { Notices }
import ./show { Name, ShowId }
import ./state { database, PieceFile, State }

// Makes a piece wanted exactly if it's lost. The file is read again, and can't be saved until the
// answer is noted, or the piece could become wanted just after it was restored.
pub fn recheck(name: Name, id: ShowId, file: PieceFile, media: Media) {
  {
    _hold = Hold([:file(file.checksum)])
    is_lost = media.needs_restoring(id, file.checksum)
    database.change(rules.no_caller(), (state, tx) => {
      tx.allow_when_full()
      state.set_wanted(name, id, file, is_lost)
    })
  } catch e {
    Log.line("can't update the ask for {file.span.to_word()} of {name}: {e}")
  }
}

// Call this for a file that has just been found sound, or saved.
pub fn recheck_if_listed(name: Name, id: ShowId, file: PieceFile, media: Media) {
  if database.state().wanted.has(id, file.checksum) { recheck(name, id, file, media) }
}

// What one connection has been asked about wanted pieces. It's asked for each of them once.
pub type WantedAsks {
  encoder: Text,
  open: Map<ShowId, Name> = Map(),  // the shows that it hasn't been told are over
  seen_changes: Int = 0,            // the encoder's `Wanted.count_changes` when it last caught up
}

pub fn WantedAsks.new(encoder: Str) -> WantedAsks { WantedAsks { encoder } }

pub fn WantedAsks.is_behind(self, state: State) -> Bool {
  @seen_changes != state.wanted.count_changes(@encoder)
}

pub fn WantedAsks.catch_up(edit self, state: State) -> Notices {
  pieces = state.wanted.pieces_of(@encoder)
  shows = Map.of(pieces, piece => (piece.id, piece.show))
  var notices = Notices.for_ended(@open, shows)
  for piece in pieces {
    if piece.change > @seen_changes { notices.add_need(piece.show, piece.span) }
  }

  @open = shows
  @seen_changes = state.wanted.count_changes(@encoder)
  notices
}

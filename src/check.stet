// Makes a change that may publish a show. It can do that only with pieces whose files this request
// has read back. So the change is tried, any files that it asks for are read, and it's tried again
// without the pieces that are lost. Other requests may change the show meanwhile.
import error
import server/rules
import ./holds { Hold }
import ./media { Media }
import ./piece { Checksum }
import ./show { Name, ShowId }
import ./state { database, PieceFile, State, Unchecked }

// A change to the state, which is given the checksums of the files that are known to be sound.
type Step<E> = pure fn(edit State, Set<Checksum>) fails E | Unchecked

// What one request has found out about a show's files.
pub type Check {
  name: Name,
  id: ShowId,
  media: Media,
  sound: Set<Checksum> = Set(),
  lost: Set<PieceFile> = Set(),
}

pub fn Check.new(name: Name, id: ShowId, media: Media) -> Check { Check { name, id, media } }

// Drops the lost pieces and takes the step, in one change, so nobody is asked about a state between
// the two. If it fails, nothing is dropped.
pub fn Check.change<E: Copy + Owned>(edit self, step: Step<E>) {
  loop {
    return @try_change(step) catch Unchecked { files } {
      for file in files { @read_back(file) }
      continue
    }
  }
}

fn Check.try_change<E: Copy + Owned>(edit self, step: Step<E>) {
  // A file may have been mended since it was found lost. So it's read again, and can't be saved
  // from then until its piece is gone.
  _hold = Hold(@lost.map(file => file.checksum))
  for file in replace(edit @lost, Set()) { @read_back(file) }

  (encoders, dropped) = database.change(rules.no_caller(), (state, _) => {
    pieces = state.drop_pieces(@name, @id, @lost.keys())
    step(edit state, @sound)
    (copy state.show(@name).encoders, pieces)
  })

  for file in dropped {
    Log.line("dropped a lost piece of {@name}, from {encoders[file.feed]}: {file.span.to_word()}")
  }
}

fn Check.read_back(edit self, file: PieceFile) {
  if @media.is_sound(@id, file.checksum) {
    @sound.add(file.checksum)
  } else if not @lost.add(file) {
    // Dropping it didn't keep it out of the show, so it's one that the step adds.
    fail error.new(500, "a piece was lost as it was being saved")
  }
}

// Makes a change that may publish a show. It can do that only with pieces whose files this request
// has read back. So the change is tried, any files that it asks for are read, and it's tried again
// without the pieces that are lost. Other requests may change the show meanwhile.
import error
import tasks
import server/rules
import ./holds { Hold, Target }
import ./media { Away, Lost, Media }
import ./piece { Checksum, Piece }
import ./rejection { Rejection }
import ./show { Name, ShowId }
import ./state { database, PieceFile, State, Unchecked }

// A change to the state, which is given the checksums of the files that are known to be sound.
type Step<T, E> = pure fn(edit State, Set<Checksum>) -> T fails E | Unchecked

// What one request has found out about a show's files.
pub type Check {
  name: Name,
  pub readonly id: ShowId,
  media: Media,
  sound: Set<Checksum> = Set(),
  lost: Set<PieceFile> = Set(),
}

pub fn Check.new(name: Name, media: Media) -> Check {
  Check { name, id: database.state().show(name).id, media }
}

// Returns the state as it will be once the lost pieces are dropped.
pub fn Check.state(self) -> State {
  var draft = copy database.state().value
  _ = draft.drop_pieces(@name, @id, @lost.keys())
  draft
}

// Returns none if the piece is lost, and it's then dropped by the next change.
pub fn Check.load(edit self, file: PieceFile) -> Piece? {
  @media.load(@id, file.checksum) catch Lost(_) {
    @lost.add(file)
    return none
  }
}

// A piece that this request found lost still counts, since it may have mended the file itself.
pub fn Check.was_lost(self, file: PieceFile) -> Bool {
  @lost.has(file) or @media.needs_restoring(@id, file.checksum)
}

// Fails if the show has been deleted. That erases its files, which isn't a fault of the disk.
pub fn Check.require_show(self) {
  if database.state().show(@name).id != @id { fail Rejection.missing }
}

pub fn Check.drop_lost(edit self) {
  if not @lost.is_empty() {
    @change((_, _) => {})
  }
}

// Drops the lost pieces and takes the step, in one change, so nobody is asked about a state between
// the two. If it fails, nothing is dropped. `saved` has the pieces that the step adds.
pub fn Check.change<T: Copy + Owned, E: Copy + Owned>(
  edit self,
  saved: Set<PieceFile> = Set(),
  step: Step<T, E>,
) -> T {
  loop {
    return @try_change(saved, step) catch Unchecked { files } {
      for file in files { @read_back(file) }
      continue
    }
  }
}

fn Check.try_change<T: Copy + Owned, E: Copy + Owned>(
  edit self,
  saved: Set<PieceFile>,
  step: Step<T, E>,
) -> T {
  // A piece is dropped only if its file has just been found lost, or the step puts it back.
  claim before State.drop_pieces(_, _, id, lost) {
    every file in lost {
      saved.has(file)
        or any Media.is_sound(_, read_id, checksum) returned false {
          read_id == id and checksum == file.checksum
        }
    }
  }

  // A file may have been mended since it was found lost. So it's read again, and can't be saved
  // from then until its piece is gone. One that this request has saved anew is put straight back.
  doubtful = @lost.difference(saved)
  @lost = @lost.intersection(saved)
  _hold = Hold(doubtful.map(file => Target.file(file.checksum)))
  for file in doubtful { @read_back(file) }

  (outcome, encoders, dropped) = database.change(rules.no_caller(), (state, _) => {
    pieces = state.drop_pieces(@name, @id, @lost.keys())
    answer = step(edit state, @sound)
    (answer, copy state.show(@name).encoders, pieces)
  })

  for file in dropped {
    Log.line("dropped a lost piece of {@name}, from {encoders[file.feed]}: {file.span.to_word()}")
    _ = tasks.yield_now()  // There may be millions.
  }

  outcome
}

fn Check.read_back(edit self, file: PieceFile) {
  claim every checksum in @sound {
    (old @sound).has(checksum)
      or any Media.is_sound(_, id, read) returned true { id == @id and read == checksum }
  }

  is_sound = @media.is_sound(@id, file.checksum) catch Away(away) {
    @require_show()
    fail away
  }

  if is_sound {
    @sound.add(file.checksum)
  } else if not @lost.add(file) {
    // Dropping it didn't keep it out of the show, so it's one that the step adds.
    fail error.new(500, "a piece was lost as it was being saved")
  }
}

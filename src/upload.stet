// Adds a verified piece to its encoder's feed, or uses it to restore a published show's files.
import io
import ./check { Check }
import ./holds { Hold }
import ./media { Media }
import ./piece { Piece }
import ./rejection { Rejection }
import ./restore { restore }
import ./show { ShowId }
import ./state { database, Place, State, StoredPiece }

// The feed has changed, or has turned out to have lost pieces, since the piece's place was found.
data OutOfDate {}

// Keeps the frames that the feed doesn't have yet, and returns once they're on disk. The piece may
// overlap earlier ones, as when an encoder sends it again or cuts a repair differently. But if it
// contradicts them, it's from another encoding, and playback couldn't run from one into the other.
// Any of them that are lost are dropped, and don't count.
//
// `newest` is the id of the newest show when the piece began to arrive.
pub fn add(piece: Piece, newest: ShowId, encoder: Str, media: Media) {
  // The piece goes to its own encoder's feed, and never in a later show that has taken the name.
  claim before State.add_pieces(_, _, uploader, place, _, _) {
    uploader == encoder and place.id <= newest
  }

  // Saving a file never makes its folder.
  claim never uses io.make_folders except [Media.make_folder]

  var check = Check(piece.show, media)
  add_or_restore(piece, newest, encoder, edit check, media) catch e {
    check.require_show()
    fail e
  }
}

fn add_or_restore(piece: Piece, newest: ShowId, encoder: Str, edit check: Check, media: Media) {
  loop {
    return try_to_add(piece, newest, encoder, edit check, media) catch e {
      match e {
        OutOfDate(_) => continue
        Rejection(:published) => return restore(piece, encoder, check, media)
        else => fail e
      }
    }
  }
}

fn try_to_add(piece: Piece, newest: ShowId, encoder: Str, edit check: Check, media: Media) {
  place = check.state().place_for(piece.show, newest, encoder, piece.label.span)
  refuse_misfit(place, piece, edit check)

  // The files come first, so that a row never names one that a crash has lost.
  _hold = make_first_folder(place.id, media)
  added = save_new_frames(place, piece, media)
  saved = Set.of(added.map(stored => stored.file(place.feed)))

  // If another connection has added some of these frames meanwhile, compare with those too.
  check.change(saved, (state, sound) => {
    if not state.add_pieces(piece.show, encoder, place, added, sound) { fail OutOfDate {} }
  })
}

// Reads every piece that's overlapped, since the lost ones are dropped even if this one is refused.
fn refuse_misfit(place: Place, piece: Piece, edit check: Check) {
  var agrees = true, has_lost_any = false
  for stored in place.overlapped {
    match check.load(stored.file(place.feed)) {
      some(other) => agrees = agrees and piece.agrees_with(other)
      none => has_lost_any = true
    }
  }

  if has_lost_any { fail OutOfDate {} }
  if place.has_room and agrees { return }

  check.drop_lost()
  fail if place.has_room { Rejection.conflict } else { Rejection.full }
}

// Makes the folder of a show that has no pieces, and holds it until the caller has added the first.
fn make_first_folder(id: ShowId, media: Media) -> Hold? {
  claim before Media.make_folder(_, made) { last State.has_pieces(_, made) returned false }

  if database.state().has_pieces(id) { return none }
  hold = Hold([:folder(id)])
  if database.state().has_pieces(id) { return none }
  media.make_folder(id)
  hold
}

fn save_new_frames(place: Place, piece: Piece, media: Media) -> List<StoredPiece> {
  place.holes.map(part => {
    bytes = piece.encode_part(part)
    checksum = media.save(place.id, bytes)
    StoredPiece { label: piece.label.part(part), checksum, size: bytes.size }
  })
}

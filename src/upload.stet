// Adds a verified piece to its encoder's feed.
import ./check { Check }
import ./media { Media }
import ./piece { Piece }
import ./rejection { Rejection }
import ./show { ShowId }
import ./state { database, Place, State, StoredPiece }

// The feed changed while a piece's files were being saved.
data Overtaken {}

// Keeps the frames that the feed doesn't have yet, and returns once they're on disk. The piece may
// overlap earlier ones, as when an encoder sends it again or cuts a repair differently. But if it
// contradicts them, it's from another encoding, and playback couldn't run from one into the other.
//
// `newest` is the id of the newest show when the piece began to arrive.
pub fn add(piece: Piece, newest: ShowId, encoder: Str, media: Media) {
  // The piece goes to its own encoder's feed, and never in a later show that has taken the name.
  claim before State.add_pieces(_, _, uploader, place, _, _) {
    uploader == encoder and place.id <= newest
  }

  span = piece.label.span
  loop {
    place = database.state().place_for(piece.show, newest, encoder, span)

    // The files come first, so that a row never names one that a crash has lost.
    added = save_new_frames(piece, place, media) catch e {
      // Deleting the show erases its files, which isn't a fault of the disk, so look for it again.
      _ = database.state().place_for(piece.show, newest, encoder, span)
      fail e
    }

    // If another connection has added some of these frames meanwhile, compare with those too.
    var check = Check(piece.show, place.id, media)
    return check.change((state, sound) => {
      if not state.add_pieces(piece.show, encoder, place, added, sound) { fail Overtaken {} }
    }) catch Overtaken {} {
      continue
    }
  }
}

fn save_new_frames(piece: Piece, place: Place, media: Media) -> List<StoredPiece> {
  for stored in place.overlapped {
    if not piece.agrees_with(media.load(place.id, stored.checksum)) { fail Rejection.conflict }
  }

  place.gaps.map(part => {
    bytes = piece.encode_part(part)
    checksum = media.save(place.id, bytes)
    StoredPiece { label: piece.label.part(part), checksum, size: bytes.size }
  })
}

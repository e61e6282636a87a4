// Adds a verified piece to its encoder's feed.
import server/rules
import ./media { Media }
import ./piece { Piece }
import ./rejection { Rejection }
import ./state { database, Place, StoredPiece }

// Keeps the frames that the feed doesn't have yet, and returns once they're on disk. The piece may
// overlap earlier ones, as when an encoder sends it again or cuts a repair differently. But if it
// contradicts them, it's from another encoding, and playback couldn't run from one into the other.
pub fn add(piece: Piece, encoder: Str, media: Media) {
  span = piece.label.span
  loop {
    place = database.state().place_for(piece.show, encoder, span)

    // The files come first, so that a row never names one that a crash has lost.
    added = save_new_frames(piece, place, media) catch e {
      // Deleting the show erases its files, which isn't a fault of the disk.
      if database.state().place_for(piece.show, encoder, span).id != place.id { continue }
      fail e
    }

    // If another connection has added some of these frames meanwhile, compare with those too.
    was_added = database.change(rules.no_caller(), (state, _) => {
      state.add_pieces(piece.show, encoder, place, added)
    })

    if was_added { return }
  }
}

fn save_new_frames(piece: Piece, place: Place, media: Media) -> List<StoredPiece> {
  for stored in place.overlapped {
    if not piece.agrees_with(media.load(place.id, stored.checksum)) { fail Rejection.conflict }
  }

  place.gaps.map(part => {
    bytes = piece.encode_part(part)
    checksum = media.save(place.id, bytes)
    StoredPiece { label: piece.label.part(part), checksum, size: bytes.size }
  })
}

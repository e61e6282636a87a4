// Puts back the lost files of a published show. Its pieces' rows never change.
import sha256
import ./check { Check }
import ./media { Media }
import ./piece { Piece }
import ./rejection { Rejection }
import ./wanted

// Restores each of the encoder's lost pieces that can be cut from this one, byte for byte. Fails
// with `published` if there's none.
pub fn restore(piece: Piece, encoder: Str, check: Check, media: Media) {
  feed = check.state().show(piece.show).feed_number(encoder)

  var has_restored = false
  for stored in check.state().pieces_in(check.id, feed, piece.label.span) {
    span = stored.label.span
    if piece.label.span.overlap(span) != span { continue }

    bytes = piece.encode_part(span)
    if sha256.sha256(bytes) != stored.checksum { continue }

    file = stored.file(feed)
    if check.was_lost(file) {
      media.make_folder(check.id)
      _ = media.save(check.id, bytes)
      has_restored = true
    }

    wanted.recheck_if_listed(piece.show, check.id, file, media)
  }

  check.require_show()
  if not has_restored { fail Rejection.published }
}

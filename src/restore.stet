// Asks for the lost files of a published show, and puts them back. Its pieces' rows never change.
import sha256
import server/rules
import ./check { Check }
import ./holds { Hold }
import ./media { Media }
import ./piece { Piece }
import ./rejection { Rejection }
import ./show { Name, ShowId }
import ./state { database, PieceFile }

// Restores each of the encoder's lost pieces that can be cut from this one, byte for byte. Fails
// with `published` if there's none.
pub fn restore(piece: Piece, encoder: Str, check: Check, media: Media) {
  feed = check.state().show(piece.show).feed_number(encoder)

  var has_restored = false
  for stored in check.state().pieces_in(check.id, feed, piece.label.span) {
    span = stored.label.span
    if piece.label.span.overlap(span) != span { continue }

    bytes = piece.encode_part(span)
    if sha256.sha256(bytes) != stored.checksum { continue }

    file = stored.file(feed)
    if check.was_lost(file) {
      media.make_folder(check.id)
      _ = media.save(check.id, bytes)
      has_restored = true
    }

    end_any_ask(piece.show, check.id, file, media)
  }

  check.require_show()
  if not has_restored { fail Rejection.published }
}

// Call this for a file that has just been found sound, or saved.
pub fn end_any_ask(name: Name, id: ShowId, file: PieceFile, media: Media) {
  if database.state().wanted.has(id, file.checksum) { update_ask(name, id, file, media) }
}

// Has the piece's encoder asked for it exactly if it's lost. The file is read again, and can't be
// saved until the answer is noted, or an ask could begin just after the file was restored.
pub fn update_ask(name: Name, id: ShowId, file: PieceFile, media: Media) {
  {
    _hold = Hold([:file(file.checksum)])
    is_lost = media.needs_restoring(id, file.checksum)
    database.change(rules.no_caller(), (state, tx) => {
      tx.allow_when_full()
      state.set_wanted(name, id, file, is_lost)
    })
  } catch e {
    Log.line("can't update the ask for {file.span.to_word()} of {name}: {e}")
  }
}

// Sends a published show, one piece at a time.
import server/listener
import ./frames { Span }
import ./media { Media }
import ./show { Name, Show }
import ./state { database, State, StoredPiece }

// Some frames of one stored piece.
data Clip { piece: StoredPiece, span: Span }

// Sends "OK" and the number of frames, and then the frames.
pub fn play(edit connection: listener.Connection, name: Name, media: Media) {
  (show, clips) = find_clips(database.state(), name)
  connection.send("OK {show.frame_count}\n")
  for clip in clips {
    connection.reserve_memory(clip.piece.size)
    piece = media.load(show.id, clip.piece.checksum) catch e {
      // It's too late for an ERR, which the client would take for a frame.
      Log.line("can't play {name}: {e}")
      fail listener.EndReason.aborted
    }

    connection.send(piece.frames(clip.span))
  }
}

fn find_clips(state: State, name: Name) -> (Show, List<Clip>) {
  show = state.show(name)
  var clips = List<Clip>()
  for splice in state.splices(show.id) {
    for piece in state.pieces_in(show.id, splice.feed, splice.span) {
      span = piece.label.span.overlap(splice.span) else panic("pieces_in finds only overlaps")
      clips.push(Clip { piece, span })
    }
  }

  (show, clips)
}

// Sends a published show, one piece at a time.
import server/listener
import ./media { Away, Lost, Media }
import ./piece { Checksum, Piece }
import ./restore
import ./show { Name, ShowId }
import ./state { Clip, database, State }

// Sends "OK" and the number of frames, and then the frames.
pub fn play(edit connection: listener.Connection, name: Name, media: Media) {
  // It sends the header, and then each clip in turn, from the file that has that clip's checksum.
  claim before listener.Connection.send(_, bytes) {
    sent = listener.Connection.send.calls.size
    last State.playlist(_, asked) returned list
      and asked == name
      and if sent == 0 {
        bytes == "OK {list.frame_count}\n"
      } else {
        list.clips.get(sent - 1) is some(clip)
          and any Media.load(_, id, checksum) returned piece {
            id == list.id and checksum == clip.file.checksum and bytes == piece.frames(clip.span)
          }
      }
  }

  // It says "OK" only once it has had the memory to load the first piece.
  claim before listener.Connection.send(_, _) {
    last State.playlist returned list
      and if list.clips.first() is some(clip) {
        Media.load(id: list.id, checksum: clip.file.checksum) called
      }
  }

  // No clip is left out.
  claim if succeeds {
    last State.playlist returned list and listener.Connection.send.calls.size == 1 + list.clips.size
  }

  playlist = database.state().playlist(name)
  connection.send("OK {playlist.frame_count}\n")

  // Cuts may split a piece into thousands of clips, so it stays in memory until the last of them.
  // That's at most one piece for each feed.
  var last_clips = Map<Checksum, Int>(), unfinished = Map<Checksum, Piece>()
  for n, clip in playlist.clips { last_clips[clip.file.checksum] = n }
  for n, clip in playlist.clips {
    invariant every wanted, waiting in unfinished {
      any Media.load(_, id, read) returned loaded {
        id == playlist.id and read == wanted and identical(loaded, waiting)
      }
    }

    checksum = clip.file.checksum
    piece = unfinished.swap_remove(checksum)
      else load(edit connection, name, playlist.id, clip, media)
      else fail listener.EndReason.aborted  // The client would take an ERR for a frame.
    connection.send(piece.frames(clip.span))
    if last_clips.get(checksum) != n { unfinished[checksum] = piece }
  }
}

// Returns none if the clip's piece can't be played. If it's lost, its encoder is asked for it.
fn load(
  edit connection: listener.Connection,
  name: Name,
  id: ShowId,
  clip: Clip,
  media: Media,
) -> Piece? {
  connection.reserve_memory(clip.file_size)
  piece = media.load(id, clip.file.checksum) catch e {
    Log.line("can't play {name}: {e}")
    if e is Lost(_) | Away(_) { restore.update_ask(name, id, clip.file, media) }
    return none
  }

  restore.end_any_ask(name, id, clip.file, media)
  piece
}

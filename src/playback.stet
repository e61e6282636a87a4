// Sends a published show, one piece at a time.
import server/listener
import ./media { Media }
import ./piece { Checksum, Piece }
import ./show { Name }
import ./state { database, State }

// Sends "OK" and the number of frames, and then the frames.
pub fn play(edit connection: listener.Connection, name: Name, media: Media) {
  // It sends the header, and then each clip in turn, from the file that has that clip's checksum.
  claim before listener.Connection.send(_, bytes) {
    sent = listener.Connection.send.calls.size
    last State.playlist(_, asked) returned list
      and asked == name
      and if sent == 0 {
        bytes == "OK {list.frame_count}\n"
      } else {
        list.clips.get(sent - 1) is some(clip)
          and any Media.load(_, id, checksum) returned piece {
            id == list.id and checksum == clip.file.checksum and bytes == piece.frames(clip.span)
          }
      }
  }

  // No clip is left out.
  claim if succeeds {
    last State.playlist returned list and listener.Connection.send.calls.size == 1 + list.clips.size
  }

  playlist = database.state().playlist(name)
  connection.send("OK {playlist.frame_count}\n")

  // Cuts may split a piece into thousands of clips, so it stays in memory until the last of them.
  // That's at most one piece for each feed.
  var last_clips = Map<Checksum, Int>(), unfinished = Map<Checksum, Piece>()
  for n, clip in playlist.clips { last_clips[clip.file.checksum] = n }
  for n, clip in playlist.clips {
    invariant every wanted, waiting in unfinished {
      any Media.load(_, id, read) returned loaded {
        id == playlist.id and read == wanted and identical(loaded, waiting)
      }
    }

    checksum = clip.file.checksum
    piece = unfinished.swap_remove(checksum) else {
      connection.reserve_memory(clip.file_size)
      media.load(playlist.id, checksum) catch e {
        // It's too late for an ERR, which the client would take for a frame.
        Log.line("can't play {name}: {e}")
        fail listener.EndReason.aborted
      }
    }

    connection.send(piece.frames(clip.span))
    if last_clips.get(checksum) != n { unfinished[checksum] = piece }
  }
}

// Sends a published show, one piece at a time.
import net
import server/listener
import ./media { Away, Lost, Media }
import ./piece { Checksum, Piece }
import ./show { Name, ShowId }
import ./state { Clip, database, State }
import ./wanted

// The connections that are still to get the reply to a PLAY. They've been sent every earlier reply,
// so if one is stopped for lack of memory, it can be told.
shared port Starting = Players { add, remove }

default Starting = Players {}

type Players { sockets: Set<net.ConnId> = Set() }

fn Players.add(edit self, socket: net.ConnId) { @sockets.add(socket) }

fn Players.remove(edit self, socket: net.ConnId) -> Bool { @sockets.swap_remove(socket) }

// Returns whether a connection that has ended was starting to play, and forgets it.
pub fn was_starting(socket: net.ConnId) -> Bool { Starting.remove(socket) }

// Sends "OK" and the number of frames, and then the frames.
pub fn play(edit connection: listener.Connection, name: Name, media: Media) {
  // It sends the header, and then each clip in turn, from the file that has that clip's checksum.
  claim before listener.Connection.send(_, bytes) {
    sent = listener.Connection.send.calls.size
    last State.playlist(_, asked) returned list
      and asked == name
      and if sent == 0 {
        bytes == "OK {list.frame_count}\n"
      } else {
        list.clips.get(sent - 1) is some(clip)
          and any Media.load(_, id, checksum) returned piece {
            id == list.id and checksum == clip.file.checksum and bytes == piece.frames(clip.span)
          }
      }
  }

  // It says "OK" only once it has had the memory to load the first piece.
  claim before listener.Connection.send(_, _) {
    last State.playlist returned list
      and if list.clips.first() is some(clip) {
        Media.load(id: list.id, checksum: clip.file.checksum) called
      }
  }

  // It's no longer starting once it has sent anything, or "ERR busy" could be taken for a frame.
  claim before listener.Connection.send(_, _) {
    Starting.add.calls.size == Starting.remove.calls.size
  }

  // No clip is left out.
  claim if succeeds {
    last State.playlist returned list and listener.Connection.send.calls.size == 1 + list.clips.size
  }

  connection.flush()
  Starting.add(connection.socket)
  playlist = database.state().playlist(name) catch e {
    _ = Starting.remove(connection.socket)
    fail e
  }

  // Cuts may split a piece into thousands of clips, so it stays in memory until the last of them.
  // That's at most one piece for each feed.
  var last_clips = Map<Checksum, Int>(), unfinished = Map<Checksum, Piece>()
  for n, clip in playlist.clips { last_clips[clip.file.checksum] = n }

  // The first piece is loaded before the reply, which becomes "ERR busy" if there's no memory for
  // it. Just reserving the memory wouldn't do, since a reservation ends at the next send.
  first = playlist.clips[0]
  first_piece = load(edit connection, name, playlist.id, first, media)
  _ = Starting.remove(connection.socket)
  connection.send("OK {playlist.frame_count}\n")
  unfinished[first.file.checksum] = first_piece else fail listener.EndReason.aborted

  for n, clip in playlist.clips {
    invariant every key, waiting in unfinished {
      any Media.load(_, id, read) returned loaded {
        id == playlist.id and read == key and identical(loaded, waiting)
      }
    }

    checksum = clip.file.checksum
    piece = unfinished.swap_remove(checksum)
      else load(edit connection, name, playlist.id, clip, media)
      else fail listener.EndReason.aborted  // The client would take an ERR for a frame.
    connection.send(piece.frames(clip.span))
    if last_clips.get(checksum) != n { unfinished[checksum] = piece }
  }
}

// Returns none if the clip's piece can't be played. If it's lost, it becomes wanted.
fn load(
  edit connection: listener.Connection,
  name: Name,
  id: ShowId,
  clip: Clip,
  media: Media,
) -> Piece? {
  connection.reserve_memory(clip.file_size)
  piece = media.load(id, clip.file.checksum) catch e {
    Log.line("can't play {name}: {e}")
    if e is Lost(_) | Away(_) { wanted.recheck(name, id, clip.file, media) }
    return none
  }

  wanted.recheck_if_listed(name, id, clip.file, media)
  piece
}

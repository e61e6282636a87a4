// Sends a published show, one piece at a time.
import server/listener
import ./media { Away, Lost, Media }
import ./piece { Checksum, Piece }
import ./rejection { Rejection }
import ./show { Name, ShowId }
import ./starting { Starting }
import ./state { Clip, database, Playlist, State }
import ./wanted

// Sends "OK" and the number of frames, and then the frames.
pub fn play(edit connection: listener.Connection, name: Name, media: Media) {
  // It sends the header, and then each clip in turn, from the file that has that clip's checksum.
  claim before listener.Connection.send(_, bytes) {
    sent = listener.Connection.send.calls.size
    last State.playlist(_, asked) returned list
      and asked == name
      and if sent == 0 {
        bytes == "OK {list.frame_count}\n"
      } else {
        list.clips.get(sent - 1) is some(clip)
          and any Media.load(_, id, checksum) returned piece {
            id == list.id and checksum == clip.file.checksum and bytes == piece.frames(clip.span)
          }
      }
  }

  // It says "OK" only once it has had the memory to load the first piece.
  claim before listener.Connection.send(_, _) {
    last State.playlist returned list
      and if list.clips.first() is some(clip) {
        Media.load(id: list.id, checksum: clip.file.checksum) called
      }
  }

  // It's no longer starting once it has sent anything, or "ERR busy" could be taken for a frame.
  claim before listener.Connection.send(_, _) {
    Starting.add.calls.size == Starting.remove.calls.size
  }

  // A connection that's refused goes on to other requests, so it's never left as starting.
  claim if fails Rejection { Starting.add never called }

  // No clip is left out.
  claim if succeeds {
    last State.playlist returned list and listener.Connection.send.calls.size == 1 + list.clips.size
  }

  playlist = start(edit connection, name)
  var cache = PieceCache(playlist.clips)
  for n, clip in playlist.clips {
    invariant listener.Connection.send.calls.size == if n == 0 { 0 } else { 1 + n }
    invariant every key, waiting in cache.pieces {
      any Media.load(_, id, read) returned loaded {
        id == playlist.id and read == key and identical(loaded, waiting)
      }
    }

    found = cache.remove(clip) else load(edit connection, name, playlist.id, clip, media)

    // The reply waits for the first piece, so that it can be "ERR busy" if there's no memory for
    // that. Just reserving the memory wouldn't do, since a reservation ends at the next send.
    if n == 0 { confirm(edit connection, playlist) }

    piece = found else fail listener.EndReason.aborted  // The client would take an ERR for a frame.
    connection.send(piece.frames(clip.span))
    cache.keep_if_needed(n, clip, piece)
  }
}

// Returns what to play, and counts the connection as starting, unless the request is refused.
fn start(edit connection: listener.Connection, name: Name) -> Playlist {
  connection.flush()
  state = database.state()
  if state.show(name).stage is not :published { fail Rejection.pending }

  Starting.add(connection.socket)
  playlist = state.playlist(name) catch _ { panic("a published show has a splice list") }
  if playlist.clips.is_empty() { panic("a show keeps at least one frame") }
  playlist
}

fn confirm(edit connection: listener.Connection, playlist: Playlist) {
  _ = Starting.remove(connection.socket)
  connection.send("OK {playlist.frame_count}\n")
}

// Returns none if the clip's piece can't be played. If it's lost, it becomes wanted.
fn load(
  edit connection: listener.Connection,
  name: Name,
  id: ShowId,
  clip: Clip,
  media: Media,
) -> Piece? {
  connection.reserve_memory(clip.file_size)
  piece = media.load(id, clip.file.checksum) catch e {
    Log.line("can't play {name}: {e}")
    if e is Lost(_) | Away(_) { wanted.recheck(name, id, clip.file, media) }
    return none
  }

  wanted.recheck_if_listed(name, id, clip.file, media)
  piece
}

// Cuts may split a piece into thousands of clips, so it stays in memory until the last of them.
// That's at most one piece for each feed.
type PieceCache {
  last_clips: Map<Checksum, Int>,  // each piece's last place in the playlist
  pieces: Map<Checksum, Piece> = Map(),
}

fn PieceCache.new(clips: [Clip]) -> PieceCache {
  var last_clips = Map<Checksum, Int>()
  for n, clip in clips { last_clips[clip.file.checksum] = n }

  PieceCache { last_clips }
}

fn PieceCache.remove(edit self, clip: Clip) -> Piece? { @pieces.swap_remove(clip.file.checksum) }

// Keeps the piece of the playlist's nth clip, if a later clip is from it too.
fn PieceCache.keep_if_needed(edit self, n: Int, clip: Clip, take piece: Piece) {
  if @last_clips.get(clip.file.checksum) != n { @pieces[clip.file.checksum] = piece }
}

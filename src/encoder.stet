// The commands of an encoder, which uploads its own feed of each show that it records.
import codec
import server/listener
import ./asks { Asks }
import ./check { Check }
import ./frames { Span }
import ./media { Media }
import ./piece { Checksum }
import ./rejection { Rejection }
import ./show { Name }
import ./state { database, State }
import ./upload
import ./wire { parse_name, send_ok, send_spans }

pub fn serve(edit connection: listener.Connection, encoder: Str, media: Media) {
  // An encoder acts only in its own name.
  claim before State.add_pieces(_, _, uploader, _, _, _) { uploader == encoder }
  claim before State.finish_feed(_, _, finisher, _) { finisher == encoder }

  connection.idle_timeout = forever  // It may be waiting for an ask. Keepalive drops a dead one.
  connection.write_timeout = wire.max_request_time  // It may read nothing while it sends a piece.
  var asks = Asks(encoder)
  loop {
    news = asks.catch_up(database.state())
    wire.send(edit connection, news)
    watch = database.watch(state => asks.is_behind(state)) catch e {
      Log.line("can't watch for broken shows: {e}")
      fail listener.EndReason.aborted
    }

    connection.mark_idle()  // A shutdown doesn't wait for a connection that is between requests.
    line =
      connection.read_line_or(wire.max_line_size, watch.key, () => watch.is_due()) else continue
    if not wire.answer(edit connection, client => run(edit client, line, encoder, media)) { return }
  }
}

fn run(edit connection: listener.Connection, line: [u8], encoder: Str, media: Media) {
  match wire.words(line) {
    ["PIECE", size_word, checksum_word] => {
      // These failures end the connection, or the piece's bytes would be read as commands.
      size = size_word.parse_digits(10) else fail Rejection.unknown
      checksum = parse_checksum(checksum_word) else fail Rejection.unknown
      if size > piece.max_size { fail listener.EndReason.too_long }

      newest = database.state().newest_id()  // The piece may take minutes to arrive.
      upload.add(piece.verify(connection.read_exact(size), checksum), newest, encoder, media)
      send_ok(edit connection)
    }
    ["HOLES", name] => {
      spans = holes(database.state(), parse_name(name), encoder)
      send_spans(edit connection, spans)
    }
    ["BREAKS", name] => {
      spans = breaks(database.state(), parse_name(name), encoder)
      send_spans(edit connection, spans)
    }
    ["DONE", name_word] => {
      name = parse_name(name_word)
      var check = Check(name, media)
      check.change((state, sound) => state.finish_feed(name, encoder, sound))
      send_ok(edit connection)
    }
    else => fail Rejection.unknown
  }
}

fn parse_checksum(word: Str) -> Checksum? {
  bytes = try codec.from_hex(word)
  var checksum: Checksum = [0; 32]
  if bytes.size != checksum.size { return none }
  for i, byte in bytes { checksum[i] = byte }

  checksum
}

fn holes(state: State, name: Name, encoder: Str) -> List<Span> {
  show = state.show(name)
  state.feed(show.id, show.feed_number(encoder)).holes(show.span())
}

fn breaks(state: State, name: Name, encoder: Str) -> List<Span> {
  show = state.show(name)
  _ = show.feed_number(encoder)
  state.breaks(show)
}

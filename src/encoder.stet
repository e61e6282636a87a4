// The commands of an encoder, which uploads its own feed of each show that it records.
import arrays
import codec
import server/listener
import server/rules
import ./frames { Span }
import ./media { Media }
import ./piece { Checksum }
import ./rejection { Rejection }
import ./show { Name }
import ./state { database, State }
import ./upload
import ./wire { parse_name, send_listing, send_ok }

pub fn serve(edit connection: listener.Connection, encoder: Str, media: Media) {
  loop {
    connection.mark_idle()  // A shutdown doesn't wait for a connection that is between requests.
    line = connection.read_line(wire.max_line_size)
    if not wire.answer(edit connection, client => run(edit client, line, encoder, media)) { return }
  }
}

fn run(edit connection: listener.Connection, line: [u8], encoder: Str, media: Media) {
  match wire.words(line) {
    ["PIECE", size_word, checksum_word] => {
      // These failures end the connection, or the piece's bytes would be read as commands.
      size = size_word.parse_digits(10) else fail Rejection.unknown
      checksum = parse_checksum(checksum_word) else fail Rejection.unknown
      if size > piece.max_size { fail listener.EndReason.too_long }

      upload.add(piece.verify(connection.read_exact(size), checksum), encoder, media)
      send_ok(edit connection)
    }
    ["HOLES", name] => {
      spans = holes(database.state(), parse_name(name), encoder)
      send_listing(edit connection, spans.map(span => span.to_word()))
    }
    ["DONE", name_word] => {
      name = parse_name(name_word)
      database.change(rules.no_caller(), (state, _) => state.finish_feed(name, encoder))
      send_ok(edit connection)
    }
    else => fail Rejection.unknown
  }
}

fn parse_checksum(word: Str) -> Checksum? { arrays.from_list(try codec.from_hex(word)) }

fn holes(state: State, name: Name, encoder: Str) -> List<Span> {
  show = state.show(name)
  state.feed(show.id, show.feed_number(encoder)).holes(show.span())
}

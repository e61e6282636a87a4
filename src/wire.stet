// What the producers' and the encoders' commands share: their words, and the forms of a reply.
import error
import io
import server/listener
import ./frames { Span }
import ./media { Away }
import ./piece
import ./rejection { Rejection }
import ./show { Name }

pub const max_line_size = 4_096
pub const max_request_time = 10m  // The largest piece can arrive at 1 Mbit/s.

pub fn words(line: [u8]) -> List<Str> { (line.utf8() else fail Rejection.unknown).words().list() }

pub fn parse_name(word: Str) -> Name { Name.of(word) else fail Rejection.bad }

pub fn parse_number(word: Str) -> Int { word.parse_digits(10) else fail Rejection.bad }

pub fn parse_span(word: Str) -> Span { Span.from_word(word) else fail Rejection.bad }

// Takes in up to one whole request while it waits, since the client may not read until that's sent.
pub fn send(edit connection: listener.Connection, text: Str) {
  connection.send_while_reading(text, max_line_size + piece.max_size)
}

pub fn send_ok(edit connection: listener.Connection) { send(edit connection, "OK\n") }

// Sends "OK", the number of lines, and then the lines.
pub fn send_listing(edit connection: listener.Connection, lines: [Text]) {
  var reply = "OK {lines.size}\n"
  for line in lines { reply.add("{line}\n") }

  send(edit connection, reply)
}

pub fn send_spans(edit connection: listener.Connection, spans: [Span]) {
  send_listing(edit connection, spans.map(span => span.to_word()))
}

// Runs a command that sends its own reply, or sends "ERR" if it fails. Returns false if the
// connection has to end.
pub fn answer(
  edit connection: listener.Connection,
  command: fn(
    edit listener.Connection,
  ) fails Rejection | Away | error.Error | io.Error | listener.EndReason,
) -> Bool {
  command(edit connection) catch e {
    match e {
      listener.EndReason(reason) => fail reason
      Rejection(reason) => {
        send(edit connection, "ERR {reason.name}\n")

        // The client may be speaking another protocol, so its later lines mustn't run as commands.
        return reason is not :unknown
      }
      Away(_) | error.Error(_) | io.Error(_) => {
        Log.line("a command failed: {e}")
        send(edit connection, "ERR down\n")
      }
    }
  }

  true
}

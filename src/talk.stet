// Signs a connection in, which decides the commands that it has from then on.
import net
import server/auth_throttle
import server/config
import server/listener
import ./encoder
import ./media { Media }
import ./producer
import ./starting { Starting }
import ./wire

// What every connection is given.
pub data Station { media: Media, producers: config.Tokens, encoders: config.Tokens }

pub const options: listener.Options = listener.Options {
  idle_timeout: 5m,
  read_timeout: 1m,
  request_read_timeout: wire.max_request_time,
  shutdown_timeout: 4s,
}

pub fn handle_connection(edit connection: listener.Connection, station: Station) {
  // A connection gets a role only for one of that role's tokens, and an encoder is its token's
  // owner.
  claim before producer.serve(_, _, _) {
    last auth_throttle.verify_token_text(_, _, tokens) returned :valid(_)
      and identical(tokens, station.producers)
  }

  claim before encoder.serve(_, name, _) {
    last auth_throttle.verify_token_text(_, _, tokens) returned :valid(owner)
      and identical(tokens, station.encoders)
      and name == owner
  }

  connection.mark_idle()
  line = connection.read_line(wire.max_line_size).utf8_lossy()
  match line.words().list() {
    ["PRODUCER", token] => {
      _ = sign_in(edit connection, token, station.producers) else return
      producer.serve(edit connection, station.encoders, station.media)
    }
    ["ENCODER", token] => {
      name = sign_in(edit connection, token, station.encoders) else return
      encoder.serve(edit connection, name, station.media)
    }
    else => wire.send(edit connection, "ERR unknown\n")
  }
}

// Replies to the client, and returns the name of the token's owner if it has one.
fn sign_in(edit connection: listener.Connection, token: Str, tokens: config.Tokens) -> Text? {
  match auth_throttle.verify_token_text(connection.socket, token, tokens) {
    :valid(name) => {
      wire.send_ok(edit connection)
      return name
    }
    :invalid => wire.send(edit connection, "ERR denied\n")
    :try_later => wire.send(edit connection, "ERR busy\n")
  }

  none
}

// The listener calls this whenever a connection ends, unless handle_connection returned normally.
pub fn send_goodbye(socket: net.Conn, reason: listener.EndReason) {
  was_starting = Starting.remove(socket.id())
  match reason {
    :full => _ = Net.write(socket, "ERR busy\n")
    :stopped(:memory) if was_starting => _ = Net.write(socket, "ERR busy\n")
    :too_long => _ = Net.write(socket, "ERR long\n")
    :draining | :idle | :stopped(_) | :closed | :aborted => {}
  }
}

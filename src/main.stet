// splicer --listen HOST:PORT [--data DIR]
//
// Assembles each show from its encoders' damaged uploads. docs/PROTOCOL.md has the protocol.
// PRODUCER_TOKENS and ENCODER_TOKENS say who may sign in, as `name:token,name:token`.

import cli
import net
import settings
import system
import tasks
import server/config
import server/listener
import server/saved_state
import ./check { Check }
import ./encoder
import ./erase
import ./media { Media }
import ./playback
import ./producer
import ./restore
import ./state { database, State }
import ./talk
import ./upload

// There's no way to either role's commands but by signing in, which talk.stet has claims about.
claim never uses producer.serve except [talk.handle_connection]
claim never uses encoder.serve except [talk.handle_connection]

// Only a producer opens, cuts, closes, plays or deletes a show, and only an encoder adds to a feed.
claim never uses State.open_show except [producer.serve]
claim never uses State.change_cuts except [producer.serve]
claim never uses State.salvage except [producer.serve]
claim never uses State.close_show except [producer.serve]
claim never uses State.playlist except [producer.serve]
claim never uses State.remove_show except [producer.serve]
claim never uses State.add_pieces except [encoder.serve]
claim never uses State.finish_feed except [encoder.serve]
claim never uses Media.save except [encoder.serve]

// Pieces are dropped in one place, which has a claim about when. `Check.state` edits only a copy.
claim never uses State.drop_pieces except [Check.try_change, Check.state]

// A show's folder is made only for its first piece, or to restore a file once it's published.
claim never uses Media.make_folder except [upload.make_first_folder, restore.restore]

// A recording's files are erased in just one place, which has a claim about when.
claim never uses Media.remove except [erase.erase]

// A client may write a whole piece before it reads, so the server reads while it sends, or each
// could wait for the other. Only a producer plays a show, and a producer sends no pieces.
claim never uses listener.Connection.send except [
  listener.Connection.send_while_reading,
  playback.play,
]

data Options is cli.Cli {
  listen: net.Address,  // where encoders and producers connect
  data: cli.File?,      // the folder that holds the shows (data by default)
}

// The exit code is 2 for a bad setting, 3 if the data is in use, 4 if it's damaged, and 1 for any
// other failure.
fn main() {
  system.private_file_modes()  // so that this machine's other users can't read what it saves
  options = cli.read<Options>("splicer")
  data: Path = options.data?.path() else "data"
  station = talk.Station {
    media: Media.inside(data),
    producers: config.tokens_from_env("PRODUCER_TOKENS"),
    encoders: config.tokens_from_env("ENCODER_TOKENS"),
  }

  if station.encoders.overlaps(station.producers) {
    fail settings.invalid(
      "ENCODER_TOKENS",
      "a token is in PRODUCER_TOKENS too, which would let an encoder delete shows",
    )
  }

  // One change may drop all of a show's pieces, so only the quotas limit its size.
  store_options = saved_state.Options { max_change_bytes: system.no_limit }
  with saved_state.Store = database.open_in(data, store_options) {
    database.upkeep().run(() => serve(options.listen, station))
  }
}

fn serve(address: net.Address, station: talk.Station) {
  has_listened = listener.serve(
    address.host,
    address.port,
    talk.options,
    port => Console.line("listening on {address.line_with_port(port)}"),
    connection => talk.handle_connection(edit connection, station),
    talk.send_goodbye,
    background: () => erase.sweep(station.media),
  )
  if not has_listened { tasks.quit(1) }
}

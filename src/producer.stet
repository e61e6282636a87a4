// The commands of a producer, who opens and cuts shows, and fetches them once they're published.
import server/config
import server/listener
import server/rules
import ./check { Check }
import ./cuts { Action }
import ./erase
import ./frames { FrameCount, max_frames, Span }
import ./media { Media }
import ./playback
import ./rejection { Rejection }
import ./show { Name, Show }
import ./state { database }
import ./wire { parse_name, parse_number, parse_span, send_listing, send_ok, send_spans }

pub fn serve(edit connection: listener.Connection, encoders: config.Tokens, media: Media) {
  loop {
    connection.mark_idle()  // A shutdown doesn't wait for a connection that is between requests.
    line = connection.read_line(wire.max_line_size)
    if not wire.answer(edit connection, client => run(edit client, line, encoders, media)) {
      return
    }
  }
}

fn run(edit connection: listener.Connection, line: [u8], encoders: config.Tokens, media: Media) {
  words = wire.words(line)
  match words {
    ["OPEN", name, length, ..] => {
      open(name, length, words[3..], encoders)
      send_ok(edit connection)
    }
    ["SHOWS"] => send_listing(edit connection, list_shows())
    ["CLOSE", name_word] => {
      name = parse_name(name_word)
      var check = Check(name, media)
      check.change((state, sound) => state.close_show(name, sound))
      send_ok(edit connection)
    }
    ["CUT", name, ..] => {
      change_cuts(name, :cut, words[2..], media)
      send_ok(edit connection)
    }
    ["UNCUT", name, ..] => {
      change_cuts(name, :uncut, words[2..], media)
      send_ok(edit connection)
    }
    ["CUTS", name] => {
      state = database.state()
      cuts = state.cuts(state.show(parse_name(name)).id)
      send_spans(edit connection, cuts.spans)
    }
    ["SALVAGE", name, most] => {
      spans = salvage(parse_name(name), parse_most(most), media)
      send_spans(edit connection, spans)
    }
    ["STATUS", name] =>
      wire.send(edit connection, "OK {status(database.state().show(parse_name(name)))}\n")
    ["BREAKS", name] => {
      state = database.state()
      spans = state.breaks(state.show(parse_name(name)))
      send_spans(edit connection, spans)
    }
    ["SPLICES", name] => send_listing(edit connection, list_splices(parse_name(name)))
    ["PLAY", name] => playback.play(edit connection, parse_name(name), media)
    ["DELETE", name] => {
      erase.delete_show(parse_name(name), media)
      send_ok(edit connection)
    }
    else => fail Rejection.unknown
  }
}

fn open(name_word: Str, length: Str, encoder_words: [Str], known: config.Tokens) {
  name = parse_name(name_word)
  frame_count = FrameCount.of(parse_number(length)) else fail Rejection.bad
  encoders = encoder_words.map(word => parse_name(word))
  if not encoders.all(encoder => known.has(encoder)) { fail Rejection.encoder }
  database.change(rules.no_caller(), (state, tx) => {
    state.open_show(name, Show(tx.new_id(), frame_count, encoders))
  })
}

fn change_cuts(name_word: Str, action: Action, range_words: [Str], media: Media) {
  name = parse_name(name_word)
  ranges = range_words.map(word => parse_span(word))
  if ranges.is_empty() { fail Rejection.bad }

  var check = Check(name, media)
  check.change((state, sound) => state.change_cuts(name, action, ranges, sound))
}

// Returns the ranges that it cut.
fn salvage(name: Name, most: Int, media: Media) -> List<Span> {
  var check = Check(name, media)
  match check.change((state, sound) => state.salvage(name, most, sound)) {
    :cut(spans) => spans
    :refused(reason) => fail reason
  }
}

// Any whole number will do. One that's too large for an Int is more than any show has.
fn parse_most(word: Str) -> Int {
  if not word.bytes.all(byte => byte.is_digit()) { fail Rejection.bad }
  word.parse_digits(10) else max_frames
}

fn list_shows() -> List<Text> {
  database.state().all_shows().map(((name, show)) => "{name} {show.frame_count} {status(show)}")
}

fn status(show: Show) -> Text {
  match show.stage {
    :recording(awaited) => "recording {awaited.join(" ")}"
    :repairing => "repairing"
    :published => "published"
  }
}

fn list_splices(name: Name) -> List<Text> {
  state = database.state()
  show = state.show(name)
  state.splices(show.id).map(splice => "{splice.span.to_word()} {show.encoders[splice.feed]}")
}

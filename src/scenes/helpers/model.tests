// A slow model of the server, which sends each request and expects the answer that it works out.
// It shares no code with the server's rules.
import sim
import /src/cuts { Action }
import /src/frames { Span }
import /src/tapes {
  asked_frames, broken_frames, feeds_on_air, fewest_switches, frames_where, kept_frames,
  random_tape, stretches, Tape, tape_of, waits_unasked,
}
import ./disk { lose, Loss, mend }
import ./pieces { piece, TestPiece }
import ./server {
  exchange, listing_of, play, play_cut_short, ranges_of, receive, reconnect, restart, send,
}

pub type Encoder = a | b | c | d

pub type Step =
  | upload(Encoder, first: u8, length: u8)
  | upload_damaged(Encoder, first: u8, length: u8)
  | lose(piece: u8, Loss)
  | done(Encoder)
  | answer_asks(Encoder)
  | cut(Action, first: u8, length: u8)
  | salvage(most: u8)
  | close
  | restart
  | reopen

pub type Steps = List<Step> where it.size <= 16

pub data SavedPiece { encoder: Encoder, frames: List<Int>, is_lost: Bool = false }

// What the server should know of the show "news". `originals` are the encoders' own copies.
//
// Each of the model's frames stands for `scale` of the server's, of which only the first can be
// fresh. So a small model can have a show that's long enough for its asks to be shortened.
pub data Model {
  scale: Size,
  originals: List<Tape>,
  sent: List<Tape>,  // the frames of the pieces in `saved`
  saved: List<SavedPiece> = [],
  wanted: List<SavedPiece> = [],  // those that have stopped a PLAY, and are still asked for
  heard: List<SavedPiece> = [],  // what was in `wanted` when each one's encoder was last told
  cut: List<Int> = [],  // the frames that are left out
  asks_afresh: Bool = false,  // whether the latest request dropped a piece or changed the cuts
  asked: List<List<Int>> = Encoder.all.map(_ => []),  // since each was last asked afresh
  awaited: List<Encoder> = copy Encoder.all,
  edition: Int = 0,  // Each show that takes the name has its own frames.
}

pub fn Model.new(frame_count: Size, edition: Int, scale: Size = 1) -> Model {
  Model {
    scale,
    originals: Encoder.all.map(_ => random_tape(frame_count)),
    sent: Encoder.all.map(_ => tape_of(".".repeat(frame_count))),
    edition,
  }
}

pub fn Model.frame_count(self) -> Size { @sent[0].size }

// Returns what's in the server's frames that one of the model's stands for.
fn Model.frame(self, encoder: Encoder, frame: Int) -> Text {
  @piece_of(encoder, [frame]).frames.join(" ")
}

pub fn Model.status(self) -> Text {
  if not @awaited.is_empty() { return "recording {@awaited.map(it => it.name).join(" ")}" }
  if fewest_switches(@sent, @cut) is none { "repairing" } else { "published" }
}

// Returns the lines that an encoder is owed, after a request that found the status `was`.
fn Model.notices(edit self, encoder: Encoder, was: Str) -> Text {
  @repair_notices(encoder, was) + @wanted_notices(encoder)
}

fn Model.wanted_notices(edit self, encoder: Encoder) -> Text {
  heard = @heard.filter(piece => piece.encoder == encoder)
  wanted = @wanted.filter(piece => piece.encoder == encoder).sorted_by(piece => piece.frames[0])
  @heard = @heard.filter(piece => piece.encoder != encoder) + wanted
  if wanted.is_empty() and not heard.is_empty() { return "\nENOUGH news" }

  unheard = wanted.filter(piece => not heard.has(piece))
  unheard.map(piece => "\nNEED news {ranges_of(piece.frames, @scale)[0]}").join("")
}

fn Model.repair_notices(edit self, encoder: Encoder, was: Str) -> Text {
  if @status() != "repairing" {
    return if was == "repairing" { "\nENOUGH news" } else { "" }
  }

  feed = Int(encoder)
  if was != "repairing" or @asks_afresh {
    @asked[feed].clear()
  } else if not waits_unasked(@sent, feed, @cut, @asked[feed]) {
    return ""
  }

  frames = asked_frames(@sent, feed, @cut, 300 / @scale).filter(n => not @asked[feed].has(n))
  @asked[feed] = (@asked[feed] + frames).sorted()
  ranges_of(frames, @scale).map(range => "\nNEED news {range}").join("")
}

// Sends a request, and expects its reply and each encoder's notices. The model has already changed.
fn Model.expect_reply(edit self, was: Str, client: Str, request: [u8], reply: Str) {
  own_notices = Encoder.from_name(client).map(encoder => @notices(encoder, was)) else ""
  expect exchange(client, request) == "{reply}{own_notices}"
  for other in Encoder.all {
    if other.name != client {
      expect receive(other.name) == @notices(other, was).trim_start()
    }
  }

  @asks_afresh = false
}

pub fn Model.open(self) {
  expect send("pat", "OPEN news {@frame_count() * @scale} a b c d") == "OK"
}

// Returns an encoder's piece of these frames.
pub fn Model.piece_of(self, encoder: Encoder, frames: [Int]) -> TestPiece {
  fresh = frames.filter(frame => @originals[Int(encoder)][frame] is :fresh)
  label = "{ranges_of(frames, @scale)[0]}{fresh.map(frame => " {frame * @scale}").join("")}"
  piece("{@edition}/{encoder.name}", label)
}

fn runs_of(frames: [Int]) -> List<List<Int>> {
  stretches(frames).map(((first, last)) => frames.filter(frame => first <= frame <= last))
}

// Sends a piece for each stretch of these frames that the encoder has.
pub fn Model.upload(edit self, encoder: Encoder, frames: [Int], is_damaged: Bool) {
  for run in runs_of(frames.filter(frame => @originals[Int(encoder)][frame] is not :hole)) {
    was = @status()
    sent = @piece_of(encoder, run)
    var bytes = sent.bytes()
    if is_damaged { bytes[Sim.below(bytes.size)] ^= 1 }
    reply = if is_damaged { "ERR damaged" } else { @receive_piece(encoder, run) }
    @expect_reply(was, encoder.name, concat([sent.header(), bytes]), reply)
  }
}

fn Model.receive_piece(edit self, encoder: Encoder, frames: [Int]) -> Text {
  if @status() == "published" { return @restore(encoder, frames) }

  overlapped = @saved.filter(it => it.encoder == encoder and it.frames.any(n => frames.has(n)))
  @drop_pieces(overlapped.filter(piece => piece.is_lost))

  feed = Int(encoder)
  for hole in runs_of(frames.filter(frame => @sent[feed][frame] is :hole)) {
    for frame in hole { @sent[feed][frame] = @originals[feed][frame] }
    @saved.push(SavedPiece { encoder, frames: hole })
  }

  @assemble()
  "OK"
}

fn Model.restore(edit self, encoder: Encoder, frames: [Int]) -> Text {
  @wanted.retain(it => it.encoder != encoder or not it.frames.all(n => frames.has(n)))
  var reply = "ERR published"
  for edit piece in @saved {
    if piece.is_lost and piece.encoder == encoder and piece.frames.all(n => frames.has(n)) {
      piece.is_lost = false
      reply = "OK"
    }
  }

  reply
}

pub fn Model.lose(edit self, n: Int, loss: Loss) {
  if @saved.is_empty() { return }

  at = n % @saved.size
  @saved[at].is_lost = true
  lose(@piece_of(@saved[at].encoder, @saved[at].frames), loss)
}

// Puts a file right by hand.
pub fn Model.mend(edit self, at: Int) {
  @saved[at].is_lost = false
  mend(@piece_of(@saved[at].encoder, @saved[at].frames))
}

// Loses a piece, and has its encoder send about the same frames again. Drawn steps seldom do both.
pub fn Model.lose_and_resend(edit self) {
  if @saved.is_empty() { return }

  at = Sim.below(@saved.size)
  @lose(at, Loss.all[Sim.below(Loss.all.size)])
  SavedPiece { encoder, frames, .. } = copy @saved[at]
  margins = [0, 0, -1, 1, 5]
  first = frames[0] - margins[Sim.below(margins.size)]
  last = frames[frames.size - 1] + margins[Sim.below(margins.size)]
  @upload(encoder, frames_where(@sent[0], frame => first <= frame <= last), false)
  @expect_same_as_server()
}

fn Model.drop_pieces(edit self, dropped: [SavedPiece]) {
  @saved.retain(piece => not dropped.has(piece))
  for piece in dropped {
    @asks_afresh = true
    for frame in piece.frames { @sent[Int(piece.encoder)][frame] = :hole }
  }
}

// Returns the lost pieces that the best path would use.
pub fn Model.lost_on_air(self) -> List<SavedPiece> {
  on_air = feeds_on_air(@sent, @cut) else return []
  @saved.filter(it => it.is_lost and it.frames.any(frame => on_air.has((frame, Int(it.encoder)))))
}

// This follows each request that might publish the show.
fn Model.assemble(edit self) {
  while @awaited.is_empty() and not @lost_on_air().is_empty() { @drop_pieces(@lost_on_air()) }
}

pub fn Model.change_cuts(edit self, action: Action, frames: [Int]) {
  was = @status()
  ranges = ranges_of(frames, @scale).reversed().map(range => " {range}").join("")
  reply = @receive_cuts(action, frames)
  @expect_reply(was, "pat", "{action.name.upper_ascii()} news{ranges}\n", reply)
}

fn Model.receive_cuts(edit self, action: Action, frames: [Int]) -> Text {
  if frames.is_empty() { return "ERR bad" }
  if @status() == "published" { return "ERR published" }

  cut = frames_where(@sent[0], n => if frames.has(n) { action is :cut } else { @cut.has(n) })
  if cut.size == @frame_count() { return "ERR bad" }
  if cut != @cut {
    @cut = cut
    @asks_afresh = true
    @assemble()
  }

  "OK"
}

fn Model.receive_salvage(edit self, most: Int) -> Text {
  if not @awaited.is_empty() { return "ERR pending" }
  if @status() == "published" { return "ERR published" }

  earlier = copy @cut
  loop {
    broken = broken_frames(@sent, earlier)
    if broken.size > most or broken == kept_frames(@sent, earlier) { return "ERR broken" }

    @cut = (earlier + broken).sorted()
    lost = @lost_on_air()
    if lost.is_empty() { return listing_of(broken, @scale) }
    @cut = earlier
    @drop_pieces(lost)
  }
}

pub fn Model.frames_from(self, first: u8, length: u8) -> List<Int> {
  from = first % @frame_count()
  frames_where(@sent[0], frame => from <= frame <= from + length % 8)
}

pub fn Model.take_step(edit self, step: Step) {
  was = @status()
  match step {
    :upload(encoder, first, length) => @upload(encoder, @frames_from(first, length), false)
    :upload_damaged(encoder, first, length) => @upload(encoder, @frames_from(first, length), true)
    :answer_asks(encoder) => if was == "repairing" {
      @upload(encoder, @asked[Int(encoder)].filter(n => @sent[Int(encoder)][n] is :hole), false)
    }
    :lose(piece, loss) => @lose(piece, loss)
    :done(encoder) => {
      @awaited.retain(other => other != encoder)
      if was != "published" { @assemble() }
      @expect_reply(was, encoder.name, "DONE news\n", "OK")
    }
    :close => {
      @awaited.clear()
      if was != "published" { @assemble() }
      @expect_reply(was, "pat", "CLOSE news\n", "OK")
    }
    :cut(action, first, length) => @change_cuts(action, @frames_from(first, length))
    :salvage(most) => {
      reply = @receive_salvage(most % 24)
      @expect_reply(was, "pat", "SALVAGE news {Int(most % 24) * @scale}\n", reply)
    }
    :restart => {
      restart()
      @wanted.clear()
      @heard.clear()
      for encoder in Encoder.all {
        expect reconnect(encoder.name) == "OK{@notices(encoder, "")}"
      }
    }
    :reopen => {
      self = Model { ..Model(@frame_count(), @edition + 1, @scale), heard: @heard }
      @expect_reply(was, "pat", "DELETE news\n", "OK")
      @open()
    }
  }

  @expect_same_as_server()
}

pub fn Model.expect_same_as_server(edit self) {
  expect send("pat", "STATUS news") == "OK {@status()}"
  expect send("pat", "CUTS news") == listing_of(@cut, @scale)
  expect send("pat", "BREAKS news") == listing_of(broken_frames(@sent, @cut), @scale)
  for encoder in Encoder.all {
    tape = @sent[Int(encoder)]
    holes = frames_where(tape, frame => tape[frame] is :hole)
    expect send(encoder.name, "HOLES news") == listing_of(holes, @scale)
  }

  if @status() == "published" {
    @expect_best_path()
  } else {
    expect send("pat", "PLAY news") == "ERR pending"
  }
}

// The splice list keeps the brief's three rules, and the frames come from the feeds that it names.
fn Model.expect_best_path(edit self) {
  listing = send("pat", "SPLICES news")
  splices = listing.lines()[1..]

  var on_air = List<(Int, Int)>()
  for splice in splices {
    [first, last, name] = splice.split_in(ascii_set("- ")).list() else panic("that isn't a splice")
    feed = Int(Encoder.from_name(name) else panic("that isn't an encoder"))
    range = Span.from_word("{first}-{last}") else panic("that isn't a range")
    expect range.first % @scale == 0 and range.end % @scale == 0
    span = Span { first: range.first / @scale, end: range.end / @scale }
    expect @sent[feed][span.first] is :fresh
    expect not on_air.has((span.first - 1, feed))
    for frame in span.first..span.end {
      expect @sent[feed][frame] is not :hole
      on_air.push((frame, feed))
    }
  }

  expect on_air.map(((frame, _)) => frame) == kept_frames(@sent, @cut)
  expect some(on_air.chunks_by(((_, feed)) => feed).size - 1) == fewest_switches(@sent, @cut)
  @expect_playback(on_air)
}

// Only a piece that was lost after the show was published can cut it short. Its encoder is then
// asked for it, and nobody is still asked for a piece that has been played. Encoders hear of each
// as it happens, so one PLAY may bring an ENOUGH and then a NEED.
fn Model.expect_playback(edit self, on_air: [(Int, Int)]) {
  var played = List<Text>(), told = Encoder.all.map(_ => copy "")
  for (frame, feed) in on_air {
    piece = @saved.first_where(it => Int(it.encoder) == feed and it.frames.has(frame))
      else panic("that frame isn't saved")
    if piece.is_lost {
      @wanted.push_unique(piece)
    } else {
      @wanted.retain(it => it.encoder != piece.encoder or it.frames != piece.frames)
    }

    told[feed].add(@wanted_notices(piece.encoder))
    if piece.is_lost { break }
    played.push(@frame(piece.encoder, frame))
  }

  if played.size == on_air.size {
    expect play("pat") == played.join(" ")
  } else {
    expect play_cut_short("player", on_air.size * @scale) == played.join(" ")
  }

  for encoder in Encoder.all {
    expect receive(encoder.name) == told[Int(encoder)].trim_start()
  }
}

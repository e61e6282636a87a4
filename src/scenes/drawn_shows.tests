// Draws whole recordings on four feeds, and compares the server with the model at each step.
import sim
import server/scenarios { stored_rows }
import /src/cuts { Action }
import /src/tapes { broken_frames, Cell, fewest_switches, frames_where, kept_frames, random_cut }
import ./helpers/disk { is_on_disk, Loss, media_folder, while_media_is_away }
import ./helpers/model { Encoder, Model, SavedPiece, Steps }
import ./helpers/server { exchange, ranges_of, sign_in_encoder, sign_in_producer, with_server }

with scenarios

fn sign_in_everyone() {
  sign_in_producer("pat")
  for encoder in Encoder.all { sign_in_encoder(encoder.name, encoder.name) }
}

// Opens a show, which is cut half of the time, and has lost a few pieces. Each feed begins with
// about half of its frames, so that few steps are needed to reach a path.
fn record_drawn_show(length: u8) -> Model {
  var model = Model(24 - length % 24, 0)
  sign_in_everyone()
  model.open()
  for encoder in Encoder.all {
    pattern = Sim.below(256)
    kept = frames_where(model.sent[0], frame => (pattern >> (frame / 3)) % 2 == 1)
    model.upload(encoder, kept, false)
  }

  for _ in 0..Sim.below(4) { model.lose(Sim.below(256), :spoiled) }
  if Sim.below(2) == 0 { model.change_cuts(:cut, random_cut(model.originals)) }
  model
}

// Opens a show whose lead-in is one or two of the model's frames. Feed a has lost a few stretches,
// and the others have dropped out, and have few fresh points.
fn record_show_with_dropouts(length: u8) -> Model {
  var model = Model(16 - length % 8, 0, scale: 150 * (1 + Sim.below(2)))
  for edit tape in model.originals[1..] {
    for edit cell in tape[1..] {
      if cell is :fresh and Sim.below(3) < 2 { cell = Cell.plain }
    }
  }

  sign_in_everyone()
  model.open()
  lost = List.filled_by(2, _ => model.frame_count() - 1 - Sim.below(model.frame_count()))
  model.upload(:a, frames_where(model.sent[0], frame => not lost.has(frame)), false)
  for encoder in Encoder.all[1..] {
    model.upload(encoder, [Sim.below(model.frame_count())], false)
  }

  model
}

test "the server agrees with a model, as a closed show is cut and salvaged" (length: u8, most: u8) {
  with_server(() => {
    var model = record_drawn_show(length)
    model.take_step(:close)
    for action in [Action.cut, Action.uncut, Action.cut] {
      model.lose(Sim.below(256), :spoiled)
      model.change_cuts(action, random_cut(model.sent))
      model.expect_same_as_server()
    }

    model.take_step(:salvage(most))
    model.take_step(:salvage(23))
    expect model.status() == "published"
      or broken_frames(model.sent, model.cut) == kept_frames(model.sent, model.cut)
  })
}

test "the server agrees with a model, through repairs, cuts, losses and restarts" (
  length: u8,
  steps: Steps,
) {
  with_server(() => {
    var model = record_drawn_show(length)
    model.lose_and_resend()
    for step in steps { model.take_step(step) }

    // This show is shorter than a lead-in, so it needs no follow-ups. If the encoders' own copies
    // have a path, one round finds it, with one more for each lost piece that may yet be found.
    model.take_step(:close)
    model.lose_and_resend()
    for _ in 0..=model.saved.count(piece => piece.is_lost) {
      for encoder in Encoder.all { model.take_step(:answer_asks(encoder)) }
    }

    expect (model.status() == "published")
      == (fewest_switches(model.originals, model.cut) is not none)

    // However much of a published show is lost, its encoders can put it all back.
    if model.status() == "published" {
      model.lose_and_resend()
      every_frame = frames_where(model.sent[0], _ => true)
      for encoder in Encoder.all { model.upload(encoder, every_frame, false) }
      expect not model.saved.any(piece => piece.is_lost)
      model.expect_same_as_server()
    }
  })
}

test "a published show comes back on the air if its encoders just send what they're asked for" (
  length: u8,
) {
  with_server(() => {
    var model = record_drawn_show(length)
    every_frame = frames_where(model.sent[0], _ => true)
    model.take_step(:close)
    model.upload(:a, every_frame, false)
    model.take_step(:salvage(23))
    if model.status() != "published" { return }

    for _ in 0..8 {
      at = Sim.below(model.saved.size)
      match Sim.below(8) {
        0 => model.take_step(:restart)
        1 => model.lose_and_resend()
        2 | 3 => if model.wanted.first() is some(wanted) {
          model.mend(model.saved.find(wanted) else at)
        }
        else => model.lose(at, Loss.all[Sim.below(Loss.all.size)])
      }

      model.expect_same_as_server()
    }

    while model.wanted.first() is some(first) {
      SavedPiece { encoder, frames, .. } = copy first
      model.upload(encoder, frames, false)
      model.expect_same_as_server()
    }

    expect model.lost_on_air().is_empty()
  })
}

test "whatever is asked of a show whose folder is missing, its pieces stay as they are" (
  length: u8,
  steps: Steps,
) {
  with_server(() => {
    var model = record_drawn_show(length)
    for step in steps { model.take_step(step) }
    if model.saved.is_empty() or model.status() == "published" { return }

    var requests = ["CLOSE news", "SALVAGE news 24"].map(line => (copy "pat", concat([line, "\n"])))
    for action in ["CUT", "UNCUT"] {
      ranges = ranges_of(random_cut(model.sent), 1).join(" ")
      requests.push(("pat", concat(["{action} news {ranges}\n"])))
    }

    for encoder in Encoder.all {
      frames = model.frames_from(u8(Sim.below(256)), u8(Sim.below(256)))
      requests.push((encoder.name, model.piece_of(encoder, frames).request()))
      requests.push((encoder.name, concat(["DONE news\n"])))
    }

    (folder, pieces) = (media_folder(), stored_rows("pieces"))
    while_media_is_away(Sim.below(2) == 0, () => {
      while not requests.is_empty() {
        (client, request) = requests.swap_remove(Sim.below(requests.size))
        before = stored_rows()
        if exchange(client, request).contains("ERR down") { expect stored_rows() == before }
        expect stored_rows("pieces") == pieces and stored_rows("splice_lists").is_empty()
        expect not is_on_disk(folder)
      }
    })
  })
}

test "the server agrees with a model, as feeds that dropped out are asked in rounds" (
  length: u8,
  steps: Steps,
) {
  with_server(() => {
    var model = record_show_with_dropouts(length)
    model.take_step(:close)
    for step in steps { model.take_step(step) }

    // The encoders send only what they're asked for, until that changes nothing. Feed a goes last,
    // since it seldom needs a second round.
    model.take_step(:close)
    loop {
      earlier = copy model.saved
      for encoder in Encoder.all.reversed() { model.take_step(:answer_asks(encoder)) }
      if model.saved == earlier { break }
    }

    expect (model.status() == "published")
      == (fewest_switches(model.originals, model.cut) is not none)
  })
}

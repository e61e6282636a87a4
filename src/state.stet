// The stored data, and the rules that every change to it has to follow.
part state/reading
part state/editing
part state/dropping
part state/wanted
part state/cutting
part state/clips
part state/terms
part proofs/state

import server/saved_state
import server/store
import ./cuts { Action, Cuts }
import ./feed { Feed, is_broken, Label }
import ./frames { are_separate, begin_in_order, covers, Frame, FrameCount, Span }
import ./path { Splice }
import ./piece { Checksum }
import ./rejection { Rejection }
import ./repair { least_lead_in, Needs }
import ./show { Name, Show, ShowId, Stage }

const max_shows = 100_000

// For each feed, which is 27 hours of one-second pieces. A repairing show has no such quota, since
// asks can split a repair into as many pieces as it has frames.
const max_pieces_while_recording = 100_000

// A verified piece, whose bytes are in the file that its checksum names.
pub data StoredPiece { label: Label, checksum: Checksum, size: Size }

// A show's id, a feed's number and the piece's first frame.
type PieceKey = (ShowId, Int, Int)

data SpliceList { splices: List<Splice> }

// A show's cuts, and what `repair_changes` was once they were made. It has none until it's cut.
data CutList { cuts: Cuts, change: Int }

// Marks a show whose pieces may still have to be erased.
data Deleted {}

// What `repair_changes` rose to when a show last had pieces dropped.
data LastDrop { change: Int }

// `repairer` finds the shows that an encoder might help to repair.
data ShowIndexes { id: store.Index<ShowId>, repairer: store.Index<Text> }

ShowIndexes is store.Indexes<Name, Show> {
  fn add_keys(edit self, _name: Name, row: Show) {
    claim every id: ShowId { @id.has(id) == ((old @id).has(id) or id == row.id) }
    claim every encoder: Text {
      @repairer.has(encoder) == ((old @repairer).has(encoder) or row.awaits_repair_by(encoder))
    }

    @id.add(row.id)
    if row.stage is :repairing {
      for encoder in row.encoders { @repairer.add(encoder) }
    }
  }
}

pub type State {
  shows: store.Table<Name, Show, store.InMemory, ShowIndexes> = store.Table(max_rows: max_shows),
  pieces: store.Table<PieceKey, StoredPiece> = store.Table(),
  splice_lists: store.Table<ShowId, SpliceList> = store.Table(),
  deleted: store.Table<ShowId, Deleted> = store.Table(),
  last_drops: store.Table<ShowId, LastDrop> = store.Table(),
  cut_lists: store.Table<ShowId, CutList> = store.Table(),
  pub readonly wanted: Wanted = Wanted(),

  // Rises whenever a show begins or ceases to be repairing, or has pieces dropped, or has its
  // cuts changed while it's repairing, or gets a repair that may call for a follow-up, so that
  // nobody has to list the shows to see.
  pub readonly repair_changes: Int = 0,
}

pub State is store.Tables

pub const database = saved_state.Database<State>.new()

pub State is saved_state.Stored {
  // This runs after every change, and nothing is saved if a rule is broken.
  fn rules(before: State, after: State, edit tx: saved_state.Tx) {
    pieces_are_fixed = after.pieces.all_changes(before.pieces, ((id, _, _), was, _) => {
      is_counted_drop = not before.splice_lists.has(id)
        and after.has_dropped_since(id, before.repair_changes)
        and after.repair_changes > before.repair_changes
      was is none or after.deleted.has(id) or is_counted_drop
    })

    tx.guard_rule(
      "a piece stays as it is until its show is deleted, or it's dropped from an unpublished one",
      pieces_are_fixed,
    )

    pieces_are_apart = after.pieces.all_changes(before.pieces, ((id, feed, _), _, added) => {
      added is not some(stored) or after.pieces_in(id, feed, stored.label.span).size == 1
    })

    tx.guard_rule("a feed's pieces don't overlap", pieces_are_apart)

    // A later piece might allow a path with fewer switches.
    pieces_are_in_time = after.pieces.all_changes(before.pieces, ((id, _, _), _, added) => {
      added is none or not before.splice_lists.has(id)
    })

    tx.guard_rule("a published show gets no more pieces", pieces_are_in_time)

    splices_are_fixed = after.splice_lists.all_changes(before.splice_lists, (id, was, _) => {
      was is none or after.deleted.has(id)
    })

    tx.guard_rule("a splice list stays as it is until its show is deleted", splices_are_fixed)

    cuts_are_fixed = after.cut_lists.all_changes(before.cut_lists, (id, _, _) => {
      not before.splice_lists.has(id) or after.deleted.has(id)
    })

    tx.guard_rule("a published show's cuts stay as they are until it's deleted", cuts_are_fixed)

    shows_move_on = after.shows.all_changes(before.shows, (_, was, now) => match (was, now) {
      (some(earlier), some(later)) => later.can_follow(earlier)
      (some(earlier), none) => after.deleted.has(earlier.id)
      (none, _) => true
    })

    tx.guard_rule("only a show's stage changes, and it never goes back", shows_move_on)

    repairs_are_counted = after.repair_changes > before.repair_changes
      or after.shows.all_changes(before.shows, (_, was, now) => {
        (was?.stage == :repairing) == (now?.stage == :repairing)
      })

    tx.guard_rule("a change to the repairing shows is counted", repairs_are_counted)

    // These never run. They're proved for every change, including any that's added later.
    if not tx.skips_proof {
      proved require if before.is_valid() { after.is_valid() }
      proved require if before.is_valid() { pieces_are_fixed }
      proved require if before.is_valid() { pieces_are_apart }
      proved require if before.is_valid() { pieces_are_in_time }
      proved require if before.is_valid() { splices_are_fixed }
      proved require if before.is_valid() { cuts_are_fixed }
      proved require if before.is_valid() { shows_move_on }
      proved require if before.is_valid() { repairs_are_counted }
    }
  }
}

// ## Shows

pub fn State.show(self, name: Name) -> Show { @shows.get(name) else fail Rejection.missing }

pub fn State.all_shows(self) -> List<(Name, Show)> { @shows.all().to_list() }

// Ids rise, so any show that's opened later has a greater one than this.
pub fn State.newest_id(self) -> ShowId {
  @shows.all_by(it => it.id).reversed().limit(1).values().first()?.id else ""
}

pub fn State.shows_to_repair(self, encoder: Str) -> Map<ShowId, Name> {
  // It has each broken show that the encoder records, and no other.
  claim every name: Name {
    if @shows.row(name) is some(found) and found.awaits_repair_by(encoder) { result.has(found.id) }
  }

  claim every id, name in result {
    @shows.row(name) is some(found) and found.id == id and found.awaits_repair_by(encoder)
  }

  rows = @shows.all_with_key(it => it.repairer, encoder).to_list()
  Map.of(rows, ((name, row)) => (row.id, name))
}

pub fn State.open_show(edit self, name: Name, take opened: Show) {
  require opened.stage is :recording(awaited) and not awaited.is_empty()

  claim if succeeds and (old self).is_valid() { @is_valid() }

  if @has_used(opened.id) { panic("each show gets a new id") }
  if @shows.has(name) { fail Rejection.exists }
  if @shows.size() >= max_shows { fail Rejection.full }
  @shows.insert(name, opened)
}

fn State.has_used(self, id: ShowId) -> Bool {
  claim if not result {
    every name: Name { @shows.row(name)?.id != id }
  }

  claim if not result { @splice_lists.row(id) is none and @deleted.row(id) is none }
  claim if not result { @cut_lists.row(id) is none }

  @shows.count_by(it => it.id, id) > 0
    or @splice_lists.has(id)
    or @deleted.has(id)
    or @cut_lists.has(id)
}

// Returns the show's id. Its pieces may be too many for one change, so they're left.
pub fn State.remove_show(edit self, name: Name) -> ShowId {
  // It removes this show, and no other.
  claim if succeeds {
    (old @shows).row(name)?.id == result and @shows.row(name) is none
  }

  claim every other: Name {
    if other != name { identical(@shows.row(other), (old @shows).row(other)) }
  }

  claim if succeeds and (old self).is_valid() { @is_valid() }

  found = @show(name)
  id = found.id
  if found.stage is :repairing { @repair_changes += 1 }
  @shows.remove(name)
  @splice_lists.remove(id)
  @last_drops.remove(id)
  @cut_lists.remove(id)
  @wanted.remove_show(id)
  @deleted.insert(id, Deleted {})
  id
}

pub fn State.deleted_ids(self) -> List<ShowId> { @deleted.all().keys() }

pub fn State.forget_deleted(edit self, id: ShowId) { @deleted.remove(id) }

// Stops waiting for one encoder, and ends the recording if that was the last.
pub fn State.finish_feed(edit self, name: Name, encoder: Str, sound: Set<Checksum>) {
  // The recording goes on exactly if another encoder is still awaited.
  claim if succeeds and (old @shows).row(name)?.stage is some(:recording(awaited)) {
    match @shows.row(name)?.stage {
      some(:recording(left)) => left.size > 0 and left == awaited.filter(other => other != encoder)
      else => every other in awaited { other == encoder }
    }
  }

  claim identical(@cut_lists, old @cut_lists)  // An encoder leaves no frames out.
  claim if succeeds and (old self).is_valid() { @is_valid() }

  claim if succeeds and (old self).is_valid() and (old @shows).row(name)?.stage != :published {
    @plays_only_from(name, sound)
  }

  found = @show(name)
  _ = found.feed_number(encoder)
  :recording(awaited) = found.stage else return

  others = awaited.filter(other => other != encoder)
  if others.is_empty() { @assemble(name, sound) } else { @set_stage(name, :recording(others)) }
}

// Ends the recording without waiting for the encoders.
pub fn State.close_show(edit self, name: Name, sound: Set<Checksum>) {
  claim (succeeds or fails Unchecked) == ((old @shows).row(name) is not none)
  claim if succeeds { @shows.row(name)?.stage is some(:repairing | :published) }
  claim if succeeds and (old self).is_valid() { @is_valid() }

  claim if succeeds and (old self).is_valid() and (old @shows).row(name)?.stage != :published {
    @plays_only_from(name, sound)
  }

  if @show(name).stage is :recording(_) { @assemble(name, sound) }
}

// Publishes a show if there's a path through its pieces, and otherwise leaves it to be repaired.
// `sound` has the checksums of the files that have been read back.
fn State.assemble(edit self, name: Name, sound: Set<Checksum>) {
  claim if succeeds and (old self).is_valid_but_for(name) { @is_valid() }
  claim if succeeds { @shows.row(name)?.stage is some(:repairing | :published) }
  claim if succeeds and (old self).is_valid_but_for(name) { @plays_only_from(name, sound) }

  claim if succeeds and (old @shows).row(name) is some(found) {
    (@shows.row(name)?.stage == :repairing) == (old self).has_break(found)
  }

  // It's put off only for files that are still to be read.
  claim if fails Unchecked { files } {
    files.size > 0 and every file in files { not sound.has(file.checksum) }
  }

  found = @show(name)
  splices = @best_path(found) else return @set_stage(name, :repairing)
  files = @unchecked_files(found.id, splices, sound)
  if not files.is_empty() { fail Unchecked { files } }
  @splice_lists.insert(found.id, SpliceList { splices })
  @set_stage(name, :published)
}

fn State.best_path(self, found: Show) -> List<Splice>? {
  claim if result is some(splices) {
    is_best_path(splices, @pieces, found, @cuts_of(found.id))
  } else {
    has_no_path(@pieces, found, @cuts_of(found.id))
  }

  claim (result is none) == @has_break(found)

  (feeds, cuts) = (@feeds(found), @cuts(found.id))
  proof have_same_breaks(feeds, @pieces, found, cuts)
  prove every splices: List<Splice> {
    is_saved_path(splices, @pieces, found, cuts)
      == path.is_path(splices, feeds, found.frame_count, cuts)
  }

  path.shortest(feeds, found.frame_count, cuts)
}

fn State.set_stage(edit self, name: Name, take stage: Stage) {
  found = @show(name)
  if (found.stage is :repairing) != (stage is :repairing) { @repair_changes += 1 }
  @shows.put(name, Show { ..found, stage })
}

pub fn State.splices(self, id: ShowId) -> List<Splice> {
  (@splice_lists.get(id) else fail Rejection.pending).splices
}

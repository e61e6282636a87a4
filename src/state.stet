// The stored data, and the rules that every change to it has to follow.
import server/saved_state
import server/store
import ./frames { FrameCount }
import ./rejection { Rejection }
import ./show { Name, Show }

const max_shows = 100_000

pub type State { shows: store.Table<Name, Show> = store.Table(max_rows: max_shows) }

pub State is store.Tables

pub const database = saved_state.Database<State>.new()

pub State is saved_state.Stored {
  // This runs after every change, and nothing is saved if a rule is broken.
  fn rules(_before: State, _after: State, edit _tx: saved_state.Tx) {}
}

pub fn State.all_shows(self) -> List<(Name, Show)> { @shows.all().to_list() }

pub fn State.open_show(edit self, name: Name, frame_count: FrameCount, encoders: [Name]) {
  opened = Show(frame_count, encoders)
  if @shows.has(name) { fail Rejection.exists }
  if @shows.size() >= max_shows { fail Rejection.full }
  @shows.insert(name, opened)
}

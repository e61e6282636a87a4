// What one of an encoder's connections has been asked for. There are two kinds of ask, which know
// nothing of each other: for a broken show's repairs, and for a published show's wanted pieces.
import ./repair_asks { RepairAsks }
import ./state { State }
import ./wanted { WantedAsks }

pub type Asks { repairs: RepairAsks, wanted: WantedAsks }

pub fn Asks.new(encoder: Str) -> Asks {
  Asks { repairs: RepairAsks(encoder), wanted: WantedAsks(encoder) }
}

pub fn Asks.is_behind(self, state: State) -> Bool {
  @repairs.is_behind(state) or @wanted.is_behind(state)
}

// Returns the lines that the encoder hasn't been sent yet.
pub fn Asks.catch_up(edit self, state: State) -> Text {
  if not @is_behind(state) { return "" }

  repairs = @repairs.catch_up(state)
  wanted = @wanted.catch_up(state)

  // Every ENOUGH comes first, since a new ask may be about a show of the same name.
  repairs.enough_lines + wanted.enough_lines + wanted.need_lines + repairs.need_lines
}

// The lines that an encoder is sent between replies.
import ./frames { Span }
import ./show { Name, ShowId }

pub data Notices { enough_lines: Text = "", need_lines: Text = "" }

// Has an ENOUGH for each show whose asks were open, and no longer are.
pub fn Notices.for_ended(were_open: Map<ShowId, Name>, are_open: Map<ShowId, Name>) -> Notices {
  var notices = Notices {}
  for id, name in were_open {
    if not are_open.has(id) { notices.enough_lines.add("ENOUGH {name}\n") }
  }

  notices
}

pub fn Notices.add_need(edit self, name: Name, span: Span) {
  @need_lines.add("NEED {name} {span.to_word()}\n")
}

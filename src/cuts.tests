fn spans_of(words: Str) -> List<Span> {
  words.words().map(word => Span.from_word(word) else panic("that isn't a range"))
}

// Returns the cuts of a show of ten frames.
fn after(cuts: Str, action: Action, ranges: Str) -> Text {
  whole = Span { first: 0, end: 10 }
  changed = Cuts { spans: spans_of(cuts) }.after(action, spans_of(ranges), whole)
  changed.spans.map(span => span.to_word()).join(" ")
}

test "ranges may come in any order, and those that overlap or touch are joined" {
  expect after("", :cut, "8-9 0-1") == "0-1 8-9"
  expect after("4-5", :cut, "6-6 1-3 2-2 8-8") == "1-6 8-8"
  expect after("1-8", :cut, "2-3") == "1-8"
}

test "frames can be kept again, whether or not they were cut" {
  expect after("1-4", :uncut, "7-7 2-2") == "1-1 3-4"
  expect after("0-1 8-9", :uncut, "1-8 0-5") == "9-9"
  expect after("0-1 8-9", :uncut, "0-9") == ""
}

test "a request has no range past the end, and leaves a frame" {
  expect after("1-1", each(Action.all), "0-0 9-10") fails :bad
  expect after("3-4", :cut, "5-9 0-2") fails :bad
}

test "a show has up to 10,000 separate cuts" {
  whole = Span { first: 0, end: 30_000 }
  ranges = List.filled_by(10_000, n => Span { first: 2 * n, end: 2 * n + 1 })
  cuts = Cuts {}.after(:cut, ranges, whole)
  expect cuts.after(:cut, spans_of("20000-20000"), whole) fails :full

  longer = cuts.after(:cut, spans_of("20000-20000 19999-19999"), whole)
  expect longer.after(:uncut, spans_of("19999-19999"), whole) fails :full
  expect longer.after(:uncut, spans_of("19999-19999 0-0"), whole) succeeds
}

import ./examples { seen }

test "a span is counted in days" {
  expect Period.all.map(period => Span { count: 2, period }.days()) == [2, 14, 60, 730]
}

test "the latest note is the last that was entered for the latest day" {
  notes = [seen(3, 10, 2), seen(3, 20, 3), seen(9, 10, 4)]
  expect Item { name: "Tea", notes: notes.list() }.latest_note() == notes[1]
}

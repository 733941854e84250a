import ./examples { seen }

const saved = [
  seen(60, 20, 5),
  seen(40, 1, 2, offer: :marked_down, unit: :pound),
  seen(20, 16, 8),
  seen(10, 4, 1, unit: :piece),
]

test "a ledger quotes each price in one unit, and marks the sales and shrinks" {
  ledger = Ledger.of(saved, :weight) else panic("there are weights")
  expect ledger.entries.map(entry => entry.price) == [0.25, 0.125, 0.5]
  expect ledger.entries.map(entry => entry.is_sale) == [false, true, false]
  expect ledger.shrinks().map(shrink => shrink.after) == [saved[1]]
  expect ledger.lowest().note == saved[1]
  expect Ledger.of(saved, :volume) is none
}

test "a note is ranked neither against itself nor against later days" {
  ledger = Ledger.ending_with(saved[1], saved)
  expect ledger.rank == Rank { cheaper: 0, same: 0, dearer: 1 }
  expect ledger.latest().note == saved[1] and ledger.lowest().note == saved[1]
}

test "notes in other measures change nothing" (notes: List<Note>, note: Note) {
  alike = notes.filter(other => other.tag.size.unit.measure == note.tag.size.unit.measure)
  expect Ledger.ending_with(note, notes) == Ledger.ending_with(note, alike)
}

test "each store is listed by the best price of its latest day" {
  notes = [seen(30, 10, 1), seen(9, 20, 6), seen(9, 10, 4), seen(20, 10, 2, store: "Depot")]
  ledger = Ledger.of(notes, :weight) else panic("there are weights")
  expect ledger.by_store().map(entry => entry.note) == [notes[3], notes[1]]
}

test "a shrink that reaches two stores is listed once" {
  notes = [
    seen(40, 10, 3),
    seen(30, 10, 3, store: "Depot"),
    seen(20, 9, 3),
    seen(9, 9, 3, store: "Depot"),
  ]
  expect Ledger.ending_with(notes[3], notes).shrinks().map(shrink => shrink.after) == [notes[2]]
}

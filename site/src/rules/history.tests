import ./examples { seen }

fn rank(earlier: [Note], note: Note) -> Rank {
  History.of(earlier, note.tag.size.measure()).rank(UnitPrice.best(note.tag))
}

test "a price is ranked by its unit price, and only among those of its measure" {
  earlier = [
    seen(9, 20, 4),
    seen(8, 10, 3),
    seen(7, 5, 2),
    seen(6, 10, 4.20, offer: :for_price_of(3, 2)),
    seen(5, 10, 0.10, unit: :fluid_ounce),
    seen(4, 10, 0.10, unit: :piece),
  ]

  expect rank(earlier, seen(0, 30, 9)) == Rank { cheaper: 2, same: 1, dearer: 1 }
}

test "a history is in order of days, and is quoted in the unit of its first package" {
  history = History.of([seen(1, 12, 3), seen(8, 500, 4, unit: :gram)], :weight)
  expect history.notes == [seen(8, 500, 4, unit: :gram), seen(1, 12, 3)]
  expect history.unit() == Unit.kilogram
}

test "the lowest price is the latest of those that tie" {
  notes = [seen(9, 10, 2), seen(5, 20, 4), seen(2, 5, 1.50)]
  expect History.of(notes, :weight).lowest() == seen(5, 20, 4)
  expect History.of(notes, :count).lowest() is none
}

test "a verdict goes by thirds, and counts ties half each way" {
  expect Rank { cheaper: 0, same: 0, dearer: 0 }.verdict() == :first
  expect Rank { cheaper: 0, same: 0, dearer: 4 }.verdict() == :lowest
  expect Rank { cheaper: 0, same: 1, dearer: 4 }.verdict() == :good
  expect Rank { cheaper: 2, same: 0, dearer: 7 }.verdict() == :good
  expect Rank { cheaper: 3, same: 0, dearer: 6 }.verdict() == :ordinary
  expect Rank { cheaper: 0, same: 9, dearer: 0 }.verdict() == :ordinary
  expect Rank { cheaper: 1, same: 9, dearer: 0 }.verdict() == :ordinary
  expect Rank { cheaper: 6, same: 0, dearer: 3 }.verdict() == :ordinary
  expect Rank { cheaper: 7, same: 0, dearer: 2 }.verdict() == :high
}

import ./examples { seen }
import ./ledger { Ledger }

fn shrinks_in(notes: [Note]) -> List<Shrink> {
  (Ledger.of(notes, :weight) else panic("there are weights")).shrinks()
}

fn found(notes: [Note]) -> List<Text> {
  shrinks_in(notes)
    .map(shrink => "{shrink.before.tag.size.label()} to {shrink.after.tag.size.label()}")
}

test "each shrink is found once" {
  notes = [seen(90, 16, 4), seen(60, 15, 4), seen(30, 15, 4), seen(0, 400, 4, unit: :gram)]
  expect found(notes) == ["16 oz to 15 oz", "15 oz to 400 g"]
}

test "a family size in between doesn't hide a shrink, and isn't one" {
  expect found([seen(90, 16, 4), seen(60, 40, 8), seen(30, 12, 4)]) == ["16 oz to 12 oz"]
  expect found([seen(90, 16, 4), seen(30, 11.9, 4)]).is_empty()
}

test "two sizes that are sold side by side aren't a shrink" {
  expect found([seen(0, 16, 4), seen(0, 14, 4)]).is_empty()
  expect found([seen(90, 16, 4), seen(60, 14, 4), seen(30, 16, 4), seen(0, 14, 4)]).is_empty()
}

test "another store, another measure or another unit for the same size isn't a shrink" {
  expect found([seen(30, 16, 4), seen(0, 14, 4, store: "Depot")]).is_empty()
  expect found([seen(30, 16, 4, unit: :fluid_ounce), seen(0, 14, 4)]).is_empty()
  expect found([seen(30, 16, 4), seen(0, 453, 4, unit: :gram)]).is_empty()
}

test "a package that grows back a little hasn't shrunk again" {
  expect found([seen(90, 16, 4), seen(60, 14, 4), seen(30, 15, 4)]) == ["16 oz to 14 oz"]
}

test "a fifth less in the package is a quarter more for each ounce" {
  shrink = shrinks_in([seen(30, 20, 4), seen(0, 16, 4)])[0]
  expect shrink.fraction_left() == 0.8 and shrink.hidden_rise() == 0.25
}

import ./examples { butter, days_ago, pounds, stocked, today, usage }
import ./item { Item }
import ./stocking { Purchase, set_habit }

// Returns the packs that are left of each lot, this many days from today.
fn packs_left(item: Item, days: Int = 0) -> List<F64> {
  now = item.pantry?.on(days_ago(-days), item.habit) else panic("it's in the pantry")
  now.lots.map(lot => F64(lot.left) / F64(lot.size.magnitude() * 1000 * now.scale))
}

const one_egg = Quantity { amount: 1, unit: :piece }

test "a lot is used steadily, and days with nothing at home use nothing" {
  item = stocked(butter(), 7)
  expect packs_left(item, days: 14) == [5.0] and packs_left(item, days: 48) == [1.0 / 7.0]
  expect packs_left(item, days: 49) == []
  expect packs_left(stocked(item, 2, ago: -63), days: 63) == [2.0]
}

test "what's left is gone on the day that it spoils, and a longer keeping time doesn't bring it back" {
  var item = stocked(butter(keeps: 21), 9, ago: 14)
  expect packs_left(item) == [7.0] and packs_left(item, days: 6).size == 1
  expect packs_left(item, days: 7) == []
  set_habit(edit item, usage(pounds(1), 7), days_ago(-8))
  expect packs_left(item, days: 8) == []
}

test "a shorter keeping time spoils a lot for good, and a longer one saves a lot that's still there" {
  var item = stocked(butter(keeps: 21), 9, ago: 14)
  set_habit(edit item, usage(pounds(1), 7), today)
  expect packs_left(item, days: 14) == [5.0]
  set_habit(edit item, usage(pounds(1), 7, keeps: 14), today)
  set_habit(edit item, usage(pounds(1), 7), today)
  expect packs_left(item) == []
}

test "the lot that spoils first is used first, with ties to the older" {
  older = stocked(butter(), 4, ago: 14)
  item = stocked(older, 3, ago: 7, use_by: days_ago(-7))
  expect packs_left(item) == [2.0, 3.0] and packs_left(item, days: 14) == [2.0]

  tied = stocked(older, 5, ago: 7, use_by: days_ago(14 - 365))
  expect packs_left(tied) == [2.0, 5.0]
}

test "a change of usage applies from its own day" {
  var item = stocked(butter(), 7, ago: 14)
  set_habit(edit item, usage(pounds(2), 7), today)
  expect packs_left(item) == [5.0] and packs_left(item, days: 7) == [3.0]
}

test "a lot in another measure isn't used, but can spoil" {
  bottle = Quantity { amount: 500, unit: :milliliter }
  item = stocked(stocked(butter(), 7, ago: 14), 1, size: bottle, use_by: days_ago(-8))
  expect packs_left(item, days: 7) == [1.0, 4.0] and packs_left(item, days: 14) == [3.0]
}

test "without a usage, a lot only goes on its use-by date" {
  item = stocked(stocked(Item { name: "Jam" }, 2), 3, use_by: days_ago(-5))
  expect packs_left(item, days: 4) == [3.0, 2.0] and packs_left(item, days: 9_000) == [2.0]
}

test "thirds stay exact through other usages" {
  var item = stocked(Item { name: "Eggs", habit: usage(one_egg, 3) }, 1, ago: 1, size: one_egg)
  for days in [7, 17, 365, 3] { set_habit(edit item, usage(one_egg, days), today) }
  expect packs_left(item) == [2.0 / 3.0] and packs_left(item, days: 2) == []
}

test "intervals that outgrow the scale cost next to nothing, and never add anything" {
  var item = stocked(Item { name: "Eggs", habit: usage(one_egg, 3) }, 1, ago: 1, size: one_egg)
  for days in 9_950..=9_999 { set_habit(edit item, usage(one_egg, days), today) }
  expect 0.666_665 < packs_left(item)[0] <= 2.0 / 3.0
}

test "a clock that's set back brings nothing back, and uses no day twice" {
  var item = stocked(butter(), 7, ago: 14)
  set_habit(edit item, usage(pounds(1), 7), today)
  expect packs_left(item, days: -7) == [5.0]
  set_habit(edit item, usage(pounds(1), 7), days_ago(7))
  expect packs_left(item, days: 7) == [4.0]
}

test "an Undo counts the days since as if there had been no change, even after another" {
  var item = stocked(butter(), 4)
  purchase = Purchase { count: 3, size: pounds(1), use_by: days_ago(-30) }
  undo = stocking.make(edit item, :buy(purchase), today)
  set_habit(edit item, usage(pounds(1), 10), days_ago(-7))
  undo.apply(edit item)
  expect packs_left(item, days: 7) == [3.0]
}

test "an Undo keeps a later correction, and doesn't bring back a lot that was removed since" {
  var item = stocked(stocked(stocked(butter(), 1), 2), 3)
  undo = stocking.make(edit item, :remove_lot(1), today)
  stocking.correct_lot(edit item, 2, 5, today)
  _ = stocking.make(edit item, :remove_lot(3), today)
  undo.apply(edit item)
  expect packs_left(item) == [1.0, 5.0]
}

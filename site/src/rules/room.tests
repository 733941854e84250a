// Holds the count against what the pantry's model would really throw out.
import ./advice { Situation, Stock }
import ./examples { days_ago, today }
import ./history { Verdict }
import ./item { Item, Note }
import ./pantry { Packs, Pantry }
import ./pantry_model { Age, Days, Few, Model, amount_of, half_packs, take_step }
import ./supply { Supply }
import ./tag { Offer, Tag }
import ./trip

data Shelf { size: Few, group: Few, verdict: Verdict, use_in: Days?, sale_in: Days }

fn after_buying(model: Model, count: Int, shelf: Shelf) -> Model {
  var after = copy model
  after.add_fresh(count * shelf.size * 420, shelf.use_in.map(more => model.day + more))
  after
}

fn is_too_many(model: Model, count: Int, shelf: Shelf) -> Bool {
  after_buying(model, count, shelf).waste() > model.waste()
}

// Returns the count from README.md's words, and whether spoiling cut it short. The rest of this
// offer's group is always free.
fn model_count(model: Model, at_home: Int, shelf: Shelf) -> (Int, Bool) {
  planned = if shelf.verdict == :high { min(shelf.sale_in, 7) } else { shelf.sale_in }
  daily = model.habit?.daily else panic("it was set")
  var count = 0
  while at_home + count * shelf.size * 420 < planned * daily {
    if is_too_many(model, count + 1, shelf) { return (count, true) }
    count += 1
  }

  whole = count.ceil_div(shelf.group) * shelf.group
  (if is_too_many(model, whole, shelf) { count } else { whole }, false)
}

fn expect_model_count(
  lots: [(Few, Age, Days?)],
  habit: (Few, Few, Days),
  days: Age,
  typed_halves: Few?,
  shelf: Shelf,
) {
  var item = Item { name: "Rice", pantry: Pantry { day: today } }, model = Model {}
  take_step(edit item, edit model, :use_at(habit.0, habit.1, habit.2, false))
  for (halves, ago, use_in) in lots {
    take_step(edit item, edit model, :add(halves, 1, false, ago, use_in))
  }

  for _ in 0..days { model.live_a_day() }
  day = days_ago(-model.day)
  offer: Offer = if shelf.group > 1 { :for_price_of(shelf.group, 1) } else { :marked_down }
  tag = Tag { size: amount_of(shelf.size, false), price: 1, offer }
  item.notes = [Note { day, store: "Corner", tag }]

  on_list = if trip.need_of(item, day) is some(:buy(pick)) { pick.count } else { 0 }
  expect not is_too_many(model, on_list, Shelf { ..shelf, use_in: none })

  some(:known(usable)) = Supply.of(item, day)?.outlook else panic("it's all by weight")
  var at_home = Stock.in_pantry(usable), counted = model.lots.sum(lot => lot.left) - model.waste()
  if typed_halves is some(halves) {
    at_home = :typed(Packs { count: half_packs(halves), size: amount_of(2, false) })
    (counted, model.lots) = (halves * 420, [])
    model.add_fresh(counted, none)
  }

  given = Situation {
    day,
    tag,
    verdict: shelf.verdict,
    habit: item.habit else panic("it was set"),
    next_sale: day.plus_days(shelf.sale_in),
    at_home,
    use_by: shelf.use_in.map(more => days_ago(-model.day - more)),
  }.advise() else panic("it's all by weight")

  (count, is_cut_short) = model_count(model, counted, shelf)
  expect given.count == count and not is_too_many(model, given.count, shelf)
  expect (given.reason is :covers_wait | :completes_offer) == not is_cut_short

  one_more = after_buying(model, count + 1, shelf)
  expect (given.reason == :would_spoil)
    == (is_cut_short and one_more.waste(of_lot: one_more.added) > 0)
  expect count == 0 or after_buying(model, count, shelf).outlook()?.0 == given.days_supplied
}

test "the count stops just where more would be thrown out, and blames what would be" (
  lots: List<(Few, Age, Days?)>,
  habit: (Few, Few, Days),
  days: Age,
  typed_halves: Few?,
  shelf: Shelf,
) {
  expect_model_count(lots.first_items(3), habit, days, typed_halves, shelf)
}

// Generated lots seldom leave just too little time, so this tries every small case of that.
test "that holds with two lots that spoil before, with or after the new packages" {
  amounts: List<Few> = [1, 4, 7]
  dates: List<Days?> = [4, 6, 9, none]
  (first, second, size) = (amounts[each(0..3)], amounts[each(0..3)], each(1, 2))
  for first_date in dates {
    for second_date in dates {
      for use_in in 1..=9 {
        shelf = Shelf { size, group: 3, verdict: :ordinary, use_in, sale_in: 7 }
        expect_model_count(
          [(first, 0, first_date), (second, 1, second_date)],
          (2, 3, 9),
          1,
          none,
          shelf,
        )
      }
    }
  }
}

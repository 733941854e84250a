import ./advice { Situation, Stock }
import ./examples { butter, days_ago, ounces, pounds, stocked, today, usage }
import ./history { Verdict }
import ./item { Note }
import ./pantry { Packs }
import ./stocking { NewLot, Purchase, Undo }
import ./tag { Offer, Tag }
import ./trip

fn supply_of(item: Item, days: Int = 0) -> Supply {
  Supply.of(item, days_ago(-days)) else panic("it's in the pantry")
}

fn lb(number: F64) -> Rough { Rough { number, unit: :pound } }

test "the supply is the whole days that what won't spoil will last" {
  short = supply_of(stocked(butter(keeps: 21), 9, ago: 14))
  expect (short.left(), short.days(), short.spoiling()) == ([lb(7.0)], 7, lb(6.0))
  expect short.lots[0].spoils_on == days_ago(-7)

  mixed = supply_of(stocked(stocked(butter(), 3), 1, size: ounces(8)))
  expect (mixed.left(), mixed.days(), mixed.spoiling()) == ([lb(3.5)], 24, none)
}

test "an item that has run out has no days, and one that was never in the pantry has no supply" {
  expect supply_of(stocked(butter(), 1, ago: 7)).days() == 0
  expect Supply.of(butter(), today) is none
}

test "the supply is unknown without a usage, or until a lot in another measure has gone" {
  expect supply_of(stocked(Item { name: "Jam" }, 2)).outlook == :unknown(:no_usage)

  bottle = Quantity { amount: 500, unit: :milliliter }
  item = stocked(stocked(butter(), 7), 1, size: bottle, use_by: days_ago(-7))
  expect supply_of(item).outlook == :unknown(:other_measure(:volume))
  expect supply_of(item).left() == [Rough { number: 500.0, unit: :milliliter }, lb(7.0)]
  expect supply_of(item, days: 7).days() == 42
}

// The rest compares the pantry with a model that lives through every day. It counts in 420ths of an
// ounce or a piece, so that any interval up to a week divides them.
type Few = Int where 1 <= it <= 7
type Days = Int where 1 <= it <= 24
type Age = Int where 0 <= it <= 6

type Step =
  | add(halves: Few, size: Few, is_counted: Bool, ago: Age, use_in: Days?)
  | use_at(amount: Few, interval: Few, keeps: Days, is_counted: Bool)
  | correct(place: Few, halves: Few)
  | remove(place: Few, undo_after: Age?)
  | buy(count: Few, size: Few, use_in: Days?, typed_halves: Age?, undo_after: Age?)
  | pass(days: Few)

data ModelLot { id: Int, size: Int, is_counted: Bool, bought: Int, use_by: Int?, left: Int }
data ModelHabit { daily: Int, keeps: Int, is_counted: Bool }
data Model { day: Int = 0, added: Int = 0, lots: List<ModelLot> = [], habit: ModelHabit? = none }

fn Model.last_day(self, lot: ModelLot) -> Int {
  min(lot.use_by else 1_000_000, lot.bought + (@habit?.keeps else 1_000_000))
}

fn Model.throw_out(edit self) {
  @lots = @lots.filter(lot => lot.left > 0 and @last_day(lot) > @day)
}

// Returns how much was used.
fn Model.use_a_day(edit self) -> ignorable Int {
  @lots = @lots.sorted_by(lot => (@last_day(lot), lot.bought, lot.id))
  var used = 0
  if @habit is some(habit) {
    for edit lot in @lots {
      if lot.is_counted != habit.is_counted { continue }
      taken = min(lot.left, habit.daily - used)
      lot.left -= taken
      used += taken
    }
  }

  used
}

fn Model.live_a_day(edit self) -> ignorable Int {
  used = @use_a_day()
  @day += 1
  @throw_out()
  used
}

// Returns the whole days that she'd get her fill, and whether anything would be thrown out.
fn Model.outlook(self) -> (Int, Bool)? {
  habit = try @habit
  if @lots.any(lot => lot.is_counted != habit.is_counted) { return none }
  var future = copy self, days = 0, used = 0
  while not future.lots.is_empty() {
    in_a_day = future.live_a_day()
    used += in_a_day
    if in_a_day == habit.daily { days += 1 }
  }

  (days, used < @lots.sum(lot => lot.left))
}

fn amount_of(number: Few, is_counted: Bool) -> Quantity {
  Quantity.typed(F64(number), if is_counted { :piece } else { :ounce }) else panic("it's small")
}

fn half_packs(halves: Few) -> pantry.PackCount { quantity.Thousandths.units(halves * 500) }

// On odd days her usage is saved again first, which runs the saved pantry down.
fn undo_later(edit item: Item, edit model: Model, undo: Undo, days: Age) {
  for _ in 0..days { model.live_a_day() }
  if days % 2 == 1 and item.habit is some(habit) {
    stocking.set_habit(edit item, habit, days_ago(-model.day))
  }

  undo.apply(edit item)
}

fn take_step(edit item: Item, edit model: Model, step: Step) {
  day = days_ago(-model.day)
  match step {
    :add(halves, size, is_counted, ago, use_in) => {
      (bought, use_by) = (model.day - ago, use_in.map(days => model.day + days - 2))
      added = NewLot {
        packs: Packs { count: half_packs(halves), size: amount_of(size, is_counted) },
        bought: days_ago(-bought),
        use_by: use_by.map(last => days_ago(-last)),
      }

      stocking.add_lot(edit item, added, day)
      model.added += 1
      model.lots.push(ModelLot {
        id: model.added,
        size,
        is_counted,
        bought,
        use_by,
        left: halves * size * 210,
      })
    }
    :use_at(amount, interval, keeps, is_counted) => {
      habit = usage(amount_of(amount, is_counted), interval, keeps: keeps)
      stocking.set_habit(edit item, habit, day)
      model.habit = ModelHabit { daily: amount * 420 / interval, keeps, is_counted }
    }
    :correct(place, halves) => if not model.lots.is_empty() {
      edit lot = model.lots[place % model.lots.size]
      stocking.correct_lot(edit item, lot.id, half_packs(halves), day)
      lot.left = halves * lot.size * 210
    }
    :remove(place, undo_after) => if not model.lots.is_empty() {
      at = place % model.lots.size
      undo = stocking.make(edit item, :remove_lot(model.lots[at].id), day)
      if undo_after is some(days) {
        undo_later(edit item, edit model, undo, days)
      } else {
        model.lots.remove(at)
      }
    }
    :buy(count, size, use_in, typed_halves, undo_after) => {
      (package, use_by) = (amount_of(size, false), use_in.map(days => model.day + days))
      recount = typed_halves.map(halves => [halves].filter_map(one => Few.of(one)
        .map(few => Packs { count: half_packs(few), size: package })))
      purchase = Purchase {
        count,
        size: package,
        use_by: use_by.map(last => days_ago(-last)),
        recount,
      }

      undo = stocking.make(edit item, :buy(purchase), day)

      typed = ModelLot {
        id: model.added + 1,
        size,
        is_counted: false,
        bought: model.day,
        use_by: none,
        left: (typed_halves else 0) * size * 210,
      }

      model.added += if typed.left > 0 { 2 } else { 1 }
      if undo_after is some(days) {
        undo_later(edit item, edit model, undo, days)
      } else {
        if typed_halves is not none { model.lots = [typed] }
        model.lots.push(ModelLot { ..typed, id: model.added, use_by, left: count * size * 420 })
      }
    }
    :pass(days) => for _ in 0..days { model.live_a_day() }
  }

  model.throw_out()
}

fn agrees(item: Item, model: Model) -> Bool {
  found = supply_of(item, days: model.day)
  outlook = if found.outlook is :known(usable) { (usable.days, usable.will_spoil) } else { none }
  outlook == model.outlook()
    and found.lots.size == model.lots.size
    and model.lots.all(lot => found.lots.any(held => {
      one = amount_of(1, lot.is_counted).magnitude() * 1000 * found.scale
      held.id == lot.id and held.lot.left * 420 == one * lot.left
    }))
}

test "the pantry agrees with a model that lives through every day" (steps: List<Step>) {
  var item = Item { name: "Rice", pantry: Pantry { day: today } }, model = Model {}
  if each(false, true) { take_step(edit item, edit model, :use_at(1, 3, 20, false)) }
  for step in steps {
    take_step(edit item, edit model, step)
    expect agrees(item, model)
  }
}

test "running a pantry down every day comes to the same as doing it once" (steps: List<Step>) {
  var item = Item { name: "Rice" }, model = Model {}
  for step in [Step.use_at(2, 7, 20, false), :add(7, 2, false, 0, none)] + steps {
    take_step(edit item, edit model, step)
  }

  saved = item.pantry else panic("a lot was added")
  var daily = copy saved
  for day in model.day..model.day + 30 {
    daily = daily.on(days_ago(-day), item.habit)
    expect daily == saved.on(days_ago(-day), item.habit)
  }
}

// Returns how much would be thrown out if she did nothing more, of one lot or of them all.
fn Model.waste(self, of_lot: Int? = none) -> Int {
  var future = copy self, wasted = 0
  while not future.lots.is_empty() {
    future.use_a_day()
    future.day += 1
    wasted += future.lots.sum(lot => {
      if future.last_day(lot) <= future.day and (of_lot else lot.id) == lot.id {
        lot.left
      } else {
        0
      }
    })

    future.throw_out()
  }

  wasted
}

data Shelf { size: Few, group: Few, verdict: Verdict, use_in: Days?, sale_in: Days }

fn Model.after_buying(self, count: Int, shelf: Shelf) -> Model {
  var after = copy self
  after.add_fresh(count * shelf.size * 420, shelf.use_in.map(more => @day + more))
  after
}

fn Model.add_fresh(edit self, left: Int, use_by: Int?) {
  @added += 1
  @lots.push(ModelLot { id: @added, size: 1, is_counted: false, bought: @day, use_by, left })
}

fn Model.is_too_many(self, count: Int, shelf: Shelf) -> Bool {
  @after_buying(count, shelf).waste() > @waste()
}

// Returns the count from README.md's words, and whether spoiling cut it short. The rest of this
// offer's group is always free.
fn Model.count(self, at_home: Int, shelf: Shelf) -> (Int, Bool) {
  planned = if shelf.verdict == :high { min(shelf.sale_in, 7) } else { shelf.sale_in }
  daily = @habit?.daily else panic("it was set")
  var count = 0
  while at_home + count * shelf.size * 420 < planned * daily {
    if @is_too_many(count + 1, shelf) { return (count, true) }
    count += 1
  }

  whole = count.ceil_div(shelf.group) * shelf.group
  (if @is_too_many(whole, shelf) { count } else { whole }, false)
}

fn expect_model_count(
  lots: [(Few, Age, Days?)],
  habit: (Few, Few, Days),
  days: Age,
  typed_halves: Few?,
  shelf: Shelf,
) {
  var item = Item { name: "Rice", pantry: Pantry { day: today } }, model = Model {}
  take_step(edit item, edit model, :use_at(habit.0, habit.1, habit.2, false))
  for (halves, ago, use_in) in lots {
    take_step(edit item, edit model, :add(halves, 1, false, ago, use_in))
  }

  for _ in 0..days { model.live_a_day() }
  day = days_ago(-model.day)
  offer: Offer = if shelf.group > 1 { :for_price_of(shelf.group, 1) } else { :marked_down }
  tag = Tag { size: amount_of(shelf.size, false), price: 1, offer }
  item.notes = [Note { day, store: "Corner", tag }]

  on_list = if trip.need_of(1, item, day) is some(:buy(pick)) { pick.count } else { 0 }
  expect not model.is_too_many(on_list, Shelf { ..shelf, use_in: none })

  :known(usable) = supply_of(item, days: model.day).outlook else panic("it's all by weight")
  var at_home = Stock.in_pantry(usable), counted = model.lots.sum(lot => lot.left) - model.waste()
  if typed_halves is some(halves) {
    at_home = :typed(Packs { count: half_packs(halves), size: amount_of(2, false) })
    (counted, model.lots) = (halves * 420, [])
    model.add_fresh(counted, none)
  }

  given = Situation {
    day,
    tag,
    verdict: shelf.verdict,
    habit: item.habit else panic("it was set"),
    next_sale: day.plus_days(shelf.sale_in),
    at_home,
    use_by: shelf.use_in.map(more => days_ago(-model.day - more)),
  }.advise() else panic("it's all by weight")

  (count, is_cut_short) = model.count(counted, shelf)
  expect given.count == count and not model.is_too_many(given.count, shelf)
  expect (given.reason is :covers_wait | :completes_offer) == not is_cut_short

  one_more = model.after_buying(count + 1, shelf)
  expect (given.reason == :would_spoil)
    == (is_cut_short and one_more.waste(of_lot: one_more.added) > 0)
  expect count == 0 or model.after_buying(count, shelf).outlook()?.0 == given.days_supplied
}

test "the count stops just where more would be thrown out, and blames what would be" (
  lots: List<(Few, Age, Days?)>,
  habit: (Few, Few, Days),
  days: Age,
  typed_halves: Few?,
  shelf: Shelf,
) {
  expect_model_count(lots.first_items(3), habit, days, typed_halves, shelf)
}

// Generated lots seldom leave just too little time, so this tries every small case of that.
test "that holds with two lots that spoil before, with or after the new packages" {
  amounts: List<Few> = [1, 4, 7]
  dates: List<Days?> = [4, 6, 9, none]
  (first, second, size) = (amounts[each(0..3)], amounts[each(0..3)], each(1, 2))
  for first_date in dates {
    for second_date in dates {
      for use_in in 1..=9 {
        shelf = Shelf { size, group: 3, verdict: :ordinary, use_in, sale_in: 7 }
        expect_model_count(
          [(first, 0, first_date), (second, 1, second_date)],
          (2, 3, 9),
          1,
          none,
          shelf,
        )
      }
    }
  }
}

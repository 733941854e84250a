// A model of the pantry that lives through every day. It's written apart from the code that it
// checks, and counts in 420ths of an ounce or a piece, so that any interval up to a week divides
// them.
import ./examples { days_ago, usage }
import ./item { Item }
import ./pantry { PackCount, Packs }
import ./quantity { Quantity, Thousandths }
import ./stocking { NewLot, Purchase, Recount, Undo }

pub type Few = Int where 1 <= it <= 7
pub type Days = Int where 1 <= it <= 24
pub type Age = Int where 0 <= it <= 6

pub type Step =
  | add(halves: Few, size: Few, is_counted: Bool, ago: Age, use_in: Days?)
  | use_at(amount: Few, interval: Few, keeps: Days, is_counted: Bool)
  | correct(place: Few, halves: Few)
  | remove(place: Few, undo_after: Age?)
  | buy(count: Few, size: Few, use_in: Days?, typed_halves: Age?, undo_after: Age?)
  | pass(days: Few)

pub data ModelLot { id: Int, size: Int, is_counted: Bool, bought: Int, use_by: Int?, left: Int }
pub data ModelHabit { daily: Int, keeps: Int, is_counted: Bool }

pub data Model {
  day: Int = 0,
  added: Int = 0,
  lots: List<ModelLot> = [],
  habit: ModelHabit? = none,
}

fn Model.last_day(self, lot: ModelLot) -> Int {
  min(lot.use_by else 1_000_000, lot.bought + (@habit?.keeps else 1_000_000))
}

fn Model.throw_out(edit self) {
  @lots = @lots.filter(lot => lot.left > 0 and @last_day(lot) > @day)
}

// Returns how much was used.
fn Model.use_a_day(edit self) -> ignorable Int {
  @lots = @lots.sorted_by(lot => (@last_day(lot), lot.bought, lot.id))
  var used = 0
  if @habit is some(habit) {
    for edit lot in @lots {
      if lot.is_counted != habit.is_counted { continue }
      taken = min(lot.left, habit.daily - used)
      lot.left -= taken
      used += taken
    }
  }

  used
}

pub fn Model.live_a_day(edit self) -> ignorable Int {
  used = @use_a_day()
  @day += 1
  @throw_out()
  used
}

// Returns the whole days that she'd get her fill, and whether anything would be thrown out.
pub fn Model.outlook(self) -> (Int, Bool)? {
  habit = try @habit
  if @lots.any(lot => lot.is_counted != habit.is_counted) { return none }
  var future = copy self, days = 0, used = 0
  while not future.lots.is_empty() {
    in_a_day = future.live_a_day()
    used += in_a_day
    if in_a_day == habit.daily { days += 1 }
  }

  (days, used < @lots.sum(lot => lot.left))
}

// Returns how much would be thrown out if she did nothing more, of one lot or of them all.
pub fn Model.waste(self, of_lot: Int? = none) -> Int {
  var future = copy self, wasted = 0
  while not future.lots.is_empty() {
    future.use_a_day()
    future.day += 1
    wasted += future.lots.sum(lot => {
      if future.last_day(lot) <= future.day and (of_lot else lot.id) == lot.id {
        lot.left
      } else {
        0
      }
    })

    future.throw_out()
  }

  wasted
}

pub fn Model.add_fresh(edit self, left: Int, use_by: Int?) {
  @added += 1
  @lots.push(ModelLot { id: @added, size: 1, is_counted: false, bought: @day, use_by, left })
}

pub fn amount_of(number: Few, is_counted: Bool) -> Quantity {
  Quantity.typed(F64(number), if is_counted { :piece } else { :ounce }) else panic("it's small")
}

pub fn half_packs(halves: Few) -> PackCount { Thousandths.units(halves * 500) }

// On odd days her usage is saved again first, which runs the saved pantry down.
fn undo_later(edit item: Item, edit model: Model, undo: Undo, days: Age) {
  for _ in 0..days { model.live_a_day() }
  if days % 2 == 1 and item.habit is some(habit) {
    stocking.set_habit(edit item, habit, days_ago(-model.day))
  }

  undo.apply(edit item)
}

pub fn take_step(edit item: Item, edit model: Model, step: Step) {
  day = days_ago(-model.day)
  match step {
    :add(halves, size, is_counted, ago, use_in) => {
      (bought, use_by) = (model.day - ago, use_in.map(days => model.day + days - 2))
      added = NewLot {
        packs: Packs { count: half_packs(halves), size: amount_of(size, is_counted) },
        bought: days_ago(-bought),
        use_by: use_by.map(last => days_ago(-last)),
      }

      stocking.add_lot(edit item, added, day)
      model.added += 1
      model.lots.push(ModelLot {
        id: model.added,
        size,
        is_counted,
        bought,
        use_by,
        left: halves * size * 210,
      })
    }
    :use_at(amount, interval, keeps, is_counted) => {
      habit = usage(amount_of(amount, is_counted), interval, keeps: keeps)
      stocking.set_habit(edit item, habit, day)
      model.habit = ModelHabit { daily: amount * 420 / interval, keeps, is_counted }
    }
    :correct(place, halves) => if not model.lots.is_empty() {
      edit lot = model.lots[place % model.lots.size]
      stocking.correct_lot(edit item, lot.id, half_packs(halves), day)
      lot.left = halves * lot.size * 210
    }
    :remove(place, undo_after) => if not model.lots.is_empty() {
      at = place % model.lots.size
      undo = stocking.make(edit item, :remove_lot(model.lots[at].id), day)
      if undo_after is some(days) {
        undo_later(edit item, edit model, undo, days)
      } else {
        model.lots.remove(at)
      }
    }
    :buy(count, size, use_in, typed_halves, undo_after) => {
      (package, use_by) = (amount_of(size, false), use_in.map(days => model.day + days))
      recount = typed_halves.map(halves => match Few.of(halves) {
        some(few) => Recount.packs(Packs { count: half_packs(few), size: package })
        none => Recount.none_left
      })

      purchase = Purchase {
        count,
        size: package,
        use_by: use_by.map(last => days_ago(-last)),
        recount,
      }

      undo = stocking.make(edit item, :buy(purchase), day)

      typed = ModelLot {
        id: model.added + 1,
        size,
        is_counted: false,
        bought: model.day,
        use_by: none,
        left: (typed_halves else 0) * size * 210,
      }

      model.added += if typed.left > 0 { 2 } else { 1 }
      if undo_after is some(days) {
        undo_later(edit item, edit model, undo, days)
      } else {
        if typed_halves is not none { model.lots = [typed] }
        model.lots.push(ModelLot { ..typed, id: model.added, use_by, left: count * size * 420 })
      }
    }
    :pass(days) => for _ in 0..days { model.live_a_day() }
  }

  model.throw_out()
}

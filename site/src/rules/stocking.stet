// The changes that she can make to an item's pantry. Each first runs it down to today, so that it
// applies from today and brings nothing back.
import time { Date }
import ./item { Habit, Item }
import ./pantry { Lot, PackCount, Packs, Pantry }
import ./quantity { Quantity, Thousandths }

fn run_down(edit item: Item, today: Date) { item.pantry = item.pantry?.on(today, item.habit) }

pub fn set_habit(edit item: Item, habit: Habit, today: Date) {
  // The days up to today are counted at the old usage and keeping time.
  claim item.pantry == (old item).pantry?.on(today, old item.habit) and item.habit == habit

  run_down(edit item, today)
  item.habit = habit
}

// `packs` is what's left today, whenever it was bought.
pub data NewLot { packs: Packs, bought: Date, use_by: Date? = none }

// Returns false if the lot has already spoiled. The item is in the pantry either way.
pub fn add_lot(edit item: Item, added: NewLot, today: Date) -> ignorable Bool {
  require added.bought <= today

  var pantry = (item.pantry else Pantry { day: today }).on(today, item.habit)
  item.lots_added += 1
  pantry.lots.push(Lot {
    id: item.lots_added,
    size: added.packs.size,
    bought: added.bought,
    use_by: added.use_by,
    left: added.packs.specks() * pantry.scale,
  })

  item.pantry = pantry.on(today, item.habit)
  item.pantry?.lot(item.lots_added) is not none
}

// This does nothing if the lot has gone meanwhile.
pub fn correct_lot(edit item: Item, id: Int, count: PackCount, today: Date) {
  run_down(edit item, today)
  if edit item.pantry is some(now) {
    now.lots = now.lots.map(lot => {
      left = Packs { count, size: lot.size }.specks() * now.scale
      if lot.id == id { Lot { ..lot, left } } else { lot }
    })
  }
}

pub type Bought = Int where 1 <= it <= 9_999, "Enter a whole number from 1 to 9,999."

// What she says is at home, in place of what the pantry has.
pub type Recount = none_left | packs(Packs)

// Any `recount` first replaces the item's lots.
pub data Purchase { count: Bought, size: Quantity, use_by: Date? = none, recount: Recount? = none }

fn buy(edit item: Item, purchase: Purchase, today: Date) {
  if purchase.recount is some(at_home) {
    item.pantry = Pantry { day: today }
    if at_home is :packs(packs) { add_lot(edit item, NewLot { packs, bought: today }, today) }
  }

  packs = Packs { count: Thousandths(purchase.count), size: purchase.size }
  add_lot(edit item, NewLot { packs, bought: today, use_by: purchase.use_by }, today)
}

pub type Change = buy(Purchase) | remove_lot(id: Int) | take_out

// The pantry on each side of a change, and the habit at the time.
pub type Undo { before: Pantry?, after: Pantry?, habit: Habit? }

pub fn make(edit item: Item, change: Change, today: Date) -> Undo {
  run_down(edit item, today)
  before = copy item.pantry
  match change {
    :buy(purchase) => buy(edit item, purchase, today)
    :remove_lot(id) => if edit item.pantry is some(now) { now.lots.retain(lot => lot.id != id) }
    :take_out => item.pantry = none
  }

  Undo { before, after: item.pantry, habit: item.habit }
}

// Takes back just that change, and keeps any that she has made since, here or in another tab. A lot
// that hasn't been touched since becomes what it would have been without the change.
pub fn Undo.apply(self, edit item: Item) {
  claim item.notes == old item.notes

  day = [item.pantry?.day, @before?.day, @after?.day].filter_map(one => one).max() else return
  empty = Pantry { day }
  var now = (item.pantry else empty).on(day, item.habit)
  var undone = (@before else empty).on(day, @habit)
  untouched = (@after else empty).on(day, @habit).on(day, item.habit)

  undone.lots.retain(lot => now.lot(lot.id) == untouched.lot(lot.id))
  now.lots.retain(lot => not untouched.lots.has(lot) and not @has_added(lot.id))
  merged = now.joined(undone)

  // An item that has run out stays, unless this change put it in, or a later one took it out.
  stays = @before is not none and (@after is none or item.pantry is not none)
  item.pantry = if stays or not merged.lots.is_empty() { merged } else { none }
}

fn Undo.has_added(self, id: Int) -> Bool {
  @before?.lot(id) is none and @after?.lot(id) is not none
}

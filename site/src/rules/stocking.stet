// The changes that she can make to an item's pantry. Each first runs it down to today, so that it
// applies from today and brings nothing back.
import time { Date }
import ./item { Habit, Item }
import ./pantry { Lot, Packs, Pantry }

fn run_down(edit item: Item, today: Date) { item.pantry = item.pantry?.on(today, item.habit) }

pub fn set_habit(edit item: Item, habit: Habit, today: Date) {
  run_down(edit item, today)
  item.habit = habit
}

// `packs` is what's left today, whenever it was bought.
pub data NewLot { packs: Packs, bought: Date, use_by: Date? = none }

// Returns false if the lot has already spoiled. The item is in the pantry either way.
pub fn add_lot(edit item: Item, added: NewLot, today: Date) -> ignorable Bool {
  require added.bought <= today

  var pantry = (item.pantry else Pantry { day: today }).on(today, item.habit)
  item.lots_added += 1
  pantry.lots.push(Lot {
    id: item.lots_added,
    size: added.packs.size,
    bought: added.bought,
    use_by: added.use_by,
    left: added.packs.amount() * pantry.scale,
  })

  item.pantry = pantry.on(today, item.habit)
  item.pantry is some(now) and now.lots.any(lot => lot.id == item.lots_added)
}

import ./examples { butter, days_ago, ounces, stocked, today }
import ./pantry_model { Model, Step, amount_of, take_step }

fn supply_of(item: Item, days: Int = 0) -> Supply {
  Supply.of(item, days_ago(-days)) else panic("it's in the pantry")
}

fn lb(number: F64) -> Rough { Rough { number, unit: :pound } }

test "the supply is the whole days that what won't spoil will last" {
  short = supply_of(stocked(butter(keeps: 21), 9, ago: 14))
  expect (short.left(), short.days(), short.spoiling()) == ([lb(7.0)], 7, lb(6.0))
  expect short.lots[0].spoils_on == days_ago(-7)

  mixed = supply_of(stocked(stocked(butter(), 3), 1, size: ounces(8)))
  expect (mixed.left(), mixed.days(), mixed.spoiling()) == ([lb(3.5)], 24, none)
}

test "an item that has run out has no days, and one that was never in the pantry has no supply" {
  expect supply_of(stocked(butter(), 1, ago: 7)).days() == 0
  expect Supply.of(butter(), today) is none
}

test "the supply is unknown without a usage, or until a lot in another measure has gone" {
  expect supply_of(stocked(Item { name: "Jam" }, 2)).outlook == :unknown(:no_usage)

  bottle = Quantity { amount: 500, unit: :milliliter }
  item = stocked(stocked(butter(), 7), 1, size: bottle, use_by: days_ago(-7))
  expect supply_of(item).outlook == :unknown(:other_measure(:volume))
  expect supply_of(item).left() == [Rough { number: 500.0, unit: :milliliter }, lb(7.0)]
  expect supply_of(item, days: 7).days() == 42
}

fn agrees(item: Item, model: Model) -> Bool {
  found = supply_of(item, days: model.day)
  outlook = if found.outlook is :known(usable) { (usable.days, usable.will_spoil) } else { none }
  outlook == model.outlook()
    and found.lots.size == model.lots.size
    and model.lots.all(lot => found.lots.any(held => {
      one = amount_of(1, lot.is_counted).magnitude() * 1000 * found.scale
      held.id == lot.id and held.lot.left * 420 == one * lot.left
    }))
}

test "the pantry agrees with a model that lives through every day" (steps: List<Step>) {
  var item = Item { name: "Rice", pantry: Pantry { day: today } }, model = Model {}
  if each(false, true) { take_step(edit item, edit model, :use_at(1, 3, 20, false)) }
  for step in steps {
    take_step(edit item, edit model, step)
    expect agrees(item, model)
  }
}

test "running a pantry down every day comes to the same as doing it once" (steps: List<Step>) {
  var item = Item { name: "Rice" }, model = Model {}
  for step in [Step.use_at(2, 7, 20, false), :add(7, 2, false, 0, none)] + steps {
    take_step(edit item, edit model, step)
  }

  saved = item.pantry else panic("a lot was added")
  var daily = copy saved
  for day in model.day..model.day + 30 {
    daily = daily.on(days_ago(-day), item.habit)
    expect daily == saved.on(days_ago(-day), item.habit)
  }
}

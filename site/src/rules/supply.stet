// What an item's pantry comes to today: what's left, how long it will last, and what will spoil.
import time { Date }
import ./item { Habit, Item }
import ./pantry { Lot, Pantry }
import ./quantity { Measure, Quantity, Unit }
import ./scales { Portions, specks }

// An amount to show, which is never added up or compared.
pub data Rough { number: F64, unit: Unit }

// A lot as it stands today. `spoiling` is the crumbs of it that she won't get to in time.
pub data Holding { key id: Int, lot: Lot, spoils_on: Date?, spoiling: i128 }

// A lot's turn to be used. It spoils in `days`, and `used` is what she'll get through of it and the
// lots before it.
pub data Turn { days: Int, used: Portions }

// What she can use before it spoils, in the portions that the advice counts in.
pub data Usable { amount: Portions, days: Int, will_spoil: Bool, turns: List<Turn> }

// It's these crumbs, rounded up.
pub spec fn is_portions_of(amount: Portions, crumbs: Int, now: Pantry, habit: Habit) -> Bool {
  (Int(amount) - 1) * now.scale < crumbs * habit.interval.days() <= Int(amount) * now.scale
}

spec fn Turn.is_of(self, now: Pantry, habit: Habit, at: Int) -> Bool {
  require 0 <= at < now.lots.size and now.scale % habit.interval.days() == 0

  @days == now.days_to_use(habit, at)
    and is_portions_of(@used, now.used_before(habit, habit.keeps.days(), at + 1), now, habit)
}

// It's all that she'll get through of the lots, and those are the whole days that it takes.
pub spec fn Usable.is_part_of(self, now: Pantry, habit: Habit) -> Bool {
  require now.scale % habit.interval.days() == 0

  (used, daily) = (now.used_before(habit, habit.keeps.days(), now.lots.size), now.daily_use(habit))
  is_portions_of(@amount, used, now, habit)
    and @days * daily <= used < (@days + 1) * daily
    and @will_spoil == (used < now.lots.sum(lot => Int(lot.left)))
    and @turns.size == now.lots.size
    and every at in 0..now.lots.size { @turns[at].is_of(now, habit, at) }
}

pub type Unknown = no_usage | other_measure(Measure)
pub type Outlook = known(Usable) | unknown(Unknown)

pub type Supply {
  pub readonly lots: List<Holding>,
  pub readonly outlook: Outlook,
  scale: Int,
  usage_unit: Unit?,
}

// Returns none if the item isn't in the pantry.
pub fn Supply.of(item: Item, today: Date) -> Supply? {
  claim (result is none) == (item.pantry is none)
  claim if result is some(found) and item.pantry is some(saved) {
    found.lots.map(held => held.lot) == saved.on(today, item.habit).lots
      and found.outlook == outlook_for(saved.on(today, item.habit), item.habit)
  }

  // She's never told that her supply will last longer than the item keeps.
  claim if result?.outlook is some(:known(usable)) {
    item.habit is some(habit) and 0 <= usable.days <= habit.keeps.days()
  }

  now = (try item.pantry).on(today, item.habit)
  crumbs_used = item.habit.map(habit => now.crumbs_used(habit, habit.keeps.days()))
  lots = List.filled_by(now.lots.size, at => {
    lot = now.lots[at]
    is_used = item.habit is some(habit) and lot.is_used_by(habit)
    Holding {
      id: lot.id,
      lot,
      spoils_on: lot.spoils_on(item.habit),
      spoiling: if is_used and crumbs_used is some(used) { lot.left - used[at] } else { 0 },
    }
  })

  Supply {
    lots,
    outlook: outlook_for(now, item.habit),
    scale: now.scale,
    usage_unit: item.habit?.amount.unit,
  }
}

fn outlook_for(now: Pantry, usage: Habit?) -> Outlook {
  proved require if usage is some(habit) { now.scale % habit.interval.days() == 0 }
  claim (result is :known(_))
    == (usage is some(habit)
      and every lot in now.lots { lot.size.measure() == habit.amount.measure() })
  claim if result is :known(usable) and usage is some(habit) {
    usable.is_part_of(now, habit) and 0 <= usable.days <= habit.keeps.days()
  }

  habit = usage else return :unknown(:no_usage)
  if now.lots.first_where(lot => not lot.is_used_by(habit)) is some(stray) {
    return :unknown(:other_measure(stray.size.measure()))
  }

  keeps = habit.keeps.days()
  var usable: i128 = 0, turns = List<Turn>()
  for at, crumbs in now.crumbs_used(habit, keeps) {
    invariant usable == now.used_before(habit, keeps, at)
    invariant turns.size == at and every i in 0..at { turns[i].is_of(now, habit, i) }

    usable += crumbs
    days = min(keeps, now.lots[at].days_fresh(now.day, habit) else keeps)
    turns.push(Turn { days, used: in_portions(usable, now, habit) })
  }

  :known(Usable {
    amount: in_portions(usable, now, habit),
    days: Int(usable / now.daily_use(habit)),
    will_spoil: usable < now.lots.sum(lot => lot.left),
    turns,
  })
}

// It's rounded up, so that the advice never finds room that isn't there.
fn in_portions(crumbs: i128, now: Pantry, habit: Habit) -> Portions {
  proved require crumbs >= 0 and now.scale % habit.interval.days() == 0
  claim is_portions_of(result, Int(crumbs), now, habit)

  step = now.scale / habit.interval.days()
  (crumbs + step - 1) / step
}

pub fn Supply.days(self) -> Int? {
  if @outlook is :known(usable) { usable.days } else { none }
}

// Returns how many packs of this size some crumbs come to.
pub fn Supply.packs(self, crumbs: i128, size: Quantity) -> F64 {
  F64(crumbs) / F64(specks(size) * @scale)
}

pub fn Supply.rough(self, crumbs: i128, unit: Unit) -> Rough {
  Rough { number: @packs(crumbs, Quantity { amount: 1, unit }), unit }
}

// Returns a total for each measure, in her usage's unit if that fits.
pub fn Supply.left(self) -> List<Rough> {
  @lots.group_by(held => held.lot.size.measure()).map((measure, lots) => {
    unit = if @usage_unit is some(used) and used.measure == measure {
      used
    } else {
      lots[0].lot.size.unit
    }

    @rough(lots.sum(held => held.lot.left), unit)
  })
}

// Returns none if she'll get through every lot that's being used.
pub fn Supply.spoiling(self) -> Rough? {
  crumbs = @lots.sum(held => held.spoiling)
  if crumbs > 0 { @rough(crumbs, try @usage_unit) } else { none }
}

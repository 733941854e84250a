// What's at home of one item. It's saved as it stood on the day of its last change, and any later
// day is worked out from that, so opening the page changes nothing.
import time { Date, days_between }
import ./item { Habit }
import ./quantity { Quantity, Thousandths }
import ./scales { specks, specks_in }

part pantry_spec

pub type PackCount = Thousandths where 0 < it <= 9_999

// A field holds a float, since it would show a Decimal's 2 as 2.000.
pub type TypedStock = F64 where 0.0 <= it <= 9_999.0, "Enter a number from 0 to 9,999."

// Returns none if there are no packs.
pub fn pack_count(typed: TypedStock) -> PackCount? {
  PackCount.of(Thousandths.from_float(typed, :half_up) else panic("the number is small"))
}

// The packs at home, which needn't be the size of those on the shelf.
pub data Packs { count: PackCount, size: Quantity }

// The count's units are thousandths of a pack, so this needs no factor to be in specks.
pub fn Packs.specks(self) -> i128 { @size.magnitude() * @count.units }

// This is the most specks that a lot can have.
const largest_amount: i128 = 4_000_000_000_000_000_000_000

// A pantry splits each speck into `scale` crumbs, as scales.stet explains.
pub type Scale = Int where 1 <= it <= 10_000_000_000
pub type Crumbs = i128 where 0 <= it <= largest_amount * 10_000_000_000

// `size` is that of one pack. A later lot has a higher id.
pub data Lot { key id: Int, size: Quantity, bought: Date, use_by: Date? = none, left: Crumbs }

pub data Pantry { day: Date, scale: Scale = 1, lots: List<Lot> = [] }
  where lots.all(lot => days_between(lot.bought, day) >= 0 and lot.left <= largest_amount * scale)

// Returns the days from `day` until it spoils, or none if nothing says when that is.
pub fn Lot.days_fresh(self, day: Date, habit: Habit?) -> Int? {
  claim (result is none) == (@use_by is none and habit is none)
  claim every later: Date {
    @has_spoiled(later, habit) == (result is some(days) and days_between(day, later) >= days)
  }

  by_label = @use_by.map(last_day => days_between(day, last_day))
  by_age = (habit else return by_label).keeps.days() - days_between(@bought, day)
  min(by_age, by_label else by_age)
}

// This is also none for a day past the end of the calendar.
pub fn Lot.spoils_on(self, habit: Habit?) -> Date? {
  @bought.plus_days(try @days_fresh(@bought, habit))
}

pub fn Lot.is_used_by(self, habit: Habit) -> Bool { @size.measure() == habit.amount.measure() }

// Returns the pantry as it stands today, with its lots in the order that they'll be used. `habit`
// has to have held since the pantry's own day.
pub fn Pantry.on(self, today: Date, habit: Habit?) -> Pantry {
  // Nothing is counted that has spoiled, or has been used up.
  claim every lot in result.lots { lot.left > 0 and not lot.has_spoiled(today, habit) }
  claim if habit is some(usage) { result.is_lower_by(self, usage, days_between(@day, today)) }

  // No lot comes back or grows.
  claim every lot in result.lots {
    any earlier in @lots {
      lot.is_from(earlier) and lot.left * @scale <= earlier.left * result.scale
    }
  }

  claim if habit is some(usage) { result.scale % usage.interval.days() == 0 }

  // A clock that's set back brings nothing back, and uses no day twice.
  day = if @lots.is_empty() or days_between(@day, today) > 0 { today } else { @day }

  var ready = @in_multiple_of(habit?.interval.days() else 1)
  spec unsorted = ready
  ready.lots = ready.lots.sorted_by(
    lot => (lot.days_fresh(@day, habit) else Int.max_value(), lot.bought.day_number(), lot.id)
  )
  now = ready.run_down(day, habit)
  proof if habit is some(usage) {
    rescaling_adds_nothing(unsorted.lots, ready.scale, @lots, @scale, usage)
    prove in_use(ready.lots, usage) == in_use(unsorted.lots, usage)
    days_add_up(now, ready, self, usage, days_between(@day, today))
  }

  now
}

fn Pantry.run_down(self, day: Date, habit: Habit?) -> Pantry {
  proved require if habit is some(usage) { @scale % usage.interval.days() == 0 }
  claim result.day == day and result.scale == @scale
  claim every lot in result.lots { lot.left > 0 and not lot.has_spoiled(day, habit) }
  claim every lot in result.lots {
    any earlier in @lots { lot.is_from(earlier) and lot.left <= earlier.left }
  }

  claim if habit is some(usage) and in_use(result.lots, usage) > 0 {
    in_use(result.lots, usage) + @daily_use(usage) * days_between(@day, day) <= in_use(@lots, usage)
  }

  used = if habit is some(usage) {
    @crumbs_used(usage, days_between(@day, day))
  } else {
    List.filled(@lots.size, i128(0))
  }

  var lots = List<Lot>()
  for at, lot in @lots {
    invariant if habit is some(usage) {
      so_far = @used_before(usage, days_between(@day, day), at)
      in_use(lots, usage) + so_far <= in_use(@lots[..at], usage)
        and (in_use(lots, usage) == 0 or so_far >= @daily_use(usage) * days_between(@day, day))
    }

    has_spoiled = lot.days_fresh(day, habit) is some(days) and days <= 0
    if used[at] < lot.left and not has_spoiled {
      lots.push(Lot { ..lot, left: lot.left - used[at] })
    }
  }

  Pantry { day, scale: @scale, lots }
}

// Returns the crumbs that she uses in a day.
pub fn Pantry.daily_use(self, habit: Habit) -> i128 {
  proved require @scale % habit.interval.days() == 0
  claim result > 0 and result * habit.interval.days() == specks_in(habit.amount) * @scale

  specks(habit.amount) * (@scale / habit.interval.days())
}

// Returns the crumbs of each lot that she uses in the next `days`, taking the lots in order.
pub fn Pantry.crumbs_used(self, habit: Habit, days: Int) -> List<i128> {
  proved require @scale % habit.interval.days() == 0
  claim result.size == @lots.size
  claim every at in 0..@lots.size { result[at] == @used_of_lot(habit, days, at) }
  claim result.sum() == @used_before(habit, days, @lots.size)

  daily = @daily_use(habit)
  var by_lot = List<i128>(), used: i128 = 0
  for at, lot in @lots {
    invariant by_lot.size == at and every i in 0..at { by_lot[i] == @used_of_lot(habit, days, i) }
    invariant used == by_lot.sum() and used == @used_before(habit, days, at)

    time = min(days, lot.days_fresh(@day, habit) else days)
    crumbs = if lot.is_used_by(habit) { (daily * time - used).clamp(0, lot.left) } else { 0 }
    by_lot.push(crumbs)
    used += crumbs
  }

  by_lot
}

pub fn Pantry.lot(self, id: Int) -> Lot? { @lots.first_where(lot => lot.id == id) }

// Returns this pantry with another's lots too.
pub fn Pantry.joined(self, other: Pantry) -> Pantry {
  require @day == other.day

  own = @in_multiple_of(other.scale)
  lots = other.lots.map(lot => Lot { ..lot, left: rescaled(lot.left, other.scale, own.scale) })
  Pantry { ..own, lots: own.lots + lots }
}

// Returns the same pantry, at a scale that `divisor` goes into. That's exact, unless many odd
// intervals have outgrown a Scale. Then each lot is rounded down, by under a millionth of a piece.
fn Pantry.in_multiple_of(self, divisor: Scale) -> Pantry {
  claim result.day == @day and result.scale % divisor == 0 and result.lots.size == @lots.size
  claim every at in 0..@lots.size {
    result.lots[at].is_from(@lots[at])
      and result.lots[at].left * @scale <= @lots[at].left * result.scale
  }

  scale = Scale.of(i128(@scale / @scale.gcd(divisor)) * divisor) else divisor
  lots = @lots.map(lot => Lot { ..lot, left: rescaled(lot.left, @scale, scale) })
  Pantry { day: @day, scale, lots }
}

fn rescaled(crumbs: Crumbs, from: Scale, to: Scale) -> Crumbs {
  claim result * from <= crumbs * to
  claim if to % from == 0 { result * from == crumbs * to }

  if to % from == 0 { crumbs * (to / from) } else { crumbs / from * to }
}

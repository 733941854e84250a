// README.md's rules for running down, stated apart from the code that follows them.
part of pantry

pub spec fn Lot.has_spoiled(self, day: Date, habit: Habit?) -> Bool {
  (@use_by is some(last_day) and days_between(last_day, day) >= 0)
    or (habit is some(usage) and days_between(@bought, day) >= usage.keeps.days())
}

// It's the same lot, whatever is left of it.
spec fn Lot.is_from(self, earlier: Lot) -> Bool {
  (@id, @size, @bought, @use_by) == (earlier.id, earlier.size, earlier.bought, earlier.use_by)
}

pub spec fn Lot.in_use(self, habit: Habit) -> Int {
  if @size.measure() == habit.amount.measure() { Int(@left) } else { 0 }
}

// The crumbs that are in her usage's measure.
pub spec fn in_use(lots: [Lot], habit: Habit) -> Int { lots.sum(lot => lot.in_use(habit)) }

// What's left is no more than there was, less her full usage for each of the days, unless nothing
// is. Both sides are multiplied out, so that nothing is rounded.
spec fn Pantry.is_lower_by(self, earlier: Pantry, habit: Habit, days: Int) -> Bool {
  (now, then) = (in_use(@lots, habit), in_use(earlier.lots, habit))
  used = Int(habit.amount.magnitude()) * 1000 * days
  now == 0
    or (now * habit.interval.days() + used * @scale) * earlier.scale
      <= then * habit.interval.days() * @scale
}

// What she gets through of the first `count` lots in `days`. Each takes its turn once those before
// it are finished or have spoiled, and is used until it's finished or spoils too.
pub spec fn Pantry.used_before(self, habit: Habit, days: Int, count: Int) -> Int {
  require 0 <= count <= @lots.size and @scale % habit.interval.days() == 0
  claim 0 <= result <= @daily_use(habit) * max(days, 0)

  if count == 0 { return 0 }
  (lot, earlier) = (@lots[count - 1], @used_before(habit, days, count - 1))
  time = min(days, lot.days_fresh(@day, habit) else days)
  max(earlier, min(earlier + lot.in_use(habit), @daily_use(habit) * time))
}

pub spec fn Pantry.portion(self, habit: Habit, days: Int, at: Int) -> Int {
  require 0 <= at < @lots.size and @scale % habit.interval.days() == 0

  @used_before(habit, days, at + 1) - @used_before(habit, days, at)
}

proof fn rescaling_adds_nothing(after: [Lot], to: Scale, before: [Lot], from: Scale, habit: Habit) {
  require after.size == before.size
  require every at in 0..after.size {
    after[at].size == before[at].size and after[at].left * from <= before[at].left * to
  }

  claim in_use(after, habit) * from <= in_use(before, habit) * to

  if after.size > 0 {
    rescaling_adds_nothing(after[1..], to, before[1..], from, habit)
  }
}

proof fn days_add_up(now: Pantry, ready: Pantry, saved: Pantry, habit: Habit, days: Int) {
  spec (left, had) = (in_use(now.lots, habit), in_use(ready.lots, habit))

  require now.scale == ready.scale and ready.scale % habit.interval.days() == 0
  require had * saved.scale <= in_use(saved.lots, habit) * ready.scale
  require left == 0 or left + ready.daily_use(habit) * days <= had

  claim now.is_lower_by(saved, habit, days)

  if left != 0 {
    total = left + ready.daily_use(habit) * days
    mul_monotonic(
      total * saved.scale,
      in_use(saved.lots, habit) * ready.scale,
      habit.interval.days(),
    )
  }
}

pub proof fn more_lots_give_more(now: Pantry, habit: Habit, days: Int, fewer: Int, more: Int) {
  require 0 <= fewer <= more <= now.lots.size and now.scale % habit.interval.days() == 0
  claim now.used_before(habit, days, fewer) <= now.used_before(habit, days, more)

  if fewer < more { more_lots_give_more(now, habit, days, fewer, more - 1) }
}

// README.md's rules for running down, stated apart from the code that follows them.
part of pantry

pub spec fn Lot.has_spoiled(self, day: Date, habit: Habit?) -> Bool {
  (@use_by is some(last_day) and days_between(last_day, day) >= 0)
    or (habit is some(usage) and days_between(@bought, day) >= usage.keeps.days())
}

// It's the same lot, whatever is left of it.
spec fn Lot.is_from(self, earlier: Lot) -> Bool {
  (@id, @size, @bought, @use_by) == (earlier.id, earlier.size, earlier.bought, earlier.use_by)
}

pub spec fn Lot.in_use(self, habit: Habit) -> Int {
  if @size.measure() == habit.amount.measure() { Int(@left) } else { 0 }
}

// The crumbs that are in her usage's measure.
pub spec fn in_use(lots: [Lot], habit: Habit) -> Int { lots.sum(lot => lot.in_use(habit)) }

// What's left is no more than there was, less her full usage for each of the days, unless nothing
// is. Both sides are multiplied out, so that nothing is rounded.
spec fn Pantry.is_lower_by(self, earlier: Pantry, habit: Habit, days: Int) -> Bool {
  (now, then) = (in_use(@lots, habit), in_use(earlier.lots, habit))
  used = specks_in(habit.amount) * days
  now == 0
    or (now * habit.interval.days() + used * @scale) * earlier.scale
      <= then * habit.interval.days() * @scale
}

// What she gets through of the first `count` lots in `days`. Each takes its turn once those before
// it are finished or have spoiled, and is used until it's finished or spoils too.
pub spec fn Pantry.used_before(self, habit: Habit, days: Int, count: Int) -> Int {
  require 0 <= count <= @lots.size and @scale % habit.interval.days() == 0
  claim 0 <= result <= @daily_use(habit) * max(days, 0)

  if count == 0 { return 0 }
  (lot, earlier) = (@lots[count - 1], @used_before(habit, days, count - 1))
  time = min(days, lot.days_fresh(@day, habit) else days)
  max(earlier, min(earlier + lot.in_use(habit), @daily_use(habit) * time))
}

// The days that she has to use a lot in.
pub spec fn Pantry.days_to_use(self, habit: Habit, at: Int) -> Int {
  require 0 <= at < @lots.size

  min(habit.keeps.days(), @lots[at].days_fresh(@day, habit) else habit.keeps.days())
}

pub spec fn Pantry.used_of_lot(self, habit: Habit, days: Int, at: Int) -> Int {
  require 0 <= at < @lots.size and @scale % habit.interval.days() == 0

  @used_before(habit, days, at + 1) - @used_before(habit, days, at)
}

proof fn rescaling_adds_nothing(after: [Lot], to: Scale, before: [Lot], from: Scale, habit: Habit) {
  require after.size == before.size
  require every at in 0..after.size {
    after[at].size == before[at].size and after[at].left * from <= before[at].left * to
  }

  claim in_use(after, habit) * from <= in_use(before, habit) * to

  if after.size > 0 {
    rescaling_adds_nothing(after[1..], to, before[1..], from, habit)
  }
}

proof fn days_add_up(now: Pantry, ready: Pantry, saved: Pantry, habit: Habit, days: Int) {
  spec (left, had) = (in_use(now.lots, habit), in_use(ready.lots, habit))

  require now.scale == ready.scale and ready.scale % habit.interval.days() == 0
  require had * saved.scale <= in_use(saved.lots, habit) * ready.scale
  require left == 0 or left + ready.daily_use(habit) * days <= had

  claim now.is_lower_by(saved, habit, days)

  if left != 0 {
    total = left + ready.daily_use(habit) * days
    mul_monotonic(
      total * saved.scale,
      in_use(saved.lots, habit) * ready.scale,
      habit.interval.days(),
    )
  }
}

pub proof fn more_lots_give_more(now: Pantry, habit: Habit, days: Int, fewer: Int, more: Int) {
  require 0 <= fewer <= more <= now.lots.size and now.scale % habit.interval.days() == 0
  claim now.used_before(habit, days, fewer) <= now.used_before(habit, days, more)

  if fewer < more { more_lots_give_more(now, habit, days, fewer, more - 1) }
}

// It's `now` with one more lot, at `place`, and the lots are in the order that they spoil.
pub spec fn Pantry.adds_lot_to(self, now: Pantry, habit: Habit, place: Int) -> Bool {
  (@day, @scale, @lots.size) == (now.day, now.scale, now.lots.size + 1)
    and @scale % habit.interval.days() == 0
    and 0 <= place <= now.lots.size
    and (every at in 0..now.lots.size {
      now.lots[at] == @lots[if at < place { at } else { at + 1 }]
    })
    and every later in 0..@lots.size {
      every earlier in 0..later { @days_to_use(habit, earlier) <= @days_to_use(habit, later) }
    }
}

// She gets through all of a new lot on top of the first `count`, exactly when it fits in its own
// time, and in that of each lot that it goes before.
pub proof fn added_lot_is_all_gain(
  now: Pantry,
  after: Pantry,
  habit: Habit,
  place: Int,
  count: Int,
) {
  require after.adds_lot_to(now, habit, place) and 0 <= count <= now.lots.size
  require after.lots[place].in_use(habit) > 0

  spec (keeps, daily) = (habit.keeps.days(), now.daily_use(habit))
  spec (crumbs, fresh) = (after.lots[place].in_use(habit), after.days_to_use(habit, place))
  spec used = now.used_before(habit, keeps, count)
  spec fits = crumbs <= daily * fresh and every at in 0..count {
    now.used_before(habit, keeps, at + 1) + crumbs <= daily * max(fresh, now.days_to_use(habit, at))
  }

  claim if count <= place {
    after.used_before(habit, keeps, count) == used and fits == (used + crumbs <= daily * fresh)
  }

  claim if count >= place {
    gain = after.used_before(habit, keeps, count + 1) - used
    gain <= crumbs and fits == (gain == crumbs)
  }

  claim if fits {
    used + crumbs <= daily * after.days_to_use(habit, max(count, place))
  }

  if count > 0 { added_lot_is_all_gain(now, after, habit, place, count - 1) }
  if count > place {
    mul_monotonic(after.days_to_use(habit, count - 1), after.days_to_use(habit, count), Int(daily))
  }
}

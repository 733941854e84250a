// The advice's sums, held against what the pantry would really throw out.
part of advice

// The pantry has room for a count exactly when she'd get through all of that much more with it, so
// that no more spoils. `after` has the purchase at `place`, among lots in the order that they
// spoil.
pub proof fn room_means_no_more_spoils(
  given: Situation,
  count: Packages,
  now: Pantry,
  after: Pantry,
  place: Int,
) {
  spec (habit, keeps) = (given.habit, given.habit.keeps.days())

  require given.at_home is some(:in_pantry(usable))
    and after.adds_lot_to(now, habit, place)
    and usable.is_part_of(now, habit)
  require count > 0 and after.days_to_use(habit, place) == given.days_fresh()
  require after.lots[place].in_use(habit)
    == count * 1000 * Int(given.tag.size.magnitude()) * now.scale

  claim given.has_room_for(count)
    == (after.used_before(habit, keeps, after.lots.size)
      == now.used_before(habit, keeps, now.lots.size) + after.lots[place].in_use(habit))

  crumbs = after.lots[place].in_use(habit)
  fresh = given.days_fresh()
  pantry.added_lot_is_all_gain(now, after, habit, place, now.lots.size)
  fits_in_crumbs(given, count, now, 0, 0, fresh)
  turns = given.turns()
  prove every at in 0..now.lots.size {
    days = max(fresh, now.days_to_use(habit, at))
    given.fits(count, Int(turns[at].used), days)
      == (now.used_before(habit, keeps, at + 1) + crumbs <= now.daily_use(habit) * days)
  } by {
    fits_in_crumbs(
      given,
      count,
      now,
      turns[at].used,
      now.used_before(habit, keeps, at + 1),
      max(fresh, now.days_to_use(habit, at)),
    )
  }

  if given.at_home is some(:in_pantry(usable)) {
    fits_in_crumbs(
      given,
      count,
      now,
      usable.amount,
      now.used_before(habit, keeps, now.lots.size),
      keeps,
    )
    prove given.is_used_within(count, keeps) == given.fits(count, Int(usable.amount), keeps)
  }

  unfold given.has_room_for(count)
  unfold given.is_finished(count)
}

// With no use-by date, the only limit is the time that the item keeps.
pub proof fn no_use_by_means_the_full_time(given: Situation, count: Packages, now: Pantry) {
  spec (habit, keeps) = (given.habit, given.habit.keeps.days())

  require now.scale % habit.interval.days() == 0 and given.use_by is none
  require if given.at_home is some(:in_pantry(usable)) { usable.is_part_of(now, habit) }

  claim given.has_room_for(count) == given.is_used_within(count, keeps)
  claim given.is_finished(count) == given.is_used_within(count, keeps)

  if given.at_home is some(:in_pantry(usable)) {
    prove every at in 0..now.lots.size { usable.turns[at].used <= usable.amount } by {
      pantry.more_lots_give_more(now, habit, keeps, at + 1, now.lots.size)
    }
  }
}

// Rounding up what's at home changes no answer, since the other terms are whole.
proof fn fits_in_crumbs(
  given: Situation,
  count: Packages,
  now: Pantry,
  other: Portion,
  crumbs: Int,
  days: Int,
) {
  spec (habit, bought) = (given.habit, count * 1000 * Int(given.tag.size.magnitude()))

  require now.scale % habit.interval.days() == 0 and is_portion_of(other, crumbs, now, habit)

  claim given.fits(count, Int(other), days)
    == (crumbs + bought * now.scale <= now.daily_use(habit) * days)

  holds_in_crumbs(
    crumbs,
    Int(other),
    bought,
    Int(now.daily_use(habit)),
    Int(habit.amount.magnitude()) * 1000,
    days,
    habit.interval.days(),
    now.scale,
  )
}

proof fn holds_in_crumbs(
  crumbs: Int,
  usable: Int,
  bought: Int,
  daily: Int,
  usage: Int,
  days: Int,
  interval: Int,
  scale: Int,
) {
  require interval > 0 and scale > 0 and daily * interval == usage * scale
  require (usable - 1) * scale < crumbs * interval <= usable * scale
  claim (bought * interval + usable <= days * usage) == (crumbs + bought * scale <= daily * days)

  if bought * interval + usable <= days * usage {
    mul_monotonic(bought * interval + usable, days * usage, scale)
  } else {
    mul_monotonic(days * usage, bought * interval + usable - 1, scale)
  }
}

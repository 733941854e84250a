// The count's lemmas, and the rules that compare two counts or hold one against the pantry.
part of advice

proof fn more_lasts_longer(given: Situation, fewer: Int, more: Int, days: Int) {
  claim if fewer <= more and given.lasts(fewer, days) { given.lasts(more, days) }
}

// An ordinary price is advised as if the rank didn't count. A high one never gets more than that,
// and a good one never gets fewer.
pub proof fn price_steers_the_right_way(given: Situation) {
  claim if given.advise() returns some(steered)
      and Situation { ..given, verdict: :ordinary }.advise() returns some(plain) {
    match given.verdict {
      :high => steered.count <= plain.count
      :good | :lowest => steered.count >= plain.count
      :first | :ordinary => steered.count == plain.count
    }
  }

  usual = Situation { ..given, verdict: :ordinary }
  fewer = given.fewest_that_last(given.days_to_cover())
  more = usual.fewest_that_last(usual.days_to_cover())
  prove fewer <= more
  group_stays_worth_completing(given.tag, fewer, more)
}

// If she'd complete a group for a week's need, a larger need fills that group or completes it too.
proof fn group_stays_worth_completing(tag: Tag, fewer: Packages, more: Packages) {
  spec whole = fewer + rest_of_group(tag, fewer)
  claim if is_worth_completing(tag, :high, fewer) and fewer <= more < whole {
    is_worth_completing(tag, :ordinary, more) and more + rest_of_group(tag, more) == whole
  }

  if fewer <= more < whole { prove more / tag.group_size() == fewer / tag.group_size() }
}

// If the pantry's days of supply reach through the plan, she's told to buy none.
pub proof fn full_pantry_gets_none(given: Situation, now: Pantry) {
  require now.scale % given.habit.interval.days() == 0

  claim if given.at_home is some(:in_pantry(usable))
      and usable.is_part_of(now, given.habit)
      and usable.days >= given.days_to_cover()
      and given.advise() returns some(advice) {
    advice.count == 0
  }

  if given.at_home is some(:in_pantry(usable))
      and usable.is_part_of(now, given.habit)
      and usable.days >= given.days_to_cover() {
    lasts_in_crumbs(
      now.used_before(given.habit, given.habit.keeps.days(), now.lots.size),
      Int(usable.amount),
      Int(now.daily_use(given.habit)),
      specks_in(given.habit.amount),
      given.days_to_cover(),
      given.habit.interval.days(),
      now.scale,
    )
    prove given.lasts(0, given.days_to_cover())
  }
}

// The pantry has room for a count exactly when she'd get through all of that much more with it, so
// that no more spoils. `after` has the purchase at `place`, among lots in the order that they
// spoil.
pub proof fn room_means_no_more_spoils(
  given: Situation,
  count: Packages,
  now: Pantry,
  after: Pantry,
  place: Int,
) {
  spec (habit, keeps) = (given.habit, given.habit.keeps.days())

  require given.at_home is some(:in_pantry(usable))
    and after.adds_lot_to(now, habit, place)
    and usable.is_part_of(now, habit)
  require count > 0 and after.days_to_use(habit, place) == given.days_fresh()
  require after.lots[place].in_use(habit) == count * specks_in(given.tag.size) * now.scale

  claim given.has_room_for(count)
    == (after.used_before(habit, keeps, after.lots.size)
      == now.used_before(habit, keeps, now.lots.size) + after.lots[place].in_use(habit))

  crumbs = after.lots[place].in_use(habit)
  fresh = given.days_fresh()
  pantry.added_lot_is_all_gain(now, after, habit, place, now.lots.size)
  fits_in_crumbs(given, count, now, 0, 0, fresh)
  turns = given.turns()
  prove every at in 0..now.lots.size {
    days = max(fresh, now.days_to_use(habit, at))
    given.fits(count, Int(turns[at].used), days)
      == (now.used_before(habit, keeps, at + 1) + crumbs <= now.daily_use(habit) * days)
  } by {
    fits_in_crumbs(
      given,
      count,
      now,
      turns[at].used,
      now.used_before(habit, keeps, at + 1),
      max(fresh, now.days_to_use(habit, at)),
    )
  }

  if given.at_home is some(:in_pantry(usable)) {
    fits_in_crumbs(
      given,
      count,
      now,
      usable.amount,
      now.used_before(habit, keeps, now.lots.size),
      keeps,
    )
    prove given.is_used_within(count, keeps) == given.fits(count, Int(usable.amount), keeps)
  }

  unfold given.has_room_for(count)
  unfold given.is_finished(count)
}

// With no use-by date, the only limit is the time that the item keeps.
pub proof fn no_use_by_means_the_full_time(given: Situation, count: Packages, now: Pantry) {
  spec (habit, keeps) = (given.habit, given.habit.keeps.days())

  require now.scale % habit.interval.days() == 0 and given.use_by is none
  require if given.at_home is some(:in_pantry(usable)) { usable.is_part_of(now, habit) }

  claim given.has_room_for(count) == given.is_used_within(count, keeps)
  claim given.is_finished(count) == given.is_used_within(count, keeps)

  if given.at_home is some(:in_pantry(usable)) {
    prove every at in 0..now.lots.size { usable.turns[at].used <= usable.amount } by {
      pantry.more_lots_give_more(now, habit, keeps, at + 1, now.lots.size)
    }
  }
}

// Rounding up what's at home changes no answer, since the other terms are whole.
proof fn fits_in_crumbs(
  given: Situation,
  count: Packages,
  now: Pantry,
  other: Portions,
  crumbs: Int,
  days: Int,
) {
  spec (habit, bought) = (given.habit, count * specks_in(given.tag.size))

  require now.scale % habit.interval.days() == 0 and is_portions_of(other, crumbs, now, habit)

  claim given.fits(count, Int(other), days)
    == (crumbs + bought * now.scale <= now.daily_use(habit) * days)

  holds_in_crumbs(
    crumbs,
    Int(other),
    bought,
    Int(now.daily_use(habit)),
    specks_in(habit.amount),
    days,
    habit.interval.days(),
    now.scale,
  )
}

// The last two are the bare arithmetic of going from crumbs to portions. If the crumbs last for
// some days, so do their portions.
proof fn lasts_in_crumbs(
  crumbs: Int,
  usable: Int,
  daily: Int,
  usage: Int,
  days: Int,
  interval: Int,
  scale: Int,
) {
  require interval > 0 and scale > 0 and daily * interval == usage * scale
  require crumbs * interval <= usable * scale and days * daily <= crumbs
  claim days * usage <= usable
}

// A purchase fits beside the crumbs exactly when it fits beside their portions.
proof fn holds_in_crumbs(
  crumbs: Int,
  usable: Int,
  bought: Int,
  daily: Int,
  usage: Int,
  days: Int,
  interval: Int,
  scale: Int,
) {
  require interval > 0 and scale > 0 and daily * interval == usage * scale
  require (usable - 1) * scale < crumbs * interval <= usable * scale
  claim (bought * interval + usable <= days * usage) == (crumbs + bought * scale <= daily * days)

  if bought * interval + usable <= days * usage {
    mul_monotonic(bought * interval + usable, days * usage, scale)
  } else {
    mul_monotonic(days * usage, bought * interval + usable - 1, scale)
  }
}

// The terms of the count's claims, stated apart from the code that follows them.
part of advice

// These are about `count` new packages and those at home, each at its own size. They count in
// portions, so that nothing is rounded.
spec fn Situation.supply(self, count: Int) -> Int {
  bought = count * specks_in(@tag.size)
  match @at_home {
    none => bought * @habit.interval.days()
    some(:typed(packs)) =>
      (bought + packs.count.units * Int(packs.size.magnitude())) * @habit.interval.days()
    some(:in_pantry(usable)) => bought * @habit.interval.days() + Int(usable.amount)
  }
}

spec fn Situation.lasts(self, count: Int, days: Int) -> Bool {
  opaque

  @supply(count) >= days * specks_in(@habit.amount)
}

pub spec fn Situation.is_used_within(self, count: Int, days: Int) -> Bool {
  opaque

  @supply(count) <= days * specks_in(@habit.amount)
}

// The new packages and `other` can all be used in `days`.
spec fn Situation.fits(self, count: Int, other: Int, days: Int) -> Bool {
  opaque

  count * specks_in(@tag.size) * @habit.interval.days() + other <= days * specks_in(@habit.amount)
}

// They're finished while they're fresh, after those of these lots that spoil no later.
spec fn Situation.fits_after(self, count: Int, turns: [Turn]) -> Bool {
  every turn in turns {
    turn.days > @days_fresh() or @fits(count, Int(turn.used), @days_fresh())
  }
}

// Those of these lots that spoil later are still used in time, after them.
spec fn Situation.fits_before(self, count: Int, turns: [Turn]) -> Bool {
  every turn in turns {
    turn.days <= @days_fresh() or @fits(count, Int(turn.used), turn.days)
  }
}

// None of them would spoil. If they keep for the full time, everything at home goes first.
spec fn Situation.is_finished(self, count: Int) -> Bool {
  opaque

  @fits(count, 0, @days_fresh())
    and (@days_fresh() < @habit.keeps.days() or @is_used_within(count, @days_fresh()))
    and @fits_after(count, @turns())
}

// Nor would any more of what's at home.
spec fn Situation.has_room_for(self, count: Int) -> Bool {
  opaque

  @is_finished(count)
    and @is_used_within(count, @habit.keeps.days())
    and @fits_before(count, @turns())
}

// The supply is good for these whole days, and by one more it's used up or has spoiled.
spec fn Situation.runs_out_after(self, count: Int, days: Int) -> Bool {
  keeps = @habit.keeps.days()
  @lasts(count, days) and days <= keeps and (days == keeps or not @lasts(count, days + 1))
}

spec fn Situation.has_too_much(self) -> Bool {
  not @is_used_within(0, @habit.keeps.days())
    or (@at_home is some(:in_pantry(usable)) and usable.will_spoil)
}

// The packages that `count` leaves out of the offer's last group.
spec fn rest_of_group(tag: Tag, count: Packages) -> Int {
  tag.group_size() - count % tag.group_size()
}

// The price is good, or she needs at least half of the last group anyway, or the rest of it would
// cost nothing.
spec fn is_worth_completing(tag: Tag, verdict: Verdict, needed: Packages) -> Bool {
  opaque

  rest = rest_of_group(tag, needed)
  rest < tag.group_size()
    and needed + rest <= max_packages
    and (verdict is :good | :lowest
      or rest * 2 <= tag.group_size()
      or tag.bill(needed + rest).total() <= tag.bill(needed).total())
}

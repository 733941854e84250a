// How many packages to buy today. `Situation.advise` gives the answer.
import time { Date, days_between }
import ./history { Verdict }
import ./item { Habit }
import ./pantry { Packs, Pantry }
import ./scales { Portions, specks, specks_in }
import ./supply { Turn, Usable, is_portions_of }
import ./tag { Packages, Tag, max_packages }

part advice_spec
part advice_proof

// With no sale in sight, or at a high price, she buys for a week, which is about one shopping trip.
const trip_days = 7

// What's at home. Typed packs are taken to be fresh, and of the pantry only the usable part counts.
pub type Stock = typed(Packs) | in_pantry(Usable)

// `verdict` is how the tag ranks, and `use_by` is the date on today's package.
pub data Situation {
  day: Date,
  tag: Tag,
  verdict: Verdict,
  habit: Habit,
  next_sale: Date? = none,
  at_home: Stock? = none,
  use_by: Date? = none,
}

pub type Reason =
  | covers_wait  // It's the fewest that will last, which may be none.
  | completes_offer  // It's more than that, to make up the offer's multiple.
  | would_spoil  // It's fewer than that, since another would spoil.
  | crowds_out  // It's fewer than that, since something at home would spoil in another's place.

// `days_supplied` is how long these and the ones at home will last, until they run out or spoil.
pub data Advice {
  count: Packages,
  reason: Reason,
  days_supplied: Int,
  spoils_at_home: Bool = false,
}

// Returns none if no sale is expected, or if it's already due.
pub fn Situation.days_to_sale(self) -> Int? {
  claim if @next_sale is some(sale) and days_between(@day, sale) > 0 {
    result == days_between(@day, sale)
  } else {
    result is none
  }

  wait = days_between(@day, try @next_sale)
  if wait > 0 { wait } else { none }
}

// Returns whether a high price makes her plan for less than the wait for the next sale.
pub fn Situation.is_plan_shortened(self) -> Bool {
  claim result == (@verdict == :high and @next_sale is some(sale) and days_between(@day, sale) > 7)

  @verdict == :high and @days_to_sale() is some(wait) and wait > trip_days
}

pub fn Situation.days_to_cover(self) -> Int {
  claim result > 0
  claim if @next_sale is some(sale) and days_between(@day, sale) > 0 {
    wait = days_between(@day, sale)
    result == if @verdict == :high { min(wait, 7) } else { wait }
  } else {
    result == 7
  }

  if @is_plan_shortened() { return trip_days }
  @days_to_sale() else trip_days
}

pub fn Situation.days_fresh(self) -> Int {
  // Only a use-by date cuts it short, so spoiling is never an excuse for buying too few.
  claim result == @habit.keeps.days()
    or (@use_by is some(last_day) and result == max(days_between(@day, last_day), 0))
  claim result <= @habit.keeps.days()
  claim if @use_by is some(last_day) { result <= max(days_between(@day, last_day), 0) }

  keeps = @habit.keeps.days()
  days_between(@day, @use_by else return keeps).clamp(0, keeps)
}

// scales.stet says what a portion is.
fn Situation.daily_portions(self) -> i128 { specks(@habit.amount) }

fn Situation.package_portions(self) -> i128 { specks(@tag.size) * @habit.interval.days() }

fn Situation.home_portions(self) -> i128 {
  match @at_home {
    none => 0
    some(:typed(packs)) => packs.specks() * @habit.interval.days()
    some(:in_pantry(usable)) => usable.amount
  }
}

// Typed packs have no turns of their own, since they keep for the item's full time.
fn Situation.turns(self) -> [Turn] {
  if @at_home is some(:in_pantry(usable)) { usable.turns } else { [] }
}

fn Situation.fewest_that_last(self, days: Int) -> Packages {
  claim result == max_packages or @lasts(result, days)
  claim result == 0 or not @lasts(result - 1, days)

  (short, package) = (@daily_portions() * days - @home_portions(), @package_portions())
  Int(min((max(short, 0) + package - 1) / package, max_packages))
}

// Returns the most packages that she can get through in `days`, along with `other` portions.
fn Situation.most_that_fit(self, other: i128, days: Int) -> Packages {
  claim every count in 1..=max_packages { @fits(count, Int(other), days) == (count <= result) }

  spare = @daily_portions() * days - other
  Int(min(max(spare, 0) / @package_portions(), max_packages))
}

// Returns the most packages that she'd finish, after whatever spoils no later than they do.
fn Situation.most_finished(self) -> Packages {
  claim every count in 1..=max_packages { @is_finished(count) == (count <= result) }

  fresh = @days_fresh()
  var most = @most_that_fit(if fresh < @habit.keeps.days() { 0 } else { @home_portions() }, fresh)
  spec first = most
  for at, turn in @turns() {
    invariant every count in 1..=max_packages {
      (count <= most) == (count <= first and @fits_after(count, @turns()[..at]))
    }

    if turn.days <= fresh { most = min(most, @most_that_fit(turn.used, fresh)) }
  }

  most
}

// Returns the most of those that also leave time for whatever spoils later.
fn Situation.room(self) -> Packages {
  claim every count in 1..=max_packages { @has_room_for(count) == (count <= result) }

  fresh = @days_fresh()
  var most = min(@most_finished(), @most_that_fit(@home_portions(), @habit.keeps.days()))
  spec first = most
  for at, turn in @turns() {
    invariant every count in 1..=max_packages {
      (count <= most) == (count <= first and @fits_before(count, @turns()[..at]))
    }

    if turn.days > fresh { most = min(most, @most_that_fit(turn.used, turn.days)) }
  }

  most
}

// Returns the next multiple of the offer, if it's worth going up to.
fn round_up_to_offer(tag: Tag, verdict: Verdict, needed: Packages) -> Packages? {
  claim (result is not none) == is_worth_completing(tag, verdict, needed)
  claim if result is some(count) { count == needed + rest_of_group(tag, needed) }
  claim if result is some(count) {
    needed < count < needed + tag.group_size() and count % tag.group_size() == 0
  }

  bill = tag.bill(needed)
  prove bill.singles == needed % tag.group_size()
  if bill.singles == 0 { return none }
  rounded = try Packages.of((bill.groups + 1) * tag.group_size())
  is_worth_it = verdict is :good | :lowest
    or bill.singles * 2 >= tag.group_size()
    or tag.bill(rounded).total() <= bill.total()
  if is_worth_it { rounded } else { none }
}

// Returns none unless the package, the habit and any packs at home are all in one measure.
pub fn Situation.advise(self) -> Advice? {
  claim (result is none)
    == (@tag.size.measure() != @habit.amount.measure()
      or (@at_home is some(:typed(packs)) and packs.size.measure() != @tag.size.measure()))

  // She's never told to buy more than she can use before it spoils.
  claim if result is some(advice) and advice.count > 0 {
    @is_used_within(advice.count, @habit.keeps.days())
  }

  claim if result is some(advice) and advice.count > 0 and @use_by is some(last_day) {
    @fits(advice.count, 0, days_between(@day, last_day))
  }

  // Nor so much that something at home spoils instead.
  claim if result is some(advice) and advice.count > 0 { @has_room_for(advice.count) }

  // She's never told that her supply will last longer than the item keeps.
  claim if result is some(advice) { advice.days_supplied <= @habit.keeps.days() }

  // She's never told to buy any when what's at home will last through the days that are planned.
  claim if result is some(advice) and @lasts(0, @days_to_cover()) { advice.count == 0 }

  // At a good price, no package misses the offer, unless the rest of its group would spoil or
  // overflow the cart.
  claim if result is some(advice) and @verdict is :good | :lowest {
    whole = advice.count + rest_of_group(@tag, advice.count)
    advice.count % @tag.group_size() == 0 or whole > max_packages or not @has_room_for(whole)
  }

  // It's enough to last, unless one more would spoil or the cart is full.
  claim if result is some(advice) and not @lasts(advice.count, @days_to_cover()) {
    advice.count == max_packages or not @has_room_for(advice.count + 1)
  }

  // One fewer wouldn't last, unless it makes up an offer's multiple.
  claim if result is some(advice)
      and advice.count > 0
      and @lasts(advice.count - 1, @days_to_cover()) {
    advice.count % @tag.group_size() == 0
      and not @lasts(advice.count - @tag.group_size(), @days_to_cover())
  }

  // An offer's group is completed exactly when that's worth it and none of it would spoil.
  spec fewest = @fewest_that_last(@days_to_cover())
  claim if result is some(advice) {
    (advice.count > fewest)
      == (is_worth_completing(@tag, @verdict, fewest)
        and @has_room_for(fewest + rest_of_group(@tag, fewest)))
  }

  // The reason says truly how the count differs from the fewest that would last.
  claim if result is some(advice) {
    match advice.reason {
      :covers_wait => advice.count == fewest
      :completes_offer => advice.count > fewest and advice.count % @tag.group_size() == 0
      :would_spoil => advice.count < fewest and not @is_finished(advice.count + 1)
      :crowds_out => advice.count < fewest
        and @is_finished(advice.count + 1)
        and not @has_room_for(advice.count + 1)
    }
  }

  claim if result is some(advice) { @runs_out_after(advice.count, advice.days_supplied) }

  // She's warned just when what's at home can't all be used in time. The use-by date isn't its own.
  claim if result is some(advice) { advice.spoils_at_home == @has_too_much() }

  if @tag.size.measure() != @habit.amount.measure() { return none }
  if @at_home is some(:typed(packs)) and packs.size.measure() != @tag.size.measure() { return none }
  needed = @fewest_that_last(@days_to_cover())
  limit = @room()

  // A full group lasts, since fewer do.
  proof more_lasts_longer(self, needed, needed + rest_of_group(@tag, needed), @days_to_cover())

  // One group fewer, which is up to 99 packages, wouldn't.
  prove every count in -99..needed { needed == 0 or not @lasts(count, @days_to_cover()) }

  // What's used while it's fresh is used by the use-by date.
  prove every count in 1..=limit {
    if @use_by is some(last_day) { @fits(count, 0, days_between(@day, last_day)) }
  }

  if needed > limit {
    return @advice_to_buy(limit, if limit == @most_finished() { :would_spoil } else { :crowds_out })
  }

  if round_up_to_offer(@tag, @verdict, needed) is some(rounded) and rounded <= limit {
    return @advice_to_buy(rounded, :completes_offer)
  }

  @advice_to_buy(needed, :covers_wait)
}

fn Situation.advice_to_buy(self, count: Packages, reason: Reason) -> Advice {
  claim result.count == count and result.reason == reason
  claim @runs_out_after(count, result.days_supplied)
  claim result.spoils_at_home == @has_too_much()

  keeps = @habit.keeps.days()
  days = (@package_portions() * count + @home_portions()) / @daily_portions()
  spoils_at_home = @home_portions() > @daily_portions() * keeps
    or (@at_home is some(:in_pantry(usable)) and usable.will_spoil)
  Advice { count, reason, days_supplied: Int(min(days, keeps)), spoils_at_home }
}

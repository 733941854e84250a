import ./examples { days_ago, ounces, today }
import ./item { PeriodCount, Span }
import ./pantry { PackCount }
import ./quantity { Amount, Quantity, Thousandths }
import ./tag { Offer }

// The household uses an ounce a day, so a package lasts ten days.
fn situation(wait: Int, keeps: PeriodCount = 365, offer: Offer = :marked_down) -> Situation {
  Situation {
    day: today,
    tag: Tag { size: ounces(10), price: 3, offer },
    verdict: :ordinary,
    habit: Habit {
      amount: ounces(7),
      interval: Span { count: 1, period: :week },
      keeps: Span { count: keeps, period: :day },
    },
    next_sale: days_ago(-wait),
  }
}

fn packs(count: PackCount, size: Amount) -> Stock { :typed(Packs { count, size: ounces(size) }) }

fn advised(given: Situation) -> (Int, Reason) {
  advice = given.advise() else panic("the measures match")
  (advice.count, advice.reason)
}

test "she buys the fewest that last until the next sale" {
  expect advised(situation(40)) == (4, :covers_wait)
  expect situation(41).advise() == Advice { count: 5, reason: :covers_wait, days_supplied: 50 }
}

test "with no sale in sight, she buys for a week" {
  expect Situation { ..situation(40), next_sale: none }.days_to_cover() == 7
  expect situation(0).days_to_cover() == 7 and situation(-30).days_to_cover() == 7
  expect situation(1).days_to_cover() == 1
}

test "at a high price, she buys for a week, or until the next sale if that's sooner" {
  plans = [-1, 0, 1, 6, 7, 8, 9000].map(wait => {
    given = Situation { ..situation(wait), verdict: :high }
    (given.days_to_cover(), given.is_plan_shortened())
  })

  expect plans == [(7, false), (7, false), (1, false), (6, false), (7, false), (7, true), (7, true)]
  expect advised(Situation { ..situation(60, keeps: 9), verdict: :high }) == (0, :would_spoil)
}

test "what's at home counts toward the wait, and toward spoiling" {
  expect advised(Situation { ..situation(40), at_home: packs(1.5, 10) }) == (3, :covers_wait)
  expect advised(Situation { ..situation(40), at_home: packs(4, 10) }) == (0, :covers_wait)
  expect advised(Situation { ..situation(40, keeps: 40), at_home: packs(1.5, 10) })
    == (2, :would_spoil)
}

test "the packs at home count at their own size" {
  expect Situation { ..situation(40), at_home: packs(3, 4) }.advise()
    == Advice { count: 3, reason: :covers_wait, days_supplied: 42 }
}

test "she buys no more than she can finish, even if that's none" {
  expect advised(situation(60, keeps: 30)) == (3, :would_spoil)
  expect advised(situation(60, keeps: 29)) == (2, :would_spoil)
  expect advised(situation(60, keeps: 9)) == (0, :would_spoil)
}

test "a use-by date can shorten how long it keeps, but can't lengthen it" {
  expect advised(Situation { ..situation(60), use_by: days_ago(-25) }) == (2, :would_spoil)
  expect advised(Situation { ..situation(60), use_by: days_ago(3) }) == (0, :would_spoil)
  expect advised(Situation { ..situation(60, keeps: 30), use_by: days_ago(-9000) })
    == (3, :would_spoil)
}

test "an offer's group is completed if half is needed, or the rest is free" {
  expect advised(situation(50, offer: :for_price_of(3, 2))) == (6, :completes_offer)
  expect advised(situation(40, offer: :for_price_of(3, 2))) == (4, :covers_wait)
  expect advised(situation(30, offer: :for_total(2, 5))) == (4, :completes_offer)
  expect advised(situation(10, offer: :for_price_of(3, 1))) == (3, :completes_offer)
}

test "even a free package isn't advised if it would spoil" {
  expect advised(situation(20, keeps: 29, offer: :for_price_of(3, 2))) == (2, :covers_wait)
}

fn good_offer(wait: Int, keeps: PeriodCount = 365) -> Situation {
  Situation { ..situation(wait, keeps: keeps, offer: :for_price_of(3, 2)), verdict: :good }
}

test "a good offer gets whole groups, however little of the last she needs" {
  verdict = each(Verdict.good, Verdict.lowest)
  expect [1, 30, 31].map(wait => advised(Situation { ..good_offer(wait), verdict }))
    == [(3, :completes_offer), (3, :covers_wait), (6, :completes_offer)]
  expect advised(Situation { ..good_offer(40), verdict, at_home: packs(4, 10) })
    == (0, :covers_wait)
  for other in [Verdict.first, :ordinary, :high] {
    expect advised(Situation { ..good_offer(1), verdict: other }) == (1, :covers_wait)
  }
}

test "a good offer's group isn't completed if any would spoil, or the cart would overflow" {
  expect advised(good_offer(40, keeps: 60)) == (6, :completes_offer)
  expect advised(good_offer(40, keeps: 59)) == (4, :covers_wait)
  expect advised(Situation { ..good_offer(40), use_by: days_ago(-59) }) == (4, :covers_wait)

  // She uses 14 of these a week, and the groups of five end at 9,995 and 10,000.
  tag = Tag { size: ounces(0.5), price: 3, offer: :for_price_of(5, 4) }
  expect advised(Situation { ..good_offer(4_996, keeps: 9_999), tag }) == (9_995, :completes_offer)
  expect advised(Situation { ..good_offer(4_998, keeps: 9_999), tag }) == (9_996, :covers_wait)
}

test "there's no advice across measures" {
  tag = Tag { size: Quantity { amount: 10, unit: :fluid_ounce }, price: 3 }
  expect Situation { ..situation(40), tag }.advise() is none
}

test "whatever is advised is used up while it's fresh" (given: Situation) {
  advice = given.advise() else return
  (bought, habit) = (given.tag.size.magnitude() * advice.count, given.habit)
  expect bought * habit.interval.days() <= habit.amount.magnitude() * given.days_fresh()
  expect advice.days_supplied <= habit.keeps.days()

  // A lot in the pantry may spoil sooner than a new package would.
  has_old_lot = given.at_home is some(:in_pantry(usable)) and usable.will_spoil
  expect advice.count == 0 or advice.spoils_at_home == has_old_lot
}

// Returns the count, found a package at a time from README.md's words. Each package lasts ten days.
fn model_count(verdict: Verdict, wait: Int, keeps: Int, days_at_home: Int, group: Int) -> Int {
  planned = if wait <= 0 or (verdict == :high and wait > 7) { 7 } else { wait }
  var count = 0
  while days_at_home + count * 10 < planned {
    if days_at_home + (count + 1) * 10 > keeps { return count }
    count += 1
  }

  var whole = count
  while whole % group != 0 { whole += 1 }
  is_wanted = verdict == :good or verdict == :lowest or (whole - count) * 2 <= group
  if is_wanted and days_at_home + whole * 10 <= keeps { whole } else { count }
}

test "the count agrees with a model, at every rank" {
  (verdict, group) = (each(Verdict.first, :lowest, :good, :ordinary, :high), each(1, 2, 3, 5))
  offer: Offer = if group > 1 { :for_price_of(group, group - 1) } else { :regular }
  for wait in -1..65 {
    for keeps in [5, 10, 19, 30, 49, 50, 61, 365] {
      for days_at_home in [0, 1, 6, 7, 8, 25] {
        at_home = PackCount.of(Thousandths.units(days_at_home * 1000)).map(count => packs(count, 1))
        given = Situation { ..situation(wait, keeps: keeps, offer: offer), verdict, at_home }
        expect advised(given).0 == model_count(verdict, wait, keeps, days_at_home, group)
      }
    }
  }
}

// How the page writes prices, offers and amounts.
import locale
import time { Date, days_between }
import ../rules/basket { Cents }
import ../rules/history { Rank, Verdict }
import ../rules/item { Habit, Span }
import ../rules/ledger { Entry }
import ../rules/quantity { Unit }
import ../rules/sales { Rhythm }
import ../rules/supply { Rough, Supply, Unknown }
import ../rules/tag { Money, Offer }
import ../state/books

pub fn money(amount: Money) -> Text { locale.money(amount, books.current.currency.code) }

pub fn cents(cost: Cents) -> Text { locale.money(F64(cost) / 100.0, books.current.currency.code) }

pub fn change(fraction: F64) -> Text {
  (if fraction > 0.0 { "+" } else { "" }) + locale.percent(fraction, decimals: 1)
}

// A small unit price gets more decimals, or two different ones would look the same.
pub fn rate(price: F64) -> Text {
  locale.money(
    price,
    books.current.currency.code,
    decimals: if 0.0 < price < 0.01 { 4 } else if 0.0 < price < 1.0 { 3 } else { 2 },
  )
}

pub fn per(unit: Unit) -> Text {
  if unit == :piece { "each" } else { "per {unit.label}" }
}

// An offer's unit price is always given with the number that it takes.
pub fn unit_price(entry: Entry, unit: Unit) -> Text {
  tag = entry.note.tag
  condition = if tag.has_group_offer() { " (taking {tag.group_size()})" } else { "" }
  "{rate(entry.price)} {per(unit)}{condition}"
}

pub fn offer(given: Offer) -> Text {
  match given {
    :regular => ""
    :marked_down => "On sale"
    :for_price_of(group, paid) => "{group} for the price of {paid}"
    :for_total(group, total) => "{group} for {money(total)}"
  }
}

pub table verdict(given: Verdict) -> Str {
  :first    => "First price"
  :lowest   => "Lowest yet"
  :good     => "Good price"
  :ordinary => "Ordinary price"
  :high     => "High price"
}

// A place is counted from the nearer end.
pub fn place(rank: Rank) -> Text {
  (beyond, end) = if rank.dearer < rank.cheaper {
    (rank.dearer, "highest")
  } else {
    (rank.cheaper, "lowest")
  }

  position = if beyond == 0 { "{end}" } else { "{ordinal(beyond + 1)} {end}" }
  "{if rank.same > 0 { "Tied for" } else { "The" }} {position} of {rank.others() + 1} prices"
}

fn ordinal(number: Int) -> Text {
  if number % 100 is 11..=13 { return "{number}th" }
  match number % 10 {
    1 => "{number}st"
    2 => "{number}nd"
    3 => "{number}rd"
    else => "{number}th"
  }
}

expect [2, 3, 4, 11, 12, 21, 113].map(ordinal)
  == ["2nd", "3rd", "4th", "11th", "12th", "21st", "113th"]

pub fn days(count: Int) -> Text { count.with_noun("day", "days") }

fn span(length: Span) -> Text {
  length.count.with_noun(length.period.name, "{length.period.name}s")
}

pub fn habit(given: Habit) -> Text {
  interval = if given.interval.count == 1 {
    "{given.interval.period.name}"
  } else {
    span(given.interval)
  }

  "You use {given.amount.label()} every {interval}, and it keeps for {span(given.keeps)}."
}

pub fn outlook(learned: Rhythm?, today: Date) -> Text {
  rhythm = learned else return "It takes two sales to learn when the next is due."
  wait = days_between(today, rhythm.next)
  date = locale.date(rhythm.next, :month_and_day)
  next = if wait > 0 { "The next is due around {date}." } else { "The next could come any day." }
  "It goes on sale about every {days(rhythm.gap)}. {next}"
}

// What's nearly gone isn't written as 0.
pub fn about(number: F64) -> Text {
  if number < 0.001 { return "under {locale.number(0.001)}" }
  locale.number(number, max_decimals: if number < 1.0 { 3 } else { 2 })
}

pub fn rough(amount: Rough) -> Text { "{about(amount.number)} {amount.unit.label}" }

pub fn left(stock: Supply) -> Text { stock.left().map(amount => rough(amount)).join(" and ") }

pub fn unknown_supply(reason: Unknown) -> Text {
  match reason {
    :no_usage => "You haven't said how fast you use it, so there's no telling how long it lasts."
    :other_measure(measure) => "A lot in your pantry is by {measure.name}, and your usage isn't, so there's no telling how long it lasts."
  }
}

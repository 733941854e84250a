// Short ways to write the tests' data.
import time { Date }
import ./item { Habit, Item, Note, PeriodCount, Span }
import ./pantry { PackCount, Packs }
import ./quantity { Amount, Quantity, Unit }
import ./stocking { NewLot }
import ./tag { Offer, Price, Tag }

// A page test's clock starts on this day too.
pub const today = Date { year: 2027, month: 3, day: 1 }

pub fn days_ago(count: Int) -> Date { today.plus_days(-count) else panic("that's too far") }

pub fn ounces(amount: Amount) -> Quantity { Quantity { amount, unit: :ounce } }

pub fn pounds(amount: Amount) -> Quantity { Quantity { amount, unit: :pound } }

pub fn usage(amount: Quantity, every_days: PeriodCount, keeps: PeriodCount = 365) -> Habit {
  Habit {
    amount,
    interval: Span { count: every_days, period: :day },
    keeps: Span { count: keeps, period: :day },
  }
}

// Returns the item with a lot that was added on the day that it was bought.
pub fn stocked(
  take item: Item,
  count: PackCount,
  ago: Int = 0,
  size: Quantity = pounds(1),
  use_by: Date? = none,
) -> Item {
  day = days_ago(ago)
  stocking.add_lot(edit item, NewLot { packs: Packs { count, size }, bought: day, use_by }, day)
  item
}

pub fn seen(
  ago: Int,
  amount: Amount,
  price: Price,
  offer: Offer = :regular,
  unit: Unit = :ounce,
  store: Str = "Corner",
) -> Note {
  Note { day: days_ago(ago), store, tag: Tag { size: Quantity { amount, unit }, price, offer } }
}

// The household uses a pound a week, and Alder has had three sales, 56 days apart.
pub fn butter(keeps: PeriodCount = 365, also: [Note] = []) -> Item {
  sales =
    [119, 63, 7].map(ago => seen(ago, 1, 3, offer: :marked_down, unit: :pound, store: "Alder"))
  habit = Habit {
    amount: Quantity { amount: 1, unit: :pound },
    interval: Span { count: 1, period: :week },
    keeps: Span { count: keeps, period: :day },
  }

  Item { name: "Butter", notes: sales + also.list(), habit }
}

pub const usual_butter: List<Note> = [
  seen(3, 1, 4.75, unit: :pound, store: "Birch"),
  seen(2, 1, 5, unit: :pound, store: "Alder"),
]

pub fn birch_offer(days: [Int]) -> List<Note> {
  days.map(ago => seen(ago, 1, 5, offer: :for_total(2, 9.50), unit: :pound, store: "Birch"))
}

pub fn birch_price(days: [Int], price: Price, offer: Offer = :regular) -> List<Note> {
  days.map(ago => seen(ago, 1, price, offer: offer, unit: :pound, store: "Birch"))
}

// This runs from 120 days ago to yesterday.
pub const every_week: List<Int> = List.filled_by(18, week => 120 - 7 * week)

pub const standing_tag: List<Note> = birch_price(every_week, 4.75, offer: :marked_down)

// The household uses a 5 oz can a week, and has noted one price.
pub fn tuna(also: [Note] = []) -> Item {
  Item {
    name: "Tuna",
    notes: [seen(20, 5, 1.50, store: "Alder")] + also.list(),
    habit: usage(ounces(5), 7, keeps: 730),
  }
}

// The household uses 2 qt a week and has run out, and its only prices are yesterday's.
pub fn milk(keeps: PeriodCount) -> Item {
  notes = [
    seen(1, 1, 4, unit: :gallon, store: "Alder"),
    seen(1, 1, 1.50, unit: :quart, store: "Birch"),
    seen(1, 1, 1.80, offer: :for_price_of(3, 2), unit: :quart, store: "Cedar"),
  ]

  two_quarts = Quantity { amount: 2, unit: :quart }
  item = Item { name: "Milk", notes, habit: usage(two_quarts, 7, keeps: keeps) }
  stocked(item, 1, ago: 7, size: two_quarts)
}

// A made-up year of shopping, so that a first visit has something to show.
import time { Date }
import ./book { Book }
import ./draft { NoteDraft }
import ./item { Habit, Note, PeriodCount, Span }
import ./pantry { PackCount, Packs }
import ./quantity { Amount, Quantity, Unit }
import ./stocking { NewLot }
import ./tag { Money, Offer, Price, Tag }

const weeks = 52
const usual_store = "Greenway"

// The price climbs from `was` to `now` cents. A sale comes every `cycle` weeks, and the last was
// `ago` weeks back. A package lasts for `lasts` days, and keeps for `keeps` weeks.
table Product | title: Str | amount: Amount | unit: Unit | was: Int | now: Int | cycle: Int
    | ago: Int | lasts: PeriodCount | keeps: PeriodCount {
  coffee | "Coffee"       | 12  | :ounce       | 849  | 949  | 6  | 6  | 14 | 20
  cereal | "Cereal"       | 18  | :ounce       | 479  | 499  | 5  | 4  | 9  | 26
  butter | "Butter"       | 1   | :pound       | 449  | 529  | 8  | 3  | 14 | 8
  eggs   | "Eggs"         | 1   | :dozen       | 419  | 349  | 11 | 8  | 7  | 4
  milk   | "Milk"         | 1   | :gallon      | 369  | 399  | 13 | 10 | 5  | 2
  juice  | "Orange juice" | 52  | :fluid_ounce | 429  | 449  | 4  | 2  | 7  | 3
  oil    | "Olive oil"    | 750 | :milliliter  | 999  | 1199 | 10 | 9  | 40 | 52
  pasta  | "Pasta"        | 1   | :pound       | 179  | 189  | 7  | 7  | 6  | 78
  paper  | "Toilet paper" | 12  | :piece       | 1099 | 1129 | 9  | 5  | 21 | 104
}

// Returns the smaller size, and how many weeks ago it came in.
table shrunk(product: Product) -> (Amount, Int)? {
  :cereal => (15.5, 18)
  :juice  => (46, 32)
  :paper  => (10, 8)
  else    => none
}

// Returns the packs that are left of each lot, and how many days ago it was bought.
table lots_of(product: Product) -> List<(PackCount, Int)> {
  :coffee => [(0.25, 40)]
  :cereal => [(2, 26)]
  :butter => [(0.5, 19), (2, 3)]
  :eggs   => [(0.5, 4)]
  :milk   => [(0.25, 4)]
  :juice  => [(3, 12)]
  :oil    => [(0.6, 61)]
  :pasta  => [(1, 48)]
  :paper  => [(1.5, 33)]
}

fn Product.size(self, weeks_ago: Int) -> Quantity {
  if shrunk(self) is some((amount, since)) and weeks_ago <= since {
    return Quantity { amount, unit: @unit }
  }

  Quantity { amount: @amount, unit: @unit }
}

// Returns a percentage of that week's price, made to end in a nine.
fn Product.price(self, weeks_ago: Int, percent: Int = 100) -> Price {
  cents = (@now + (@was - @now) * weeks_ago / weeks) * percent / 100
  Price.of(Money.units(cents / 10 * 10 + 9)) else panic("a sample price is in range")
}

fn Product.sale_tag(self, weeks_ago: Int) -> Tag {
  (size, price) = (@size(weeks_ago), @price(weeks_ago))
  match self {
    :pasta => Tag { size, price, offer: :for_price_of(3, 2) }
    :cereal | :juice => Tag { size, price, offer: :for_total(2, 7) }
    else => Tag {
      size,
      price: @price(weeks_ago, percent: 72 + weeks_ago % 7 * 2),
      offer: :marked_down,
    }
  }
}

// She notes every sale, the usual price every other week, and now and then another store's.
fn Product.note(self, weeks_ago: Int, today: Date) -> Note? {
  day = try today.plus_days(-7 * weeks_ago + Int(self) % 3)
  if weeks_ago >= @ago and (weeks_ago - @ago) % @cycle == 0 {
    return Note { day, store: usual_store, tag: @sale_tag(weeks_ago) }
  }

  (store, percent) = match weeks_ago % 12 {
    3 => ("Pennywise", 95 + Int(self) % 2 * 8)
    7 => ("Corner Market", 109)
    else => if weeks_ago % 2 == 0 { (usual_store, 100) } else { return none }
  }

  Note {
    day,
    store,
    tag: Tag { size: @size(weeks_ago), price: @price(weeks_ago, percent: percent) },
  }
}

fn Product.habit(self) -> Habit {
  Habit {
    amount: @size(weeks),
    interval: Span { count: @lasts, period: :day },
    keeps: Span { count: @keeps, period: :week },
  }
}

pub fn sample_book(today: Date) -> Book {
  var filled = Book()
  for product in Product.all {
    id = filled.find_or_add(product.title)
    filled.change_item(id, added => {
      added.notes =
        List.filled_by(weeks, week => product.note(weeks - week, today)).filter_map(note => note)
      added.habit = product.habit()
      added.in_basket = product.size(weeks)
      for (count, ago) in lots_of(product) {
        packs = Packs { count, size: product.size(ago / 7) }
        stocking.add_lot(
          edit added,
          NewLot { packs, bought: today.plus_days(-ago) else continue },
          today,
        )
      }
    })
  }

  filled
}

// The tag that a first visit opens on. It has both an offer and a smaller package.
pub fn first_tag() -> (Text, NoteDraft) {
  (
    Product.coffee.title,
    NoteDraft { store: usual_store, amount: 10.5, price: 9.49, kind: :for_price_of },
  )
}

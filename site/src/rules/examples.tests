// Short ways to write the tests' data.
import time { Date }
import ./item { Note }
import ./quantity { Amount, Quantity, Unit }
import ./tag { Offer, Price, Tag }

// A page test's clock starts on this day too.
pub const today = Date { year: 2027, month: 3, day: 1 }

pub fn days_ago(count: Int) -> Date { today.plus_days(-count) else panic("that's too far") }

pub fn ounces(amount: Amount) -> Quantity { Quantity { amount, unit: :ounce } }

pub fn seen(
  ago: Int,
  amount: Amount,
  price: Price,
  offer: Offer = :regular,
  unit: Unit = :ounce,
  store: Str = "Corner",
) -> Note {
  Note { day: days_ago(ago), store, tag: Tag { size: Quantity { amount, unit }, price, offer } }
}

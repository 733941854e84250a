// How the page writes prices and offers.
import locale
import ../rules/quantity { Unit }
import ../rules/tag { Money, Offer }
import ../state/books

pub fn money(amount: Money) -> Text { locale.money(amount, books.current.currency.code) }

// A small unit price gets more decimals, or two different ones would look the same.
pub fn rate(price: F64) -> Text {
  locale.money(
    price,
    books.current.currency.code,
    decimals: if price < 0.01 { 4 } else if price < 1.0 { 3 } else { 2 },
  )
}

pub fn per(unit: Unit) -> Text {
  if unit == :piece { "each" } else { "per {unit.label}" }
}

pub fn unit_price(price: F64, unit: Unit) -> Text { "{rate(price)} {per(unit)}" }

pub fn offer(given: Offer) -> Text {
  match given {
    :regular => ""
    :marked_down => "On sale"
    :for_price_of(group, paid) => "{group} for the price of {paid}"
    :for_total(group, total) => "{group} for {money(total)}"
  }
}

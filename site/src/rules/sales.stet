// Finding an item's past sales, and telling from their spacing when the next is due.
import time { Date, days_between }
import ./history { History }
import ./item { Note }
import ./unit_price { UnitPrice }

// A price that's this far under the usual one is a sale, whether or not its tag says so.
const quiet_sale_percent = 10

// Sale prices that are no further apart than this are one sale, seen on two trips.
const same_sale_days = 10

// Returns whether the note at this place in the history is a sale price. One that isn't marked is
// held against the same package in the same store, so that a discount store or a family size
// doesn't look like an endless sale.
pub fn is_sale(history: History, at: Size, everyday: Set<Note>) -> Bool {
  require at < history.notes.size

  note = history.notes[at]
  if note.tag.offer is not :regular { return not everyday.has(note) }

  // It has to undercut at least half of the last three such prices.
  var compared = 0, undercut = 0
  for other in reverse history.notes[..at] {
    if not is_usual_price_for(other, note) { continue }
    if UnitPrice.best(note.tag).undercuts(UnitPrice.best(other.tag), quiet_sale_percent) {
      undercut += 1
    }

    compared += 1
    if compared == 3 { break }
  }

  undercut > 0 and undercut * 2 >= compared
}

fn is_usual_price_for(other: Note, note: Note) -> Bool {
  other.store == note.store
    and other.tag.offer is :regular
    and other.tag.size.is_about(note.tag.size)
}

// The first and the last day on which one sale was seen.
pub data Sale { first: Date, last: Date }

pub fn sales_in(history: History, everyday: Set<Note>) -> List<Sale> {
  var sales = List<Sale>()
  for at, note in history.notes {
    if not is_sale(history, at, everyday) { continue }
    if edit sales.last() is some(sale) and days_between(sale.last, note.day) <= same_sale_days {
      sale.last = note.day
    } else {
      sales.push(Sale { first: note.day, last: note.day })
    }
  }

  sales
}

// Sales usually start `gap` days apart, and the next is expected on `next`.
pub data Rhythm { gap: Int, next: Date }

// It takes two sales to learn a rhythm. The gap is a median, so that a sale that she missed
// doesn't stretch it.
pub fn rhythm_of(sales: [Sale]) -> Rhythm? {
  claim (result is none) == (sales.size < 2)

  if sales.size < 2 { return none }
  gaps =
    List.filled_by(sales.size - 1, i => days_between(sales[i].first, sales[i + 1].first)).sorted()
  gap = (gaps[(gaps.size - 1) / 2] + gaps[gaps.size / 2]) / 2

  latest = sales[sales.size - 1]
  has_outlasted_gap = days_between(latest.first, latest.last) >= gap
  start = if has_outlasted_gap { latest.last } else { latest.first }
  Rhythm { gap, next: start.plus_days(gap) else Date { year: 9999, month: 12, day: 31 } }
}

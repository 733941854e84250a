// Finding an item's past sales, and telling from their spacing when the next is due.
import time { Date, days_between }
import ./day_order { is_by_day }
import ./history { History }
import ./item { Note }
import ./runs { is_everyday }
import ./unit_price { UnitPrice }

part sales_spec

// A price that's this far under the usual one is a sale, whether or not its tag says so.
const quiet_sale_percent = 10

// Sale prices that are no further apart than this are one sale, seen on two trips.
const same_sale_days = 10

const end_of_calendar = Date { year: 9999, month: 12, day: 31 }

// Returns whether the note at this place in the history is a sale price. One that isn't marked is
// held against the same package in the same store, so that a discount store or a family size
// doesn't look like an endless sale.
pub fn is_sale(history: History, at: Size, everyday: Set<Note>) -> Bool {
  require at < history.notes.size
  claim result
    == (not everyday.has(history.notes[at])
      and is_sale_price(history.notes[..at], history.notes[at]))

  note = history.notes[at]
  if everyday.has(note) { return false }
  if note.tag.offer is not :regular { return true }

  // It has to undercut at least half of the last three such prices, which may be everyday ones.
  var compared = 0, undercut = 0
  for done, other in reverse history.notes[..at] {
    invariant compared < 3 and compared == usual_prices(history.notes[done..at], note).size
    invariant undercut
      == usual_prices(history.notes[done..at], note).count(usual => is_a_tenth_under(note, usual))

    proof filter_join(
      history.notes[..done],
      history.notes[done..at],
      usual => is_same_unmarked_package(usual, note),
    )
    prove history.notes[..at] == history.notes[..done] + history.notes[done..at]
    if not is_usual_price_for(other, note) { continue }
    if undercuts(note, other) { undercut += 1 }
    compared += 1
    if compared == 3 {
      // These are the last three, whatever came before them.
      prove usual_prices(history.notes[..at], note).last_items(3)
        == usual_prices(history.notes[done..at], note)
      break
    }
  }

  undercut > 0 and undercut * 2 >= compared
}

fn undercuts(note: Note, other: Note) -> Bool {
  proved require note.tag.offer is :regular and is_same_unmarked_package(other, note)
  claim result == is_a_tenth_under(note, other)

  UnitPrice.best(note.tag).undercuts(UnitPrice.best(other.tag), quiet_sale_percent)
}

fn is_usual_price_for(other: Note, note: Note) -> Bool {
  claim result == is_same_unmarked_package(other, note)

  other.tag.offer is :regular and other.is_same_package(note)
}

// The first and the last day on which one sale was seen.
pub data Sale { first: Date, last: Date }

pub fn sales_in(history: History, everyday: Set<Note>) -> List<Sale> {
  claim are_sales_of(result, history.notes, everyday)
  claim are_apart(result)

  var sales = List<Sale>()
  for at, note in history.notes {
    invariant are_sales_of(sales, history.notes[..at], everyday) and are_apart(sales)
    invariant if sales.last() is some(sale) {
      any seen in history.notes[..at] { seen.day == sale.last }
    }

    if not is_sale(history, at, everyday) { continue }
    if edit sales.last() is some(sale) and days_between(sale.last, note.day) <= same_sale_days {
      sale.last = note.day
    } else {
      sales.push(Sale { first: note.day, last: note.day })
    }
  }

  sales
}

// Sales usually start `gap` days apart, and the next is expected on `next`.
pub data Rhythm { gap: Int, next: Date }

// It takes two sales to learn a rhythm. The gap is a median, so that a sale that she missed
// doesn't stretch it.
pub fn rhythm_of(sales: [Sale]) -> Rhythm? {
  proved require are_apart(sales)
  claim (result is none) == (sales.size < 2)
  claim is_rhythm_of(result, sales)

  // A sale is never expected on a day that's already known to have been part of the last one.
  claim if result is some(rhythm) and sales.last() is some(sale) {
    rhythm.gap > 10 and (days_between(sale.last, rhythm.next) > 0 or rhythm.next == end_of_calendar)
  }

  if sales.size < 2 { return none }
  gaps =
    List.filled_by(sales.size - 1, i => days_between(sales[i].first, sales[i + 1].first)).sorted()
  gap = (gaps[(gaps.size - 1) / 2] + gaps[gaps.size / 2]) / 2

  // Sales are over 10 days apart, so the date below can only run off the far end of the calendar.
  prove gap > 10 by {
    prove every one in gaps { one > 10 }
  }

  latest = sales[sales.size - 1]
  has_outlasted_gap = days_between(latest.first, latest.last) >= gap
  start = if has_outlasted_gap { latest.last } else { latest.first }
  Rhythm { gap, next: start.plus_days(gap) else end_of_calendar }
}

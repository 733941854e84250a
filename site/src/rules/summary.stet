// What the list of items says about each one.
import time { Date, days_between }
import ./item { Item }
import ./ledger { Ledger }
import ./quantity { Measure }
import ./shrinks { Shrink }

const soon_days = 14

// `ledger` is in the measure that was noted last, but the sale and the shrink may be in any.
pub data Summary {
  key id: Int,
  name: Text,
  ledger: Ledger? = none,
  days_to_sale: Int? = none,
  last_shrink: Shrink? = none,
}

fn wait_for_sale(item: Item, measure: Measure, today: Date) -> Int? {
  days_between(today, try Ledger.of(item.notes, measure)?.rhythm()?.next)
}

// It isn't the earliest, since a sale that's long overdue would then hide one that's coming.
fn nearest_sale(item: Item, today: Date) -> Int? {
  // No history's next sale is hidden by one that's further off, whichever was noted last.
  claim every measure: Measure {
    if wait_for_sale(item, measure, today) returns some(wait) {
      result is some(shown) and shown.abs() <= wait.abs()
    }
  }

  claim result is none or any measure: Measure { result == wait_for_sale(item, measure, today) }

  Measure.all.filter_map(measure => wait_for_sale(item, measure, today)).min_by(wait => wait.abs())
}

pub fn Summary.of(id: Int, item: Item, today: Date) -> Summary {
  claim result.days_to_sale == nearest_sale(item, today)

  ledgers = Measure.all.filter_map(measure => Ledger.of(item.notes, measure))
  noted_last = item.latest_note()?.tag.size.measure()
  Summary {
    id,
    name: item.name,
    days_to_sale: nearest_sale(item, today),
    last_shrink: ledgers.filter_map(one => one.shrinks().last()).max_by(shrink => shrink.after.day),
    ledger: ledgers.first_where(one => one.unit.measure == noted_last),
  }
}

pub table Filter | label: Str {
  everything     | "All"
  sale_soon      | "Sale soon"
  shrunk         | "Shrunk"
}

pub fn Summary.passes(self, filter: Filter) -> Bool {
  match filter {
    :everything => true
    :sale_soon => @days_to_sale is some(wait) and wait <= soon_days
    :shrunk => @last_shrink is not none
  }
}

// What the list of items says about each one.
import time { Date, days_between }
import ./item { Item }
import ./ledger { Ledger }
import ./quantity { Measure }
import ./shrinks { Shrink }

const soon_days = 14

// `record` is in the measure that was noted last.
pub data Summary {
  key id: Int,
  name: Text,
  record: Ledger? = none,
  days_to_sale: Int? = none,
  last_shrink: Shrink? = none,
}

spec fn wait_for_sale(item: Item, measure: Measure, today: Date) -> Int? {
  days_between(today, try Ledger.of(item.notes, measure)?.rhythm()?.next)
}

pub fn Summary.of(id: Int, item: Item, today: Date) -> Summary {
  // No history's next sale is hidden by one that's further off, whichever was noted last.
  claim every measure: Measure {
    if wait_for_sale(item, measure, today) returns some(wait) {
      result.days_to_sale is some(shown) and shown.abs() <= wait.abs()
    }
  }

  claim result.days_to_sale is none
    or any measure: Measure { result.days_to_sale == wait_for_sale(item, measure, today) }

  latest = item.latest_note() else return Summary { id, name: item.name }
  record = Ledger.ending_with(latest, item.notes)
  Summary {
    id,
    name: item.name,
    days_to_sale: record.rhythm().map(rhythm => days_between(today, rhythm.next)),
    last_shrink: record.shrinks().last(),
    record,
  }
}

pub table Filter | label: Str {
  everything     | "All"
  sale_soon      | "Sale soon"
  shrunk         | "Shrunk"
}

pub fn Summary.passes(self, filter: Filter) -> Bool {
  match filter {
    :everything => true
    :sale_soon => @days_to_sale is some(wait) and wait <= soon_days
    :shrunk => @last_shrink is not none
  }
}

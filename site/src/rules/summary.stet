// What the list of items says about each one.
import time { Date, days_between }
import ./item { Item }
import ./ledger { Ledger }
import ./shrinks { Shrink }

const soon_days = 14

// `record` is in the measure that was noted last.
pub data Summary {
  key id: Int,
  name: Text,
  record: Ledger? = none,
  days_to_sale: Int? = none,
  last_shrink: Shrink? = none,
}

pub fn Summary.of(id: Int, item: Item, today: Date) -> Summary {
  latest = item.latest_note() else return Summary { id, name: item.name }
  record = Ledger.ending_with(latest, item.notes)
  Summary {
    id,
    name: item.name,
    days_to_sale: record.rhythm().map(rhythm => days_between(today, rhythm.next)),
    last_shrink: record.shrinks().last(),
    record,
  }
}

pub table Filter | label: Str {
  everything     | "All"
  sale_soon      | "Sale soon"
  shrunk         | "Shrunk"
}

pub fn Summary.passes(self, filter: Filter) -> Bool {
  match filter {
    :everything => true
    :sale_soon => @days_to_sale is some(wait) and wait <= soon_days
    :shrunk => @last_shrink is not none
  }
}

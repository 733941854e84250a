// What the stores are charging on a day, going by the prices that were noted. The basket and the
// list for the trip both choose among these.
import time { Date, days_between }
import ./ledger { Entry, Ledger }

part shelf_prices_spec

// A store's price is dropped once the item has been noted elsewhere this much later.
const stale_days = 90

// A sale price is taken to hold for this long after it was seen.
const sale_days = 7

// A tag for several packages still gives the usual price of one.
fn shows_usual_price(entry: Entry) -> Bool { not entry.is_sale or entry.note.tag.has_group_offer() }

// An everyday offer is no sale, but it still saves money.
fn shows_discount(entry: Entry) -> Bool { entry.is_sale or entry.note.tag.has_group_offer() }

pub fn is_recent_deal(entry: Entry, day: Date) -> Bool {
  claim result == is_deal_of_week(entry, day)

  shows_discount(entry) and 0 <= days_between(entry.note.day, day) < sale_days
}

// Returns the places of the entries that give each store's latest usual price.
pub fn current_prices(ledger: Ledger, day: Date) -> List<Int> {
  claim every at in result { 0 <= at < ledger.entries.size }
  claim every at in 0..ledger.entries.size {
    result.has(at) == is_current(ledger, ledger.entries[at], day)
  }

  claim not result.is_empty()

  entries = ledger.entries
  has_usual = entries.any(shows_usual_price)
  first = entries.first_where(shows_usual_price) else entries[0]
  last_day = max(day, first.note.day)
  proof known_by_last_day(ledger, day, first)

  var last_visits = Map<Text, Date>(), current = List<Int>()
  for at, entry in reverse entries {
    invariant are_last_visits(ledger, last_visits, at, day)
    invariant every i in current { at <= i < entries.size }
    invariant every i in at..entries.size { current.has(i) == is_current(ledger, entries[i], day) }
    invariant not current.is_empty() or last_visits.size == 0

    note = entry.note
    if note.day > last_day or (has_usual and not shows_usual_price(entry)) { continue }
    if last_visits.any((_, later) => days_between(note.day, later) > stale_days) {
      proof rest_are_stale(ledger, last_visits, at, day)
      break
    }

    proof last_visit_decides(ledger, last_visits, at, day)
    if last_visits.get_or_insert(note.store, note.day) == note.day { current.push(at) }
  }

  current
}

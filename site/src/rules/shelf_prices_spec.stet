// README.md's rules for a store's current prices, stated apart from the code that follows them.
part of shelf_prices

spec fn is_reduced(entry: Entry) -> Bool {
  entry.is_sale and entry.note.tag.offer is :regular | :marked_down
}

// A reduced price only counts for an item that has never been seen at any other.
spec fn counts(ledger: Ledger, entry: Entry) -> Bool {
  not is_reduced(entry) or every other in ledger.entries { is_reduced(other) }
}

// An item's first price stands in for earlier days.
spec fn is_known(ledger: Ledger, entry: Entry, day: Date) -> Bool {
  opaque

  counts(ledger, entry)
    and (days_between(entry.note.day, day) >= 0 or every other in ledger.entries {
      not counts(ledger, other) or days_between(entry.note.day, other.note.day) >= 0
    })
}

// It's the latest at its store, and no more than 90 days older than the newest anywhere.
pub spec fn is_current(ledger: Ledger, entry: Entry, day: Date) -> Bool {
  opaque

  claim if result { is_known(ledger, entry, day) }

  is_known(ledger, entry, day) and every other in ledger.entries {
    age = days_between(entry.note.day, other.note.day)
    not is_known(ledger, other, day)
      or age <= if other.note.store == entry.note.store { 0 } else { 90 }
  }
}

pub spec fn is_deal_of_week(entry: Entry, day: Date) -> Bool {
  (entry.is_sale or entry.note.tag.offer is :for_price_of(_, _) | :for_total(_, _))
    and days_between(entry.note.day, day) is 0..=6
}

// The rest is for the proof of `current_prices`, which has been through the entries from `done` on.
spec fn are_last_visits(ledger: Ledger, visits: Map<Text, Date>, done: Int, day: Date) -> Bool {
  require 0 <= done

  entries = ledger.entries
  (every store, visit in visits {
    any i in done..entries.size {
      is_known(ledger, entries[i], day)
        and entries[i].note.store == store
        and entries[i].note.day == visit
    }
  })
    and every i in done..entries.size {
      note = entries[i].note
      not is_known(ledger, entries[i], day)
        or (visits.get(note.store) is some(visit) and days_between(note.day, visit) >= 0)
    }
}

proof fn known_by_last_day(ledger: Ledger, day: Date, first: Entry) {
  spec entries = ledger.entries

  require identical(first, entries.first_where(shows_usual_price) else entries[0])

  claim is_known(ledger, first, day)
  claim every entry in entries {
    is_known(ledger, entry, day)
      == (entry.note.day <= max(day, first.note.day)
        and (shows_usual_price(entry) or not entries.any(shows_usual_price)))
  }

  prove every entry in entries {
    not counts(ledger, entry) or days_between(first.note.day, entry.note.day) >= 0
  }

  prove every entry in entries {
    (entry.note.day <= max(day, first.note.day))
      == (days_between(entry.note.day, day) >= 0
        or days_between(entry.note.day, first.note.day) >= 0)
  } by {
    time.epoch_day_is_monotonic(first.note.day, entry.note.day)
  }
}

proof fn rest_are_stale(ledger: Ledger, visits: Map<Text, Date>, at: Int, day: Date) {
  spec entries = ledger.entries

  require 0 <= at < entries.size and are_last_visits(ledger, visits, at + 1, day)
  require any _, visit in visits { days_between(entries[at].note.day, visit) > 90 }

  claim every i in 0..=at { not is_current(ledger, entries[i], day) }
}

proof fn last_visit_decides(ledger: Ledger, visits: Map<Text, Date>, at: Int, day: Date) {
  spec entries = ledger.entries

  require 0 <= at < entries.size and are_last_visits(ledger, visits, at + 1, day)

  spec note = entries[at].note

  require is_known(ledger, entries[at], day)
  require every _, visit in visits { days_between(note.day, visit) <= 90 }

  claim is_current(ledger, entries[at], day) == ((visits.get(note.store) else note.day) == note.day)
  claim days_between(note.day, visits.get(note.store) else note.day) >= 0

  time.epoch_day_round_trip(note.day)
  time.epoch_day_round_trip(visits.get(note.store) else note.day)
}

// README.md's rules for the basket, stated apart from the code that follows them.
part of basket

// Part of a package is charged for in proportion, to the nearest cent.
spec fn in_proportion(amount: Quantity, tag: Tag) -> Int {
  opaque

  package = Int(tag.size.magnitude())
  (Int(amount.magnitude()) * tag.price.units + package / 2) / package
}

spec fn with_offer(amount: Quantity, tag: Tag) -> Int {
  opaque

  discount = (tag.price * tag.group_size() - tag.group_price()).units
  groups = Int(amount.magnitude()) / (Int(tag.size.magnitude()) * tag.group_size())
  in_proportion(amount, tag) - groups * discount
}

spec fn is_reduced(entry: Entry) -> Bool {
  entry.is_sale and entry.note.tag.offer is :regular | :marked_down
}

// A reduced price only counts for an item that has never been seen at any other.
spec fn Line.counts(self, entry: Entry) -> Bool {
  not is_reduced(entry) or every other in @ledger.entries { is_reduced(other) }
}

// An item's first price stands in for earlier days.
spec fn Line.is_known(self, entry: Entry, day: Date) -> Bool {
  opaque

  @counts(entry)
    and (days_between(entry.note.day, day) >= 0 or every other in @ledger.entries {
      not @counts(other) or days_between(entry.note.day, other.note.day) >= 0
    })
}

// It's the latest at its store, and no more than 90 days older than the newest anywhere.
pub spec fn Line.is_current(self, entry: Entry, day: Date) -> Bool {
  opaque

  claim if result { @is_known(entry, day) }

  @is_known(entry, day) and every other in @ledger.entries {
    age = days_between(entry.note.day, other.note.day)
    not @is_known(other, day) or age <= if other.note.store == entry.note.store { 0 } else { 90 }
  }
}

// It's the cheapest of the current prices, without any offer.
spec fn Line.is_usual_cost(self, cost: Cents, day: Date) -> Bool {
  (any entry in @ledger.entries {
    @is_current(entry, day) and cost == in_proportion(@amount, entry.note.tag)
  })
    and every entry in @ledger.entries {
      not @is_current(entry, day) or cost <= in_proportion(@amount, entry.note.tag)
    }
}

pub spec fn is_deal_of_week(entry: Entry, day: Date) -> Bool {
  (entry.is_sale or entry.note.tag.offer is :for_price_of(_, _) | :for_total(_, _))
    and days_between(entry.note.day, day) is 0..=6
}

// It's the usual cost or that of one of the week's sales and offers, and none of those beats it.
spec fn Line.is_sale_cost(self, cost: Cents, entries: [Entry], usual: Cents, day: Date) -> Bool {
  (cost == usual or any entry in entries {
    is_deal_of_week(entry, day) and cost == with_offer(@amount, entry.note.tag)
  })
    and every entry in entries {
      not is_deal_of_week(entry, day) or cost <= with_offer(@amount, entry.note.tag)
    }
}

spec fn Line.has_shrunk_since(self, start: Date) -> Bool {
  any entry in @ledger.entries { entry.shrink is some(shrink) and shrink.after.day > start }
}

spec fn is_priced(item: Item) -> Bool {
  item.in_basket is some(amount)
    and item.notes.any(note => note.tag.size.measure() == amount.measure())
}

spec fn is_unpriced(item: Item) -> Bool { item.in_basket is not none and not is_priced(item) }

// It has the item's amount, and all of its prices in that measure.
spec fn Line.is_for(self, item: Item) -> Bool {
  @name == item.name
    and item.in_basket == @amount
    and ledger.are_entries_of(
      @ledger.entries,
      ledger.history_in(item.notes, @amount.measure()),
      item.notes,
    )
}

// The rest is for the proof of `current_prices`, which has been through the entries from `done` on.
spec fn Line.are_last_visits(self, visits: Map<Text, Date>, done: Int, day: Date) -> Bool {
  require 0 <= done

  entries = @ledger.entries
  (every store, visit in visits {
    any i in done..entries.size {
      @is_known(entries[i], day) and entries[i].note.store == store and entries[i].note.day == visit
    }
  })
    and every i in done..entries.size {
      note = entries[i].note
      not @is_known(entries[i], day)
        or (visits.get(note.store) is some(visit) and days_between(note.day, visit) >= 0)
    }
}

proof fn known_by_last_day(line: Line, day: Date, first: Entry) {
  spec entries = line.ledger.entries

  require identical(first, entries.first_where(shows_usual_price) else entries[0])

  claim line.is_known(first, day)
  claim every entry in entries {
    line.is_known(entry, day)
      == (entry.note.day <= max(day, first.note.day)
        and (shows_usual_price(entry) or not entries.any(shows_usual_price)))
  }

  prove every entry in entries {
    not line.counts(entry) or days_between(first.note.day, entry.note.day) >= 0
  }

  prove every entry in entries {
    (entry.note.day <= max(day, first.note.day))
      == (days_between(entry.note.day, day) >= 0
        or days_between(entry.note.day, first.note.day) >= 0)
  } by {
    time.epoch_day_is_monotonic(first.note.day, entry.note.day)
  }
}

proof fn rest_are_stale(line: Line, visits: Map<Text, Date>, at: Int, day: Date) {
  spec entries = line.ledger.entries

  require 0 <= at < entries.size and line.are_last_visits(visits, at + 1, day)
  require any _, visit in visits { days_between(entries[at].note.day, visit) > 90 }

  claim every i in 0..=at { not line.is_current(entries[i], day) }
}

proof fn last_visit_decides(line: Line, visits: Map<Text, Date>, at: Int, day: Date) {
  spec entries = line.ledger.entries

  require 0 <= at < entries.size and line.are_last_visits(visits, at + 1, day)

  spec note = entries[at].note

  require line.is_known(entries[at], day)
  require every _, visit in visits { days_between(note.day, visit) <= 90 }

  claim line.is_current(entries[at], day) == ((visits.get(note.store) else note.day) == note.day)
  claim days_between(note.day, visits.get(note.store) else note.day) >= 0

  time.epoch_day_round_trip(note.day)
  time.epoch_day_round_trip(visits.get(note.store) else note.day)
}

// README.md's rules for the basket, stated apart from the code that follows them.
part of basket

// Part of a package is charged for in proportion, to the nearest cent.
spec fn in_proportion(amount: Quantity, tag: Tag) -> Int {
  opaque

  package = Int(tag.size.magnitude())
  (Int(amount.magnitude()) * tag.price.units + package / 2) / package
}

spec fn with_offer(amount: Quantity, tag: Tag) -> Int {
  opaque

  discount = (tag.price * tag.group_size() - tag.group_price()).units
  groups = Int(amount.magnitude()) / (Int(tag.size.magnitude()) * tag.group_size())
  in_proportion(amount, tag) - groups * discount
}

// It's the cheapest of the current prices, without any offer.
spec fn Line.is_usual_cost(self, cost: Cents, day: Date) -> Bool {
  (any entry in @ledger.entries {
    is_current(@ledger, entry, day) and cost == in_proportion(@amount, entry.note.tag)
  })
    and every entry in @ledger.entries {
      not is_current(@ledger, entry, day) or cost <= in_proportion(@amount, entry.note.tag)
    }
}

// It's the usual cost or that of one of the week's sales and offers, and none of those beats it.
spec fn Line.is_sale_cost(self, cost: Cents, entries: [Entry], usual: Cents, day: Date) -> Bool {
  (cost == usual or any entry in entries {
    is_deal_of_week(entry, day) and cost == with_offer(@amount, entry.note.tag)
  })
    and every entry in entries {
      not is_deal_of_week(entry, day) or cost <= with_offer(@amount, entry.note.tag)
    }
}

spec fn Line.has_shrunk_since(self, start: Date) -> Bool {
  any entry in @ledger.entries { entry.shrink is some(shrink) and shrink.after.day > start }
}

spec fn is_priced(item: Item) -> Bool {
  item.in_basket is some(amount)
    and item.notes.any(note => note.tag.size.measure() == amount.measure())
}

spec fn is_unpriced(item: Item) -> Bool { item.in_basket is not none and not is_priced(item) }

// It has the item's amount, and all of its prices in that measure.
spec fn Line.is_for(self, item: Item) -> Bool {
  @name == item.name
    and item.in_basket == @amount
    and ledger.are_entries_of(
      @ledger.entries,
      ledger.history_in(item.notes, @amount.measure()),
      item.notes,
    )
}

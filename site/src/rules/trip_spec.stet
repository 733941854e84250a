// README.md's rules for the list, stated apart from the code that follows them.
part of trip

// A usual price is the price of one, unless its offer is an everyday one.
spec fn as_usual(entry: Entry) -> Note {
  note = entry.note
  if note.tag.offer is :for_price_of(_, _) | :for_total(_, _) and not entry.is_sale { return note }
  Note { ..note, tag: Tag { ..note.tag, offer: :regular } }
}

spec fn still_holds(entries: [Entry], deal: Entry, today: Date) -> Bool {
  opaque

  is_deal_of_week(deal, today) and every other in entries {
    other.note.store != deal.note.store
      or not other.note.tag.size.is_about(deal.note.tag.size)
      or days_between(deal.note.day, other.note.day) <= 0
  }
}

spec fn prices_in(ledger: Ledger, entry: Entry, today: Date) -> [Note] {
  (if is_current(ledger, entry, today) { [as_usual(entry)] } else { [] })
    + if still_holds(ledger.entries, entry, today) { [entry.note] } else { [] }
}

spec fn Pick.cents(self) -> Int { @note.tag.bill(@count).total().units }

spec fn Pick.amount(self) -> Int { @count * Int(@note.tag.size.magnitude()) }

// It has the lower bill per unit bought.
spec fn beats(a: Pick, b: Pick) -> Bool {
  opaque

  a.cents() * b.amount() < b.cents() * a.amount()
}

// Of those with a count, none beats it, and it beats any later one.
spec fn is_best(picks: [Pick], at: Int) -> Bool {
  0 <= at < picks.size and picks[at].count > 0 and every other in 0..picks.size {
    picks[other].count == 0
      or if other <= at {
        not beats(picks[other], picks[at])
      } else {
        beats(picks[at], picks[other])
      }
  }
}

// It's all used up while it keeps, along with what she can use of the pantry.
spec fn is_used_in_time(pick: Pick, habit: Habit, usable: Usable) -> Bool {
  pick.count * specks_in(pick.note.tag.size) * habit.interval.days() + Int(usable.amount)
    <= habit.keeps.days() * specks_in(habit.amount)
}

proof fn cheaper_is_transitive(a: Pick, b: Pick, c: Pick) {
  claim if a.count > 0 and b.count > 0 and (beats(b, a) or not beats(a, b)) and not beats(b, c) {
    not beats(a, c)
  }

  ratios_chain(a.cents(), a.amount(), b.cents(), b.amount(), c.cents(), c.amount())
}

proof fn ratios_chain(a: Int, per_a: Int, b: Int, per_b: Int, c: Int, per_c: Int) {
  require per_a >= 0 and per_c >= 0
  claim if per_b > 0 and b * per_a <= a * per_b and c * per_b <= b * per_c {
    c * per_a <= a * per_c
  }
}

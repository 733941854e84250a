// An item's prices in one measure, and how a new price ranks among them.
import ./day_order { by_day, is_before, is_by_day }
import ./item { Note }
import ./quantity { Measure, Unit }
import ./unit_price { UnitPrice }

// An item that's sold both by weight and by count has two histories, which never meet.
pub type History { pub readonly measure: Measure, pub readonly notes: List<Note> }
  claim every note in @notes { note.tag.size.measure() == @measure }
  claim is_by_day(@notes)

// The notes are put in order of their days, and those of one day stay as they were entered.
pub fn History.of(notes: [Note], measure: Measure) -> History {
  claim result.measure == measure
  claim is_permutation(result.notes, notes.filter(note => note.tag.size.measure() == measure))
  claim result.notes.is_sorted_by(note => note.day.day_number())
  claim result.notes == by_day(notes.filter(note => note.tag.size.measure() == measure))

  var kept = notes.filter(note => note.tag.size.measure() == measure)
  spec as_entered = kept
  kept.sort_by(note => note.day.day_number())
  proof day_order.is_a_stable_sort(as_entered)
  proof stable_sorts_agree(kept, by_day(as_entered), as_entered, (a, b) => is_before(a, b))
  History { measure, notes: kept }
}

// Returns the unit that prices are quoted in. It comes from the first package, so that it doesn't
// change from one note to the next.
pub fn History.unit(self) -> Unit? {
  claim if result is some(unit) { unit.measure == @measure } else { @notes.is_empty() }

  (try @notes.first()).tag.size.unit.for_prices()
}

// Returns the note with the lowest unit price, and of several, the latest.
pub fn History.lowest(self) -> Note? {
  claim (result is none) == @notes.is_empty()
  claim if result is some(found) {
    @notes.has(found) and every note in @notes {
      not UnitPrice.best(note.tag).is_below(UnitPrice.best(found.tag))
    }
  }

  var lowest = try @notes.first()
  for note in @notes {
    if not UnitPrice.best(lowest.tag).is_below(UnitPrice.best(note.tag)) { lowest = note }
  }

  lowest
}

// How many of the earlier prices were below, equal to and above a new one.
pub data Rank { cheaper: Size, same: Size, dearer: Size }

pub fn History.rank(self, price: UnitPrice) -> Rank {
  proved require price.measure == @measure
  claim result.cheaper + result.same + result.dearer == @notes.size
  claim result.cheaper == @notes.count(note => UnitPrice.best(note.tag).is_below(price))
  claim result.dearer == @notes.count(note => price.is_below(UnitPrice.best(note.tag)))

  // A price is called the lowest yet exactly when it beats every earlier one.
  claim (result.verdict() == :lowest)
    == (not @notes.is_empty() and every note in @notes { price.is_below(UnitPrice.best(note.tag)) })

  cheaper = @notes.count(note => UnitPrice.best(note.tag).is_below(price))
  dearer = @notes.count(note => price.is_below(UnitPrice.best(note.tag)))
  prove (dearer == @notes.size) == @notes.all(note => price.is_below(UnitPrice.best(note.tag)))
  Rank { cheaper, same: @notes.size - cheaper - dearer, dearer }
}

pub fn Rank.others(self) -> Int { @cheaper + @same + @dearer }

pub type Verdict = first | lowest | good | ordinary | high

// A good price is in the cheapest third, and a high one in the dearest. Ties count half on each
// side, so the price that's nearly always charged comes out as ordinary.
pub fn Rank.verdict(self) -> Verdict {
  spec all = @cheaper + @same + @dearer
  claim (result == :first) == (all == 0)
  claim (result == :lowest) == (all != 0 and @dearer == all)

  // The prices on one side of it outnumber those on the other by more than two to one.
  claim if all > 0 and @dearer < all {
    (below, above) = (2 * @cheaper + @same, 2 * @dearer + @same)
    (result == :good) == (above > 2 * below) and (result == :high) == (below > 2 * above)
  }

  if @others() == 0 { return :first }
  if @dearer == @others() { return :lowest }
  halves_below = 2 * @cheaper + @same
  if halves_below * 3 < @others() * 2 { return :good }
  if halves_below * 3 > @others() * 4 { :high } else { :ordinary }
}

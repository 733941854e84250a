// The terms and lemmas of a ledger's claims, and the rules that compare two ledgers.
part of ledger

pub spec fn history_in(notes: [Note], measure: Measure) -> [Note] {
  by_day(notes.filter(note => note.tag.size.measure() == measure))
}

// Each note has its entry, which is labeled as a sale unless it's a usual price or an everyday
// price or offer.
pub spec fn are_entries_of(entries: [Entry], notes: [Note], known: [Note]) -> Bool {
  entries.map(entry => entry.note) == notes and every at in 0..notes.size {
    entries[at].is_sale
      == (is_sale_price(notes[..at], notes[at]) and not is_everyday(known, notes[at]))
  }
}

// A price is ranked against the item's others in its measure, up to its own day.
pub spec fn rivals(note: Note, saved: [Note]) -> [Note] {
  saved.filter(
    other => other != note
      and other.tag.size.measure() == note.tag.size.measure()
      and days_between(other.day, note.day) >= 0
  )
}

pub spec fn is_ranked_among(rank: Rank, note: Note, others: [Note]) -> Bool {
  rank.cheaper == others.count(other => is_better_buy(other.tag, note.tag))
    and rank.dearer == others.count(other => is_better_buy(note.tag, other.tag))
    and rank.cheaper + rank.same + rank.dearer == others.size
}

pub spec fn is_lowest_of(lowest: Note?, notes: [Note]) -> Bool {
  low = lowest else return notes.is_empty()
  notes.has(low) and every note in notes { not is_better_buy(note.tag, low.tag) }
}

proof fn order_changes_no_rank(rank: Rank, lowest: Note?, note: Note, a: [Note], b: [Note]) {
  require is_permutation(a, b)
  claim is_ranked_among(rank, note, a) == is_ranked_among(rank, note, b)
  claim is_lowest_of(lowest, a) == is_lowest_of(lowest, b)
}

proof fn rivals_are_kept(note: Note, saved: [Note]) {
  claim rivals(note, saved)
    == saved
      .filter(other => other.day <= note.day and other != note)
      .filter(other => other.tag.size.measure() == note.tag.size.measure())

  last = saved.last() else return
  rivals_are_kept(note, saved[..saved.size - 1])
  time.epoch_day_is_monotonic(note.day, last.day)
}

proof fn note_comes_last(note: Note, saved: [Note], notes: [Note]) {
  require notes == saved.filter(other => other.day <= note.day and other != note) + [note]
  claim history_in(notes, note.tag.size.measure()) == by_day(rivals(note, saved)) + [note]
  claim is_permutation(by_day(rivals(note, saved)), rivals(note, saved))

  rivals_are_kept(note, saved)
  day_order.is_a_stable_sort(rivals(note, saved))
  day_order.latest_stays_last(rivals(note, saved), note)
}

proof fn every_sighting_is_known(note: Note, saved: [Note], known: [Note]) {
  require every other: Note { known.has(other) == (other == note or saved.has(other)) }

  spec shown = by_day(rivals(note, saved)) + [note]
  claim sales_among(shown, known) == sales_among(shown, saved + [note])
  claim every other in shown {
    is_everyday(known, other) == is_everyday(saved + [note], other)
  }

  prove every other in shown {
    is_everyday(known, other) == is_everyday(saved + [note], other)
  } by {
    runs.stays_everyday(known, saved + [note], other)
    runs.stays_everyday(saved + [note], known, other)
  }
}

spec fn without(notes: [Note], gone: [Note]) -> [Note] { notes.filter(note => not gone.has(note)) }

// The Aisle judges the newest note, and finds the sales of the whole history.
pub proof fn newest_note_sees_the_same_sales(note: Note, saved: [Note]) {
  require every other in saved { days_between(other.day, note.day) >= 0 }

  spec notes = saved.filter(other => other != note) + [note]
  claim every whole: List<Note> {
    if whole == notes
        and Ledger.of(whole, note.tag.size.measure()) returns some(all)
        and Ledger.ending_with(note, saved) returns judged {
      judged.sales == all.sales
    }
  }

  prove every other in saved { other.day <= note.day }

  // Both have the same notes in the same order.
  note_comes_last(note, saved, notes)

  // Both look for runs among the same sightings.
  every_sighting_is_known(note, saved, notes)
}

// The list for the trip ranks a tag just as the Aisle does.
pub proof fn list_and_aisle_rank_alike(note: Note, saved: [Note]) {
  claim if rank_of(note, saved) returns alone and Ledger.ending_with(note, saved) returns judged {
    alone == judged.rank
  }
}

// A drop in an unmarked price is measured from the unmarked prices of its package at its store.
spec fn is_measured_from(note: Note, others: [Note]) -> Bool {
  note.tag.offer is :regular and any other in others { sales.is_same_unmarked_package(other, note) }
}

// `gone` has only everyday sightings, and doesn't leave a stub of a run behind. That would be too
// short to tell from a sale. Nor does it leave a price that's measured from one of them.
spec fn are_whole_runs(gone: [Note], notes: [Note]) -> Bool {
  rest = without(notes, gone)
  (every note in gone { is_everyday(notes, note) })
    and (every note in rest { is_everyday(rest, note) or not is_everyday(notes, note) })
    and every note in rest { not is_measured_from(note, gone) }
}

// With everyday sightings or without them, the sales are the same, and so is the day of the next.
pub proof fn everyday_sightings_change_no_sale(notes: [Note], gone: [Note], measure: Measure) {
  require are_whole_runs(gone, notes)
  claim if Ledger.of(notes, measure) returns some(before)
      and Ledger.of(without(notes, gone), measure) returns after {
    before.sales == (after?.sales else []) and before.rhythm() == after?.rhythm()
  }

  same_notes_are_counted(notes, gone, measure)
  no_prices_have_no_sales(without(notes, gone), measure)

  // Neither ledger is given any later notes.
  prove notes + List<Note>() == notes
    and without(notes, gone) + List<Note>() == without(notes, gone)
}

proof fn no_prices_have_no_sales(notes: [Note], measure: Measure) {
  claim notes.any(note => note.tag.size.measure() == measure)
    or sales_among(history_in(notes, measure), notes).is_empty()
}

proof fn same_notes_are_counted(notes: [Note], gone: [Note], measure: Measure) {
  require are_whole_runs(gone, notes)

  spec rest = without(notes, gone)
  claim sales_among(history_in(notes, measure), notes)
    == sales_among(history_in(rest, measure), rest)

  measure_can_be_chosen_first(notes, gone, measure)
  alike = notes.filter(note => note.tag.size.measure() == measure)
  day_order.rest_keep_their_order(alike, gone)
  day_order.is_a_stable_sort(alike)
  prove every note in by_day(alike) {
    is_everyday(notes, note) == (gone.has(note) or is_everyday(rest, note))
  } by {
    prove notes.has(note)
    prove gone.has(note) or rest.has(note)
    runs.stays_everyday(rest, notes, note)
  }

  sightings_can_go(by_day(alike), notes, gone, rest)
}

proof fn measure_can_be_chosen_first(notes: [Note], gone: [Note], measure: Measure) {
  claim without(notes, gone).filter(note => note.tag.size.measure() == measure)
    == without(notes.filter(note => note.tag.size.measure() == measure), gone)
}

proof fn sightings_can_go(given: [Note], notes: [Note], gone: [Note], rest: [Note]) {
  require every note in given {
    is_everyday(notes, note) == (gone.has(note) or is_everyday(rest, note))
  }

  require every note in given { gone.has(note) or not is_measured_from(note, gone) }
  claim sales_among(given, notes) == sales_among(without(given, gone), rest)

  note = given.last() else return
  earlier = given[..given.size - 1]
  sightings_can_go(earlier, notes, gone, rest)
  if gone.has(note) { return }
  if note.tag.offer is :regular { usual_prices_stay(earlier, gone, note) }
  prove is_sale_price(earlier, note) == is_sale_price(without(earlier, gone), note)
}

proof fn usual_prices_stay(earlier: [Note], gone: [Note], note: Note) {
  require every other in gone { not sales.is_same_unmarked_package(other, note) }
  claim sales.usual_prices(without(earlier, gone), note) == sales.usual_prices(earlier, note)

  if earlier.size > 0 { usual_prices_stay(earlier[..earlier.size - 1], gone, note) }
}

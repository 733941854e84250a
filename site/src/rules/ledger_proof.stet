// The rules that compare two ledgers, and the lemmas that a ledger's claims need.
part of ledger

pub spec fn history_in(notes: [Note], measure: Measure) -> [Note] {
  by_day(notes.filter(note => note.tag.size.measure() == measure))
}

spec fn without(notes: [Note], gone: [Note]) -> [Note] { notes.filter(note => not gone.has(note)) }

// `gone` has only sightings of everyday offers, and doesn't leave a stub of a run behind. That
// would be too short to tell from a sale.
spec fn are_whole_everyday_offers(gone: [Note], notes: [Note]) -> Bool {
  rest = without(notes, gone)
  (every note in gone { is_everyday(notes, note) })
    and every note in rest { is_everyday(rest, note) or not is_everyday(notes, note) }
}

// With everyday offers or without them, the sales are the same, and so is the day of the next.
pub proof fn everyday_offers_change_no_sale(notes: [Note], gone: [Note], measure: Measure) {
  require are_whole_everyday_offers(gone, notes)
  claim if Ledger.of(notes, measure) returns some(before)
      and Ledger.of(without(notes, gone), measure) returns after {
    before.sales == (after?.sales else []) and before.rhythm() == after?.rhythm()
  }

  same_notes_are_counted(notes, gone, measure)
}

proof fn same_notes_are_counted(notes: [Note], gone: [Note], measure: Measure) {
  require are_whole_everyday_offers(gone, notes)

  spec rest = without(notes, gone)
  claim history_in(notes, measure).filter(note => not is_everyday(notes, note))
    == history_in(rest, measure).filter(note => not is_everyday(rest, note))

  measure_can_be_chosen_first(notes, gone, measure)
  alike = notes.filter(note => note.tag.size.measure() == measure)
  day_order.rest_keep_their_order(alike, gone)
  day_order.is_a_stable_sort(alike)
  prove every note in by_day(alike) {
    is_everyday(notes, note) == (gone.has(note) or is_everyday(rest, note))
  } by {
    prove notes.has(note)
    prove gone.has(note) or rest.has(note)
    offer_runs.stays_everyday(rest, notes, note)
  }

  offers_can_go_in_two_steps(by_day(alike), notes, gone, rest)
}

proof fn measure_can_be_chosen_first(notes: [Note], gone: [Note], measure: Measure) {
  claim without(notes, gone).filter(note => note.tag.size.measure() == measure)
    == without(notes.filter(note => note.tag.size.measure() == measure), gone)
}

proof fn offers_can_go_in_two_steps(given: [Note], notes: [Note], gone: [Note], rest: [Note]) {
  require every note in given {
    is_everyday(notes, note) == (gone.has(note) or is_everyday(rest, note))
  }

  claim given.filter(note => not is_everyday(notes, note))
    == without(given, gone).filter(note => not is_everyday(rest, note))

  if given.size > 0 {
    offers_can_go_in_two_steps(given[..given.size - 1], notes, gone, rest)
  }
}

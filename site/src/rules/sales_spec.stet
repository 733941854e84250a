// README.md's rules for a sale and for the next one, stated apart from the code that follows them.
part of sales

pub spec fn is_same_unmarked_package(other: Note, note: Note) -> Bool {
  opaque

  claim if result { other.tag.offer is :regular }

  other.tag.offer is :regular
    and other.store == note.store
    and other.tag.size.is_about(note.tag.size)
}

pub spec fn usual_prices(earlier: [Note], note: Note) -> [Note] {
  earlier.filter(other => is_same_unmarked_package(other, note))
}

spec fn is_a_tenth_under(note: Note, usual: Note) -> Bool {
  opaque

  note.tag.price.units * usual.tag.size.magnitude() * 10
    <= usual.tag.price.units * note.tag.size.magnitude() * 9
}

// It's marked, or at least 10% under half or more of the package's last three unmarked prices.
pub spec fn is_sale_price(earlier: [Note], note: Note) -> Bool {
  opaque

  last_three = usual_prices(earlier, note).last_items(3)
  note.tag.offer is not :regular
    or 0 < last_three.size <= 2 * last_three.count(usual => is_a_tenth_under(note, usual))
}

// Sightings no more than 10 days apart are one sale.
spec fn with_sighting(sales: [Sale], day: Date) -> [Sale] {
  if sales.last() is some(sale) and days_between(sale.last, day) <= 10 {
    sales[..sales.size - 1] + [Sale { first: sale.first, last: day }]
  } else {
    sales + [Sale { first: day, last: day }]
  }
}

// Everyday prices and offers are sought in `known`.
pub spec fn sales_among(notes: [Note], known: [Note]) -> [Sale] {
  note = notes.last() else return []
  earlier = notes[..notes.size - 1]
  if is_sale_price(earlier, note) and not is_everyday(known, note) {
    with_sighting(sales_among(earlier, known), note.day)
  } else {
    sales_among(earlier, known)
  }
}

// They're the rule's sales, whichever notes the everyday sightings were found in.
spec fn are_sales_of(sales: [Sale], notes: [Note], everyday: Set<Note>) -> Bool {
  every known: List<Note> {
    if notes.all(note => everyday.has(note) == is_everyday(known, note)) {
      sales == sales_among(notes, known)
    }
  }
}

pub proof fn same_runs_give_same_sales(notes: [Note], known: [Note], other_known: [Note]) {
  require every note in notes { is_everyday(known, note) == is_everyday(other_known, note) }
  claim sales_among(notes, known) == sales_among(notes, other_known)

  if notes.size > 0 {
    same_runs_give_same_sales(notes[..notes.size - 1], known, other_known)
  }
}

// No sale is begun or drawn out by an everyday price or offer.
pub proof fn sales_are_never_everyday(notes: [Note], known: [Note]) {
  claim every sale in sales_among(notes, known) {
    (any note in notes { note.day == sale.first and not is_everyday(known, note) })
      and any note in notes { note.day == sale.last and not is_everyday(known, note) }
  }

  if notes.size > 0 { sales_are_never_everyday(notes[..notes.size - 1], known) }
}

pub spec fn are_apart(sales: [Sale]) -> Bool {
  (every sale in sales { days_between(sale.first, sale.last) >= 0 })
    and every i in 1..sales.size { days_between(sales[i - 1].last, sales[i].first) > 10 }
}

// One sale is never counted twice, which would make sales seem more frequent than they are.
pub proof fn sales_are_apart(notes: [Note], known: [Note]) {
  require is_by_day(notes)
  claim are_apart(sales_among(notes, known))
  claim if sales_among(notes, known).last() is some(sale) {
    any note in notes { note.day == sale.last }
  }

  if notes.size > 0 { sales_are_apart(notes[..notes.size - 1], known) }
}

// The next sale is a median gap after the start of the last, or after its latest sighting if it has
// outlasted that gap.
pub spec fn is_rhythm_of(learned: Rhythm?, sales: [Sale]) -> Bool {
  if sales.size < 2 { return learned is none }
  rhythm = learned else return false
  sale = sales[sales.size - 1]
  length = days_between(sale.first, sale.last)
  wait = if length < rhythm.gap { rhythm.gap } else { length + rhythm.gap }
  rhythm.gap == median(gaps_between(sales))
    and days_between(sale.first, rhythm.next)
      == min(wait, days_between(sale.first, end_of_calendar))
}

spec fn gaps_between(sales: [Sale]) -> [Int] {
  range_list(1, sales.size).map(i => days_between(sales[i - 1].first, sales[i].first))
}

// With an even number, it's halfway between the middle two, rounded down.
spec fn median(gaps: [Int]) -> Int {
  require gaps.size > 0

  (ordered, middle) = (gaps.sorted(), gaps.size / 2)
  if gaps.size % 2 == 1 { ordered[middle] } else { (ordered[middle - 1] + ordered[middle]) / 2 }
}

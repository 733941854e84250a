// README.md's rules for a sale and for the next one, stated apart from the code that follows them.
part of sales

spec fn is_same_unmarked_package(other: Note, note: Note) -> Bool {
  opaque

  claim if result { other.tag.offer is :regular }

  other.tag.offer is :regular
    and other.store == note.store
    and other.tag.size.is_about(note.tag.size)
}

spec fn usual_prices(earlier: [Note], note: Note) -> [Note] {
  earlier.filter(other => is_same_unmarked_package(other, note))
}

spec fn is_a_tenth_under(note: Note, usual: Note) -> Bool {
  opaque

  note.tag.price.units * usual.tag.size.magnitude() * 10
    <= usual.tag.price.units * note.tag.size.magnitude() * 9
}

// It's marked, or at least 10% under half or more of the package's last three unmarked prices.
pub spec fn is_sale_price(earlier: [Note], note: Note) -> Bool {
  opaque

  last_three = usual_prices(earlier, note).last_items(3)
  note.tag.offer is not :regular
    or 0 < last_three.size <= 2 * last_three.count(usual => is_a_tenth_under(note, usual))
}

// Sightings no more than 10 days apart are one sale.
spec fn with_sighting(sales: [Sale], day: Date) -> [Sale] {
  if sales.last() is some(sale) and days_between(sale.last, day) <= 10 {
    sales[..sales.size - 1] + [Sale { first: sale.first, last: day }]
  } else {
    sales + [Sale { first: day, last: day }]
  }
}

// This knows nothing of everyday offers, and takes each offer that it's given for a sale.
pub spec fn sales_among(notes: [Note]) -> [Sale] {
  note = notes.last() else return []
  earlier = notes[..notes.size - 1]
  if is_sale_price(earlier, note) {
    with_sighting(sales_among(earlier), note.day)
  } else {
    sales_among(earlier)
  }
}

pub spec fn is_counted(note: Note, everyday: Set<Note>) -> Bool {
  note.tag.offer is :regular or not everyday.has(note)
}

// An offer is never a usual price, so leaving one out doesn't change what else is a sale.
proof fn usual_prices_ignore_offers(earlier: [Note], note: Note, everyday: Set<Note>) {
  claim usual_prices(earlier.filter(other => is_counted(other, everyday)), note)
    == usual_prices(earlier, note)

  if earlier.size > 0 {
    usual_prices_ignore_offers(earlier[..earlier.size - 1], note, everyday)
  }
}

proof fn next_note_is_judged_alike(notes: [Note], at: Int, everyday: Set<Note>) {
  require 0 <= at < notes.size

  spec before = sales_among(notes[..at].filter(note => is_counted(note, everyday)))
  claim sales_among(notes[..at + 1].filter(note => is_counted(note, everyday)))
    == if is_counted(notes[at], everyday) and is_sale_price(notes[..at], notes[at]) {
      with_sighting(before, notes[at].day)
    } else {
      before
    }

  usual_prices_ignore_offers(notes[..at], notes[at], everyday)
}

pub spec fn are_apart(sales: [Sale]) -> Bool {
  (every sale in sales { days_between(sale.first, sale.last) >= 0 })
    and every i in 1..sales.size { days_between(sales[i - 1].last, sales[i].first) > 10 }
}

// One sale is never counted twice, which would make sales seem more frequent than they are.
pub proof fn sales_are_apart(notes: [Note]) {
  require is_by_day(notes)
  claim are_apart(sales_among(notes))
  claim if sales_among(notes).last() is some(sale) {
    any note in notes { note.day == sale.last }
  }

  if notes.size > 0 { sales_are_apart(notes[..notes.size - 1]) }
}

// The next sale is a median gap after the start of the last, or after its latest sighting if it has
// outlasted that gap.
pub spec fn is_rhythm_of(learned: Rhythm?, sales: [Sale]) -> Bool {
  if sales.size < 2 { return learned is none }
  rhythm = learned else return false
  sale = sales[sales.size - 1]
  length = days_between(sale.first, sale.last)
  wait = if length < rhythm.gap { rhythm.gap } else { length + rhythm.gap }
  rhythm.gap == median(gaps_between(sales))
    and days_between(sale.first, rhythm.next)
      == min(wait, days_between(sale.first, end_of_calendar))
}

spec fn gaps_between(sales: [Sale]) -> [Int] {
  range_list(1, sales.size).map(i => days_between(sales[i - 1].first, sales[i].first))
}

// With an even number, it's halfway between the middle two, rounded down.
spec fn median(gaps: [Int]) -> Int {
  require gaps.size > 0

  (ordered, middle) = (gaps.sorted(), gaps.size / 2)
  if gaps.size % 2 == 1 { ordered[middle] } else { (ordered[middle - 1] + ordered[middle]) / 2 }
}

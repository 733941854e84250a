// Why the earliest start and the latest end of a sighting's runs settle whether it's everyday.
part of offer_runs

spec fn is_offer_like(other: Note, note: Note) -> Bool {
  other.tag.group_size() > 1 and other.tag.size.measure() == note.tag.size.measure()
}

proof fn runs_are_of_offers(notes: [Note], first: Note, last: Note) {
  decreases max(days_between(first.day, last.day), 0)
  claim if has_run(notes, first, last) and first != last {
    is_offer_like(first, last)
      and is_offer_like(last, first)
      and days_between(first.day, last.day) > 0
  }

  if notes.first_where(note => is_on_the_way(notes, first, note, last)) is some(middle) {
    runs_are_of_offers(notes, first, middle)
    runs_are_of_offers(notes, middle, last)
  }
}

spec fn is_on_the_way(notes: [Note], first: Note, middle: Note, last: Note) -> Bool {
  days_between(first.day, middle.day) > 0
    and days_between(middle.day, last.day) > 0
    and has_run(notes, first, middle)
    and has_run(notes, middle, last)
}

pub proof fn only_offers_are_everyday(notes: [Note], note: Note) {
  claim if is_everyday(notes, note) { note.tag.group_size() > 1 }

  prove every other in notes {
    if other != note and (has_run(notes, other, note) or has_run(notes, note, other)) {
      note.tag.group_size() > 1
    }
  } by {
    runs_are_of_offers(notes, other, note)
    runs_are_of_offers(notes, note, other)
  }
}

proof fn run_stays(notes: [Note], others: [Note], first: Note, last: Note) {
  require every note in notes { not is_offer_like(note, first) or others.has(note) }
  decreases max(days_between(first.day, last.day), 0)
  claim if has_run(notes, first, last) { has_run(others, first, last) }

  if notes.first_where(note => is_on_the_way(notes, first, note, last)) is some(middle) {
    runs_are_of_offers(notes, first, middle)
    run_stays(notes, others, first, middle)
    run_stays(notes, others, middle, last)
  }
}

// No other note, whatever it says, can turn an everyday offer back into a sale.
pub proof fn stays_everyday(notes: [Note], others: [Note], note: Note) {
  require every offer in notes { not is_offer_like(offer, note) or others.has(offer) }
  claim if is_everyday(notes, note) { is_everyday(others, note) }

  prove every end in notes {
    (if has_run(notes, end, note) { has_run(others, end, note) })
      and (if has_run(notes, note, end) { has_run(others, note, end) })
      and (if is_everyday(notes, note)
          and (has_run(notes, end, note) or has_run(notes, note, end)) {
            others.has(end)
          })
  } by {
    run_stays(notes, others, end, note)
    runs_are_of_offers(notes, end, note)
    only_offers_are_everyday(notes, note)
  }
}

spec fn are_offers_by_day(offers: [Note]) -> Bool {
  is_by_day(offers) and every note in offers { note.tag.group_size() > 1 }
}

spec fn leads_to(offers: [Note], first: Int, last: Int) -> Bool {
  0 <= first <= last < offers.size and has_run(offers, offers[first], offers[last])
}

proof fn runs_join(offers: [Note], first: Int, middle: Int, last: Int) {
  require leads_to(offers, first, middle) and leads_to(offers, middle, last)
  claim leads_to(offers, first, last)
}

// From one sighting to the next, neither the earliest start nor the latest end can get later.
spec fn falls_along_runs(offers: [Note], places: [Int], from: Int, to: Int) -> Bool {
  0 <= from and to <= min(offers.size, places.size) and every j in from..to {
    every i in from..j {
      if is_next_in_run(offers[i], offers[j]) { places[j] <= places[i] }
    }
  }
}

spec fn are_run_starts(offers: [Note], firsts: [Int]) -> Bool {
  falls_along_runs(offers, firsts, 0, offers.size)
    and every i in 0..offers.size { leads_to(offers, firsts[i], i) }
}

spec fn are_run_ends(offers: [Note], lasts: [Int]) -> Bool {
  falls_along_runs(offers, lasts, 0, offers.size)
    and every i in 0..offers.size { leads_to(offers, i, lasts[i]) }
}

proof fn falls_along_whole_run(offers: [Note], places: [Int], first: Int, last: Int) {
  require is_by_day(offers) and falls_along_runs(offers, places, 0, offers.size)
  require 0 <= first < offers.size and 0 <= last < offers.size
  decreases max(days_between(offers[first].day, offers[last].day), 0)
  claim if has_run(offers, offers[first], offers[last]) and offers[first] != offers[last] {
    places[last] <= places[first]
  }

  if offers.find_where(note => is_on_the_way(offers, offers[first], note, offers[last]))
      is some(middle) {
    falls_along_whole_run(offers, places, first, middle)
    falls_along_whole_run(offers, places, middle, last)
  }
}

proof fn longest_run_decides(offers: [Note], firsts: [Int], lasts: [Int], at: Int) {
  require is_by_day(offers) and 0 <= at < offers.size
  require are_run_starts(offers, firsts) and are_run_ends(offers, lasts)
  claim is_everyday(offers, offers[at])
    == (days_between(offers[firsts[at]].day, offers[lasts[at]].day) > 28)

  prove leads_to(offers, firsts[at], at) and leads_to(offers, at, lasts[at])
  prove every i in 0..offers.size {
    if has_run(offers, offers[i], offers[at]) {
      days_between(offers[firsts[at]].day, offers[i].day) >= 0
    }
  } by {
    falls_along_whole_run(offers, firsts, i, at)
  }

  prove every i in 0..offers.size {
    if has_run(offers, offers[at], offers[i]) {
      days_between(offers[i].day, offers[lasts[at]].day) >= 0
    }
  } by {
    falls_along_whole_run(offers, lasts, at, i)
  }
}

// Why the earliest start and the latest end of a sighting's runs settle whether it's everyday.
part of runs

spec fn share_measure(a: Note, b: Note) -> Bool { a.tag.size.measure() == b.tag.size.measure() }

proof fn runs_keep_their_measure(notes: [Note], first: Note, last: Note) {
  decreases max(days_between(first.day, last.day), 0)
  claim if has_run(notes, first, last) and first != last {
    share_measure(first, last) and days_between(first.day, last.day) > 0
  }

  if notes.first_where(note => is_on_the_way(notes, first, note, last)) is some(middle) {
    runs_keep_their_measure(notes, first, middle)
    runs_keep_their_measure(notes, middle, last)
  }
}

spec fn is_on_the_way(notes: [Note], first: Note, middle: Note, last: Note) -> Bool {
  days_between(first.day, middle.day) > 0
    and days_between(middle.day, last.day) > 0
    and has_run(notes, first, middle)
    and has_run(notes, middle, last)
}

proof fn run_stays(notes: [Note], others: [Note], first: Note, last: Note) {
  require every note in notes { not share_measure(note, first) or others.has(note) }
  decreases max(days_between(first.day, last.day), 0)
  claim if has_run(notes, first, last) { has_run(others, first, last) }

  if notes.first_where(note => is_on_the_way(notes, first, note, last)) is some(middle) {
    runs_keep_their_measure(notes, first, middle)
    run_stays(notes, others, first, middle)
    run_stays(notes, others, middle, last)
  }
}

// No other note, whatever it says, can turn an everyday price or offer back into a sale.
pub proof fn stays_everyday(notes: [Note], others: [Note], note: Note) {
  require every other in notes { not share_measure(other, note) or others.has(other) }
  claim if is_everyday(notes, note) { is_everyday(others, note) }

  prove every end in notes {
    (if has_run(notes, end, note) { has_run(others, end, note) })
      and (if has_run(notes, note, end) { has_run(others, note, end) })
      and (if is_everyday(notes, note)
          and (has_run(notes, end, note) or has_run(notes, note, end)) {
            others.has(end)
          })
  } by {
    run_stays(notes, others, end, note)
    runs_keep_their_measure(notes, end, note)
  }
}

spec fn leads_to(notes: [Note], first: Int, last: Int) -> Bool {
  0 <= first <= last < notes.size and has_run(notes, notes[first], notes[last])
}

proof fn runs_join(notes: [Note], first: Int, middle: Int, last: Int) {
  require leads_to(notes, first, middle) and leads_to(notes, middle, last)
  claim leads_to(notes, first, last)
}

// From one sighting to the next, neither the earliest start nor the latest end can get later.
spec fn falls_along_runs(notes: [Note], places: [Int], from: Int, to: Int) -> Bool {
  0 <= from and to <= min(notes.size, places.size) and every j in from..to {
    every i in from..j {
      if is_next_in_run(notes[i], notes[j]) { places[j] <= places[i] }
    }
  }
}

spec fn are_run_starts(notes: [Note], firsts: [Int]) -> Bool {
  falls_along_runs(notes, firsts, 0, notes.size)
    and every i in 0..notes.size { leads_to(notes, firsts[i], i) }
}

spec fn are_run_ends(notes: [Note], lasts: [Int]) -> Bool {
  falls_along_runs(notes, lasts, 0, notes.size)
    and every i in 0..notes.size { leads_to(notes, i, lasts[i]) }
}

proof fn falls_along_whole_run(notes: [Note], places: [Int], first: Int, last: Int) {
  require is_by_day(notes) and falls_along_runs(notes, places, 0, notes.size)
  require 0 <= first < notes.size and 0 <= last < notes.size
  decreases max(days_between(notes[first].day, notes[last].day), 0)
  claim if has_run(notes, notes[first], notes[last]) and notes[first] != notes[last] {
    places[last] <= places[first]
  }

  if notes.find_where(note => is_on_the_way(notes, notes[first], note, notes[last]))
      is some(middle) {
    falls_along_whole_run(notes, places, first, middle)
    falls_along_whole_run(notes, places, middle, last)
  }
}

proof fn longest_run_decides(notes: [Note], firsts: [Int], lasts: [Int], at: Int) {
  require is_by_day(notes) and 0 <= at < notes.size
  require are_run_starts(notes, firsts) and are_run_ends(notes, lasts)
  claim is_everyday(notes, notes[at])
    == (days_between(notes[firsts[at]].day, notes[lasts[at]].day) > 28)

  prove leads_to(notes, firsts[at], at) and leads_to(notes, at, lasts[at])
  prove every i in 0..notes.size {
    if has_run(notes, notes[i], notes[at]) {
      days_between(notes[firsts[at]].day, notes[i].day) >= 0
    }
  } by {
    falls_along_whole_run(notes, firsts, i, at)
  }

  prove every i in 0..notes.size {
    if has_run(notes, notes[at], notes[i]) { days_between(notes[i].day, notes[lasts[at]].day) >= 0 }
  } by {
    falls_along_whole_run(notes, lasts, at, i)
  }
}

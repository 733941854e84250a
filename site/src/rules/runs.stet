// Telling an everyday price or offer from a sale, by how long a run of its sightings lasts.
import time { days_between }
import ./day_order { is_by_day }
import ./history { History }
import ./item { Note }
import ./tag { Tag }

part runs_proof

// A run ends if its terms aren't noted again within this time.
const longest_gap_days = 10

// A price or an offer that goes on for longer than this is an everyday one.
const longest_sale_days = 28

// The next four are README.md's rule. They take the notes in any order.
spec fn have_same_terms(a: Tag, b: Tag) -> Bool {
  match a.offer {
    :regular | :marked_down => b.offer is :regular | :marked_down and a.price == b.price
    :for_price_of(_, _) | :for_total(_, _) => a.offer == b.offer
  }
}

spec fn is_next_in_run(a: Note, b: Note) -> Bool {
  opaque

  claim if result { 0 < days_between(a.day, b.day) <= 10 }
  claim if result { share_measure(a, b) }

  a.store == b.store
    and have_same_terms(a.tag, b.tag)
    and a.tag.size.is_about(b.tag.size)
    and days_between(a.day, b.day) is 1..=10
}

spec fn has_run(notes: [Note], first: Note, last: Note) -> Bool {
  decreases max(days_between(first.day, last.day), 0)

  first == last or is_next_in_run(first, last) or any middle in notes {
    days_between(first.day, middle.day) > 0
      and days_between(middle.day, last.day) > 0
      and has_run(notes, first, middle)
      and has_run(notes, middle, last)
  }
}

pub spec fn is_everyday(notes: [Note], note: Note) -> Bool {
  opaque

  any first in notes {
    any last in notes {
      days_between(first.day, last.day) > 28
        and has_run(notes, first, note)
        and has_run(notes, note, last)
    }
  }
}

// Returns every sighting of an everyday price or offer, including the first few of each run. A size
// can be within 1% of two that aren't within 1% of each other, so a sighting may be in several
// runs.
pub fn everyday_sightings(history: History) -> Set<Note> {
  claim every note: Note {
    result.has(note) == (history.notes.has(note) and is_everyday(history.notes, note))
  }

  notes = history.notes
  (firsts, lasts) = (run_starts(notes), run_ends(notes))
  var found = Set<Note>()
  for at, note in notes {
    invariant every other: Note {
      found.has(other) == (notes[..at].has(other) and is_everyday(notes, other))
    }

    proof longest_run_decides(notes, firsts, lasts, at)
    if days_between(notes[firsts[at]].day, notes[lasts[at]].day) > longest_sale_days {
      found.add(note)
    }
  }

  found
}

// Returns, for each note, the place of the earliest one from which a run leads to it.
fn run_starts(notes: [Note]) -> List<Int> {
  proved require is_by_day(notes)
  claim are_run_starts(notes, result)

  var firsts = List<Int>()
  for at, note in notes {
    invariant firsts.size == at and falls_along_runs(notes, firsts, 0, at)
    invariant every i in 0..at { leads_to(notes, firsts[i], i) }

    var first = at
    for other in reverse 0..at {
      // A run leads here from `first`.
      invariant leads_to(notes, first, at)

      // None that comes by way of a sighting that's been looked at starts earlier.
      invariant every i in other..at {
        if is_next_in_run(notes[i], note) { first <= firsts[i] }
      }

      if days_between(notes[other].day, note.day) > longest_gap_days { break }
      if firsts[other] < first and continues_run(notes[other], note) {
        proof runs_join(notes, firsts[other], other, at)
        first = firsts[other]
      }
    }

    firsts.push(first)
  }

  firsts
}

// Returns, for each note, the place of the latest one that a run leads to from it.
fn run_ends(notes: [Note]) -> List<Int> {
  proved require is_by_day(notes)
  claim are_run_ends(notes, result)

  var lasts = List.filled(notes.size, 0)
  for at, note in reverse notes {
    invariant lasts.size == notes.size and falls_along_runs(notes, lasts, at, notes.size)
    invariant every i in at..notes.size { leads_to(notes, i, lasts[i]) }

    var last = at
    for other in at + 1..notes.size {
      invariant leads_to(notes, at, last)
      invariant every i in at + 1..other {
        if is_next_in_run(note, notes[i]) { lasts[i] <= last }
      }

      if days_between(note.day, notes[other].day) > longest_gap_days { break }
      if lasts[other] > last and continues_run(note, notes[other]) {
        proof runs_join(notes, at, other, lasts[other])
        last = lasts[other]
      }
    }

    lasts[at] = last
  }

  lasts
}

// The price of one package isn't among an offer's terms, and her "On sale" mark isn't among a
// price's, so those may have changed.
fn continues_run(earlier: Note, note: Note) -> Bool {
  claim result == is_next_in_run(earlier, note)

  has_same_terms = if note.tag.has_group_offer() {
    earlier.tag.offer == note.tag.offer
  } else {
    not earlier.tag.has_group_offer() and earlier.tag.price == note.tag.price
  }

  has_same_terms
    and 0 < days_between(earlier.day, note.day) <= longest_gap_days
    and earlier.is_same_package(note)
}

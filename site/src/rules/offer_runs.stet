// Telling an everyday offer from a sale, by how long a run of its sightings lasts.
import time { days_between }
import ./day_order { is_by_day }
import ./history { History }
import ./item { Note }

part offer_runs_proof

// A run ends if its offer isn't noted again within this time.
const longest_gap_days = 10

// An offer on several packages that goes on for longer than this is an everyday offer.
const longest_sale_days = 28

// The next three are README.md's rule. They take the notes in any order.
spec fn is_next_in_run(a: Note, b: Note) -> Bool {
  opaque

  claim if result { 0 < days_between(a.day, b.day) <= 10 }
  claim if result { is_offer_like(a, b) and is_offer_like(b, a) }

  a.tag.offer is :for_price_of(_, _) | :for_total(_, _)
    and (a.store, a.tag.offer) == (b.store, b.tag.offer)
    and a.tag.size.is_about(b.tag.size)
    and days_between(a.day, b.day) is 1..=10
}

spec fn has_run(notes: [Note], first: Note, last: Note) -> Bool {
  decreases max(days_between(first.day, last.day), 0)

  first == last or is_next_in_run(first, last) or any middle in notes {
    days_between(first.day, middle.day) > 0
      and days_between(middle.day, last.day) > 0
      and has_run(notes, first, middle)
      and has_run(notes, middle, last)
  }
}

pub spec fn is_everyday(notes: [Note], note: Note) -> Bool {
  opaque

  any first in notes {
    any last in notes {
      days_between(first.day, last.day) > 28
        and has_run(notes, first, note)
        and has_run(notes, note, last)
    }
  }
}

// Returns every sighting of an everyday offer, including the first few of each run. A size can be
// within 1% of two that aren't within 1% of each other, so a sighting may be in several runs.
pub fn everyday_offers(history: History) -> Set<Note> {
  claim every note in history.notes { result.has(note) == is_everyday(history.notes, note) }

  offers = history.notes.filter(note => note.tag.group_size() > 1)
  prove every note in history.notes {
    is_everyday(history.notes, note) == (offers.has(note) and is_everyday(offers, note))
  } by {
    stays_everyday(history.notes, offers, note)
    only_offers_are_everyday(history.notes, note)
  }

  in_long_runs(offers)
}

fn in_long_runs(offers: [Note]) -> Set<Note> {
  proved require are_offers_by_day(offers)
  claim every note: Note {
    result.has(note) == (offers.has(note) and is_everyday(offers, note))
  }

  (firsts, lasts) = (run_starts(offers), run_ends(offers))
  var found = Set<Note>()
  for at, note in offers {
    invariant every other: Note {
      found.has(other) == (offers[..at].has(other) and is_everyday(offers, other))
    }

    proof longest_run_decides(offers, firsts, lasts, at)
    if days_between(offers[firsts[at]].day, offers[lasts[at]].day) > longest_sale_days {
      found.add(note)
    }
  }

  found
}

// Returns, for each offer, the place of the earliest one from which a run leads to it.
fn run_starts(offers: [Note]) -> List<Int> {
  proved require are_offers_by_day(offers)
  claim are_run_starts(offers, result)

  var firsts = List<Int>()
  for at, note in offers {
    invariant firsts.size == at and falls_along_runs(offers, firsts, 0, at)
    invariant every i in 0..at { leads_to(offers, firsts[i], i) }

    var first = at
    for other in reverse 0..at {
      // A run leads here from `first`.
      invariant leads_to(offers, first, at)

      // None that comes by way of a sighting that's been looked at starts earlier.
      invariant every i in other..at {
        if is_next_in_run(offers[i], note) { first <= firsts[i] }
      }

      if days_between(offers[other].day, note.day) > longest_gap_days { break }
      if firsts[other] < first and continues_offer(offers[other], note) {
        proof runs_join(offers, firsts[other], other, at)
        first = firsts[other]
      }
    }

    firsts.push(first)
  }

  firsts
}

// Returns, for each offer, the place of the latest one that a run leads to from it.
fn run_ends(offers: [Note]) -> List<Int> {
  proved require are_offers_by_day(offers)
  claim are_run_ends(offers, result)

  var lasts = List.filled(offers.size, 0)
  for at, note in reverse offers {
    invariant lasts.size == offers.size and falls_along_runs(offers, lasts, at, offers.size)
    invariant every i in at..offers.size { leads_to(offers, i, lasts[i]) }

    var last = at
    for other in at + 1..offers.size {
      invariant leads_to(offers, at, last)
      invariant every i in at + 1..other {
        if is_next_in_run(note, offers[i]) { lasts[i] <= last }
      }

      if days_between(note.day, offers[other].day) > longest_gap_days { break }
      if lasts[other] > last and continues_offer(note, offers[other]) {
        proof runs_join(offers, at, other, lasts[other])
        last = lasts[other]
      }
    }

    lasts[at] = last
  }

  lasts
}

// The price of one package isn't among an offer's terms, so it may have changed.
fn continues_offer(earlier: Note, note: Note) -> Bool {
  claim if note.tag.group_size() > 1 { result == is_next_in_run(earlier, note) }

  earlier.store == note.store
    and earlier.tag.offer == note.tag.offer
    and 0 < days_between(earlier.day, note.day) <= longest_gap_days
    and earlier.tag.size.is_about(note.tag.size)
}

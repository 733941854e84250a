// Telling an everyday offer from a sale, by how long a run of its sightings lasts.
import time { days_between }
import ./history { History }
import ./item { Note }

// A run ends if its offer isn't noted again within this time.
const longest_gap_days = 10

// An offer on several packages that goes on for longer than this is an everyday offer.
const longest_sale_days = 28

// Returns every sighting of an everyday offer, including the first few of each run. A size can be
// within 1% of two that aren't within 1% of each other, so a sighting may be in several runs.
pub fn everyday_offers(history: History) -> Set<Note> {
  offers = history.notes.filter(note => note.tag.group_size() > 1)
  (firsts, lasts) = (run_starts(offers), run_ends(offers))

  var found = Set<Note>()
  for at, note in offers {
    if days_between(offers[firsts[at]].day, offers[lasts[at]].day) > longest_sale_days {
      found.add(note)
    }
  }

  found
}

// Returns, for each offer, the place of the earliest one from which a run leads to it.
fn run_starts(offers: [Note]) -> List<Int> {
  var firsts = List<Int>()
  for at, note in offers {
    var first = at
    for other in reverse 0..at {
      if days_between(offers[other].day, note.day) > longest_gap_days { break }
      if firsts[other] < first and continues_offer(offers[other], note) { first = firsts[other] }
    }

    firsts.push(first)
  }

  firsts
}

// Returns, for each offer, the place of the latest one that a run leads to from it.
fn run_ends(offers: [Note]) -> List<Int> {
  var lasts = List.filled(offers.size, 0)
  for at, note in reverse offers {
    var last = at
    for other in at + 1..offers.size {
      if days_between(note.day, offers[other].day) > longest_gap_days { break }
      if lasts[other] > last and continues_offer(note, offers[other]) { last = lasts[other] }
    }

    lasts[at] = last
  }

  lasts
}

// The price of one package isn't among an offer's terms, so it may have changed.
fn continues_offer(earlier: Note, note: Note) -> Bool {
  earlier.store == note.store
    and earlier.tag.offer == note.tag.offer
    and 0 < days_between(earlier.day, note.day) <= longest_gap_days
    and earlier.tag.size.is_about(note.tag.size)
}

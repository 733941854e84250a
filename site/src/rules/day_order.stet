// What it means for notes to be in order of their days. This is only for proofs.
import ./item { Note }

pub spec fn is_by_day(notes: [Note]) -> Bool {
  every later in 0..notes.size {
    every earlier in 0..later { not is_before(notes[later], notes[earlier]) }
  }
}

pub spec fn is_before(a: Note, b: Note) -> Bool { a.day.day_number() < b.day.day_number() }

// Each note goes after those of its own day that were entered before it.
pub spec fn by_day(notes: [Note]) -> [Note] {
  last = notes.last() else return []
  inserted(by_day(notes[..notes.size - 1]), last)
}

spec fn inserted(sorted: [Note], added: Note) -> [Note] {
  sorted.filter(note => not is_before(added, note))
    + [added]
    + sorted.filter(note => is_before(added, note))
}

pub proof fn latest_stays_last(notes: [Note], last: Note) {
  require every note in notes { not is_before(last, note) }
  claim by_day(notes + [last]) == by_day(notes) + [last]

  is_a_stable_sort(notes)
  filter_all(by_day(notes), note => not is_before(last, note))
  filter_none(by_day(notes), note => is_before(last, note))
}

// Leaving some notes out doesn't change the order of the rest.
pub proof fn rest_keep_their_order(notes: [Note], gone: [Note]) {
  claim by_day(notes.filter(note => not gone.has(note)))
    == by_day(notes).filter(note => not gone.has(note))

  last = notes.last() else return
  earlier = notes[..notes.size - 1]
  rest_keep_their_order(earlier, gone)
  filters_swap(by_day(earlier), gone, last)
  is_a_stable_sort(earlier)
  splits_at(by_day(earlier), last)
}

proof fn filters_swap(notes: [Note], gone: [Note], added: Note) {
  spec rest = notes.filter(note => not gone.has(note))
  claim rest.filter(note => is_before(added, note))
    == notes.filter(note => is_before(added, note)).filter(note => not gone.has(note))
  claim rest.filter(note => not is_before(added, note))
    == notes.filter(note => not is_before(added, note)).filter(note => not gone.has(note))
}

proof fn splits_at(sorted: [Note], added: Note) {
  require is_by_day(sorted)
  claim sorted.filter(note => not is_before(added, note))
      + sorted.filter(note => is_before(added, note))
    == sorted

  last = sorted.last() else return
  splits_at(sorted[..sorted.size - 1], added)
  if not is_before(added, last) { filter_none(sorted, note => is_before(added, note)) }
}

// Where each of the first `count` notes was, once they're in order.
spec fn places(notes: [Note], count: Int) -> [Int] {
  require 0 <= count <= notes.size
  claim every at in result { 0 <= at < count }

  if count == 0 { return [] }
  (earlier, added) = (places(notes, count - 1), notes[count - 1])
  earlier.filter(at => not is_before(added, notes[at]))
    + [count - 1]
    + earlier.filter(at => is_before(added, notes[at]))
}

proof fn places_give_the_notes(notes: [Note], count: Int) {
  require 0 <= count <= notes.size
  claim by_day(notes[..count]) == places(notes, count).map(at => notes[at])

  if count == 0 { return }
  places_give_the_notes(notes, count - 1)
  places_split_alike(notes, places(notes, count - 1), notes[count - 1])
}

proof fn places_split_alike(notes: [Note], given: [Int], added: Note) {
  require every at in given { 0 <= at < notes.size }

  spec found = given.map(at => notes[at])
  claim found.filter(note => is_before(added, note))
    == given.filter(at => is_before(added, notes[at])).map(at => notes[at])
  claim found.filter(note => not is_before(added, note))
    == given.filter(at => not is_before(added, notes[at])).map(at => notes[at])

  if given.size > 0 { places_split_alike(notes, given[..given.size - 1], added) }
}

proof fn places_are_each_used_once(notes: [Note], count: Int) {
  require 0 <= count <= notes.size
  claim places(notes, count).size == count
  claim every at in 0..count { places(notes, count).count_of(at) == 1 }

  if count > 0 { places_are_each_used_once(notes, count - 1) }
}

spec fn are_in_order(notes: [Note], given: [Int]) -> Bool {
  require every at in given { 0 <= at < notes.size }

  every j in 0..given.size {
    every i in 0..j {
      (a, b) = (notes[given[i]], notes[given[j]])
      is_before(a, b) or (given[i] < given[j] and not is_before(b, a))
    }
  }
}

proof fn places_are_in_order(notes: [Note], count: Int) {
  require 0 <= count <= notes.size
  claim are_in_order(notes, places(notes, count))

  if count == 0 { return }
  places_are_in_order(notes, count - 1)
  (earlier, added) = (places(notes, count - 1), notes[count - 1])
  front = earlier.filter(at => not is_before(added, notes[at]))
  back = earlier.filter(at => is_before(added, notes[at]))
  prove are_in_order(notes, front)
  prove are_in_order(notes, back)
  prove are_in_order(notes, front + [count - 1])
  prove are_in_order(notes, front + [count - 1] + back)
}

pub proof fn is_a_stable_sort(notes: [Note]) {
  claim is_by_day(by_day(notes))
  claim keeps_ties(by_day(notes), notes, (a, b) => is_before(a, b))

  places_give_the_notes(notes, notes.size)
  places_are_each_used_once(notes, notes.size)
  places_are_in_order(notes, notes.size)
  keeps_ties_by_indexes(by_day(notes), notes, places(notes, notes.size), (a, b) => is_before(a, b))
}

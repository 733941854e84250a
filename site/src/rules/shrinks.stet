// Catching a package that has been made smaller.
import ./history { History }
import ./item { Note }
import ./quantity { Quantity }

// The last note of the old package, and the first of the one that replaced it.
pub type Shrink { pub readonly before: Note, pub readonly after: Note }
  claim @after.tag.size.measure() == @before.tag.size.measure()
  claim @after.tag.size.magnitude() < @before.tag.size.magnitude()
  // It's smaller by more than 1%, and by no more than a quarter.
  claim @before.tag.size.magnitude() * 75
    <= @after.tag.size.magnitude() * 100
    < @before.tag.size.magnitude() * 99
  claim @after.store == @before.store

// Sizes that are further apart than this, such as 18 eggs and 12, are two different packages.
fn are_similar(a: Quantity, b: Quantity) -> Bool {
  min(a.magnitude(), b.magnitude()) * 4 >= max(a.magnitude(), b.magnitude()) * 3
}

// Returns the shrink that the note at this place in the history reveals. A store may stock two
// sizes side by side, so the smaller has to be new there, and the larger mustn't be seen again
// in `known`, which may go on past the history's end.
pub fn shrink_at(history: History, at: Size, known: [Note]) -> Shrink? {
  require at < history.notes.size

  (earlier, after) = (history.notes[..at], history.notes[at])
  before = try earlier.last_where(
    note => note.store == after.store and are_similar(note.tag.size, after.tag.size)
  )
  if before.tag.size.magnitude() <= after.tag.size.magnitude() { return none }
  if earlier.any(note => note.is_same_package(after)) { return none }
  if known.any(note => note.day >= after.day and note.is_same_package(before)) { return none }

  Shrink { before, after }
}

// Returns the new size as a fraction of the old.
pub fn Shrink.fraction_left(self) -> F64 {
  F64(@after.tag.size.magnitude()) / F64(@before.tag.size.magnitude())
}

// Returns the rise in unit price that the smaller package amounts to by itself, as a fraction.
pub fn Shrink.hidden_rise(self) -> F64 { 1.0 / @fraction_left() - 1.0 }

// One product, with the prices that were noted for it and the way that the household uses it.
import json { Json }
import time { Date }
import ./pantry { Pantry }
import ./quantity { Measure, Quantity }
import ./tag { Tag }

// A shelf tag, as it was seen in one store on one day.
pub data Note { day: Date, store: Text, tag: Tag }

// Returns whether both are of the same package at the same store, whatever their days and prices.
pub fn Note.is_same_package(self, other: Note) -> Bool {
  @store == other.store and @tag.size.is_about(other.tag.size)
}

pub table Period | days: Int {
  day            | 1
  week           | 7
  month          | 30
  year           | 365
}

pub type PeriodCount = Int where 1 <= it <= 9_999, "Enter a whole number from 1 to 9,999."

// A length of time as people say it, such as 3 weeks.
pub data Span { count: PeriodCount, period: Period }

pub fn Span.days(self) -> Int {
  // Every claim about spoiling counts in these days, so they're stated apart from the table.
  claim result == match @period {
    :day => @count
    :week => @count * 7
    :month => @count * 30
    :year => @count * 365
  }

  @count * @period.days
}

// The household gets through `amount` in each `interval`, and the product is good for `keeps`
// after it's bought.
pub data Habit { amount: Quantity, interval: Span, keeps: Span }

// `in_basket` is how much of the item is in the usual basket. `pantry` is none unless the item is
// in the pantry, and `lots_added` outlasts it, so that an Undo's ids never come to mean other lots.
pub data Item {
  name: Text,
  notes: List<Note> = [],
  habit: Habit? = none,
  in_basket: Quantity? = none,
  pantry: Pantry? = none,
  lots_added: Int = 0,
}

pub Item is Json

// Returns false if the item already has this very note, which would count twice in its history.
pub fn Item.add_note(edit self, note: Note) -> ignorable Bool {
  claim result == not old @notes.has(note)
  claim @notes == if result { old @notes + [note] } else { old @notes }

  if @notes.has(note) { return false }
  @notes.push(note)
  true
}

pub fn Item.remove_note(edit self, note: Note) {
  claim @pantry == old @pantry and @habit == old @habit
  claim every other: Note {
    @notes.has(other) == (old @notes.has(other) and other != note)
  }

  @notes.retain(other => other != note)
}

// The corrected note keeps its place among those of the same day.
pub fn Item.correct_note(edit self, before: Note, after: Note) {
  // No other price is lost.
  claim every note in old @notes { note == before or @notes.has(note) }
  claim before == after or @notes.has(after)
  claim @pantry == old @pantry and @habit == old @habit

  if before == after { return }
  @remove_note(after)
  if @notes.find(before) is some(at) { @notes[at] = after } else { @notes.push(after) }
}

pub fn Item.latest_note(self) -> Note? {
  last_day = try @notes.map(note => note.day).max()
  @notes.last_where(note => note.day == last_day)
}

pub fn Item.measures(self) -> List<Measure> {
  Measure.all.filter(measure => @notes.any(note => note.tag.size.measure() == measure))
}

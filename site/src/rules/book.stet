// A whole price book, as it's saved.
import json { Json }
import time { Date }
import unicode
import ./item { Habit, Item, Note }
import ./stocking { Change, NewLot, Purchase, Undo }

// A book's prices are all in one currency, and choosing another only changes the symbol.
pub table Currency | code: Str | label: Str {
  dollar           | "USD"     | "Dollar ($)"
  euro             | "EUR"     | "Euro (€)"
  pound            | "GBP"     | "Pound (£)"
  rupee            | "INR"     | "Rupee (₹)"
}

pub type Book {
  pub readonly items: Map<Int, Item> = Map(),
  pub currency: Currency = :dollar,
  next_id: Int = 1,
}
  // A new item never takes the place of another.
  claim every id, _ in @items { id < @next_id }

pub Book is Json

pub fn Book.new() -> Book { Book {} }

pub fn is_same_name(a: Str, b: Str) -> Bool { unicode.name_key(a) == unicode.name_key(b) }

pub fn Book.id_of(self, name: Str) -> Int? {
  for id, item in @items {
    if is_same_name(item.name, name) { return id }
  }

  none
}

// Returns a blank item if the book has none by this name.
pub fn Book.item_named(self, name: Str) -> Item {
  if @id_of(name) is some(id) { @items[id] } else { Item { name: unicode.trim(name) } }
}

// Returns the id of the item with this name, and adds the item if it's new.
pub fn Book.find_or_add(edit self, name: Str) -> Int {
  claim every id, item in old @items { @items.get(id) == item }

  if @id_of(name) is some(id) { return id }
  @items[@next_id] = Item { name: unicode.trim(name) }
  @next_id += 1
  @next_id - 1
}

// This does nothing if the item has gone, as when another tab has deleted it.
pub fn Book.change_item(edit self, id: Int, change: pure fn(edit Item)) {
  if edit @items.get(id) is some(item) { change(edit item) }
}

pub fn Book.remove_item(edit self, id: Int) {
  claim not @items.has(id)
  claim every other, item in old @items { other == id or @items.get(other) == item }

  @items.retain((other, _) => other != id)
}

// Puts a backup's contents in place of the book's.
pub fn Book.restore(edit self, backup: Book) {
  claim @items.values() == backup.items.values() and @currency == backup.currency

  // An id that a dialog or an Undo still holds never comes to mean another item.
  claim @next_id >= old @next_id and every id, _ in @items { id >= old @next_id }

  (@items, @currency) = (Map(), backup.currency)
  for item in backup.items.values() {
    @items[@next_id] = item
    @next_id += 1
  }
}

// Returns false if the name is blank, or another item has it.
pub fn Book.rename(edit self, id: Int, name: Str) -> Bool {
  if unicode.trim(name).is_empty() or (@id_of(name) else id) != id { return false }
  @change_item(id, item => item.name = unicode.trim(name))
  true
}

// Returns false if the book already had this note.
pub fn Book.add_note(edit self, item_name: Str, note: Note) -> ignorable Bool {
  id = @find_or_add(item_name)
  @items[id].add_note(note)
}

pub fn Book.set_habit(edit self, item_name: Str, habit: Habit, today: Date) {
  id = @find_or_add(item_name)
  stocking.set_habit(edit @items[id], habit, today)
}

// Returns false if the lot has already spoiled.
pub fn Book.add_lot(edit self, item_name: Str, added: NewLot, today: Date) -> Bool {
  id = @find_or_add(item_name)
  stocking.add_lot(edit @items[id], added, today)
}

// Returns the item's id, and an Undo that keeps the price.
pub fn Book.buy(
  edit self,
  item_name: Str,
  note: Note,
  purchase: Purchase,
  today: Date,
) -> (Int, Undo) {
  id = @find_or_add(item_name)
  @items[id].add_note(note)
  (id, stocking.make(edit @items[id], :buy(purchase), today))
}

// Returns none if the item has gone.
pub fn Book.change_pantry(edit self, id: Int, change: Change, today: Date) -> Undo? {
  if edit @items.get(id) is some(item) { stocking.make(edit item, change, today) } else { none }
}

// An item that's new to the basket starts with the amount in its latest package.
pub fn Book.choose_basket(edit self, ids: [Int]) {
  for id in @items.keys() {
    @change_item(id, item => {
      amount = item.in_basket else item.latest_note()?.tag.size
      item.in_basket = if ids.has(id) { amount } else { none }
    })
  }
}

// Returns the stores, with the most recently visited first.
pub fn Book.stores(self) -> List<Text> {
  var last_visits = Map<Text, Int>()
  for _, item in @items {
    for note in item.notes {
      day = note.day.day_number()
      last_visits[note.store] = max(day, last_visits.get(note.store) else day)
    }
  }

  last_visits.keys().sorted_by(store => -last_visits[store])
}

// Returns a store's name as the book already spells it, so that "aldi" and "Aldi" are one store.
pub fn Book.spell_store(self, typed: Str) -> Text {
  @stores().first_where(store => is_same_name(store, typed)) else unicode.trim(typed)
}

fn Book.spelled(self, note: Note) -> Note { Note { ..note, store: @spell_store(note.store) } }

// Returns a note that was read from this item earlier, whose store may have been respelled since.
pub fn Book.find_again(self, item: Item, note: Note) -> Note {
  claim if item.notes.has(note) { result == note }
  claim (result.day, result.tag) == (note.day, note.tag)

  if item.notes.has(note) { note } else { @spelled(note) }
}

// Undoes a note's deletion.
pub fn Book.put_back(edit self, id: Int, deleted: Note) {
  note = @spelled(deleted)
  @change_item(id, item => item.add_note(note))
}

// A note that's moved to another store takes the book's spelling of it. But if only the store's
// capitals are changed, the whole book takes those.
pub fn Book.correct_note(edit self, id: Int, before: Note, after: Note) {
  spec respells =
    old @items.has(id) and before.store != after.store and is_same_name(before.store, after.store)
  claim if respells {
    every _, item in @items { has_one_spelling(item.notes, after.store) }
  }

  // No other price is lost or changed, apart from those capitals.
  claim every other, item in old @items {
    @items.get(other) is some(now) and every note in item.notes {
      (other == id and note == old @find_again(item, before))
        or now.notes.has(if respells { respelled(note, after.store) } else { note })
    }
  }

  claim every other, item in old @items {
    @items.get(other) is some(now) and now.pantry == item.pantry
  }

  original = @find_again(@items.get(id) else return, before)
  if before.store == after.store or not is_same_name(before.store, after.store) {
    corrected = @spelled(after)
    @items[id].correct_note(original, corrected)
    return
  }

  @items[id].correct_note(original, after)
  @respell_store(after.store)
}

spec fn has_one_spelling(notes: [Note], store: Str) -> Bool {
  every note in notes { note.store == store or not is_same_name(note.store, store) }
}

fn respelled(note: Note, store: Str) -> Note {
  claim (result.day, result.tag) == (note.day, note.tag) and is_same_name(result.store, note.store)

  if is_same_name(note.store, store) { Note { ..note, store } } else { note }
}

fn Book.respell_store(edit self, store: Str) {
  claim every _, item in @items { has_one_spelling(item.notes, store) }
  claim every id, item in old @items {
    @items.get(id) is some(now)
      and every note in item.notes { now.notes.has(respelled(note, store)) }
  }

  claim every id, item in old @items { @items.get(id) is some(now) and now.pantry == item.pantry }

  // Two notes that differed only in those capitals become one.
  for _, edit item in @items {
    item.notes = Set.of(item.notes.map(note => respelled(note, store))).keys()
  }
}

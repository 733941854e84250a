// The tag on show in the Aisle, and everything that changes it. It's the one in the form, or else
// the one that she has just saved. Its vars are outside any view, so that it outlasts a look at
// another screen.
import unicode
import ../parts/note_fields { NoteFields }
import ../rules/book { is_same_name }
import ../rules/draft { NoteDraft, Problem }
import ../rules/item { Note }
import ../rules/quantity { Quantity, Unit }
import ../rules/sample
import ../rules/stocking { Bought }
import ../state/books
import ../state/calendar
import ../state/pantry_changes
import ./entries { Entries }
import ./entry_fields { CountField, PantryFields }
import ./guidance { Guidance, JudgedTag }

// These three are the form.
pub var name = ""
var typed = NoteDraft {}
var has_tried_saving = false

// A save empties the form, and leaves its item's name and its note here until the next tag starts.
var saved: (Text, Note)? = none

// The entries belong to the tag on show, whether or not it has been saved.
pub var entries = Entries {}

pub live is_saved = @saved is not none
pub live problem = find_problem()

// These are none while the tag can't be read.
pub live judged = judge()
pub live guidance = @judged.map(tag => Guidance.of(tag, @entries, calendar.today))

// Every new tag starts here. The ways to start one follow, down to `begin_with_book`.
fn start_tag() { (@saved, @entries) = (none, @entries.for_new_tag()) }

// Whatever she types in the form after a save is the next tag's.
pub fn hear_typing() {
  if @is_saved { start_tag() }
}

// Another name is another tag. A known item brings its unit, but not its size. She has to read that
// off the package, or a smaller one would slip by.
pub fn set_name(text: Str) {
  if @is_saved or not is_same_name(@name, text) { start_tag() }
  @name = text
  if @typed.amount is none and books.current.item_named(text).latest_note() is some(note) {
    @typed.unit = note.tag.size.unit
  }
}

pub fn clear() {
  start_tag()
  empty_form()
}

// This is "Note a price" on an item's page.
pub fn begin(item_name: Str) {
  clear()
  set_name(item_name)
}

// This is a line on the Trip screen. She's in that store today, whatever old receipt she was
// copying before.
pub fn begin_at(item_name: Str, store: Str, unit: Unit) {
  clear()
  (@name, @typed) = (item_name, NoteDraft { store, unit })
}

// A first visit opens on a worked example, and nothing is carried from one book into the other.
task begin_with_book {
  restart on books.is_sample

  clear()
  (@name, @typed) = if books.is_sample { sample.first_tag() } else { ("", NoteDraft {}) }
}

// Nothing from here on starts a new tag. A new day, a save and a purchase all leave it on show.
task forget_overnight {
  restart on calendar.today

  @entries = @entries.on_new_day()
}

pub fn save() {
  @has_tried_saving = true
  note = finish() catch _ { return }
  item_name = copy @name
  _ = books.change(book => book.add_note(item_name, note))
  if books.has_save_failed { return }  // The page's own notice says why.
  show_saved(item_name, note)
}

// Saves the price, and puts what she bought in the pantry. Returns false if the browser couldn't
// store that.
pub fn record(advised: Bought?) -> Bool fails Problem {
  count = @entries.count_bought(advised)
  (item_name, note) = finish_shown()
  purchase = @entries.purchase_of(count, note.tag.size)
  message = if purchase.use_by is some(last_day) and last_day <= calendar.today {
    "Its use-by date has come, so it isn't counted in your pantry."
  } else {
    "{count.with_noun("pack", "packs")} of {item_name} added to your pantry"
  }

  if not pantry_changes.buy(item_name, note, purchase, message) { return false }
  show_saved(item_name, note)
  @entries = @entries.after_purchase()
  true
}

fn show_saved(item_name: Str, note: Note) {
  empty_form()
  @saved = (item_name, note)
}

// The store and the date stay, since the next item is likely from the same trip.
fn empty_form() {
  (@name, @has_tried_saving) = ("", false)
  @typed = NoteDraft { store: @typed.store, day: @typed.day, unit: @typed.unit }
}

fn spelled() -> NoteDraft {
  NoteDraft { ..@typed, store: books.current.spell_store(@typed.store) }
}

fn judge() -> JudgedTag? {
  if @saved is some((saved_name, saved_note)) {
    saved_item = books.current.item_named(saved_name)
    found = books.current.find_again(saved_item, saved_note)
    return if saved_item.notes.has(found) { JudgedTag.of(saved_item, found) } else { none }
  }

  note = spelled().preview(calendar.today) catch _ { return none }
  JudgedTag.of(books.current.item_named(@name), note)
}

// A blank field is only pointed out once she has tried to save, but a wrong entry is at once.
fn find_problem() -> Problem? {
  if @has_tried_saving {
    _ = finish() catch found { return found }
  } else {
    _ = @typed.preview(calendar.today) catch found {
      return if found is :no_saving | :half_a_day | :future_day | :ancient_day {
        found
      } else {
        none
      }
    }
  }

  none
}

fn finish() -> Note fails Problem {
  if unicode.trim(@name).is_empty() { fail Problem.no_item }
  spelled().finish(calendar.today)
}

// Returns the item's name and the note that's on show, whether or not it has been saved.
fn finish_shown() -> (Text, Note) fails Problem {
  if @is_saved and @judged is some(tag) { return (tag.item.name, tag.note()) }
  (unicode.trim(@name), finish())
}

// Only this file can change its vars, so these three lend them to the fields.
pub view TagFields() { <NoteFields typed={edit @typed}/> }

pub view EntryFields(on_tag: Quantity?) {
  <PantryFields key={@entries.id} typed={edit @entries} on_tag={on_tag}/>
}

pub view BoughtField(advised: Bought?) {
  <CountField own={edit @entries.bought} advised={advised}/>
}

// The form for noting a price. Its vars are outside the view, so that a half-filled form outlasts a
// look at another screen.
import icons { Icon }
import unicode
import ../parts/inputs { NameField }
import ../parts/note_fields { NoteFields }
import ../rules/book { is_same_name }
import ../rules/draft { NoteDraft, Problem }
import ../rules/item { Item, Note }
import ../rules/quantity { Unit }
import ../rules/sample
import ../state/books
import ../state/calendar
import ./entries

var name = ""
var typed = NoteDraft {}

var has_tried_saving = false

// The note that was just saved stays on show until she starts the next.
var last_saved: (Text, Note)? = none

pub live is_saved = @last_saved is not none
live problem = find_problem()

// The item and the note to pass judgment on.
pub live shown: (Item, Note)? = find_shown()

// A first visit opens on a worked example, and nothing is carried from one book into the other.
task start_afresh {
  restart on books.is_sample

  clear()
  (@name, @typed) = if books.is_sample { sample.first_tag() } else { ("", NoteDraft {}) }
}

fn spelled() -> NoteDraft {
  NoteDraft { ..@typed, store: books.current.spell_store(@typed.store) }
}

fn find_shown() -> (Item, Note)? {
  if @last_saved is some((saved_name, saved_note)) {
    saved_item = books.current.item_named(saved_name)
    found = books.current.find_again(saved_item, saved_note)
    return if saved_item.notes.has(found) { (saved_item, found) } else { none }
  }

  note = spelled().preview(calendar.today) catch _ { return none }
  (books.current.item_named(@name), note)
}

// A blank field is only pointed out once she has tried to save, but a wrong entry is at once.
fn find_problem() -> Problem? {
  if @has_tried_saving {
    _ = finish() catch found { return found }
  } else {
    _ = @typed.preview(calendar.today) catch found {
      return if found is :no_saving | :half_a_day | :future_day | :ancient_day {
        found
      } else {
        none
      }
    }
  }

  none
}

fn finish() -> Note fails Problem {
  if unicode.trim(@name).is_empty() { fail Problem.no_item }
  spelled().finish(calendar.today)
}

// Whatever she types after a save is the next tag's.
fn leave_saved() {
  if @is_saved { entries.start_tag() }
  @last_saved = none
}

// A known item brings its unit, but not its size. She has to read that off the package, or a
// smaller one would slip by.
fn set_name(text: Str) {
  leave_saved()
  if not is_same_name(@name, text) { entries.start_tag() }
  @name = text
  if @typed.amount is none and books.current.item_named(text).latest_note() is some(note) {
    @typed.unit = note.tag.size.unit
  }
}

// The store and the date stay, since the next item is likely from the same trip.
fn empty_form() {
  (@name, @last_saved, @has_tried_saving) = ("", none, false)
  @typed = NoteDraft { store: @typed.store, day: @typed.day, unit: @typed.unit }
}

fn clear() {
  empty_form()
  entries.start_tag()
}

pub fn begin(item_name: Str) {
  clear()
  set_name(item_name)
}

// She's in that store today, whatever old receipt she was copying before.
pub fn begin_at(item_name: Str, store: Str, unit: Unit) {
  begin(item_name)
  @typed = NoteDraft { store, unit }
}

fn save() {
  @has_tried_saving = true
  note = finish() catch _ { return }
  item_name = copy @name
  _ = books.change(book => book.add_note(item_name, note))
  if books.has_save_failed { return }  // The page's own notice says why.
  show_saved(item_name, note)
}

pub fn show_saved(item_name: Str, note: Note) {
  empty_form()
  @last_saved = (item_name, note)
}

// Returns the item's name and the note that's on show, whether or not it has been saved.
pub fn finish_shown() -> (Text, Note) fails Problem {
  if @is_saved and @shown is some((item, note)) { return (item.name, note) }
  (unicode.trim(@name), finish())
}

// The children are drawn just above the buttons.
pub view PriceForm(children: view()) {
  <form
    class="card"
    aria-label="Note a price"
    on.input={leave_saved()}
    on.submit={if @is_saved { Window.focus("item") } else { save() }}
  >
    <NameField
      id="item"
      label="Item"
      hint="Coffee, dish soap, eggs…"
      text={@name}
      known={books.current.items.map((_, item) => item.name)}
      on.input={set_name(value)}
    />
    <NoteFields typed={edit @typed}/>
    if @problem is some(problem) { <p class="alert danger" role="alert">{problem.message}</p> }
    children()
    <footer>
      <button class="primary">
        if @is_saved {
          <Icon name={icons.plus}/>"Note another"
        } else {
          <Icon name={icons.check}/>"Save price"
        }
      </button>
      <button type="button" class="ghost" on.click={clear()}>"Clear"</button>
    </footer>
  </form>
}

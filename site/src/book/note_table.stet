// Every price in a ledger, with a way to correct or delete each.
import fields
import icons { Icon }
import locale
import time { Date }
import extra/data_table
import widgets/dialog
import widgets/toasts
import ../parts/note_fields { NoteFields }
import ../parts/words
import ../rules/draft { NoteDraft, Problem }
import ../rules/item { Note }
import ../rules/ledger { Ledger }
import ../state/books
import ../state/calendar

// These are the parts of an entry that can be sorted by. `at` is its place in the ledger.
data Row { at: Int, day: Date, store: Text, unit_price: F64 }
pub Row is fields.Fields

fn rows_of(ledger: Ledger) -> List<Row> {
  List.filled_by(ledger.entries.size, at => {
    entry = ledger.entries[at]
    Row { at, day: entry.note.day, store: entry.note.store, unit_price: entry.price }
  })
}

action delete_note(id: Int, note: Note) {
  overlap if running

  books.change_item(id, item => item.remove_note(note))
  if await toasts.show_with_button("Price deleted", "Undo") {
    books.change(book => book.put_back(id, note))
  }
}

// An Undo mustn't put a price into the other book.
task drop_undo {
  restart on books.is_sample

  delete_note.stop()
}

pub view NoteTable(id: Int, ledger: Ledger) {
  var correcting: Note? = none

  live columns = [
    data_table.column("day", "Date"),
    data_table.column("store", "Store"),
    data_table.column("package", "Package", has_data: false),
    data_table.column("unit_price", "Unit price"),
    data_table.actions_column("Actions", width: 96),
  ]
  live table = data_table.table(rows_of(ledger), row => "{row.at}", @columns, default_sort: "-day")

  <data_table.Table table={@table} label="Prices">
    view cell(row, field) {
      entry = ledger.entries.get(row.at) else return
      tag = entry.note.tag
      match field {
        "day" => "{locale.date(row.day)}"
        "package" => <span>
          "{tag.size.label()} for {words.money(tag.price)} "
          if entry.shown_offer() is some(offer) {
            <span class="badge" class.warning={entry.is_sale}>{words.offer(offer)}</span>
          }
        </span>
        "unit_price" => "{words.unit_price(entry, ledger.unit)}"
        "actions" => <span>
          <button class="icon ghost" aria-label="Correct" on.click={@correcting = entry.note}>
            <Icon name={icons.pencil}/>
          </button>
          // The second half of a double click would land on the row that has moved up.
          <button
            class="icon ghost"
            aria-label="Delete"
            on.click={if event.click_count < 2 { delete_note(id, entry.note) }}
          >
            <Icon name={icons.trash_2}/>
          </button>
        </span>
        else => "{@table.cell_text(row, field)}"
      }
    }
  </data_table.Table>
  <data_table.Footer table={@table}/>
  if @correcting is some(note) {
    <CorrectionDialog id={id} note={note} on.close={@correcting = none}/>
  }
}

view CorrectionDialog(id: Int, note: Note, on.close) {
  var typed = NoteDraft.of(note)
  var problem: Problem? = none

  fn save() {
    corrected = @typed.finish(calendar.today) catch found {
      @problem = found
      return
    }

    (item_id, original) = (id, copy note)
    books.change(book => book.correct_note(item_id, original, corrected))
    on.close()
  }

  <dialog.Dialog aria-label="Correct a price" on.close={on.close()}>
    <h2>"Correct a price"</h2>
    <form on.submit={save()}>
      <NoteFields typed={edit @typed}/>
      if @problem is some(problem) { <p class="alert danger" role="alert">{problem.message}</p> }
      <footer>
        <button type="button" on.click={on.close()}>"Cancel"</button>
        <button class="primary">"Save"</button>
      </footer>
    </form>
  </dialog.Dialog>
}

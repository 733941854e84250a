// The changes to a pantry that have an Undo.
import widgets/toasts
import ../rules/item { Note }
import ../rules/stocking { Change, Purchase, Undo }
import ./books
import ./calendar

pub fn make(id: Int, change: Change, message: Str) {
  today = calendar.today
  undo = books.change(book => book.change_pantry(id, change, today)) else return
  offer_undo(id, undo, message)
}

// Returns false if the browser couldn't store it.
pub fn buy(item_name: Str, note: Note, purchase: Purchase, message: Str) -> Bool {
  today = calendar.today
  (id, undo) = books.change(book => book.buy(item_name, note, purchase, today))
  if books.has_save_failed {
    // The page keeps a change that it couldn't store, so trying again would count the lot twice.
    books.change_item(id, item => undo.apply(edit item))
    return false
  }

  offer_undo(id, undo, message)
  true
}

action offer_undo(id: Int, undo: Undo, message: Text) {
  overlap if running

  if await toasts.show_with_button(message, "Undo") {
    books.change_item(id, item => undo.apply(edit item))
  }
}

// An Undo mustn't change the other book.
task drop_undo {
  restart on books.is_sample

  offer_undo.stop()
}

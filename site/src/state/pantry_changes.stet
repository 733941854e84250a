// The changes to a pantry that have an Undo.
import widgets/toasts
import ../rules/stocking { Change, Undo }
import ./books
import ./calendar

pub fn make(id: Int, change: Change, message: Str) {
  today = calendar.today
  undo = books.change(book => book.change_pantry(id, change, today)) else return
  offer_undo(id, undo, message)
}

pub action offer_undo(id: Int, undo: Undo, message: Text) {
  overlap if running

  if await toasts.show_with_button(message, "Undo") {
    books.change_item(id, item => undo.apply(edit item))
  }
}

// An Undo mustn't change the other book.
task drop_undo {
  restart on books.is_sample

  offer_undo.stop()
}

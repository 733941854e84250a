// The price book, which is saved in the browser.
import storage
import ../rules/book { Book }

live own = storage.slot("book", Book(), area: :unsent)

pub live current = @own.value
pub live stores = @current.stores()

pub fn change<R: Owned>(make_change: pure fn(edit Book) -> R) -> R { @own.change(make_change) }

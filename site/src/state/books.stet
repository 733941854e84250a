// Her own price book and the sample one. Both are saved in the browser, and one is open.
import storage
import ../rules/book { Book }
import ../rules/item { Item }
import ../rules/sample { sample_book }
import ./calendar

pub const own_key = "book"

live own = storage.slot(own_key, Book(), area: :unsent)
live example = storage.slot("sample", sample_book(calendar.today))

// This belongs to one tab, so that a look at the sample in another can't send her notes there.
var wants_sample = false

// Someone who has no book yet is shown the sample, until she starts one in any tab. The two books
// use the same ids, so whatever holds an id has to let go of it when `is_sample` changes.
pub live has_own = @own.found is not none or @own.is_unreadable
pub live is_sample = @wants_sample or not @has_own

pub live current = if @is_sample { @example.value } else { @own.value }
pub live has_save_failed = if @is_sample { @example.has_failed } else { @own.has_failed }
pub live stores = @current.stores()

pub fn change<R: Owned>(make_change: pure fn(edit Book) -> R) -> R {
  if @is_sample { @example.change(make_change) } else { @own.change(make_change) }
}

pub fn change_item(id: Int, make_change: pure fn(edit Item)) {
  change(book => book.change_item(id, make_change))
}

pub fn open_own() {
  if not @has_own { @own.set(Book()) }
  @wants_sample = false
}

pub fn retry_failed_save() {
  if @own.has_failed { @own.set(@own.value) }
}

pub fn open_sample() { @wants_sample = true }

pub fn replace_own(restored: Book) {
  @own.change(book => book.restore(restored))
  open_own()
}

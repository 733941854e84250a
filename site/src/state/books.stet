// Her own price book and the sample one. Both are saved in the browser, and one is open.
import json
import storage
import ../rules/book { Book }
import ../rules/item { Item }
import ../rules/sample { sample_book }
import ./calendar

pub const own_key = "book"

// The slot's own notice can be dismissed for good, so the frame draws `is_own_unsaved` in its
// place.
live own = storage.slot(own_key, Book(), area: :unsent, shows_notice: false)
live example = storage.slot("sample", sample_book(calendar.today))

// This belongs to one tab, so that a look at the sample in another can't send her notes there.
var wants_sample = false

// Someone who has no book yet is shown the sample, until she starts one in any tab. The two books
// use the same ids, so whatever holds an id has to let go of it when `is_sample` changes.
pub live has_own = @own.found is not none or @own.is_unreadable
pub live is_sample = @wants_sample or not @has_own

pub live current = if @is_sample { @example.value } else { @own.value }
pub live has_save_failed = if @is_sample { @example.has_failed } else { @own.has_failed }
pub live own_book = @own.value
pub live is_own_unsaved = @own.has_failed
pub live stores = @current.stores()

pub fn change<R: Owned>(make_change: pure fn(edit Book) -> R) -> R {
  if @is_sample { @example.change(make_change) } else { @own.change(make_change) }
}

pub fn change_item(id: Int, make_change: pure fn(edit Item)) {
  change(book => book.change_item(id, make_change))
}

pub fn open_own() {
  if not @has_own { @own.set(Book()) }
  @wants_sample = false
}

pub fn retry_failed_save() {
  if @own.has_failed { @own.set(@own.value) }
}

live other_tabs = storage.watch(own_key, on.outside_change: catch_up())

// Another tab may have saved the very change that this one couldn't. The slot only stops calling
// it unsaved once it has written it too.
pub fn catch_up() {
  if @own.has_failed and Storage.get(:unsent, own_key) == json.encode(@own.value) {
    @own.set(@own.value)
  }
}

pub fn open_sample() { @wants_sample = true }

pub fn replace_own(restored: Book) {
  @own.change(book => book.restore(restored))
  open_own()
}

// The text of each saved book that couldn't be read. One stays under the book's own key until the
// next save, which first copies it to "book.unread", or to "book.unread.2" if that's taken, and so
// on.
import json
import storage
import ../rules/book { Book }
import ./books { own_key }

pub var texts = find_texts()

live other_tabs = storage.watch(own_key, on.outside_change: look_again())

fn look_again() { @texts = find_texts() }

fn keys_of_copies() -> List<Text> {
  Storage.keys(:unsent).filter(key => key.starts_with("{own_key}.unread"))
}

fn find_texts() -> List<Text> {
  var found = keys_of_copies().filter_map(key => Storage.get(:unsent, key))
  if Storage.get(:unsent, own_key) is some(text) and json.try_decode<Book>(text) is none {
    found.push(text)
  }

  Set.of(found).keys()
}

// Returns false if the browser refused. It goes by the text, since another tab may have saved a
// sound book, or found another that's unreadable, while she was being asked.
pub fn discard(text: Str) -> Bool {
  if Storage.get(:unsent, own_key) == text {
    // This goes around the slot, which would need room for a copy.
    _ = Storage.set(:unsent, own_key, json.encode(Book()))

    // A slot whose save has failed still has the text, and copies it as it saves.
    books.retry_failed_save()
  }

  for key in keys_of_copies() {
    if Storage.get(:unsent, key) == text { _ = Storage.set(:unsent, key, none) }
  }

  look_again()
  not @texts.has(text)
}

// A shopper's record of shelf prices. Each screen's file gives its own address.
import calls { CallError }
import site
import widgets/dialog
import ./aisle/aisle_screen
import ./basket/basket_screen
import ./book/book_screen
import ./book/item_screen
import ./frame { Frame }
import ./pantry/pantry_screen
import ./pantry/trip_screen
import ./rules/book { Book }
import ./settings
import ./state/books
import ./state/unreadable

// There's often no signal at the back of a store.
const config = site.Config {
  offline: site.Offline { files: ["icon.png"] },
  install: site.Install { name: "Price Book", icon: "icon.png", theme_color: "#1d6b45" },
}

// Her book is only replaced, or an item deleted, once she has agreed to it.
claim before books.replace_own(_) { dialog.confirm returned true }
claim before Book.restore(_, _) { dialog.confirm returned true }
claim before Book.remove_item(_, _) { dialog.confirm returned true }

// Nor is an unreadable book discarded. The other ways to save go through a slot, which keeps a
// copy.
claim before unreadable.discard(_) { dialog.confirm returned true }

claim never uses Storage.set except [
  unreadable.discard,
  books.catch_up,
  books.change,
  books.open_own,
  books.replace_own,
]

view NotFound(error: CallError) at else in Frame {
  <title>"Not found · Price Book"</title>
  <div class="empty"><h1>{error.message}</h1><a href="/">"Back to the aisle"</a></div>
}

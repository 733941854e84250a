// A shopper's record of shelf prices. Each screen's file gives its own address.
import calls { CallError }
import widgets/dialog
import ./aisle/aisle_screen
import ./basket/basket_screen
import ./book/book_screen
import ./book/item_screen
import ./frame { Frame }
import ./settings
import ./state/books

// Her book is only replaced once she has agreed to it.
claim before books.replace_own(_) { dialog.confirm returned true }

view NotFound(error: CallError) at else in Frame {
  <title>"Not found · Price Book"</title>
  <div class="empty"><h1>{error.message}</h1><a href="/">"Back to the aisle"</a></div>
}

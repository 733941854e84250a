// Steps that the page tests share.
import json
import test_tabs { BrowserTab, css, open_tab, wait }
import ./rules/book { Book }
import ./rules/item { Item }

pub fn book_of(items: [Item]) -> Book {
  var built = Book()
  for given in items {
    id = built.find_or_add(given.name)
    built.change_item(id, added => added = copy given)
  }

  built
}

// The items get ids from 1.
pub fn open_with(items: [Item], address: Str = "/") -> BrowserTab {
  tab = open_tab("/")
  tab.store(:unsent, "book", json.encode(book_of(items)))
  tab.visit(address)
  tab
}

pub fn saved_items(tab: BrowserTab) -> List<Item> {
  json.decode<Book>(tab.stored(:unsent, "book") else panic("nothing is saved")).items.values()
}

pub fn copy_tag(tab: BrowserTab, name: Str, size: Str, price: Str, store: Str = "Corner") {
  tab.type("Item", name)
  tab.type("Store", store)
  tab.type("Package size", size)
  tab.type("Price for one", price)
}

pub fn press_keys(tab: BrowserTab, field: Str, keys: Str) {
  tab.focus(field)
  for key in keys.words() { tab.press(key) }
}

// Returns the advice's headline and its receipt.
pub fn advised(tab: BrowserTab) -> List<Text> { tab.texts(css(".advice > h2, .receipt li")) }

// The sale tag is like those of the example butter's sales.
pub fn copy_sale_tag(tab: BrowserTab) {
  copy_tag(tab, "Butter", "1", "3", store: "Alder")
  tab.click("On sale")
}

pub fn open_sale_tag(item: Item) -> BrowserTab {
  tab = open_with([item])
  copy_sale_tag(tab)
  tab
}

// Returns the backup of a book's saved text. It's written out here, and not by the page's code, so
// that a change to the format is noticed.
pub fn backup_of(saved_book: Str) -> Text { `{"price_book":` + saved_book + "}" }

pub fn choose_backup(tab: BrowserTab, contents: [u8]) {
  tab.add_file("backup.json", "application/json", contents)
  tab.click("Restore a backup")
  tab.type(css("input[type=file]"), "backup.json")
}

// She has to be on the Settings screen.
pub fn restore_items(tab: BrowserTab, items: [Item]) {
  choose_backup(tab, backup_of(json.encode(book_of(items))))
  tab.click("Restore")
}

// The page is closed meanwhile.
pub fn come_back(tab: BrowserTab, days: Int, address: Str) -> BrowserTab {
  tab.close()
  wait(24h * days)
  open_tab(address)
}

// Returns what the Pantry screen says of each item, apart from its lots.
pub fn pantry_says(tab: BrowserTab) -> List<Text> { tab.texts(css(".left, .days, .spoiling")) }

pub fn lots_left(tab: BrowserTab) -> List<Text> { tab.texts(css(".lots strong")) }

pub fn begin_lot(tab: BrowserTab, name: Str, packs: Str, size: Str, unit: Str) {
  tab.click("Add a lot")
  tab.type("Item", name)
  tab.type("Packs left today", packs)
  tab.type("Size of each", size)
  tab.type("Size of each: unit", unit)
}

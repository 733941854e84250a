import test_tabs { css, open_tab }
import ./rules/examples { butter, ounces, seen, stocked, today }
import ./rules/item { Item }
import ./rules/sample { sample_book }
import ./steps {
  backup_of, book_of, choose_backup, copy_tag, open_with, restore_items, saved_items,
}

with test_tabs

const tea = Item { name: "Tea", notes: [seen(7, 4, 5)], in_basket: ounces(8) }
const rice = Item { name: "Rice", notes: [seen(3, 40, 2)], in_basket: ounces(40) }

test "a backup brings a whole book back, but only once she agrees" {
  tab = open_with([tea], address: "/settings")
  elsewhere = open_tab("/settings", browser: "phone")
  elsewhere.click("Download")
  file = elsewhere.downloads()[0]
  expect file.name == "price-book-sample-2027-03-01.json"

  choose_backup(tab, file.body)
  tab.click("Cancel")
  expect saved_items(tab) == [tea]
  choose_backup(tab, file.body)
  tab.click("Restore")
  expect saved_items(tab) == sample_book(today).items.values()
}

// This is what the page saved before it had a pantry.
const older_book = `{"items":[[1,{"name":"Tea","notes":[{"day":"2027-02-22","store":"Corner","tag":{"size":{"amount":4.000,"unit":"ounce"},"price":5.00,"offer":"regular"}}],"in_basket":{"amount":8.000,"unit":"ounce"}}]],"currency":"dollar","next_id":2}`

test "an older book or backup opens with an empty pantry" {
  tab = open_with([stocked(rice, 2)], address: "/settings")
  if each(false, true) {
    tab.store(:unsent, "book", older_book)
    tab.reload()
  } else {
    choose_backup(tab, backup_of(older_book))
    tab.click("Restore")
  }

  tab.click("Pantry")
  expect saved_items(tab) == [tea] and tab.has_text(css(".empty"), "Add what you have at home")
}

test "a backup is named for the book that's open" {
  tab = open_with([tea], address: "/settings")
  tab.click("Download")
  tab.click("Open the sample")
  tab.click("Settings")
  tab.click("Download")
  expect tab.downloads().map(file => file.name)
    == ["price-book-2027-03-01.json", "price-book-sample-2027-03-01.json"]
}

test "a file that isn't a backup, or that breaks the rules, changes nothing" {
  tab = open_with([tea], address: "/settings")
  tab.click("Download")
  empty_package = tab.downloads()[0].text().replace("4.000", "0")
  for text in ["", `{}`, empty_package[..]] {
    tab.reload()
    choose_backup(tab, text)
    expect tab.has_text(css(".toast"), "That file isn't a Price Book backup.")
  }

  expect saved_items(tab) == [tea]
}

test "agreeing to delete one item doesn't delete another that has since been restored" {
  tab = open_with([tea], address: "/book/1")
  tab.click("More")
  tab.click("Delete item")
  restore_items(open_tab("/settings"), [rice])
  expect tab.is_visible("Delete Tea?")
  tab.click("Delete it")
  expect saved_items(tab) == [rice]
}

// Each has its screen, the clicks that begin it, and the click that ends it.
const changes: List<(Text, List<Text>, Text)> = [
  ("/book/1", ["More", "Delete item"], "Delete it"),
  ("/book/1", ["More", "Rename"], "Save"),
  ("/book/1", ["Delete"], "Undo"),
  ("/book/1", ["Correct"], "Save"),
  ("/book/1", ["Change usage"], "Save usage"),
  ("/pantry", ["Take out Tea"], "Undo"),
  ("/pantry", ["Remove 2 lb of Tea"], "Undo"),
  ("/pantry", ["Correct 2 lb of Tea"], "Save"),
  ("/pantry", ["Add a lot of Tea"], "Add to pantry"),
  ("/basket", ["Change 8 oz of Tea"], "Save"),
]

test "no change that's begun in one book lands in another that has taken its place" {
  set_time_limit(120s)
  (address, clicks, last_click) = changes[each(0..changes.size)]
  tab = open_tab("/")
  first_book = json.encode(book_of([stocked(Item { ..tea, habit: butter().habit }, 2)]))
  if each(false, true) {
    tab.store(:local, "sample", first_book)
  } else {
    tab.store(:unsent, "book", first_book)
  }

  tab.visit(address)
  for label in clicks { tab.click(label) }
  expect tab.is_visible(last_click)
  restore_items(open_tab("/settings"), [rice])
  if tab.is_visible(last_click) { tab.click(last_click) }
  expect saved_items(tab) == [rice]
}

test "a backup replaces an unreadable book, and takes new items whatever its own ids were" {
  tab = open_tab("/settings")
  tab.store(:unsent, "book", "[oops")
  text = backup_of(json.encode(book_of([tea])))
  expect text.contains(`"next_id":2`)
  choose_backup(tab, text.replace(`"next_id":2`, `"next_id":9223372036854775807`))
  tab.click("Restore")
  tab.click("Aisle")
  copy_tag(tab, "Jam", "4", "3")
  tab.click("Save price")
  expect saved_items(tab).map(item => item.name) == ["Tea", "Jam"]
}

test "a backup is only called restored once the browser has stored it" {
  is_full = each(false, true)
  tab = open_with([tea], address: "/settings")
  tab.set_storage_full(is_full)
  restore_items(tab, [rice, tea])
  expect tab.is_visible("Backup restored") == not is_full
  expect tab.is_visible("Your changes couldn't be saved on this device.") == is_full
  expect (saved_items(tab) == [rice, tea]) == not is_full
}

test "the currency changes the symbol on prices" {
  tab = open_with([tea], address: "/settings")
  tab.type("Currency", "Euro (€)")
  tab.visit("/book")
  expect tab.texts(css(".item p")) == ["€1.25 per oz"]
}

test "she can look at the sample, and come back to her own book" {
  tab = open_with([tea], address: "/settings")
  tab.click("Open the sample")
  expect tab.count(css(".item")) == 9
  tab.click("Back to my book")
  tab.click("Book")
  expect tab.texts(css(".item h2")) == ["Tea"]
}

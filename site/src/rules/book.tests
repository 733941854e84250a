import json
import ./examples { seen }

test "an item is found however its name is typed" {
  var book = Book()
  book.add_note(" Café ", seen(7, 12, 8))
  book.add_note("CAFÉ", seen(0, 12, 9))
  expect book.items.values() == [Item { name: "Café", notes: [seen(7, 12, 8), seen(0, 12, 9)] }]
}

test "the same note isn't added twice" {
  var book = Book()
  expect book.add_note("Tea", seen(0, 12, 8))
  expect not book.add_note("Tea", seen(0, 12, 8))
  expect book.items[1].notes.size == 1
}

test "a correction keeps its place, and never leaves two notes that are the same" {
  var item = Item { name: "Tea", notes: [seen(0, 12, 80), seen(0, 24, 15)] }
  item.correct_note(seen(0, 12, 80), seen(0, 12, 8))
  item.correct_note(seen(0, 12, 8), seen(0, 12, 8))
  expect item.notes == [seen(0, 12, 8), seen(0, 24, 15)]
  item.correct_note(seen(0, 24, 15), seen(0, 12, 8))
  expect item.notes == [seen(0, 12, 8)]
}

test "an item can't take another's name, or a blank one" {
  var book = Book()
  tea = book.find_or_add("tea")
  _ = book.find_or_add("Rice")
  expect not book.rename(tea, "rice")
  expect not book.rename(tea, " ")
  expect book.rename(tea, "Tea ")
  expect book.items.values().map(item => item.name) == ["Tea", "Rice"]
}

test "a deleted item's id isn't used again" {
  var book = Book()
  tea = book.find_or_add("Tea")
  book.remove_item(tea)
  expect book.find_or_add("Rice") != tea
}

test "whatever is saved can be read back" (items: List<Item>) {
  var book = Book()
  for given in items {
    book.change_item(book.find_or_add(given.name), added => added = copy given)
  }

  expect json.try_decode<Book>(json.encode(book)) == book
}

test "stores are listed from the latest visit, and keep their spelling" {
  var book = Book()
  book.add_note("Tea", seen(5, 12, 8, store: "Corner"))
  book.add_note("Tea", seen(2, 12, 8, store: "Depot"))
  book.add_note("Rice", seen(9, 12, 8, store: "Depot"))
  expect book.stores() == ["Depot", "Corner"]
  expect book.spell_store(" depot") == "Depot" and book.spell_store("Hall ") == "Hall"
}

test "new capitals reach only that store, keep the notes in order, and join its spellings" {
  var book = Book()
  for store in ["aldi", "Depot", "ALDI"] { book.add_note("Tea", seen(0, 12, 8, store: store)) }
  book.add_note("Rice", seen(0, 40, 2, store: "aldi"))
  book.correct_note(2, seen(0, 40, 2, store: "aldi"), seen(0, 40, 3, store: "Aldi"))
  expect book.items[1].notes == [seen(0, 12, 8, store: "Aldi"), seen(0, 12, 8, store: "Depot")]
  expect book.items[2].notes == [seen(0, 40, 3, store: "Aldi")]
}

test "a correction to an item that has gone respells nothing" {
  var book = Book()
  book.add_note("Tea", seen(0, 12, 8, store: "aldi"))
  book.correct_note(2, seen(0, 40, 2, store: "aldi"), seen(0, 40, 2, store: "Aldi"))
  expect book.stores() == ["aldi"]
}

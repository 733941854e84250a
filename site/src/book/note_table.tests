import random
import test_tabs { BrowserTab, css, in_row, open_tab, wait }
import time { Date }
import ../rules/examples { seen, today }
import ../rules/item { Item, Note }
import ../steps { copy_tag, open_with, saved_items }

with test_tabs

const soup = Item {
  name: "Soup",
  notes: [seen(28, 10, 4), seen(0, 10, 3, offer: :for_total(2, 5), store: "Depot")],
}

test "every price is listed, with the newest first" {
  tab = open_with([soup], address: "/book/1")
  expect tab.texts(css("tbody tr")) == [
    "Mar 1, 2027 Depot 10 oz for $3.00 2 for $5.00 $0.250 per oz (taking 2)",
    "Feb 1, 2027 Corner 10 oz for $4.00 $0.400 per oz",
  ]
}

test "a correction changes only what was retyped, and has to make sense" {
  tab = open_with([soup], address: "/book/1")
  tab.click(in_row("Mar 1, 2027", "Correct"))
  tab.type("Price for one", "2")
  tab.click("Save")
  expect tab.is_visible("That offer is no cheaper than buying them one at a time.")
  tab.type("Price for one", "2.80")
  tab.click("Save")
  expect saved_items(tab)[0].notes
    == [soup.notes[0], seen(0, 10, 2.80, offer: :for_total(2, 5), store: "Depot")]
}

test "a saved price from the year 27 is listed, but isn't corrected until its year is" {
  ancient = Note { ..seen(0, 1, 4, unit: :pound, store: "Alder"), day: Date { ..today, year: 27 } }
  tea = Item { name: "Tea", notes: [ancient] }
  tab = open_with([tea], address: "/book/1")
  expect tab.texts(css("tbody tr")) == ["Mar 1, 27 Alder 1 lb for $4.00 $4.00 per lb"]
  tab.click("Correct")
  tab.type("Price for one", "5")
  tab.click("Save")
  expect tab.texts(css("dialog .alert")) == ["Check the year of that date."]
  expect tab.value("Date") == "0027-03-01" and saved_items(tab) == [tea]
}

test "a double click deletes one price, and Undo brings it back" {
  // With one store and a tall window, the next row's button moves to just where this one was.
  rice = Item { name: "Rice", notes: [seen(14, 10, 3), seen(7, 10, 3), seen(0, 10, 3)] }
  tab = open_with([rice], address: "/book/1")
  tab.resize(1280, 2000)
  tab.double_click(in_row("Mar 1, 2027", "Delete"))
  expect saved_items(tab)[0].notes == rice.notes[..2]
  wait(1s)
  tab.click("Undo")
  expect saved_items(tab) == [rice]
}

test "Undo is withdrawn when she leaves the sample" {
  tab = open_tab("/book/1")
  tab.click(in_row("Feb 15, 2027", "Delete"))
  expect tab.is_visible("Undo")
  tab.click("Start my own book")
  expect not tab.is_visible("Undo")
}

test "a double click deletes one price when the oldest are first, too" {
  rice = Item { name: "Rice", notes: [seen(14, 10, 3), seen(7, 10, 3), seen(0, 10, 3)] }
  tab = open_with([rice], address: "/book/1")
  tab.resize(1280, 2000)
  tab.click("Date")
  tab.double_click(in_row("Feb 15, 2027", "Delete"))
  expect saved_items(tab)[0].notes == rice.notes[1..]
}

fn tea_and_rice(store: Str) -> List<Item> {
  [
    Item { name: "Tea", notes: [seen(7, 4, 5, store: store)] },
    Item { name: "Rice", notes: [seen(3, 40, 2, store: store)] },
  ]
}

fn correct_store(tab: BrowserTab, store: Str) {
  tab.click("Correct")
  tab.type("Store", store)
  tab.click("Save")
}

fn saved_stores(tab: BrowserTab) -> List<Text> {
  saved_items(tab).flat_map(item => item.notes.map(note => note.store))
}

test "correcting a store's capitals changes the whole book, but a new price doesn't" {
  tab = open_with(tea_and_rice("aldi"), address: "/book/1")
  correct_store(tab, "Aldi")
  expect saved_items(tab) == tea_and_rice("Aldi") and tab.has_text(css(".stores"), "Aldi")

  tab.click("Aisle")
  copy_tag(tab, "Jam", "8", "3", store: "ALDI")
  tab.click("Save price")
  expect saved_stores(tab) == ["Aldi", "Aldi", "Aldi"]
}

test "a store has the capitals that she last corrected it to, however its prices move" {
  set_time_limit(120s)
  names = ["aldi", "Aldi", "ALDI", "éco", "Éco"]
  shops = [0, 0, 0, 1, 1]

  // `places` has the place in `names` of each item's store.
  var dice = random.new(1), places = [0, 0]
  tab = open_with(tea_and_rice("aldi"))
  for _ in 0..30 {
    (item, typed) = (dice.below(2), dice.below(names.size))
    tab.visit("/book/{item + 1}")
    correct_store(tab, "{names[typed]} ")
    if shops[typed] != shops[places[1 - item]] {
      places[item] = typed
    } else if shops[typed] == shops[places[item]] {
      places = [typed, typed]
    } else {
      places[item] = places[1 - item]
    }

    expect saved_stores(tab).join(" ") == "{names[places[0]]} {names[places[1]]}"
  }
}

test "a change that was begun under a store's old capitals doesn't bring them back" {
  (first_click, last_click) = each(("Delete", "Undo"), ("Correct", "Save"))
  tab = open_with(tea_and_rice("aldi"), address: "/book/2")
  tab.click(first_click)
  correct_store(open_tab("/book/1"), "Aldi")
  if first_click == "Correct" { tab.type("Price for one", "2.50") }
  tab.click(last_click)
  expect saved_stores(tab) == ["Aldi", "Aldi"]
  expect tab.has_text(css("tbody"), if first_click == "Correct" { "$2.50" } else { "$2.00" })
}

test "the price that she has just saved stays on show when its store's capitals change" {
  tab = open_with(tea_and_rice("aldi"))
  copy_tag(tab, "Jam", "8", "3", store: "aldi")
  tab.click("Save price")
  correct_store(open_tab("/book/1"), "Aldi")
  expect saved_stores(tab) == ["Aldi", "Aldi", "Aldi"]
  expect tab.is_visible("Saved") and tab.is_visible("First price")
}

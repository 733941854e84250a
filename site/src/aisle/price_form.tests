import test_tabs { css, open_tab, wait }
import ../rules/examples { seen }
import ../rules/item { Item }
import ../steps { copy_tag, open_with, saved_items }

with test_tabs

test "the unit price shows as she types, and the saved note is what she typed" {
  tab = open_with([])
  copy_tag(tab, "Rice", "750", "3")
  tab.type("Package size: unit", "g")
  expect tab.texts(css(".unit-price")) == ["$4.00 per kg"]
  tab.click("Save price")
  expect tab.is_visible("Saved") and tab.texts(css(".unit-price")) == ["$4.00 per kg"]
  expect tab.value("Item") == ""
    and tab.value("Price for one") == ""
    and tab.value("Store") == "Corner"
  tab.reload()
  expect saved_items(tab) == [Item { name: "Rice", notes: [seen(0, 750, 3, unit: :gram)] }]
}

test "an offer's unit price says what it requires" {
  tab = open_with([])
  copy_tag(tab, "Beans", "10", "3")
  tab.click("Some free")
  expect tab.texts(css(".unit-price, .condition"))
    == ["$0.200 per oz", "in multiples of 3, otherwise $0.300"]
  tab.click("Bundle")
  tab.type("Packages in the offer", "2")
  tab.type("Price for all", "5")
  expect tab.texts(css(".unit-price, .condition"))
    == ["$0.250 per oz", "in multiples of 2, otherwise $0.300"]
  tab.type("Price for all", "6")
  expect tab.is_visible("That offer is no cheaper than buying them one at a time.")
  expect tab.count(css(".unit-price")) == 0
}

test "a half-filled form says what's missing, and saves nothing" {
  tab = open_with([])
  tab.click("Save price")
  for (message, field, entry) in [
    ("Name the item.", "Item", "Tea"),
    ("Name the store.", "Store", "Corner"),
    ("Enter the package's size.", "Package size", "4"),
    ("Enter the price of one package.", "Price for one", "2"),
  ] {
    expect tab.is_visible(message)
    tab.type(field, entry)
  }

  tab.click("Bundle")
  tab.click("Save price")
  expect tab.is_visible("Finish the offer, or choose None.")
  expect saved_items(tab).is_empty()
}

test "a size, a price or a date that makes no sense isn't saved" {
  tab = open_with([])
  for (size, price) in [("0", "2"), ("-4", "2"), ("big", "2"), ("4", "0"), ("4", "1.999")] {
    copy_tag(tab, "Tea", size, price)
    tab.click("Save price")
  }

  copy_tag(tab, "Tea", "4", "2")
  tab.type("Date", "2027-03-02")
  tab.click("Save price")
  expect tab.is_visible("That date hasn't come yet.")
  expect saved_items(tab).is_empty()
}

test "saving twice makes one note, and an offer doesn't carry over to the next item" {
  tab = open_with([])
  copy_tag(tab, "Tea", "4", "2")
  tab.click("On sale")
  tab.double_click("Save price")
  expect tab.is_visible("Saved") and tab.is_focused("Item")
  copy_tag(tab, "Jam", "8", "3", store: "corner ")
  tab.click("Save price")
  expect saved_items(tab).map(item => item.notes)
    == [[seen(0, 4, 2, offer: :marked_down)], [seen(0, 8, 3)]]
}

test "a known item is suggested, and brings its unit but not its size" {
  tab = open_with([Item { name: "Whole milk", notes: [seen(7, 1, 4, unit: :gallon)] }])
  tab.type("Item", "mil")
  tab.click(css("[role=option]"))
  expect tab.value("Item") == "Whole milk"
  expect tab.value("Package size: unit") == "gallon" and tab.value("Package size") == ""
}

test "a form that's left open overnight saves under the new day" {
  tab = open_with([])
  copy_tag(tab, "Tea", "4", "2")
  wait(16h)
  tab.click("Save price")
  expect saved_items(tab)[0].notes == [seen(-1, 4, 2)]
}

test "two tabs that are filled in at once both keep their notes" {
  first = open_with([])
  second = open_tab("/")
  copy_tag(first, "Tea", "4", "2")
  copy_tag(second, "tea", "8", "3")
  first.click("Save price")
  second.click("Save price")
  expect saved_items(first) == [Item { name: "Tea", notes: [seen(0, 4, 2), seen(0, 8, 3)] }]
}

test "a note that the browser can't store isn't called saved, and can be tried again" {
  tab = open_with([])
  copy_tag(tab, "Tea", "4", "2")
  tab.set_storage_full(true)
  tab.click("Save price")
  expect not tab.is_visible("Saved") and tab.value("Item") == "Tea"
  tab.set_storage_full(false)
  tab.click("Save price")
  expect tab.is_visible("Saved") and saved_items(tab)[0].notes == [seen(0, 4, 2)]
}

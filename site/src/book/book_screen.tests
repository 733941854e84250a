import test_tabs { css }
import ../rules/examples { seen }
import ../rules/item { Item }
import ../steps { copy_tag, open_with }

with test_tabs

const items = [
  Item { name: "Tea", notes: [46, 16].map(ago => seen(ago, 10, 2, offer: :marked_down)) },
  Item { name: "jam", notes: [seen(0, 8, 40), seen(30, 10, 20)] },
  Item { name: "Rice", notes: [45, 15].map(ago => seen(ago, 10, 3, offer: :for_price_of(2, 1))) },
  Item { name: "Flour" },
]

test "items are listed by name, with their latest prices and their news" {
  tab = open_with(items, address: "/book")
  expect tab.texts(css(".item h2")) == ["Flour", "jam", "Rice", "Tea"]
  expect tab.texts(css(".item p"))
    == ["No prices yet", "$5.00 per oz", "$0.150 per oz (taking 2)", "$0.200 per oz"]
  expect tab.texts(css(".badge")) == ["Shrank 20%", "Sale due in 15 days", "Sale due in 14 days"]
  expect tab.attribute(css(".item:nth-child(2) polyline"), "points") == "0,80 100,20"
}

test "the list can be filtered and searched" {
  tab = open_with(items, address: "/book")
  tab.click("Sale soon (1)")
  expect tab.texts(css(".item h2")) == ["Tea"]
  tab.click("Shrunk (1)")
  expect tab.texts(css(".item h2")) == ["jam"]
  tab.type("Search", "ric")
  expect tab.is_visible("No item matches.")
  tab.click("All (4)")
  expect tab.texts(css(".item h2")) == ["Rice"]
}

test "an empty book says how to fill it" {
  expect open_with([], address: "/book").is_visible("Each item that you note gets a page here.")
}

test "a half-filled form outlasts a look at the history" {
  tab = open_with(items)
  copy_tag(tab, "Rice", "10", "2.50")
  tab.click("Full history")
  expect tab.texts(css("h1")) == ["Rice"]
  tab.click("Aisle")
  expect tab.value("Item") == "Rice" and tab.value("Price for one") == "2.50"
}

test "an item's screen starts a new note for it" {
  tab = open_with(items)
  copy_tag(tab, "Rice", "10", "2.50")
  tab.click("Book")
  tab.click(css(".item", showing: "Tea"))
  tab.click("Note a price")
  expect tab.value("Item") == "Tea" and tab.value("Price for one") == ""
}

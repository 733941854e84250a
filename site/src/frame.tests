import test_tabs { css, open_tab }
import ./steps { copy_tag, saved_items }

with test_tabs

test "a first visit opens on a worked example" {
  tab = open_tab("/")

  // Three 10.5 oz bags cost $18.98, and the four that last the 42 days to the next sale are
  // rounded up to two groups.
  expect tab.texts(css(".unit-price, .shrink h3, .advice > h2"))
    == ["$0.603 per oz", "Shrunk from 12 oz to 10.5 oz", "Buy 6"]
  expect tab.texts(css(".bars .supply dd:last-child, .receipt li:last-child"))
    == ["77 days", "Total $37.96"]
  tab.resize(390, 800)
  expect tab.texts(css(".gist")) == ["$0.603 per oz (taking 3) Good price · Buy 6 · It has shrunk"]
}

test "the sample has a pantry, with something to buy and something that will spoil" {
  tab = open_tab("/pantry")
  expect tab.texts(css(".stocked h2"))[..4] == ["Milk", "Coffee", "Eggs", "Pasta"]
  expect tab.count(css(".stocked")) == 9 and tab.count(css(".spoiling")) == 1
  tab.click("Trip")
  expect tab.texts(css(".what strong")).sorted() == ["Coffee", "Eggs", "Milk"]
  expect tab.texts(css(".apart li")) == ["Pasta What's at home will last until its next sale."]
}

test "nothing from the sample gets into her own book, which opens from then on" {
  tab = open_tab("/")
  tab.click("Save price")
  tab.click("Start my own book")
  expect tab.value("Store") == "" and tab.is_visible("Copy a shelf tag")
  expect saved_items(tab).is_empty()
  tab.reload()
  copy_tag(tab, "Coffee", "12", "9")
  expect tab.is_visible("First price") and tab.count(css(".sample")) == 0
}

import test_tabs { BrowserTab, css, wait }
import ../rules/examples { butter, pounds, stocked, usage }
import ../rules/item { Item }
import ../rules/pantry
import ../steps { begin_lot, come_back, lots_left, open_with, pantry_says, saved_items }

with test_tabs

fn open_pantry(items: [Item]) -> BrowserTab { open_with(items, address: "/pantry") }

fn rice(name: Str, packs: pantry.PackCount) -> Item {
  stocked(Item { name, habit: usage(pounds(1), 7) }, packs)
}

test "the shortest supply comes first, and an item that was never in the pantry isn't there" {
  jam = stocked(Item { name: "Jam" }, 2)
  tab = open_pantry([jam, rice("Rice", 3), butter(), rice("oats", 3), rice("Tea", 0.5)])
  expect tab.texts(css(".stocked h2, .days")) == [
    "Tea", "3 days of supply", "oats", "21 days of supply", "Rice", "21 days of supply", "Jam",
    "Supply unknown",
  ]
  expect tab.has_text(css(".unknown"), "You haven't said how fast you use it")
}

test "a lot that she adds is what's left today, and spoils by its own date" {
  tab = open_pantry([butter(keeps: 21)])
  expect tab.count(css(".empty")) == 1
  begin_lot(tab, "butter", "7", "1", "lb")
  tab.type("Date", "2027-02-15")
  tab.click("Add")
  expect pantry_says(tab)
    == ["7 lb left", "7 days of supply", "6 lb will spoil before you can use it."]
  expect tab.texts(css(".lots li")) == ["7 lb (7 × 1 lb) From Feb 15, 2027, spoils Mar 8, 2027"]
}

test "an item's own button brings its name and its size" {
  tab = open_pantry([stocked(butter(), 4, ago: 7)])
  tab.click("Add a lot of Butter")
  tab.type("Packs left today", "1.5")
  tab.type("Use-by date", "2027-03-08")
  tab.click("Add")
  expect lots_left(tab) == ["1.5 lb", "3 lb"]
  expect pantry_says(tab)
    == ["4.5 lb left", "28 days of supply", "0.5 lb will spoil before you can use it."]
}

test "a lot that makes no sense isn't added, and she's told if one has already spoiled" {
  tab = open_pantry([butter(keeps: 21)])
  begin_lot(tab, " ", "0", "", "lb")
  tab.type("Date", "2027-03-02")
  for (message, field, entry) in [
    ("Name the item.", "Item", "Butter"),
    ("Enter how many packs are left.", "Packs left today", "2"),
    ("Enter the package's size.", "Size of each", "1"),
    ("That date hasn't come yet.", "Date", "2027-02-08"),
  ] {
    tab.click("Add")
    expect tab.is_visible(message) and saved_items(tab) == [butter(keeps: 21)]
    tab.type(field, entry)
  }

  tab.click("Add")
  expect tab.is_visible("That lot has already spoiled, so it isn't counted.")
  expect pantry_says(tab) == ["It has run out", "0 days of supply"]
}

test "it runs down the same however often she looks, and looking saves nothing" {
  set_time_limit(120s)
  var tab = open_pantry([stocked(butter(), 7)])
  saved = tab.stored(:unsent, "book")
  for days in if each(false, true) { [1, 3, 10][..] } else { [14][..] } {
    tab = come_back(tab, days, "/pantry")
  }

  expect pantry_says(tab) == ["5 lb left", "35 days of supply"]
  tab = come_back(tab, 35, "/pantry")
  expect pantry_says(tab) == ["It has run out", "0 days of supply"]
  expect tab.stored(:unsent, "book") == saved
}

test "a page that's left open runs down at midnight" {
  tab = open_pantry([stocked(butter(), 7)])
  wait(16h)
  expect pantry_says(tab) == ["6.86 lb left", "48 days of supply"]
}

test "what has spoiled doesn't come back when she says that it keeps for longer" {
  var tab = come_back(open_pantry([stocked(butter(keeps: 21), 9, ago: 14)]), 7, "/pantry")
  expect pantry_says(tab) == ["It has run out", "0 days of supply"]
  tab = come_back(tab, 1, "/pantry")
  tab.click("Change usage")
  tab.type("Once bought, it keeps for", "365")
  tab.click("Save usage")
  expect tab.is_visible("You use 1 lb every week, and it keeps for 365 days.")
  expect pantry_says(tab) == ["It has run out", "0 days of supply"]
}

import test_tabs { BrowserTab, css, open_tab, wait }
import ../rules/examples { butter, days_ago, pounds, stocked, today, usage, usual_butter }
import ../rules/item { Habit, Item, Note, Span }
import ../rules/pantry
import ../rules/quantity { Quantity }
import ../rules/stocking
import ../rules/tag { Tag }
import ../steps { begin_lot, come_back, lots_left, open_with, pantry_says, saved_items }

with test_tabs

fn open_pantry(items: [Item]) -> BrowserTab { open_with(items, address: "/pantry") }

fn rice(name: Str, packs: pantry.PackCount) -> Item {
  stocked(Item { name, habit: usage(pounds(1), 7) }, packs)
}

test "the shortest supply comes first, and an item that was never in the pantry isn't there" {
  jam = stocked(Item { name: "Jam" }, 2)
  tab = open_pantry([jam, rice("Rice", 3), butter(), rice("oats", 3), rice("Tea", 0.5)])
  expect tab.texts(css(".stocked h2, .days")) == [
    "Tea", "3 days of supply", "oats", "21 days of supply", "Rice", "21 days of supply", "Jam",
    "Supply unknown",
  ]
  expect tab.has_text(css(".unknown"), "You haven't said how fast you use it")
}

test "a lot that she adds is what's left today, and spoils by its own date" {
  tab = open_pantry([butter(keeps: 21)])
  expect tab.count(css(".empty")) == 1
  begin_lot(tab, "butter", "7", "1", "lb")
  tab.type("Date", "2027-02-15")
  tab.click("Add to pantry")
  expect pantry_says(tab)
    == ["7 lb left", "7 days of supply", "6 lb will spoil before you can use it."]
  expect tab.texts(css(".lots li")) == ["7 lb (7 × 1 lb) From Feb 15, 2027, spoils Mar 8, 2027"]
}

test "an item's own button brings its name and its size" {
  tab = open_pantry([stocked(butter(), 4, ago: 7)])
  tab.click("Add a lot of Butter")
  tab.type("Packs left today", "1.5")
  tab.type("Use-by date", "2027-03-08")
  tab.click("Add to pantry")
  expect lots_left(tab) == ["1.5 lb", "3 lb"]
  expect pantry_says(tab)
    == ["4.5 lb left", "28 days of supply", "0.5 lb will spoil before you can use it."]
}

test "a known item brings its unit to a new lot, unless she has already typed a size" {
  tab = open_pantry([butter(also: usual_butter)])
  tab.click("Add a lot")
  tab.type("Item", "Butter")
  expect tab.value("Size of each: unit") == "pound" and tab.value("Size of each") == ""
  tab.click("Cancel")
  tab.click("Add a lot")
  tab.type("Size of each", "8")
  tab.type("Item", "Butter")
  expect tab.value("Size of each: unit") == "ounce"
  tab.type("Packs left today", "3")
  tab.click("Add to pantry")
  expect pantry_says(tab) == ["1.5 lb left", "10 days of supply"]
}

test "a lot that makes no sense isn't added, and she's told if one has already spoiled" {
  tab = open_pantry([butter(keeps: 21)])
  begin_lot(tab, " ", "0", "", "lb")
  tab.type("Date", "2027-03-02")
  for (message, field, entry) in [
    ("Name the item.", "Item", "Butter"),
    ("Enter how many packs are left.", "Packs left today", "2"),
    ("Enter the package's size.", "Size of each", "1"),
    ("That date hasn't come yet.", "Date", "2027-02-08"),
  ] {
    tab.click("Add to pantry")
    expect tab.is_visible(message) and saved_items(tab) == [butter(keeps: 21)]
    tab.type(field, entry)
  }

  tab.click("Add to pantry")
  expect tab.is_visible("That lot has already spoiled, so it isn't counted.")
  expect pantry_says(tab) == ["It has run out", "0 days of supply"]
}

test "it runs down the same however often she looks, and looking saves nothing" {
  set_time_limit(120s)
  var tab = open_pantry([stocked(butter(), 7)])
  saved = tab.stored(:unsent, "book")
  for days in if each(false, true) { [1, 3, 10][..] } else { [14][..] } {
    tab = come_back(tab, days, "/pantry")
  }

  expect pantry_says(tab) == ["5 lb left", "35 days of supply"]
  tab = come_back(tab, 35, "/pantry")
  expect pantry_says(tab) == ["It has run out", "0 days of supply"]
  expect tab.stored(:unsent, "book") == saved
}

test "a page that's left open runs down at midnight" {
  tab = open_pantry([stocked(butter(), 7)])
  wait(16h)
  expect pantry_says(tab) == ["6.86 lb left", "48 days of supply"]
}

test "what has spoiled doesn't come back when she says that it keeps for longer" {
  var tab = come_back(open_pantry([stocked(butter(keeps: 21), 9, ago: 14)]), 7, "/pantry")
  expect pantry_says(tab) == ["It has run out", "0 days of supply"]
  tab = come_back(tab, 1, "/pantry")
  tab.click("Change usage")
  tab.type("Once bought, it keeps for", "365")
  tab.click("Save usage")
  expect tab.is_visible("You use 1 lb every week, and it keeps for 365 days.")
  expect pantry_says(tab) == ["It has run out", "0 days of supply"]
}

// Today these have 3 lb and 2 lb.
fn two_lots() -> Item {
  stocked(stocked(butter(), 4, ago: 14), 3, ago: 7, use_by: days_ago(-7))
}

fn correct(tab: BrowserTab, lot: Str, packs: Str) {
  tab.click("Correct {lot} of Butter")
  tab.type("Packs left today", packs)
  tab.click("Save")
}

test "a correction is what's left today, and keeps the lot's dates" {
  tab = open_pantry([two_lots()])
  expect pantry_says(tab)
    == ["5 lb left", "28 days of supply", "1 lb will spoil before you can use it."]
  correct(tab, "2 lb", "0.5")
  expect pantry_says(tab) == ["3.5 lb left", "24 days of supply"]
  expect tab.texts(css(".lots small"))
    == ["From Feb 22, 2027, spoils Mar 8, 2027", "From Feb 15, 2027, spoils Feb 15, 2028"]
}

test "a correction that changes nothing doesn't round what's left, and one to none has an Undo" {
  tab = open_pantry([stocked(butter(), 1, ago: 1)])
  tab.click("Correct 0.857 lb of Butter")
  expect tab.value("Packs left today") == "0.857"
  tab.click("Save")
  expect pantry_says(tab) == ["0.857 lb left", "6 days of supply"]
  correct(tab, "0.857 lb", "0")
  expect pantry_says(tab) == ["It has run out", "0 days of supply"]
  tab.click("Undo")
  expect pantry_says(tab) == ["0.857 lb left", "6 days of supply"]
}

test "a lot in another measure hides the days until it's removed" {
  var tab = open_pantry([stocked(butter(), 7, ago: 14)])
  begin_lot(tab, "Butter", "1", "500", "ml")
  tab.click("Add to pantry")
  tab = come_back(tab, 7, "/pantry")
  expect pantry_says(tab) == ["4 lb and 500 ml left", "Supply unknown"]
  expect tab.has_text(css(".unknown"), "A lot in your pantry is by volume, and your usage isn't")
  tab.click("Remove 500 ml of Butter")
  expect pantry_says(tab) == ["4 lb left", "28 days of supply"]
}

test "a double click removes one lot, or takes out one item" {
  tab = open_pantry([two_lots(), rice("Rice", 9)])
  tab.double_click("Remove 2 lb of Butter")
  expect lots_left(tab) == ["3 lb", "9 lb"]
  tab.double_click("Take out Butter")
  expect lots_left(tab) == ["9 lb"]
}

test "an item that's taken out keeps its prices, and comes back with Undo even if it had run out" {
  tab = open_pantry([if each(false, true) { two_lots() } else { stocked(butter(), 1, ago: 7) }])
  before = pantry_says(tab)
  tab.click("Take out Butter")
  expect pantry_says(tab) == [] and saved_items(tab)[0].notes == butter().notes
  tab.click("Undo")
  expect pantry_says(tab) == before
}

test "an Undo keeps what another tab has done meanwhile" {
  first = open_pantry([two_lots()])
  second = open_tab("/pantry")
  first.click(each("Remove 2 lb of Butter", "Take out Butter"))
  begin_lot(second, "Butter", "6", "1", "lb")
  second.click("Add to pantry")
  first.click("Undo")
  expect lots_left(first) == ["2 lb", "3 lb", "6 lb"] and lots_left(second) == lots_left(first)
}

test "correcting or deleting a price leaves the pantry as it was" {
  item = Item { ..two_lots(), notes: butter().notes[..1] }
  tab = open_with([item], address: "/book/1")
  tab.click("Correct")
  tab.type("Package size", "2")
  tab.click("Save")
  tab.click("Delete")
  expect saved_items(tab) == [Item { ..item, notes: [] }]
  tab.click("More")
  tab.click("Delete item")
  expect tab.has_text(css("dialog"), "and takes it out of your pantry")
}

test "a lot isn't added while its use-by date is half typed" {
  set_time_limit(120s)
  tab = open_pantry([butter()])
  begin_lot(tab, "Butter", "1", "1", "lb")
  tab.focus("Use-by date")
  for key in "0 3 1 0".words() { tab.press(key) }
  tab.click("Add to pantry")
  expect saved_items(tab) == [butter()] and tab.is_visible("Add to pantry")
}

test "the largest and the smallest lots and usages that can be entered are all shown" {
  set_time_limit(120s)
  (vat, drop) =
    (Quantity { amount: 100_000, unit: :gallon }, Quantity { amount: 0.001, unit: :milliliter })
  (longest, shortest) = (Span { count: 9_999, period: :year }, Span { count: 1, period: :day })
  var items = List<Item>()
  for amount in [vat, drop] {
    for interval in [longest, shortest] {
      notes = [vat, drop].map(size => Note {
        day: today,
        store: "Depot",
        tag: Tag { size, price: 10_000_000 },
      })

      for count in [pantry.PackCount(9_999), 0.001] {
        var item = stocked(
          Item { name: "Oil {items.size}", notes },
          count,
          size: if count > 1 { vat } else { drop },
        )

        // This leaves the scale near its limit.
        for days in [9_973, 101] { stocking.set_habit(edit item, usage(vat, days), today) }
        stocking.set_habit(edit item, Habit { amount, interval, keeps: longest }, today)
        items.push(item)
      }
    }
  }

  tab = open_pantry(items)
  tab.resize(340, 700)
  expect tab.texts(css(".days")).last() == "3,649,635 days of supply" and lots_left(tab).size == 8
  expect lots_left(tab).has("999,900,000 gal") and lots_left(tab).has("under 0.001 ml")
  expect not tab.overflows_horizontally(css("html"))
  tab.click("Trip")
  expect tab.count(css(".errand")) == 3 and not tab.overflows_horizontally(css("html"))
}

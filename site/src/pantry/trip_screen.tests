import test_tabs { BrowserTab, css, open_tab }
import ../rules/examples { butter, milk, ounces, pounds, seen, stocked, tuna, usage, usual_butter }
import ../rules/item { Item, Note }
import ../rules/quantity { Quantity }
import ../steps { advised, choose_backup, open_with }

with test_tabs

fn listed(tab: BrowserTab) -> List<Text> {
  tab.texts(css(".trip-total, .stop h2, .what strong, .what small, .stop .number"))
}

fn open_trip(also: [Note] = []) -> BrowserTab {
  cup = Quantity { amount: 1, unit: :piece }
  offers = [45, 38, 31, 24, 17, 10].map(
    ago => seen(ago, 1, 1, offer: :for_price_of(3, 2), unit: :piece, store: "Birch")
  )
  weekly = Item { name: "Tea", habit: usage(pounds(1), 7), notes: usual_butter }
  items = [
    stocked(Item { name: "Yogurt", notes: offers, habit: usage(cup, 1, keeps: 14) }, 2, size: cup),
    milk(14),
    stocked(butter(also: usual_butter + also.list()), 0.5),
    stocked(Item { ..weekly, name: "Rice" }, 1),
    weekly,
  ]

  open_with(items, address: "/trip")
}

const whole_list: List<Text> = [
  "$12.75 in all",
  "Alder", "$4.00",
  "Milk", "1 × 1 gal at $4.00", "$4.00",
  "Birch", "$8.75",
  "Butter", "1 × 1 lb at $4.75", "$4.75",
  "Yogurt", "6 × 1 ct at $1.00 3 for the price of 2", "$4.00",
]

fn alder_sale(ago: Int) -> List<Note> {
  [seen(ago, 1, 3, offer: :marked_down, unit: :pound, store: "Alder")]
}

test "the list is by store, with each store's total and the trip's, and a backup carries it" {
  tab = open_trip()
  expect listed(tab) == whole_list and tab.count(css(".apart")) == 0
  tab.click("Settings")
  tab.click("Download")
  elsewhere = open_tab("/settings", browser: "phone")
  choose_backup(elsewhere, tab.downloads()[0].body)
  elsewhere.click("Restore")
  elsewhere.click("Trip")
  expect listed(elsewhere) == whole_list
}

test "a sale that was followed by a higher price isn't tried, but one that came after it is" {
  expect listed(open_trip(also: alder_sale(4))) == whole_list
  expect listed(open_trip(also: alder_sale(1))) == [
    "$29.00 in all",
    "Alder", "$25.00",
    "Butter", "7 × 1 lb at $3.00 On sale", "$21.00",
    "Milk", "1 × 1 gal at $4.00", "$4.00",
    "Birch", "$4.00",
    "Yogurt", "6 × 1 ct at $1.00 3 for the price of 2", "$4.00",
  ]
}

test "a good offer gets a whole group, and a high price a week's worth" {
  offer = [seen(1, 5, 1.50, offer: :for_price_of(3, 2), store: "Alder")]
  run_out = stocked(tuna(also: offer), 1, ago: 7, size: ounces(5))
  tuna_line: List<Text> = ["Tuna", "3 × 5 oz at $1.50 3 for the price of 2", "$3.00"]

  tab = open_with([run_out, stocked(butter(also: usual_butter), 0.5)], address: "/trip")
  expect listed(tab)
    == ["$7.75 in all", "Alder", "$3.00"]
      + tuna_line
      + ["Birch", "$4.75", "Butter", "1 × 1 lb at $4.75", "$4.75"]

  on_sale = stocked(butter(also: usual_butter + alder_sale(1)), 0.5)
  expect listed(open_with([run_out, on_sale], address: "/trip"))
    == ["$24.00 in all", "Alder", "$24.00", "Butter", "7 × 1 lb at $3.00 On sale", "$21.00"]
      + tuna_line
}

test "a line opens the Aisle on that item and store, today, and buying it takes it off the list" {
  tab = open_trip()
  tab.click("Aisle")
  tab.type("Date", "2027-02-01")
  tab.type("Price for one", "9")
  tab.click("Trip")
  tab.click(css(".what strong", text: "Milk"))
  expect ["Item", "Store", "Date", "Package size: unit", "Price for one"].map(
    field => tab.value(field)
  ) == ["Milk", "Alder", "2027-03-01", "gallon", ""]
  tab.type("Package size", "1")
  tab.type("Price for one", "4")
  expect advised(tab)[0] == "Buy 1"
  tab.click("Record")
  tab.click("Trip")
  expect listed(tab)[0] == "$8.75 in all" and tab.texts(css(".stop h2")) == ["Birch"]
}

test "what can't be counted is listed apart, with the reason and no cost" {
  bottle = Quantity { amount: 500, unit: :milliliter }
  weekly = Item { name: "oats", habit: usage(pounds(1), 7) }
  items = [
    stocked(Item { ..weekly, name: "Rice", notes: alder_sale(58) + alder_sale(28) }, 0.5),
    stocked(weekly, 0.5),
    milk(3),
    stocked(Item { name: "Jam" }, 2),
    stocked(stocked(butter(), 7, ago: 14), 1, size: bottle),
  ]

  tab = open_with(items, address: "/trip")
  expect listed(tab) == []
  expect tab.texts(css(".apart li")) == [
    "Butter A lot in your pantry is by volume, and your usage isn't, so there's no telling how long it lasts.",
    "Jam You haven't said how fast you use it, so there's no telling how long it lasts.",
    "Milk Even one would spoil before you finished it.",
    "oats It has no price by weight to try.",
    "Rice What's at home will last until its next sale.",
  ]
}

test "with nothing running out, the list says so" {
  tab = open_with([stocked(butter(), 1)], address: "/trip")
  expect tab.is_visible("Nothing in your pantry has under 7 days of supply.")
}

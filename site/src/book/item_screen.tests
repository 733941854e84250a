import test_tabs { css, in_row }
import ../rules/examples { birch_offer, butter, every_week, seen, standing_tag }
import ../steps { open_with }

with test_tabs

// By weight, these are $4.50, $2, $3, $1.20 and $4 a pound.
const cheese = Item {
  name: "Cheese",
  notes: [
    seen(0, 1.5, 6, unit: :pound),
    seen(100, 2, 9, unit: :pound),
    seen(60, 2, 6, offer: :for_price_of(3, 2), unit: :pound),
    seen(50, 1, 3, unit: :pound, store: "Depot"),
    seen(25, 2, 2.40, offer: :marked_down, unit: :pound),
    seen(10, 8, 4, unit: :piece),
  ],
}

test "the chart has a line for each store, with the sales and the shrink marked" {
  tab = open_with([cheese], address: "/book/1")
  expect tab.texts(css(".grid-line span")) == ["$1.00", "$2.00", "$3.00", "$4.00", "$5.00"]
  expect tab.texts(css("figcaption span")) == ["Corner", "Depot", "Sale", "Package shrank"]
  expect tab.attribute(css("polyline.series-0"), "points") == "0,12.5 40,75 75,95 100,25"
  expect tab.attribute(css(".point.series-1"), "style") == "left: 50%; top: 50%;"
  expect tab.count(css(".point.mark-sale")) == 2
  expect tab.attribute(css(".point.mark-shrink"), "data-tip")
    == "$4.00 per lb at Corner, Mar 1, 2027"
}

test "it gives the lowest price, the sales, the shrink and the stores" {
  tab = open_with([cheese], address: "/book/1")
  expect tab.texts(css(".lowest, .shrink h3, .outlook")) == [
    "The lowest was $1.20 per lb, at Corner on Feb 4, 2027.",
    "Shrunk from 2 lb to 1.5 lb",
    "It goes on sale about every 35 days. The next is due around Mar 11.",
  ]
  expect tab.texts(css(".sales .badge")) == ["Dec 31", "Feb 4"]
  expect tab.texts(css(".stores .number")) == ["$3.00 per lb", "$4.00 per lb"]
}

test "an everyday offer is neither charted nor labeled as a sale" {
  tab = open_with([butter(also: birch_offer(every_week))], address: "/book/1")
  expect tab.count(css(".point.mark-sale")) == 3 and tab.count(css(".point.mark-dot")) == 18
  expect tab.texts(css(".sales .badge")) == ["Nov 2", "Dec 28", "Feb 22"]
  expect tab.texts(css(".stores li"))
    == ["Alder 1 week ago, on sale $3.00 per lb", "Birch yesterday $4.75 per lb (taking 2)"]

  // The table still gives its terms, but not in a sale's color.
  expect tab.count(css("tbody .badge", text: "2 for $9.50")) == 18
  expect tab.texts(css("tbody .badge.warning")) == ["On sale", "On sale", "On sale"]
}

test "an everyday price is neither charted nor labeled as a sale, but keeps her mark" {
  tab = open_with([butter(also: standing_tag)], address: "/book/1")
  expect tab.count(css(".point.mark-sale")) == 3 and tab.count(css(".point.mark-dot")) == 18
  expect tab.texts(css(".sales .badge")) == ["Nov 2", "Dec 28", "Feb 22"]
  expect tab.texts(css(".stores li"))
    == ["Alder 1 week ago, on sale $3.00 per lb", "Birch yesterday $4.75 per lb"]
  expect tab.texts(css("tbody .badge")) == ["On sale", "On sale", "On sale"]

  tab.click(in_row("Feb 28, 2027", "Correct"))
  expect tab.texts(css("dialog [aria-pressed=true]")) == ["On sale"]
}

test "prices by count are on a tab of their own" {
  tab = open_with([cheese], address: "/book/1")
  expect tab.count(css(".point")) == 5
  tab.click("By count")
  expect tab.count(css(".point")) == 1 and tab.texts(css(".stores .number")) == ["$0.500 each"]
}

test "an item with no prices, or one that isn't there, says so" {
  tab = open_with([Item { name: "Tea" }], address: "/book/1")
  expect tab.is_visible("No prices yet")
  tab.visit("/book/2")
  expect tab.is_visible("That item isn't in this book")
}

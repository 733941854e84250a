import test_tabs { css }
import ../rules/examples { seen }
import ../steps { copy_tag, open_with }

with test_tabs

// By weight, these are 25, 10 and 50 cents an ounce.
const apples = Item {
  name: "Apples",
  notes: [
    seen(59, 20, 5),
    seen(28, 5, 8, unit: :pound, store: "Depot"),
    seen(14, 20, 10),
    seen(7, 6, 0.06, unit: :piece),
  ],
}

test "today's price is ranked among those by weight, before and after it's saved" {
  tab = open_with([apples])
  copy_tag(tab, "apples", "20", "4")
  tab.type("Package size: unit", "oz")
  verdict: List<Text> = [
    "Ordinary price",
    "The 2nd lowest of 4 prices.",
    "The best before this was $0.100 per oz, at Depot on Feb 1, 2027.",
    "This leaves out 1 price not sold by weight.",
  ]

  expect tab.texts(css(".rank h2, .rank p")) == verdict
  expect tab.texts(css(".ends span")) == ["$0.100", "$0.500"]
  expect tab.attribute(css(".pin"), "style") == "left: 25%;" and tab.count(css(".dot")) == 3
  tab.click("Save price")
  expect tab.texts(css(".rank h2, .rank p")) == verdict
}

test "an offer's rank says how many it takes" {
  tab = open_with([apples])
  copy_tag(tab, "Apples", "20", "3")
  tab.type("Package size: unit", "oz")
  tab.click("Some free")
  expect tab.is_visible("Tied for lowest of 4 prices, if you take 3.")
  tab.type("Price for one", "2.99")
  expect tab.is_visible("Lowest yet")
}

test "a price by volume has nothing to be compared with" {
  tab = open_with([apples])
  copy_tag(tab, "Apples", "18", "4")
  tab.type("Package size: unit", "fl oz")
  expect tab.is_visible("First price") and tab.count(css(".shrink")) == 0
  expect tab.is_visible("This leaves out 4 prices not sold by volume.")
}

test "a smaller package is exposed as she types" {
  tab = open_with([apples])
  copy_tag(tab, "Apples", "16", "10", store: "CORNER")
  tab.type("Package size: unit", "oz")
  expect tab.texts(css(".shrink h3, .shrink p")) == [
    "Shrunk from 20 oz to 16 oz",
    "That's 20% less. At the same price, it's a hidden rise of 25%. The old size was $10.00 at Corner on Feb 15, 2027.",
  ]
  expect tab.attribute(css(".new-box"), "style") == "height: 80%;"
}

test "an old receipt isn't called a shrink if the larger size has been seen there since" {
  tab = open_with([apples])
  copy_tag(tab, "Apples", "16", "10")
  tab.type("Package size: unit", "oz")
  for (day, warnings) in [("2027-02-16", 1), ("2027-02-14", 0)] {
    tab.type("Date", day)
    tab.focus("Item")
    expect tab.count(css(".shrink")) == warnings
  }
}

test "a high price is counted from the top" {
  tab = open_with([apples])
  copy_tag(tab, "Apples", "6", "3")
  expect tab.texts(css(".rank hgroup > *")) == ["High price", "The highest of 2 prices."]
}

test "she sees what the other stores last charged" {
  tab = open_with([apples])
  copy_tag(tab, "Apples", "20", "4")
  tab.type("Package size: unit", "oz")
  expect tab.texts(css(".stores li"))
    == ["Depot 1 month ago $0.100 per oz", "Corner today, on sale $0.200 per oz"]
}

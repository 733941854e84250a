import test_tabs { BrowserTab, css }
import ../rules/examples { butter, ounces, seen, standing_tag }
import ../rules/item { Item }
import ../steps { open_with, saved_items }

with test_tabs

// The coffee goes from $16 to $20 as it shrinks. The rice goes from $9 to $6, and is $4 in its
// sale.
const items = [
  Item { name: "Coffee", notes: [seen(140, 10, 8), seen(105, 8, 8)], in_basket: ounces(20) },
  Item {
    name: "Rice",
    notes: [seen(112, 10, 3), seen(14, 10, 2, offer: :for_price_of(3, 2))],
    in_basket: ounces(30),
  },
  Item { name: "Tea", notes: [seen(7, 4, 5)] },
]

fn totals(tab: BrowserTab) -> List<Text> { tab.texts(css(".stats dd")) }

test "the totals and the rows follow the chosen range" {
  tab = open_with(items, address: "/basket")
  expect totals(tab) == ["$26.00", "2 items", "+4.0%", "from $25.00", "$4.00", "of today's cost"]
  expect tab.is_visible("Since Oct 12, 2026")
  expect tab.texts(css("tbody tr"))
    == ["Coffee 20 oz $16.00 $20.00 +25.0%", "Rice 30 oz $9.00 $6.00 -33.3%"]
  tab.click("3 months")
  expect totals(tab) == ["$26.00", "2 items", "-10.3%", "from $29.00", "$0.00", "of today's cost"]
}

test "the rows sort by cost, and not by how it's written" {
  tab = open_with(items, address: "/basket")
  tab.click("Now")
  expect tab.texts(css("tbody a")) == ["Rice", "Coffee"]
}

test "the chart steps down with the usual price, and dips for the week of the sale" {
  tab = open_with(items, address: "/basket?range=quarter")
  expect tab.texts(css(".grid-line span")) == ["$22.00", "$24.00", "$26.00", "$28.00", "$30.00"]
  usual = tab.attribute(css("polyline.series-0"), "points") else ""
  on_sale = tab.attribute(css("polyline.series-1"), "points") else ""
  expect usual.starts_with("0,12.5 ") and usual.ends_with(" 76.9,12.5 84.6,50 92.3,50 100,50")
  expect on_sale == usual.replace("84.6,50", "84.6,75")
}

test "the keyboard can reach every figure that the chart shows to a mouse" {
  tab = open_with(items, address: "/basket?range={each("quarter", "year", "everything")}")
  tab.press_in("Show the figures", "enter")
  rows = tab.texts(css("details tbody td")).chunks(3).list().reversed()
  expect rows.size * 2 == tab.count(css(".point"))
  for row in rows {
    for (name, cost) in [("At usual prices", row[1]), ("With sales and offers", row[2])] {
      expect tab.count(css("[data-tip=\"{name}: {cost}, {row[0]}\"]")) == 1
    }
  }

  expect tab.texts(css("details tbody tr"))[2] == "Feb 15, 2027 $26.00 $24.00"
}

test "an item joins with one package, and leaves without disturbing the others" {
  tab = open_with(items, address: "/basket")
  tab.type("Items in the basket", "te")
  tab.click(css("[role=option]"))
  expect totals(tab)[..4] == ["$31.00", "3 items", "+3.3%", "from $30.00"]
  tab.click(css(".chip:nth-child(2) .chip-remove"))
  expect saved_items(tab).map(item => item.in_basket) == [ounces(20), none, ounces(4)]
}

test "an amount can be changed, and one in another measure is left out" {
  tab = open_with(items, address: "/basket")
  tab.click("Change 20 oz of Coffee")
  tab.type("Usual amount: unit", "L")
  tab.click("Save")
  expect tab.is_visible("Coffee is left out, since it has no price by volume.")
    and totals(tab)[0] == "$6.00"
  tab.click("Change its amount")
  tab.type("Usual amount", "2")
  tab.type("Usual amount: unit", "lb")
  tab.click("Save")
  expect totals(tab)[0] == "$38.00"
}

test "an everyday price is a usual price, though its tag says On sale" {
  item = butter(also: standing_tag + [seen(2, 1, 5, unit: :pound, store: "Alder")])
  tab = open_with([Item { ..item, in_basket: ounces(16) }], address: "/basket")
  expect totals(tab)[0] == "$4.75"
}

test "a basket that costs less than a cent is charted at nothing" {
  salt = Item { name: "Salt", notes: [seen(1, 26, 0.99)], in_basket: ounces(0.1) }
  tab = open_with([salt], address: "/basket")
  expect tab.texts(css(".grid-line span"))[0] == "$0.00"
  expect tab.attribute(css("polyline.series-0"), "points") == "0,100 100,100"
}

test "an empty basket says how to fill it" {
  expect open_with([], address: "/basket").has_text(css(".empty"), "choose your usual items")
}

// How the count takes in what's at home, from her typed packs or from the pantry.
import random
import test_tabs { BrowserTab, css }
import ../rules/examples { butter, days_ago, stocked }
import ../rules/quantity { Quantity }
import ../steps { advised, begin_lot, come_back, copy_tag, lots_left, open_sale_tag, pantry_says }
import ./aisle_steps {
  copy_butter, enter_packs, in_pantry, open_butter, open_coffee, supply, warns_of_spoiling,
}

with test_tabs

fn size_each(tab: BrowserTab) -> Text {
  "{tab.value("Size of each")} {tab.value("Size of each: unit")}"
}

test "the packs at home don't shrink when she looks at a smaller package" {
  tab = open_butter("1", "lb", "4.50")
  tab.type("Packs at home", "2")
  expect advised(tab)[0] == "Buy 1"
  copy_butter(tab, "4", "oz", "1.25")
  expect size_each(tab) == "1 pound"
  expect advised(tab) == ["Buy 4", "4 × $1.25 $5.00", "Total $5.00"]
  expect tab.has_text(css(".why"), "enough for 21 days.")
}

test "the packs at home don't grow when she looks at a larger package" {
  tab = open_butter("4", "oz", "1.25")
  tab.type("Packs at home", "2")
  expect advised(tab)[0] == "Buy 10"
  copy_butter(tab, "1", "lb", "4.50")
  expect advised(tab) == ["Buy 2", "2 × $4.50 $9.00", "Total $9.00"]
  expect tab.has_text(css(".why"), "enough for 17 days.")
}

test "the packs at home can be in any unit" {
  tab = open_butter("4", "oz", "1.25")
  enter_packs(tab, "2", "500", "g")
  expect advised(tab) == ["Buy 3", "3 × $1.25 $3.75", "Total $3.75"]
}

test "packs in another measure give no count and no bill until they're corrected" {
  tab = open_butter("1", "lb", "4.50")
  tab.resize(390, 800)
  enter_packs(tab, "2", "500", "ml")
  expect advised(tab) == ["How many?"] and tab.has_text(css(".gist"), "· How many?")
  expect tab.texts(css(".why")) == [
    "This package is sold by weight, and you gave your packs at home by volume, so they can't be added up.",
  ]
  tab.type("Size of each: unit", "g")
  expect advised(tab) == ["Skip it"] and tab.has_text(css(".gist"), "· Skip it")
}

test "a tag that matches neither her usage nor her packs gives both reasons" {
  tab = open_butter("1", "lb", "4.50")
  tab.type("Packs at home", "2")
  tab.type("Package size: unit", "ct")
  expect advised(tab) == ["How many?"] and tab.count(css(".why")) == 2
  expect size_each(tab) == "1 pound"
}

test "packs of no size give no count, and the size of no packs doesn't matter" {
  tab = open_butter("1", "lb", "4.50")
  tab.type("Packs at home", "2")
  tab.type("Size of each", "")
  expect advised(tab) == ["How many?"] and tab.is_focused("Size of each")
  expect tab.texts(css(".why")) == ["Enter the number and the size of your packs at home."]
  tab.type("Packs at home", "0")
  expect advised(tab)[0] == "Buy 3"
  enter_packs(tab, "0", "500", "ml")
  expect advised(tab)[0] == "Buy 3"
}

test "a number that rounds to no packs counts as 0, but its size is named beside another obstacle" {
  tab = open_butter("1", "lb", "4.50")
  enter_packs(tab, "0.0004", "500", "ml")
  expect advised(tab)[0] == "Buy 3"
  tab.type("Package size: unit", "ct")
  expect advised(tab) == ["How many?"] and tab.count(css(".why")) == 2
  tab.type("Packs at home", "0")
  expect tab.count(css(".why")) == 1
}

test "what's at home outlasts a retyped price and a save, but not a change of item" {
  tab = open_coffee(365)
  tab.type("Packs at home", "1.5")
  tab.type("Price for one", "")
  tab.type("Price for one", "3.10")
  expect tab.value("Packs at home") == "1.5"
  tab.click("Save price")
  expect advised(tab) == ["None needed"] and tab.has_text(css(".why"), "will last 15 days.")
  copy_tag(tab, "Tea", "2", "3")
  expect tab.value("Packs at home") == "" and advised(tab)[0] == "Buy 4"
  expect tab.has_text(css(".why"), "For now, plan on a week.")
}

test "the size at home outlasts a changed number, a slip in it and a save" {
  tab = open_butter("1", "lb", "4.50")
  tab.type("Packs at home", "2")
  copy_butter(tab, "4", "oz", "1.25")
  tab.type("Packs at home", "2x")
  expect advised(tab) == ["How many?"] and tab.has_text(css(".why"), "Enter the number")
  tab.type("Packs at home", ".5")
  tab.click("Save price")
  expect size_each(tab) == "1 pound" and advised(tab)[0] == "Buy 10"
}

test "the size at home is forgotten whenever the number is" {
  tab = open_butter("4", "oz", "1.25")
  enter_packs(tab, "2", "500", "g")
  tab.type("Packs at home", "")
  expect not tab.is_visible("Size of each")
  tab.type("Packs at home", "2")
  expect size_each(tab) == "4 ounce" and advised(tab)[0] == "Buy 10"

  tab.type("Item", "Jam")
  copy_tag(tab, "Butter", "8", "2.40")
  expect tab.value("Packs at home") == "" and not tab.is_visible("Size of each")
  tab.type("Packs at home", "2")
  expect size_each(tab) == "8 ounce" and advised(tab)[0] == "Buy 4"
}

test "whatever the two sizes, she's told to buy just what will keep beside what's at home" {
  set_time_limit(5m)

  // The cases share a tab, since opening one is slow.
  tab = open_butter("1", "oz", "4.50")
  var dice = random.new(1)
  for _ in 0..200 {
    (packs, home_size, shelf_size) = (dice.below(4) + 1, dice.below(24) + 1, dice.below(24) + 1)
    tab.type("Packs at home", "")
    tab.type("Package size", "{home_size}")
    tab.type("Packs at home", "{packs}")
    tab.type("Package size", "{shelf_size}")

    // The next sale is seven weeks off, so the limit is the 48 oz that she uses in three.
    room = (48 - packs * home_size) / shelf_size
    expect advised(tab)[0] == if room > 0 { "Buy {room}" } else { "Skip it" }
  }
}

test "what's at home lasts no longer than it keeps, whatever the shelf's use-by date" {
  tab = open_butter("1", "lb", "3")
  tab.click("On sale")
  tab.type("Packs at home", "9")
  tab.type("Use-by date", each("", "2027-03-02"))
  expect advised(tab) == ["None needed"] and supply(tab) == "21 days"
  expect tab.has_text(css(".why"), "What's at home will last 21 days.") and warns_of_spoiling(tab)

  tab.type("Packs at home", "3")
  expect advised(tab) == ["Skip it"] and supply(tab) == "21 days" and not warns_of_spoiling(tab)

  // This is too much by less than a day's use.
  tab.type("Packs at home", "3.1")
  expect advised(tab) == ["Skip it"] and supply(tab) == "21 days" and warns_of_spoiling(tab)
}

test "just the part of the pantry that she can use counts, unless she types a number" {
  is_added_today = each(false, true)
  tab = open_sale_tag(
    if is_added_today { butter(keeps: 21) } else { stocked(butter(keeps: 21), 9, ago: 14) }
  )
  if is_added_today {
    expect in_pantry(tab) == ["Your pantry has none."]
    tab.click("Pantry")
    begin_lot(tab, "Butter", "7", "1", "lb")
    tab.type("Date", "2027-02-15")
    tab.click("Add to pantry")
    tab.click("Aisle")
  }

  expect advised(tab) == ["Buy 2", "2 × $3.00 $6.00", "Total $6.00"]
  expect in_pantry(tab) == ["Your pantry has 7 lb. 6 lb of that will spoil, and isn't counted."]
  expect supply(tab) == "21 days" and warns_of_spoiling(tab)
  tab.type("Packs at home", "0")
  expect advised(tab)[0] == "Buy 3" and in_pantry(tab) == [] and not warns_of_spoiling(tab)
  tab.type("Packs at home", "")
  expect advised(tab)[0] == "Buy 2"
}

test "the count follows a corrected lot" {
  tab = open_sale_tag(stocked(stocked(butter(), 4, ago: 14), 3, ago: 7, use_by: days_ago(-7)))
  expect advised(tab)[0] == "Buy 3" and warns_of_spoiling(tab)
  tab.click("Pantry")
  tab.click("Correct 2 lb of Butter")
  tab.type("Packs left today", "0.5")
  tab.click("Save")
  tab.click("Aisle")
  expect advised(tab)[0] == "Buy 4" and not warns_of_spoiling(tab)
}

test "a new usage applies to what's left today" {
  tab = open_sale_tag(stocked(butter(), 7, ago: 14))
  expect advised(tab)[0] == "Buy 2" and in_pantry(tab) == ["Your pantry has 5 lb."]
  tab.click("Change usage")
  tab.type("We use", "2")
  tab.click("Save usage")
  expect advised(tab)[0] == "Buy 9" and in_pantry(tab) == ["Your pantry has 5 lb."]
  tab.click("Pantry")
  expect pantry_says(tab) == ["5 lb left", "17 days of supply"]
  expect lots_left(come_back(tab, 7, "/pantry")) == ["3 lb"]
}

test "a lot in another measure gives no count and says why, unless she types a number" {
  bottle = Quantity { amount: 500, unit: :milliliter }
  tab = open_sale_tag(stocked(stocked(butter(), 7, ago: 14), 1, size: bottle))
  expect advised(tab) == ["How many?"]
  expect tab.has_text(css(".in-pantry"), "A lot in your pantry is by volume, and your usage isn't")
  tab.type("Packs at home", "5")
  expect advised(tab)[0] == "Buy 2"
}

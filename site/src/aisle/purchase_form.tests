import test_tabs { BrowserTab, css, open_tab }
import ../rules/examples { butter, stocked, usual_butter }
import ../steps {
  advised, come_back, copy_sale_tag, copy_tag, lots_left, open_sale_tag, open_with, pantry_says,
  press_keys, saved_items,
}
import ./aisle_steps { enter_packs }

with test_tabs

fn enter_purchase(tab: BrowserTab, count: Str) {
  tab.type("I bought", count)
  tab.click("Record")
}

// This leaves her in the Aisle.
fn lots(tab: BrowserTab) -> List<Text> {
  tab.click("Pantry")
  found = lots_left(tab)
  tab.click("Aisle")
  found
}

test "a double click records one price and one lot, and Undo keeps the price" {
  set_time_limit(120s)
  tab = open_sale_tag(butter())
  expect advised(tab)[0] == "Buy 7" and tab.value("I bought") == "7"
  tab.double_click("Record")
  expect advised(tab) == ["None needed"] and tab.has_text(css(".why"), "will last 49 days.")
  expect tab.value("I bought") == "" and tab.is_visible("Saved")
  expect saved_items(tab)[0].notes.size == 4 and lots(tab) == ["7 lb"]

  tab.click("Undo")
  expect advised(tab)[0] == "Buy 7" and tab.value("I bought") == "7"
  expect saved_items(tab)[0].notes.size == 4 and saved_items(tab)[0].pantry is none
}

test "a double press on fewer than advised doesn't record the rest" {
  set_time_limit(120s)
  tab = open_sale_tag(butter())
  tab.resize(each(390, 1200), 800)
  tab.type("I bought", "2")
  if each(false, true) {
    tab.double_click("Record")
  } else {
    for _ in 0..2 { tab.press("enter") }
  }

  expect advised(tab)[0] == "Buy 5" and tab.value("I bought") == "5"
  expect saved_items(tab)[0].pantry?.lots.size == 1
}

test "a purchase after the pantry has run out starts afresh" {
  var tab = open_sale_tag(butter())
  tab.click("Record")
  tab = come_back(tab, 63, "/")
  copy_sale_tag(tab)
  enter_purchase(tab, "2")
  tab.click("Pantry")
  expect pantry_says(tab) == ["2 lb left", "14 days of supply"]
}

test "typed packs replace the lots once she records a purchase, and Undo brings those back" {
  tab = open_sale_tag(stocked(butter(), 7, ago: 14))
  tab.type("Packs at home", "1")
  expect advised(tab)[0] == "Buy 6" and lots(tab) == ["5 lb"]
  tab.click("Record")
  expect advised(tab) == ["None needed"] and tab.value("Packs at home") == ""
  expect lots(tab) == ["1 lb", "6 lb"]
  tab.click("Undo")
  expect lots(tab) == ["5 lb"]
}

test "a typed 0 empties the pantry first, and the use-by date is only the new lot's" {
  tab = open_sale_tag(stocked(butter(), 7, ago: 14))
  typed = each("0", "2")
  tab.type("Packs at home", typed)
  tab.type("Use-by date", "2027-04-01")
  enter_purchase(tab, "3")
  tab.click("Pantry")
  shown = tab.texts(css(".lots li"))
  expect shown[0] == "3 lb (3 × 1 lb) From Mar 1, 2027, spoils Apr 1, 2027"
  expect shown[1..].join("")
    == if typed == "0" { "" } else { "2 lb (2 × 1 lb) From Mar 1, 2027, spoils Feb 29, 2028" }
}

test "typed packs in another measure get no count, but are recorded beside the purchase" {
  tab = open_sale_tag(butter(also: usual_butter))
  enter_packs(tab, "2", "500", "ml")
  expect advised(tab) == ["How many?"]
  enter_purchase(tab, "1")
  tab.click("Pantry")
  expect pantry_says(tab) == ["1,000 ml and 1 lb left", "Supply unknown"]
  tab.click("Remove 1,000 ml of Butter")
  expect pantry_says(tab) == ["1 lb left", "7 days of supply"]
}

test "the count follows the advice until she types her own" {
  tab = open_sale_tag(butter())
  tab.type("Packs at home", "3")
  expect tab.value("I bought") == "4"
  tab.type("I bought", "9")
  tab.type("Packs at home", "2")
  expect advised(tab)[0] == "Buy 5" and tab.value("I bought") == "9"
}

test "a price that's already saved isn't saved again, and each Undo takes back its own lot" {
  tab = open_sale_tag(butter())
  tab.click("Save price")
  enter_purchase(tab, "2")
  enter_purchase(tab, "1")
  expect saved_items(tab)[0].notes.size == 4 and lots(tab) == ["2 lb", "1 lb"]
  expect tab.has_text(css(".toast:last-of-type"), "2 packs of Butter added to your pantry")
  tab.click(css(".toast:last-of-type button", text: "Undo"))
  expect lots(tab) == ["1 lb"]
}

test "a new item can be bought before it has a usage, but not from an old receipt" {
  tab = open_with([])
  copy_tag(tab, " Jam", "8", "3")
  expect tab.value("I bought") == ""
  enter_purchase(tab, "9999")
  expect tab.has_text(css(".in-pantry"), "Your pantry has 79,992 oz. You haven't said how fast")
  copy_tag(tab, "Jam", "8", "3")
  expect tab.is_visible("Record")
  tab.type("Date", "2027-02-28")
  tab.focus("Item")
  expect not tab.is_visible("Record")
}

test "nothing is recorded while the count, the store or the packs at home can't be read" {
  tab = open_sale_tag(butter())
  for count in ["0", "10000", "1.5", "-1", "x", ""] { enter_purchase(tab, count) }
  expect tab.texts(css(".advice .alert")) == ["Enter how many you bought."]
  tab.type("Store", "")
  enter_purchase(tab, "1")
  expect tab.texts(css(".advice .alert")) == ["Name the store."]
  tab.type("Store", "Alder")
  tab.type("Packs at home", "2")
  tab.type("Size of each", "")
  tab.click("Record")
  expect tab.texts(css(".advice .alert"))
    == ["Enter the number and the size of your packs at home."]
  expect saved_items(tab) == [butter()]
}

test "she's told if what she bought is past its use-by date" {
  tab = open_sale_tag(butter())
  tab.type("Use-by date", "2027-03-01")
  enter_purchase(tab, "1")
  expect tab.has_text(css(".toast"), "Its use-by date has come") and lots(tab) == []
}

test "a purchase that the browser couldn't store counts once when it's tried again" {
  tab = open_sale_tag(stocked(butter(), 1))
  tab.set_storage_full(true)
  tab.click("Record")
  expect tab.is_visible("That couldn't be saved, so it isn't in your pantry.")
  expect not tab.is_visible("Saved") and advised(tab)[0] == "Buy 6"
  tab.set_storage_full(false)
  tab.click("Record")
  tab.reload()
  expect lots(tab) == ["1 lb", "6 lb"]
}

test "two tabs that buy at once both keep their lots, and an Undo takes back just one" {
  first = open_sale_tag(butter())
  second = open_tab("/")
  copy_sale_tag(second)
  first.type("I bought", "2")
  second.type("I bought", "3")
  first.click("Record")
  second.click("Record")
  expect lots(first) == ["2 lb", "3 lb"] and saved_items(first)[0].notes.size == 4
  first.click("Undo")
  expect lots(second) == ["3 lb"]
}

test "a half-typed use-by date or a slip in the packs at home isn't recorded as a blank" {
  set_time_limit(120s)
  tab = open_sale_tag(stocked(butter(), 1))
  before = saved_items(tab)
  if each(false, true) {
    tab.type("Packs at home", "2x")
  } else {
    tab.focus("Use-by date")
    for key in "0 3 1 0".words() { tab.press(key) }
  }

  enter_purchase(tab, "1")
  tab.click("Record")
  expect saved_items(tab) == before and tab.count(css(".advice .alert")) == 1
}

test "a use-by date with a short year gets no count and no purchase, and stays to be corrected" {
  set_time_limit(120s)
  tab = open_sale_tag(butter(also: usual_butter))
  press_keys(tab, "Use-by date", "0 3 0 8 2 7")
  expect advised(tab) == ["How many?"]
  expect tab.texts(css(".why")) == ["Enter the use-by date's year in full, as four digits."]
  enter_purchase(tab, "1")
  tab.click("Record")
  expect saved_items(tab) == [butter(also: usual_butter)]
  expect tab.value("Use-by date") == "0027-03-08" and lots(tab) == []
  expect tab.value("Use-by date") == "0027-03-08" and advised(tab) == ["How many?"]
  tab.click("Record")
  expect tab.has_text(css(".advice .alert"), "year in full")

  press_keys(tab, "Use-by date", "right right 2 0 2 7")
  expect tab.count(css(".advice .alert")) == 0
  expect advised(tab) == ["Buy 1", "1 × $3.00 $3.00", "Total $3.00"]
  tab.click("Record")
  tab.click("Pantry")
  expect tab.texts(css(".lots li")) == ["1 lb (1 × 1 lb) From Mar 1, 2027, spoils Mar 8, 2027"]
}

// Whatever is keyed into a date field is either taken as that date, or stops what rests on it.
import test_tabs { BrowserTab, css }
import ../rules/examples { butter, usual_butter }
import ../steps {
  advised, begin_lot, copy_sale_tag, open_sale_tag, open_with, press_keys, saved_items,
}
import ./aisle_steps { open_butter }

with test_tabs

const item = butter(also: usual_butter)
const years: List<Text> = ["", "27", "202", "2027", "20277"]

// A blank part is rubbed out. The field moves on by itself after two digits.
fn key_in(tab: BrowserTab, field: Str, month: Str, day: Str, year: Str) {
  // Coming from another field starts at the month.
  tab.focus(if tab.is_visible("Store") { "Price for one" } else { "Item" })
  keys = [month, day, year].map(part => {
    if part == "" { "backspace right" } else { part.bytes.map(digit => "{Char(digit)}").join(" ") }
  })

  press_keys(tab, field, keys.join(" "))
}

test "the use-by date is blank, or limits the count, or the advice says why there's none" {
  set_time_limit(120s)
  (tab, year) = (open_sale_tag(item), years[each(0..years.size)])
  tab.type("I bought", "1")
  for (month, day) in [("04", "12"), ("04", "31"), ("04", ""), ("", "12"), ("", "")] {
    key_in(tab, "Use-by date", month, day, year)
    is_whole = month == "04" and day == "12" and year != ""
    if is_whole and year == "2027" {
      expect advised(tab)[0] == "Buy 6"
    } else if month + day + year == "" {
      expect advised(tab)[0] == "Buy 7"
    } else {
      reason = if not is_whole {
        "Finish the use-by date, or leave it out."
      } else if year.size < 4 {
        "Enter the use-by date's year in full, as four digits."
      } else {
        "Check the year of the use-by date."
      }

      expect advised(tab) == ["How many?"] and tab.texts(css(".why")) == [reason]
      tab.click("Record")
      expect saved_items(tab) == [item] and advised(tab) == ["How many?"]
      expect tab.attribute("Use-by date", "aria-invalid") == "true"
    }
  }
}

test "a use-by date with no year isn't taken for no date" {
  set_time_limit(120s)
  tab = open_butter("1", "lb", "4.50")
  press_keys(tab, "Use-by date", "0 3 1 0")
  expect advised(tab) == ["How many?"]
  expect tab.texts(css(".why")) == ["Finish the use-by date, or leave it out."]
  for key in "2 0 2 7".words() { tab.press(key) }
  expect advised(tab)[0] == "Buy 1"
}

test "the count comes back just when the unfinished date has gone from its field" {
  set_time_limit(120s)
  tab = open_butter("1", "lb", "4.50")
  press_keys(tab, "Use-by date", "0 3")
  tab.click("On sale")
  expect advised(tab) == ["How many?"] and tab.count(css("input:invalid")) == 1
  press_keys(tab, "Use-by date", "backspace")
  expect advised(tab)[0] == "Buy 3" and tab.count(css("input:invalid")) == 0

  // It outlasts a retyped price, and can then be finished.
  tab.focus("Item")
  press_keys(tab, "Use-by date", "0 3 1 0")
  tab.type("Price for one", "")
  expect not tab.is_visible(css(".advice"))
  tab.type("Price for one", "4")
  expect advised(tab) == ["How many?"] and tab.count(css("input:invalid")) == 1
  press_keys(tab, "Use-by date", "right right 2 0 2 7")
  expect advised(tab)[0] == "Buy 1"

  // The field is drawn afresh for a new tag, and after another screen.
  for clicks in [["Clear", "Aisle"], ["Pantry", "Aisle"]] {
    tab.type("Use-by date", "2027-03-10")
    press_keys(tab, "Use-by date", "backspace")
    expect advised(tab) == ["How many?"]
    for label in clicks { tab.click(label) }
    if clicks[0] == "Clear" { copy_sale_tag(tab) }
    expect advised(tab)[0] == "Buy 3" and tab.count(css("input:invalid")) == 0
  }
}

test "an item with no usage is asked for the year too" {
  set_time_limit(120s)
  tab = open_with([])
  copy_sale_tag(tab)
  key_in(tab, "Use-by date", "04", "12", "27")
  expect tab.texts(css(".why")) == ["Enter the use-by date's year in full, as four digits."]
}

test "a tag gets a count and a Record button just when its own date reads as today" {
  set_time_limit(120s)
  (tab, year) = (open_sale_tag(item), years[each(0..years.size)])
  tab.type("I bought", "1")
  for (month, day) in [("03", "01"), ("03", ""), ("", "01"), ("", "")] {
    tab.type("Date", "2027-03-01")
    tab.focus("Item")
    expect advised(tab)[0] == "Buy 7"
    key_in(tab, "Date", month, day, year)
    tab.click("Some free")
    tab.click("On sale")
    is_today = (month, day, year) == ("03", "01", "2027")
    expect tab.is_visible("Finish the date, with its year as four digits.") == not is_today
    expect (tab.value("Date") == "2027-03-01") == is_today
    expect advised(tab).any(line => line.starts_with("Buy")) == is_today
    expect tab.is_visible("Record") == is_today
  }
}

test "a tag's unfinished date outlasts Clear, and is its last good one after another screen" {
  set_time_limit(120s)
  message = "Finish the date, with its year as four digits."
  tab = open_sale_tag(item)
  tab.type("Date", "2027-02-01")
  tab.focus("Item")
  expect advised(tab) == ["A past price"]
  press_keys(tab, "Date", "backspace")
  expect tab.is_visible(message)
  tab.click("Clear")
  copy_sale_tag(tab)
  expect tab.is_visible(message) and advised(tab) == [] and tab.is_visible("Copy a shelf tag")
  tab.click("Pantry")
  tab.click("Aisle")
  expect tab.value("Date") == "2027-02-01" and not tab.is_visible(message)
  expect tab.texts(css(".advice > h2, .advice > p"))[..2]
    == ["A past price", "How many to buy is only worked out for a price that's dated today."]
}

test "a price isn't saved or corrected while its date can't be read" {
  set_time_limit(120s)
  tab = open_sale_tag(item)
  tab.type("I bought", "1")
  is_new = each(true, false)
  if not is_new {
    tab.click("Full history")
    tab.click(css("tbody tr:first-child button[aria-label=Correct]"))
    tab.type("Price for one", "9")
  }

  for year in ["27", "20277"] {
    key_in(tab, "Date", "02", "12", year)
    tab.click(if is_new { "Save price" } else { "Save" })
    expect saved_items(tab) == [item]
  }

  expect tab.is_visible("Finish the date, with its year as four digits.")
}

test "a lot is only added by hand once both of its dates can be read" {
  set_time_limit(120s)
  tab = open_with([item], address: "/pantry")
  begin_lot(tab, "Butter", "2", "1", "lb")
  (field, month) = each(("Date", "02"), ("Use-by date", "04"))
  for year in years.filter(one => one != "2027") {
    key_in(tab, field, month, "12", year)
    tab.click("Add to pantry")
    expect saved_items(tab) == [item]
  }

  key_in(tab, field, month, "12", "2027")
  tab.click("Add to pantry")
  expect tab.has_text(
    css(".lots li"),
    if field == "Date" { "Feb 12, 2027" } else { "Apr 12, 2027" },
  )
}

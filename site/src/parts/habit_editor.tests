import test_tabs { css }
import ../aisle/aisle_steps { open_coffee }
import ../steps { advised, copy_tag, open_with, saved_items }

with test_tabs

test "usage can be set for a new item, but not without saying how long it keeps" {
  tab = open_with([])
  copy_tag(tab, "Jam", "8", "3")
  tab.click("Set usage")
  tab.type("Every", "3")
  tab.type("Every: period", "days")
  tab.click("Save usage")
  expect saved_items(tab).is_empty()
  tab.type("Once bought, it keeps for", "2")
  tab.type("Once bought, it keeps for: period", "months")
  tab.click("Save usage")
  expect tab.is_visible("You use 8 oz every 3 days, and it keeps for 2 months.")
  expect advised(tab)[0] == "Buy 3"
    and tab.texts(css(".bars dd:last-child")) == ["9 days", "60 days"]
}

test "each period in the usage's lists is as long as its name says" {
  tab = open_coffee(365)
  for (period, days) in [("days", 20), ("weeks", 140), ("months", 600), ("years", 7_300)] {
    tab.click("Change usage")
    tab.type("We use", "10")
    tab.type("Every", "10")
    tab.type("Every: period", period)
    tab.type("Once bought, it keeps for", "20")
    tab.type("Once bought, it keeps for: period", period)
    tab.click("Save usage")
    expect tab.texts(css(".bars dd:last-child"))[1..]
      == ["{(days / 2).with_commas()} days", "{days.with_commas()} days"]
  }
}

test "a change of usage that's abandoned is forgotten" {
  tab = open_coffee(365)
  tab.click("Change usage")
  tab.type("We use", "99")
  tab.press("escape")
  tab.click("Change usage")
  expect tab.value("We use") == "14"
}

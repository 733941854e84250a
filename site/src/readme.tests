// README.md's example, step by step.
import test_tabs { css, open_tab }
import ./steps { advised, come_back, copy_tag, pantry_says }

with test_tabs

test "the example runs as shown, on an ordinary day, on New Year's Eve and on a leap day" {
  set_time_limit(120s)
  tab = come_back(open_tab("/"), each(0, 305, 365), "/")
  expect advised(tab)[0] == "Buy 6" and tab.is_visible("Shrunk from 12 oz to 10.5 oz")
  expect tab.texts(css(".bars .sale dd:last-child")) == ["42 days"]

  tab.click("Start my own book")
  copy_tag(tab, "Butter", "1", "4.50", store: "Alder")
  tab.type("Package size: unit", "lb")
  expect tab.texts(css(".unit-price, .rank h2")) == ["$4.50 per lb", "First price"]
  tab.click("Save price")

  copy_tag(tab, "Butter", "1", "4.50", store: "Birch")
  tab.click("Some free")
  expect tab.texts(css(".unit-price, .rank h2")) == ["$3.00 per lb", "Lowest yet"]

  tab.click("Set usage")
  tab.type("Every", "1")
  tab.type("Once bought, it keeps for", "14")
  tab.click("Save usage")
  expect tab.is_visible("You use 1 lb every week, and it keeps for 14 days.")
  expect advised(tab) == ["Buy 1", "1 × $4.50, no offer $4.50", "Total $4.50"]

  tab.click("Change usage")
  tab.type("Once bought, it keeps for", "60")
  tab.click("Save usage")
  expect advised(tab) == ["Buy 3", "1 × “3 for the price of 2” $9.00", "Total $9.00"]

  tab.click("Record")
  expect advised(tab) == ["None needed"]
  tab.click("Pantry")
  expect pantry_says(tab) == ["3 lb left", "21 days of supply"]
}

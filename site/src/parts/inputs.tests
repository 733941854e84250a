import test_tabs { css }
import ../aisle/aisle_steps { open_coffee }

with test_tabs

test "each unit in the tag's list is as large as its label says" {
  tab = open_coffee(9_999)

  // She uses 1 g, 1 ml or one piece a day, so a package's days are its size in those.
  for (unit, daily, days) in [
    ("oz", "g", 56),
    ("lb", "g", 907),
    ("kg", "g", 2_000),
    ("fl oz", "ml", 59),
    ("pt", "ml", 946),
    ("qt", "ml", 1_892),
    ("gal", "ml", 7_570),
    ("L", "ml", 2_000),
    ("dozen", "ct", 24),
  ] {
    tab.type("Package size", "2")
    tab.type("Package size: unit", unit)
    tab.click("Change usage")
    tab.type("We use: unit", daily)
    tab.click("Save usage")
    expect tab.texts(css(".bars .supply dd:last-child")) == ["{days.with_commas()} days"]
  }
}

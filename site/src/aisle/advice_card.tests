import test_tabs { BrowserTab, css }
import ../rules/examples { butter, days_ago, seen, stocked, usual_butter }
import ../steps { advised, copy_tag, open_sale_tag, open_with, pantry_says, press_keys }
import ./aisle_steps { enter_packs, open_butter, open_coffee, supply }

with test_tabs

test "at the usual price, she buys just enough to reach the next sale" {
  tab = open_coffee(365, also: [60, 50, 20, 10].map(ago => seen(ago, 10, 3)))
  expect tab.is_visible("Ordinary price")
  expect advised(tab) == ["Buy 1", "1 × $3.00 $3.00", "Total $3.00"]
  expect tab.texts(css(".why")) == [
    "It goes on sale about every 40 days. The next is due around Mar 11. You'll have enough for 10 days.",
  ]
}

test "in a sale, she stocks up until the next, and the odd package gets no offer" {
  tab = open_coffee(365)
  tab.click("Some free")
  expect advised(tab)
    == ["Buy 4", "1 × “3 for the price of 2” $6.00", "1 × $3.00, no offer $3.00", "Total $9.00"]
  expect tab.texts(css(".bars dd:last-child")) == ["35 days", "40 days", "365 days"]
  expect tab.attribute(css(".sale .bar"), "style") == "width: 70%;"
  expect tab.attribute(css(".supply .bar"), "style") == "width: 80%;"
}

test "she isn't told to take a free package that would spoil" {
  tab = open_coffee(29)
  tab.click("Some free")
  expect advised(tab) == ["Buy 2", "2 × $3.00, no offer $6.00", "Total $6.00"]
  expect tab.has_text(css(".why"), "Any more would spoil.")
  tab.type("Use-by date", "2027-03-10")
  expect advised(tab) == ["Skip it"]
}

test "each reason for a count is put in its own words" {
  tab = open_coffee(365)
  tab.click("Some free")

  // The next sale is 35 days off.
  for (packs, use_by, headline, reason) in [
    ("1", "", "Buy 3", "You'll have enough for 40 days."),
    ("2", "", "Buy 3", "That completes the offer, and you'll have enough for 50 days."),
    ("4", "", "None needed", "What's at home will last 40 days."),
    ("1", "2027-03-21", "Buy 2", "You'll have enough for 30 days. Any more would spoil."),
    ("1", "2027-03-20", "Buy 1", "You'll have enough for 20 days. Any more would spoil."),
    ("1", "2027-03-10", "Skip it", "Even one would spoil before you finished it."),
  ] {
    tab.type("Packs at home", packs)
    tab.type("Use-by date", use_by)
    expect advised(tab)[0] == headline
    expect tab.texts(css(".why"))
      == ["It goes on sale about every 35 days. The next is due around Apr 5. {reason}"]
  }
}

test "usage by weight gives no advice on a package that's sold by count" {
  tab = open_coffee(365)
  tab.type("Package size: unit", "ct")
  expect advised(tab) == ["How many?"] and tab.has_text(css(".why"), "sold by count")
}

test "the longest supply that can be entered still gets its bars" {
  tab = open_coffee(365)
  tab.click("Change usage")
  tab.type("We use", "0.001")
  tab.type("We use: unit", "g")
  tab.type("Every", "9999")
  tab.type("Every: period", "years")
  tab.type("Once bought, it keeps for", "9999")
  tab.type("Once bought, it keeps for: period", "years")
  tab.click("Save usage")
  enter_packs(tab, "9999", "100000", "kg")
  expect advised(tab) == ["None needed"]
  expect tab.attribute(css(".supply .bar"), "style") == "width: 80%;"
}

test "a tag with no name gets a unit price, but no count and no purchase" {
  tab = open_with([butter(also: usual_butter)])
  copy_tag(tab, "", "1", "3", store: "Alder")
  tab.type("Package size: unit", "lb")
  tab.click("On sale")
  expect tab.texts(css(".shelf-tag h2, .unit-price, .rank h2"))
    == ["$3.00 per lb", "This package", "First price"]
  expect tab.texts(css(".advice > h2, .advice > p")) == ["How many?", "Name the item to find out."]
  expect not tab.is_visible("Packs at home") and not tab.is_visible("Record")
  tab.type("Item", "Butter")
  expect advised(tab)[0] == "Buy 7" and tab.is_visible("Packs at home") and tab.is_visible("Record")
}

test "an old receipt gets no advice, since its days to spoiling would count from back then" {
  tab = open_coffee(365)
  tab.type("Use-by date", "2027-03-03")
  tab.type("Date", "2027-02-01")
  tab.focus("Item")
  expect advised(tab) == ["A past price"]
}

test "a use-by date isn't shown as how long the item keeps" {
  tab = open_butter("1", "lb", "3")
  tab.type("Packs at home", "2")
  expect tab.texts(css(".bars dt, .bars dd:last-child"))[2..]
    == ["Supply", "21 days", "Keeps", "21 days"]
  tab.type("Use-by date", "2027-03-02")
  expect tab.texts(css(".bars dt, .bars dd:last-child"))[2..]
    == ["Supply", "14 days", "Shelf use-by", "1 day"]
}

test "no count is given while any entry that it rests on can't be read" {
  set_time_limit(120s)
  tab = open_butter("1", "lb", "4.50")
  tab.click("Some free")
  enter_packs(tab, "1", "4", "oz")
  for field in [
    "Package size",
    "Price for one",
    "Packages in the offer",
    "Packages paid for",
    "Packs at home",
    "Size of each",
  ] {
    whole = tab.value(field)
    for slip in ["{whole}x", "-1", "99999999"] {
      tab.type(field, slip)
      expect advised(tab) is [] | ["How many?"]
    }

    tab.type(field, whole)
    expect advised(tab)[0] == "Buy 2"
  }

  // These rub out the month, the day or the year, or make it February 30.
  for slip in ["backspace", "right backspace", "right right backspace", "0 2 3 0"] {
    tab.type("Use-by date", "2027-03-10")
    tab.focus("Item")
    expect advised(tab)[0] == "Buy 1"
    press_keys(tab, "Use-by date", slip)
    expect advised(tab) == ["How many?"]
  }
}

// Returns the headline, the days of supply and the reason.
fn advised_by(tab: BrowserTab, use_by: Str) -> List<Text> {
  tab.type("Use-by date", use_by)
  reason = tab.texts(css(".why"))[0].cut_text("Apr 19. ").1 else panic("the sale is due then")
  [advised(tab)[0], supply(tab), reason]
}

test "a package that spoils before what's at home is used first" {
  is_typed = each(false, true)
  item = butter(also: usual_butter)
  tab = open_sale_tag(if is_typed { item } else { stocked(item, 3) })
  if is_typed { tab.type("Packs at home", "3") }
  expect advised_by(tab, "2027-03-08")
    == ["Buy 1", "28 days", "You'll have enough for 28 days. Any more would spoil."]
  expect advised_by(tab, "2027-03-07")
    == ["Skip it", "21 days", "Even one would spoil before you finished it."]
  expect advised_by(tab, "2027-04-30") == ["Buy 4", "49 days", "You'll have enough for 49 days."]
  expect advised_by(tab, "2027-03-22")
    == ["Buy 3", "42 days", "You'll have enough for 42 days. Any more would spoil."]
  expect advised(tab)[2] == "Total $9.00"
  tab.click("Record")
  tab.click("Pantry")
  expect pantry_says(tab) == ["6 lb left", "42 days of supply"]
}

test "she buys no more than leaves time for what's at home, and is told that's why" {
  item = butter(also: usual_butter)
  no_more = "With any more, some of what's at home would spoil."
  expect advised_by(open_sale_tag(stocked(item, 2, use_by: days_ago(-21))), "2027-03-15")
    == ["Buy 1", "21 days", "You'll have enough for 21 days. {no_more}"]

  tab = open_sale_tag(stocked(item, 3, use_by: days_ago(-21)))
  expect advised_by(tab, "2027-03-15") == [
    "Skip it",
    "21 days",
    "You'd use the new one first, and some of what's at home would then spoil.",
  ]

  short_lived = butter(keeps: 28, also: usual_butter)
  for is_typed in [false, true] {
    other = open_sale_tag(if is_typed { short_lived } else { stocked(short_lived, 3) })
    if is_typed { other.type("Packs at home", "3") }
    expect advised_by(other, "2027-03-22")
      == ["Buy 1", "28 days", "You'll have enough for 28 days. {no_more}"]
  }
}

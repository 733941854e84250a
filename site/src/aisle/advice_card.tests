import random
import test_tabs { BrowserTab, css }
import ../rules/examples {
  birch_offer, birch_price, butter, every_week, days_ago, ounces, seen, standing_tag, stocked,
  pounds, tuna, usage, usual_butter,
}
import ../rules/item { Habit, Note, PeriodCount, Span }
import ../rules/quantity { Quantity }
import ../steps {
  advised, begin_lot, come_back, copy_sale_tag, copy_tag, lots_left, open_sale_tag, open_with,
  pantry_says, press_keys, saved_items,
}

with test_tabs

// A 10 oz package lasts ten days, and the sales were 70 and 30 days ago.
fn open_coffee(keeps: PeriodCount, also: [Note] = []) -> BrowserTab {
  habit = Habit {
    amount: ounces(14),
    interval: Span { count: 2, period: :week },
    keeps: Span { count: keeps, period: :day },
  }

  notes = [70, 30].map(ago => seen(ago, 10, 2, offer: :marked_down)) + also.list()
  tab = open_with([Item { name: "Coffee", notes, habit }, Item { name: "Tea", habit }])
  copy_tag(tab, "Coffee", "10", "3")
  tab
}

test "at the usual price, she buys just enough to reach the next sale" {
  tab = open_coffee(365, also: [60, 50, 20, 10].map(ago => seen(ago, 10, 3)))
  expect tab.is_visible("Ordinary price")
  expect advised(tab) == ["Buy 1", "1 × $3.00 $3.00", "Total $3.00"]
  expect tab.texts(css(".why")) == [
    "It goes on sale about every 40 days. The next is due around Mar 11. You'll have enough for 10 days.",
  ]
}

test "in a sale, she stocks up until the next, and the odd package gets no offer" {
  tab = open_coffee(365)
  tab.click("Some free")
  expect advised(tab)
    == ["Buy 4", "1 × “3 for the price of 2” $6.00", "1 × $3.00, no offer $3.00", "Total $9.00"]
  expect tab.texts(css(".bars dd:last-child")) == ["35 days", "40 days", "365 days"]
  expect tab.attribute(css(".sale .bar"), "style") == "width: 70%;"
  expect tab.attribute(css(".supply .bar"), "style") == "width: 80%;"
}

test "she isn't told to take a free package that would spoil" {
  tab = open_coffee(29)
  tab.click("Some free")
  expect advised(tab) == ["Buy 2", "2 × $3.00, no offer $6.00", "Total $6.00"]
  expect tab.has_text(css(".why"), "Any more would spoil.")
  tab.type("Use-by date", "2027-03-10")
  expect advised(tab) == ["Skip it"]
}

test "each reason for a count is put in its own words" {
  tab = open_coffee(365)
  tab.click("Some free")

  // The next sale is 35 days off.
  for (packs, use_by, headline, reason) in [
    ("1", "", "Buy 3", "You'll have enough for 40 days."),
    ("2", "", "Buy 3", "That completes the offer, and you'll have enough for 50 days."),
    ("4", "", "None needed", "What's at home will last 40 days."),
    ("1", "2027-03-21", "Buy 2", "You'll have enough for 30 days. Any more would spoil."),
    ("1", "2027-03-20", "Buy 1", "You'll have enough for 20 days. Any more would spoil."),
    ("1", "2027-03-10", "Skip it", "Even one would spoil before you finished it."),
  ] {
    tab.type("Packs at home", packs)
    tab.type("Use-by date", use_by)
    expect advised(tab)[0] == headline
    expect tab.texts(css(".why"))
      == ["It goes on sale about every 35 days. The next is due around Apr 5. {reason}"]
  }
}

test "what's at home outlasts a retyped price and a save, but not a change of item" {
  tab = open_coffee(365)
  tab.type("Packs at home", "1.5")
  tab.type("Price for one", "")
  tab.type("Price for one", "3.10")
  expect tab.value("Packs at home") == "1.5"
  tab.click("Save price")
  expect advised(tab) == ["None needed"] and tab.has_text(css(".why"), "will last 15 days.")
  copy_tag(tab, "Tea", "2", "3")
  expect tab.value("Packs at home") == "" and advised(tab)[0] == "Buy 4"
  expect tab.has_text(css(".why"), "For now, plan on a week.")
}

test "usage by weight gives no advice on a package that's sold by count" {
  tab = open_coffee(365)
  tab.type("Package size: unit", "ct")
  expect advised(tab) == ["How many?"] and tab.has_text(css(".why"), "sold by count")
}

test "usage can be set for a new item, but not without saying how long it keeps" {
  tab = open_with([])
  copy_tag(tab, "Jam", "8", "3")
  tab.click("Set usage")
  tab.type("Every", "3")
  tab.type("Every: period", "days")
  tab.click("Save usage")
  expect saved_items(tab).is_empty()
  tab.type("Once bought, it keeps for", "2")
  tab.type("Once bought, it keeps for: period", "months")
  tab.click("Save usage")
  expect tab.is_visible("You use 8 oz every 3 days, and it keeps for 2 months.")
  expect advised(tab)[0] == "Buy 3"
    and tab.texts(css(".bars dd:last-child")) == ["9 days", "60 days"]
}

test "each period in the usage's lists is as long as its name says" {
  tab = open_coffee(365)
  for (period, days) in [("days", 20), ("weeks", 140), ("months", 600), ("years", 7_300)] {
    tab.click("Change usage")
    tab.type("We use", "10")
    tab.type("Every", "10")
    tab.type("Every: period", period)
    tab.type("Once bought, it keeps for", "20")
    tab.type("Once bought, it keeps for: period", period)
    tab.click("Save usage")
    expect tab.texts(css(".bars dd:last-child"))[1..]
      == ["{(days / 2).with_commas()} days", "{days.with_commas()} days"]
  }
}

test "each unit in the tag's list is as large as its label says" {
  tab = open_coffee(9_999)

  // She uses 1 g, 1 ml or one piece a day, so a package's days are its size in those.
  for (unit, daily, days) in [
    ("oz", "g", 56),
    ("lb", "g", 907),
    ("kg", "g", 2_000),
    ("fl oz", "ml", 59),
    ("pt", "ml", 946),
    ("qt", "ml", 1_892),
    ("gal", "ml", 7_570),
    ("L", "ml", 2_000),
    ("dozen", "ct", 24),
  ] {
    tab.type("Package size", "2")
    tab.type("Package size: unit", unit)
    tab.click("Change usage")
    tab.type("We use: unit", daily)
    tab.click("Save usage")
    expect tab.texts(css(".bars .supply dd:last-child")) == ["{days.with_commas()} days"]
  }
}

test "the longest supply that can be entered still gets its bars" {
  tab = open_coffee(365)
  tab.click("Change usage")
  tab.type("We use", "0.001")
  tab.type("We use: unit", "g")
  tab.type("Every", "9999")
  tab.type("Every: period", "years")
  tab.type("Once bought, it keeps for", "9999")
  tab.type("Once bought, it keeps for: period", "years")
  tab.click("Save usage")
  enter_packs(tab, "9999", "100000", "kg")
  expect advised(tab) == ["None needed"]
  expect tab.attribute(css(".supply .bar"), "style") == "width: 80%;"
}

test "a change of usage that's abandoned is forgotten" {
  tab = open_coffee(365)
  tab.click("Change usage")
  tab.type("We use", "99")
  tab.press("escape")
  tab.click("Change usage")
  expect tab.value("We use") == "14"
}

test "an old receipt gets no advice, since its days to spoiling would count from back then" {
  tab = open_coffee(365)
  tab.type("Use-by date", "2027-03-03")
  tab.type("Date", "2027-02-01")
  tab.focus("Item")
  expect advised(tab) == ["A past price"]
}

fn copy_butter(tab: BrowserTab, size: Str, unit: Str, price: Str) {
  tab.type("Package size", size)
  tab.type("Package size: unit", unit)
  tab.type("Price for one", price)
}

// It keeps for three weeks, which is 3 lb. The deli is so dear that no tag here is a high price.
fn open_butter(size: Str, unit: Str, price: Str) -> BrowserTab {
  deli = [60, 30].map(ago => seen(ago, 1, 5, store: "Deli"))
  tab = open_with([butter(keeps: 21, also: deli)])
  tab.type("Item", "Butter")
  tab.type("Store", "Alder")
  copy_butter(tab, size, unit, price)
  tab
}

fn size_each(tab: BrowserTab) -> Text {
  "{tab.value("Size of each")} {tab.value("Size of each: unit")}"
}

fn enter_packs(tab: BrowserTab, packs: Str, size: Str, unit: Str) {
  tab.type("Packs at home", packs)
  tab.type("Size of each", size)
  tab.type("Size of each: unit", unit)
}

test "the packs at home don't shrink when she looks at a smaller package" {
  tab = open_butter("1", "lb", "4.50")
  tab.type("Packs at home", "2")
  expect advised(tab)[0] == "Buy 1"
  copy_butter(tab, "4", "oz", "1.25")
  expect size_each(tab) == "1 pound"
  expect advised(tab) == ["Buy 4", "4 × $1.25 $5.00", "Total $5.00"]
  expect tab.has_text(css(".why"), "enough for 21 days.")
}

test "the packs at home don't grow when she looks at a larger package" {
  tab = open_butter("4", "oz", "1.25")
  tab.type("Packs at home", "2")
  expect advised(tab)[0] == "Buy 10"
  copy_butter(tab, "1", "lb", "4.50")
  expect advised(tab) == ["Buy 2", "2 × $4.50 $9.00", "Total $9.00"]
  expect tab.has_text(css(".why"), "enough for 17 days.")
}

test "the packs at home can be in any unit" {
  tab = open_butter("4", "oz", "1.25")
  enter_packs(tab, "2", "500", "g")
  expect advised(tab) == ["Buy 3", "3 × $1.25 $3.75", "Total $3.75"]
}

test "packs in another measure give no count and no bill until they're corrected" {
  tab = open_butter("1", "lb", "4.50")
  tab.resize(390, 800)
  enter_packs(tab, "2", "500", "ml")
  expect advised(tab) == ["How many?"] and tab.has_text(css(".gist"), "· How many?")
  expect tab.texts(css(".why")) == [
    "This package is sold by weight, and you gave your packs at home by volume, so they can't be added up.",
  ]
  tab.type("Size of each: unit", "g")
  expect advised(tab) == ["Skip it"] and tab.has_text(css(".gist"), "· Skip it")
}

test "a tag that matches neither her usage nor her packs gives both reasons" {
  tab = open_butter("1", "lb", "4.50")
  tab.type("Packs at home", "2")
  tab.type("Package size: unit", "ct")
  expect advised(tab) == ["How many?"] and tab.count(css(".why")) == 2
  expect size_each(tab) == "1 pound"
}

test "packs of no size give no count, and the size of no packs doesn't matter" {
  tab = open_butter("1", "lb", "4.50")
  tab.type("Packs at home", "2")
  tab.type("Size of each", "")
  expect advised(tab) == ["How many?"] and tab.is_focused("Size of each")
  expect tab.texts(css(".why")) == ["Enter the number and the size of your packs at home."]
  tab.type("Packs at home", "0")
  expect advised(tab)[0] == "Buy 3"
  enter_packs(tab, "0", "500", "ml")
  expect advised(tab)[0] == "Buy 3"
}

test "the size at home outlasts a changed number, a slip in it and a save" {
  tab = open_butter("1", "lb", "4.50")
  tab.type("Packs at home", "2")
  copy_butter(tab, "4", "oz", "1.25")
  tab.type("Packs at home", "2x")
  expect advised(tab) == ["How many?"] and tab.has_text(css(".why"), "Enter the number")
  tab.type("Packs at home", ".5")
  tab.click("Save price")
  expect size_each(tab) == "1 pound" and advised(tab)[0] == "Buy 10"
}

test "the size at home is forgotten whenever the number is" {
  tab = open_butter("4", "oz", "1.25")
  enter_packs(tab, "2", "500", "g")
  tab.type("Packs at home", "")
  expect not tab.is_visible("Size of each")
  tab.type("Packs at home", "2")
  expect size_each(tab) == "4 ounce" and advised(tab)[0] == "Buy 10"

  tab.type("Item", "Jam")
  copy_tag(tab, "Butter", "8", "2.40")
  expect tab.value("Packs at home") == "" and not tab.is_visible("Size of each")
  tab.type("Packs at home", "2")
  expect size_each(tab) == "8 ounce" and advised(tab)[0] == "Buy 4"
}

test "whatever the two sizes, she's told to buy just what will keep beside what's at home" {
  set_time_limit(5m)

  // The cases share a tab, since opening one is slow.
  tab = open_butter("1", "oz", "4.50")
  var dice = random.new(1)
  for _ in 0..200 {
    (packs, home_size, shelf_size) = (dice.below(4) + 1, dice.below(24) + 1, dice.below(24) + 1)
    tab.type("Packs at home", "")
    tab.type("Package size", "{home_size}")
    tab.type("Packs at home", "{packs}")
    tab.type("Package size", "{shelf_size}")

    // The next sale is seven weeks off, so the limit is the 48 oz that she uses in three.
    room = (48 - packs * home_size) / shelf_size
    expect advised(tab)[0] == if room > 0 { "Buy {room}" } else { "Skip it" }
  }
}

fn supply(tab: BrowserTab) -> Text { tab.texts(css(".bars .supply dd:last-child"))[0] }

fn warns_of_spoiling(tab: BrowserTab) -> Bool {
  tab.has_text(css(".why"), "Some of what's at home will spoil before you can use it.")
}

test "what's at home lasts no longer than it keeps, whatever the shelf's use-by date" {
  tab = open_butter("1", "lb", "3")
  tab.click("On sale")
  tab.type("Packs at home", "9")
  tab.type("Use-by date", each("", "2027-03-02"))
  expect advised(tab) == ["None needed"] and supply(tab) == "21 days"
  expect tab.has_text(css(".why"), "What's at home will last 21 days.") and warns_of_spoiling(tab)

  tab.type("Packs at home", "3")
  expect advised(tab) == ["Skip it"] and supply(tab) == "21 days" and not warns_of_spoiling(tab)

  // This is too much by less than a day's use.
  tab.type("Packs at home", "3.1")
  expect advised(tab) == ["Skip it"] and supply(tab) == "21 days" and warns_of_spoiling(tab)
}

test "a use-by date isn't shown as how long the item keeps" {
  tab = open_butter("1", "lb", "3")
  tab.type("Packs at home", "2")
  expect tab.texts(css(".bars dt, .bars dd:last-child"))[2..]
    == ["Supply", "21 days", "Keeps", "21 days"]
  tab.type("Use-by date", "2027-03-02")
  expect tab.texts(css(".bars dt, .bars dd:last-child"))[2..]
    == ["Supply", "14 days", "Shelf use-by", "1 day"]
}

test "a use-by date with no year isn't taken for no date" {
  set_time_limit(120s)
  tab = open_butter("1", "lb", "4.50")
  press_keys(tab, "Use-by date", "0 3 1 0")
  expect advised(tab) == ["How many?"]
  expect tab.texts(css(".why")) == ["Finish the use-by date, or leave it out."]
  for key in "2 0 2 7".words() { tab.press(key) }
  expect advised(tab)[0] == "Buy 1"
}

test "the count comes back just when the unfinished date has gone from its field" {
  set_time_limit(120s)
  tab = open_butter("1", "lb", "4.50")
  press_keys(tab, "Use-by date", "0 3")
  tab.click("On sale")
  expect advised(tab) == ["How many?"] and tab.count(css("input:invalid")) == 1
  press_keys(tab, "Use-by date", "backspace")
  expect advised(tab)[0] == "Buy 3" and tab.count(css("input:invalid")) == 0

  // It outlasts a retyped price, and can then be finished.
  tab.focus("Item")
  press_keys(tab, "Use-by date", "0 3 1 0")
  tab.type("Price for one", "")
  expect not tab.is_visible(css(".advice"))
  tab.type("Price for one", "4")
  expect advised(tab) == ["How many?"] and tab.count(css("input:invalid")) == 1
  press_keys(tab, "Use-by date", "right right 2 0 2 7")
  expect advised(tab)[0] == "Buy 1"

  // The field is drawn afresh for a new tag, and after another screen.
  for clicks in [["Clear", "Aisle"], ["Pantry", "Aisle"]] {
    tab.type("Use-by date", "2027-03-10")
    press_keys(tab, "Use-by date", "backspace")
    expect advised(tab) == ["How many?"]
    for label in clicks { tab.click(label) }
    if clicks[0] == "Clear" { copy_sale_tag(tab) }
    expect advised(tab)[0] == "Buy 3" and tab.count(css("input:invalid")) == 0
  }
}

test "no count is given while any entry that it rests on can't be read" {
  set_time_limit(120s)
  tab = open_butter("1", "lb", "4.50")
  tab.click("Some free")
  enter_packs(tab, "1", "4", "oz")
  for field in [
    "Package size",
    "Price for one",
    "Packages in the offer",
    "Packages paid for",
    "Packs at home",
    "Size of each",
  ] {
    whole = tab.value(field)
    for slip in ["{whole}x", "-1", "99999999"] {
      tab.type(field, slip)
      expect advised(tab) is [] | ["How many?"]
    }

    tab.type(field, whole)
    expect advised(tab)[0] == "Buy 2"
  }

  // These rub out the month, the day or the year, or make it February 30.
  for slip in ["backspace", "right backspace", "right right backspace", "0 2 3 0"] {
    tab.type("Use-by date", "2027-03-10")
    tab.focus("Item")
    expect advised(tab)[0] == "Buy 1"
    press_keys(tab, "Use-by date", slip)
    expect advised(tab) == ["How many?"]
  }
}

test "another store's everyday offer doesn't hide the sales" {
  tab = open_sale_tag(butter(also: birch_offer(every_week)))
  expect advised(tab) == ["Buy 7", "7 × $3.00 $21.00", "Total $21.00"]
  expect tab.has_text(css(".why"), "about every 56 days.")
  expect tab.texts(css(".bars .sale dd:last-child")) == ["49 days"]
  tab.click("Book")
  expect tab.texts(css(".badge")) == ["Sale due in 49 days"]
}

test "an offer that ran for just 28 days is a sale" {
  tab = open_sale_tag(butter(also: birch_offer([48, 41, 34, 27, 20])))
  expect advised(tab)[0] == "Buy 5" and tab.has_text(css(".why"), "about every 41 days.")
  expect tab.texts(css(".bars .sale dd:last-child")) == ["34 days"]
}

test "an offer that ran for 29 days is an everyday offer" {
  tab = open_sale_tag(butter(also: birch_offer([48, 41, 34, 27, 19])))
  expect advised(tab)[0] == "Buy 7" and tab.has_text(css(".why"), "about every 56 days.")
}

fn open_birch_offer(birch_days: [Int]) -> BrowserTab {
  tab = open_with([butter(also: birch_offer(birch_days))])
  copy_tag(tab, "Butter", "1", "5", store: "birch")
  tab.click("Bundle")
  tab.type("Packages in the offer", "2")
  tab.type("Price for all", "9.50")
  tab
}

test "the tag being typed can make an offer an everyday one, which is ranked and billed as ever" {
  tab = open_birch_offer([29, 22, 15, 8])
  expect tab.texts(css(".stores small")) == ["1 week ago, on sale", "today"]
  expect tab.texts(css(".bars .sale dd:last-child")) == ["49 days"]
  expect advised(tab) == ["Buy 2", "1 × “2 for $9.50” $9.50", "Total $9.50"]
  expect tab.texts(css(".unit-price")) == ["$4.75 per lb"]
  expect tab.is_visible("Tied for highest of 8 prices, if you take 2.")
}

test "an old receipt from the start of an everyday offer isn't labeled as a sale" {
  tab = open_birch_offer([22, 15, 8, 1])
  tab.type("Date", "2027-01-31")
  tab.focus("Item")
  expect tab.texts(css(".stores small"))[1] == "1 month ago, on sale"
  tab.type("Date", "2027-01-30")
  tab.focus("Item")
  expect tab.texts(css(".stores small"))[1] == "1 month ago"
}

test "another store's everyday price doesn't hide the sales, though its tag says On sale" {
  tab = open_sale_tag(butter(also: standing_tag))
  expect advised(tab) == ["Buy 7", "7 × $3.00 $21.00", "Total $21.00"]
  expect tab.has_text(css(".why"), "about every 56 days.")
  expect tab.texts(css(".bars .sale dd:last-child")) == ["49 days"]
  tab.click("Book")
  expect tab.texts(css(".badge")) == ["Sale due in 49 days"]
}

fn marked(days: [Int]) -> List<Note> { birch_price(days, 4.75, offer: :marked_down) }

test "a price that stayed for 29 days is an everyday price, however many sightings are marked" {
  (days, marks) = ([48, 41, 34, 27, 19], each(5, 2))
  tab = open_sale_tag(butter(also: marked(days[..marks]) + birch_price(days[marks..], 4.75)))
  expect advised(tab)[0] == "Buy 7" and tab.has_text(css(".why"), "about every 56 days.")
}

test "a price that stayed for just 28 days, or changed on the way, is no everyday price" {
  changed = marked([48, 41, 27, 19]) + birch_price([34], 4.50, offer: :marked_down)
  tab = open_sale_tag(
    butter(also: if each(false, true) { changed } else { marked([48, 41, 34, 27, 20]) })
  )
  expect advised(tab)[0] == "Buy 5" and tab.has_text(css(".why"), "about every 41 days.")
}

test "a cut that has lasted is an everyday price" {
  tab = open_sale_tag(
    butter(also: birch_price([56, 49, 42], 5) + birch_price([35, 28, 21, 14, 7, 0], 4.40))
  )
  expect advised(tab)[0] == "Buy 7" and tab.has_text(css(".why"), "about every 56 days.")
}

test "a drop from an unmarked everyday price is still a sale" {
  tab = open_sale_tag(butter(also: birch_price(every_week, 5) + birch_price([33], 4)))
  expect advised(tab)[0] == "Buy 4" and tab.has_text(css(".why"), "about every 30 days.")
}

test "the tag being typed can make an everyday price, and is then not labeled as a sale" {
  first = each(28, 29)
  tab = open_with([butter(also: marked([first, 22, 15, 8]))])
  copy_tag(tab, "Butter", "1", "4.75", store: "birch")
  tab.click("On sale")
  expect tab.texts(css(".stores small"))[1] == if first == 28 { "today, on sale" } else { "today" }
  expect tab.has_text(css(".shelf-tag"), "On sale") == (first == 28)
}

fn in_pantry(tab: BrowserTab) -> List<Text> { tab.texts(css(".in-pantry")) }

test "just the part of the pantry that she can use counts, unless she types a number" {
  is_added_today = each(false, true)
  tab = open_sale_tag(
    if is_added_today { butter(keeps: 21) } else { stocked(butter(keeps: 21), 9, ago: 14) }
  )
  if is_added_today {
    expect in_pantry(tab) == ["Your pantry has none."]
    tab.click("Pantry")
    begin_lot(tab, "Butter", "7", "1", "lb")
    tab.type("Date", "2027-02-15")
    tab.click("Add to pantry")
    tab.click("Aisle")
  }

  expect advised(tab) == ["Buy 2", "2 × $3.00 $6.00", "Total $6.00"]
  expect in_pantry(tab) == ["Your pantry has 7 lb. 6 lb of that will spoil, and isn't counted."]
  expect supply(tab) == "21 days" and warns_of_spoiling(tab)
  tab.type("Packs at home", "0")
  expect advised(tab)[0] == "Buy 3" and in_pantry(tab) == [] and not warns_of_spoiling(tab)
  tab.type("Packs at home", "")
  expect advised(tab)[0] == "Buy 2"
}

test "the count follows a corrected lot" {
  tab = open_sale_tag(stocked(stocked(butter(), 4, ago: 14), 3, ago: 7, use_by: days_ago(-7)))
  expect advised(tab)[0] == "Buy 3" and warns_of_spoiling(tab)
  tab.click("Pantry")
  tab.click("Correct 2 lb of Butter")
  tab.type("Packs left today", "0.5")
  tab.click("Save")
  tab.click("Aisle")
  expect advised(tab)[0] == "Buy 4" and not warns_of_spoiling(tab)
}

test "a new usage applies to what's left today" {
  tab = open_sale_tag(stocked(butter(), 7, ago: 14))
  expect advised(tab)[0] == "Buy 2" and in_pantry(tab) == ["Your pantry has 5 lb."]
  tab.click("Change usage")
  tab.type("We use", "2")
  tab.click("Save usage")
  expect advised(tab)[0] == "Buy 9" and in_pantry(tab) == ["Your pantry has 5 lb."]
  tab.click("Pantry")
  expect pantry_says(tab) == ["5 lb left", "17 days of supply"]
  expect lots_left(come_back(tab, 7, "/pantry")) == ["3 lb"]
}

test "a lot in another measure gives no count and says why, unless she types a number" {
  bottle = Quantity { amount: 500, unit: :milliliter }
  tab = open_sale_tag(stocked(stocked(butter(), 7, ago: 14), 1, size: bottle))
  expect advised(tab) == ["How many?"]
  expect tab.has_text(css(".in-pantry"), "A lot in your pantry is by volume, and your usage isn't")
  tab.type("Packs at home", "5")
  expect advised(tab)[0] == "Buy 2"
}

fn open_at_birch(item: Item, price: Str) -> BrowserTab {
  tab = open_with([item])
  copy_tag(tab, "Butter", "1", price, store: "Birch")
  tab
}

// Returns the rank, the count and the total.
fn judged(tab: BrowserTab) -> List<Text> {
  tab.texts(css(".rank h2, .advice > h2, .receipt li:last-child"))
}

test "a high price gets a week's worth, and the next sale is still shown" {
  tab = open_at_birch(butter(also: usual_butter), "8.99")
  plan = "It goes on sale about every 56 days. The next is due around Apr 19. "
    + "The price is high, so plan on a week."
  expect judged(tab) == ["High price", "Buy 1", "Total $8.99"] and tab.value("I bought") == "1"
  expect tab.texts(css(".why")) == ["{plan} You'll have enough for 7 days."]
  expect tab.texts(css(".bars dd:last-child")) == ["49 days", "7 days", "365 days"]
  expect tab.attribute(css(".sale .bar"), "style") == "width: 80%;"
  expect tab.attribute(css(".supply .bar"), "style") == "width: 11%;"

  tab.type("Packs at home", "1")
  expect advised(tab) == ["None needed"]
  expect tab.texts(css(".why")) == ["{plan} What's at home will last 7 days."]
}

test "in a book of sales alone, the usual price is a high one" {
  tab = open_at_birch(butter(keeps: 21), "4.50")
  expect judged(tab) == ["High price", "Buy 1", "Total $4.50"]
  tab.type("Packs at home", "2")
  expect advised(tab) == ["None needed"]
}

test "saving or buying at a high price keeps the plan at a week" {
  tab = open_at_birch(butter(also: usual_butter), "8.99")
  tab.click("Save price")
  expect judged(tab) == ["High price", "Buy 1", "Total $8.99"]
  tab.click("Record")
  expect judged(tab) == ["High price", "None needed"]
  expect in_pantry(tab) == ["Your pantry has 1 lb."]
}

test "an ordinary or a good price still gets enough to reach the next sale" {
  tab = open_at_birch(butter(also: usual_butter), "4.50")
  expect judged(tab) == ["Ordinary price", "Buy 7", "Total $31.50"]
  expect not tab.has_text(css(".why"), "a week")
  copy_sale_tag(tab)
  expect judged(tab) == ["Good price", "Buy 7", "Total $21.00"]
  expect not tab.has_text(css(".why"), "a week")
}

test "a high price is planned for until the next sale if that's sooner, and then gets no word" {
  for (wait, count, total, word) in [
    (49, 7, "$62.93", "The price is high, so plan on a week"),
    (8, 7, "$62.93", "The price is high, so plan on a week"),
    (7, 7, "$62.93", ""),
    (3, 3, "$26.97", ""),
    (0, 7, "$62.93", "For now, plan on a week"),
  ] {
    sales = [168, 112, 56].map(
      ago => seen(ago - wait, 1, 3, offer: :marked_down, unit: :pound, store: "Alder")
    )
    daily = Item { name: "Butter", notes: sales + usual_butter, habit: usage(pounds(1), 1) }
    tab = open_at_birch(daily, "8.99")
    expect judged(tab) == ["High price", "Buy {count}", "Total {total}"]

    // The first two sentences are about the sales.
    said = tab.texts(css(".why"))[0].split_text(". ").list()
    expect said[2..said.size - 1].join(". ") == word
    tab.close()
  }
}

test "at a high price, a group is still completed if she needs half of it" {
  tab = open_at_birch(butter(also: usual_butter), "9")
  tab.click("Bundle")
  tab.type("Packages in the offer", "2")
  tab.type("Price for all", "17")
  expect judged(tab) == ["High price", "Buy 2", "Total $17.00"]
}

fn open_three_for_two(item: Item, price: Str) -> BrowserTab {
  tab = open_with([item])
  copy_tag(tab, "Tuna", "5", price, store: "Alder")
  tab.click("Some free")
  tab
}

test "the lowest offer yet gets whole groups, unless she needs none" {
  tab = open_three_for_two(tuna(), "1.50")
  expect judged(tab) == ["Lowest yet", "Buy 3", "Total $3.00"] and tab.value("I bought") == "3"
  expect supply(tab) == "21 days"
  expect tab.has_text(css(".why"), "That completes the offer, and you'll have enough for 21 days.")
  tab.type("Packs at home", "1")
  expect advised(tab) == ["None needed"]

  tab.type("Packs at home", "")
  tab.click("Change usage")
  tab.type("We use", "20")
  tab.click("Save usage")
  expect advised(tab) == ["Buy 6", "2 × “3 for the price of 2” $6.00", "Total $6.00"]
}

test "a good offer gets just what she needs if the whole group would spoil" {
  tab = open_three_for_two(tuna(), "1.50")
  tab.type("Use-by date", "2027-03-21")
  expect advised(tab) == ["Buy 1", "1 × $1.50, no offer $1.50", "Total $1.50"]
  tab.type("Use-by date", "2027-03-22")
  expect advised(tab)[0] == "Buy 3"
}

test "an ordinary or a first offer isn't completed for a third of a group" {
  expect judged(open_three_for_two(tuna(), "2.25")) == ["Ordinary price", "Buy 1", "Total $2.25"]
  expect judged(open_three_for_two(Item { ..tuna(), notes: [] }, "1.50"))
    == ["First price", "Buy 1", "Total $1.50"]
}

// Returns the headline, the days of supply and the reason.
fn advised_by(tab: BrowserTab, use_by: Str) -> List<Text> {
  tab.type("Use-by date", use_by)
  reason = tab.texts(css(".why"))[0].cut_text("Apr 19. ").1 else panic("the sale is due then")
  [advised(tab)[0], supply(tab), reason]
}

test "a package that spoils before what's at home is used first" {
  is_typed = each(false, true)
  item = butter(also: usual_butter)
  tab = open_sale_tag(if is_typed { item } else { stocked(item, 3) })
  if is_typed { tab.type("Packs at home", "3") }
  expect advised_by(tab, "2027-03-08")
    == ["Buy 1", "28 days", "You'll have enough for 28 days. Any more would spoil."]
  expect advised_by(tab, "2027-03-07")
    == ["Skip it", "21 days", "Even one would spoil before you finished it."]
  expect advised_by(tab, "2027-04-30") == ["Buy 4", "49 days", "You'll have enough for 49 days."]
  expect advised_by(tab, "2027-03-22")
    == ["Buy 3", "42 days", "You'll have enough for 42 days. Any more would spoil."]
  expect advised(tab)[2] == "Total $9.00"
  tab.click("Record")
  tab.click("Pantry")
  expect pantry_says(tab) == ["6 lb left", "42 days of supply"]
}

test "she buys no more than leaves time for what's at home, and is told that's why" {
  item = butter(also: usual_butter)
  no_more = "With any more, some of what's at home would spoil."
  expect advised_by(open_sale_tag(stocked(item, 2, use_by: days_ago(-21))), "2027-03-15")
    == ["Buy 1", "21 days", "You'll have enough for 21 days. {no_more}"]

  tab = open_sale_tag(stocked(item, 3, use_by: days_ago(-21)))
  expect advised_by(tab, "2027-03-15") == [
    "Skip it",
    "21 days",
    "You'd use the new one first, and some of what's at home would then spoil.",
  ]

  short_lived = butter(keeps: 28, also: usual_butter)
  for is_typed in [false, true] {
    other = open_sale_tag(if is_typed { short_lived } else { stocked(short_lived, 3) })
    if is_typed { other.type("Packs at home", "3") }
    expect advised_by(other, "2027-03-22")
      == ["Buy 1", "28 days", "You'll have enough for 28 days. {no_more}"]
  }
}

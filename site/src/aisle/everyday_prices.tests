// An everyday price or offer isn't a sale, so it doesn't move the count.
import test_tabs { BrowserTab, css }
import ../rules/examples { birch_offer, birch_price, butter, every_week, standing_tag }
import ../rules/item { Note }
import ../steps { advised, copy_tag, open_sale_tag, open_with }

with test_tabs

test "another store's everyday offer doesn't hide the sales" {
  tab = open_sale_tag(butter(also: birch_offer(every_week)))
  expect advised(tab) == ["Buy 7", "7 × $3.00 $21.00", "Total $21.00"]
  expect tab.has_text(css(".why"), "about every 56 days.")
  expect tab.texts(css(".bars .sale dd:last-child")) == ["49 days"]
  tab.click("Book")
  expect tab.texts(css(".badge")) == ["Sale due in 49 days"]
}

test "an offer that ran for just 28 days is a sale" {
  tab = open_sale_tag(butter(also: birch_offer([48, 41, 34, 27, 20])))
  expect advised(tab)[0] == "Buy 5" and tab.has_text(css(".why"), "about every 41 days.")
  expect tab.texts(css(".bars .sale dd:last-child")) == ["34 days"]
}

test "an offer that ran for 29 days is an everyday offer" {
  tab = open_sale_tag(butter(also: birch_offer([48, 41, 34, 27, 19])))
  expect advised(tab)[0] == "Buy 7" and tab.has_text(css(".why"), "about every 56 days.")
}

fn open_birch_offer(birch_days: [Int]) -> BrowserTab {
  tab = open_with([butter(also: birch_offer(birch_days))])
  copy_tag(tab, "Butter", "1", "5", store: "birch")
  tab.click("Bundle")
  tab.type("Packages in the offer", "2")
  tab.type("Price for all", "9.50")
  tab
}

test "the tag being typed can make an offer an everyday one, which is ranked and billed as ever" {
  tab = open_birch_offer([29, 22, 15, 8])
  expect tab.texts(css(".stores small")) == ["1 week ago, on sale", "today"]
  expect tab.texts(css(".bars .sale dd:last-child")) == ["49 days"]
  expect advised(tab) == ["Buy 2", "1 × “2 for $9.50” $9.50", "Total $9.50"]
  expect tab.texts(css(".unit-price")) == ["$4.75 per lb"]
  expect tab.is_visible("Tied for highest of 8 prices, if you take 2.")
}

test "an old receipt from the start of an everyday offer isn't labeled as a sale" {
  tab = open_birch_offer([22, 15, 8, 1])
  tab.type("Date", "2027-01-31")
  tab.focus("Item")
  expect tab.texts(css(".stores small"))[1] == "1 month ago, on sale"
  tab.type("Date", "2027-01-30")
  tab.focus("Item")
  expect tab.texts(css(".stores small"))[1] == "1 month ago"
}

test "another store's everyday price doesn't hide the sales, though its tag says On sale" {
  tab = open_sale_tag(butter(also: standing_tag))
  expect advised(tab) == ["Buy 7", "7 × $3.00 $21.00", "Total $21.00"]
  expect tab.has_text(css(".why"), "about every 56 days.")
  expect tab.texts(css(".bars .sale dd:last-child")) == ["49 days"]
  tab.click("Book")
  expect tab.texts(css(".badge")) == ["Sale due in 49 days"]
}

fn marked(days: [Int]) -> List<Note> { birch_price(days, 4.75, offer: :marked_down) }

test "a price that stayed for 29 days is an everyday price, however many sightings are marked" {
  (days, marks) = ([48, 41, 34, 27, 19], each(5, 2))
  tab = open_sale_tag(butter(also: marked(days[..marks]) + birch_price(days[marks..], 4.75)))
  expect advised(tab)[0] == "Buy 7" and tab.has_text(css(".why"), "about every 56 days.")
}

test "a price that stayed for just 28 days, or changed on the way, is no everyday price" {
  changed = marked([48, 41, 27, 19]) + birch_price([34], 4.50, offer: :marked_down)
  tab = open_sale_tag(
    butter(also: if each(false, true) { changed } else { marked([48, 41, 34, 27, 20]) })
  )
  expect advised(tab)[0] == "Buy 5" and tab.has_text(css(".why"), "about every 41 days.")
}

test "a cut that has lasted is an everyday price" {
  tab = open_sale_tag(
    butter(also: birch_price([56, 49, 42], 5) + birch_price([35, 28, 21, 14, 7, 0], 4.40))
  )
  expect advised(tab)[0] == "Buy 7" and tab.has_text(css(".why"), "about every 56 days.")
}

test "a drop from an unmarked everyday price is still a sale" {
  tab = open_sale_tag(butter(also: birch_price(every_week, 5) + birch_price([33], 4)))
  expect advised(tab)[0] == "Buy 4" and tab.has_text(css(".why"), "about every 30 days.")
}

test "the tag being typed can make an everyday price, and is then not labeled as a sale" {
  first = each(28, 29)
  tab = open_with([butter(also: marked([first, 22, 15, 8]))])
  copy_tag(tab, "Butter", "1", "4.75", store: "birch")
  tab.click("On sale")
  expect tab.texts(css(".stores small"))[1] == if first == 28 { "today, on sale" } else { "today" }
  expect tab.has_text(css(".shelf-tag"), "On sale") == (first == 28)
}

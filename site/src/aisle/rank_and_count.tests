// How a tag's rank steers its count.
import test_tabs { BrowserTab, css }
import ../rules/examples { butter, seen, pounds, tuna, usage, usual_butter }
import ../rules/item { Item }
import ../steps { advised, copy_sale_tag, copy_tag, open_with }
import ./aisle_steps { in_pantry, supply }

with test_tabs

fn open_at_birch(item: Item, price: Str) -> BrowserTab {
  tab = open_with([item])
  copy_tag(tab, "Butter", "1", price, store: "Birch")
  tab
}

// Returns the rank, the count and the total.
fn judged(tab: BrowserTab) -> List<Text> {
  tab.texts(css(".rank h2, .advice > h2, .receipt li:last-child"))
}

test "a high price gets a week's worth, and the next sale is still shown" {
  tab = open_at_birch(butter(also: usual_butter), "8.99")
  plan = "It goes on sale about every 56 days. The next is due around Apr 19. "
    + "The price is high, so plan on a week."
  expect judged(tab) == ["High price", "Buy 1", "Total $8.99"] and tab.value("I bought") == "1"
  expect tab.texts(css(".why")) == ["{plan} You'll have enough for 7 days."]
  expect tab.texts(css(".bars dd:last-child")) == ["49 days", "7 days", "365 days"]
  expect tab.attribute(css(".sale .bar"), "style") == "width: 80%;"
  expect tab.attribute(css(".supply .bar"), "style") == "width: 11%;"

  tab.type("Packs at home", "1")
  expect advised(tab) == ["None needed"]
  expect tab.texts(css(".why")) == ["{plan} What's at home will last 7 days."]
}

test "in a book of sales alone, the usual price is a high one" {
  tab = open_at_birch(butter(keeps: 21), "4.50")
  expect judged(tab) == ["High price", "Buy 1", "Total $4.50"]
  tab.type("Packs at home", "2")
  expect advised(tab) == ["None needed"]
}

test "saving or buying at a high price keeps the plan at a week" {
  tab = open_at_birch(butter(also: usual_butter), "8.99")
  tab.click("Save price")
  expect judged(tab) == ["High price", "Buy 1", "Total $8.99"]
  tab.click("Record")
  expect judged(tab) == ["High price", "None needed"]
  expect in_pantry(tab) == ["Your pantry has 1 lb."]
}

test "an ordinary or a good price still gets enough to reach the next sale" {
  tab = open_at_birch(butter(also: usual_butter), "4.50")
  expect judged(tab) == ["Ordinary price", "Buy 7", "Total $31.50"]
  expect not tab.has_text(css(".why"), "a week")
  copy_sale_tag(tab)
  expect judged(tab) == ["Good price", "Buy 7", "Total $21.00"]
  expect not tab.has_text(css(".why"), "a week")
}

test "a high price is planned for until the next sale if that's sooner, and then gets no word" {
  for (wait, count, total, word) in [
    (49, 7, "$62.93", "The price is high, so plan on a week"),
    (8, 7, "$62.93", "The price is high, so plan on a week"),
    (7, 7, "$62.93", ""),
    (3, 3, "$26.97", ""),
    (0, 7, "$62.93", "For now, plan on a week"),
  ] {
    sales = [168, 112, 56].map(
      ago => seen(ago - wait, 1, 3, offer: :marked_down, unit: :pound, store: "Alder")
    )
    daily = Item { name: "Butter", notes: sales + usual_butter, habit: usage(pounds(1), 1) }
    tab = open_at_birch(daily, "8.99")
    expect judged(tab) == ["High price", "Buy {count}", "Total {total}"]

    // The first two sentences are about the sales.
    said = tab.texts(css(".why"))[0].split_text(". ").list()
    expect said[2..said.size - 1].join(". ") == word
    tab.close()
  }
}

test "an overdue sale could come any day, so she plans on a week with no word about the price" {
  sales =
    [175, 119, 63].map(ago => seen(ago, 1, 3, offer: :marked_down, unit: :pound, store: "Alder"))
  outlook = "It goes on sale about every 56 days. The next could come any day."
  tab = open_at_birch(Item { ..butter(), notes: sales + usual_butter }, "4.75")
  expect judged(tab) == ["High price", "Buy 1", "Total $4.75"]
  expect tab.texts(css(".why"))
    == ["{outlook} For now, plan on a week. You'll have enough for 7 days."]
  expect tab.texts(css(".bars dt")) == ["Supply", "Keeps"]
  tab.click("Book")
  expect tab.texts(css(".badge")) == ["Sale due any day"] and tab.is_visible("Sale soon (1)")
  tab.click(css(".item"))
  expect tab.texts(css(".outlook")) == [outlook]
}

test "at a high price, a group is still completed if she needs half of it" {
  tab = open_at_birch(butter(also: usual_butter), "9")
  tab.click("Bundle")
  tab.type("Packages in the offer", "2")
  tab.type("Price for all", "17")
  expect judged(tab) == ["High price", "Buy 2", "Total $17.00"]
}

fn open_three_for_two(item: Item, price: Str) -> BrowserTab {
  tab = open_with([item])
  copy_tag(tab, "Tuna", "5", price, store: "Alder")
  tab.click("Some free")
  tab
}

test "the lowest offer yet gets whole groups, unless she needs none" {
  tab = open_three_for_two(tuna(), "1.50")
  expect judged(tab) == ["Lowest yet", "Buy 3", "Total $3.00"] and tab.value("I bought") == "3"
  expect supply(tab) == "21 days"
  expect tab.has_text(css(".why"), "That completes the offer, and you'll have enough for 21 days.")
  tab.type("Packs at home", "1")
  expect advised(tab) == ["None needed"]

  tab.type("Packs at home", "")
  tab.click("Change usage")
  tab.type("We use", "20")
  tab.click("Save usage")
  expect advised(tab) == ["Buy 6", "2 × “3 for the price of 2” $6.00", "Total $6.00"]
}

test "a good offer gets just what she needs if the whole group would spoil" {
  tab = open_three_for_two(tuna(), "1.50")
  tab.type("Use-by date", "2027-03-21")
  expect advised(tab) == ["Buy 1", "1 × $1.50, no offer $1.50", "Total $1.50"]
  tab.type("Use-by date", "2027-03-22")
  expect advised(tab)[0] == "Buy 3"
}

test "an ordinary or a first offer isn't completed for a third of a group" {
  expect judged(open_three_for_two(tuna(), "2.25")) == ["Ordinary price", "Buy 1", "Total $2.25"]
  expect judged(open_three_for_two(Item { ..tuna(), notes: [] }, "1.50"))
    == ["First price", "Buy 1", "Total $1.50"]
}

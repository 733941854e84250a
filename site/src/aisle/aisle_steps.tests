// Steps that the tests of the advice share.
import test_tabs { BrowserTab, css }
import ../rules/examples { butter, ounces, seen }
import ../rules/item { Habit, Item, Note, PeriodCount, Span }
import ../steps { copy_tag, open_with }

// A 10 oz package lasts ten days, and the sales were 70 and 30 days ago.
pub fn open_coffee(keeps: PeriodCount, also: [Note] = []) -> BrowserTab {
  habit = Habit {
    amount: ounces(14),
    interval: Span { count: 2, period: :week },
    keeps: Span { count: keeps, period: :day },
  }

  notes = [70, 30].map(ago => seen(ago, 10, 2, offer: :marked_down)) + also.list()
  tab = open_with([Item { name: "Coffee", notes, habit }, Item { name: "Tea", habit }])
  copy_tag(tab, "Coffee", "10", "3")
  tab
}

pub fn copy_butter(tab: BrowserTab, size: Str, unit: Str, price: Str) {
  tab.type("Package size", size)
  tab.type("Package size: unit", unit)
  tab.type("Price for one", price)
}

// It keeps for three weeks, which is 3 lb. The deli is so dear that no tag here is a high price.
pub fn open_butter(size: Str, unit: Str, price: Str) -> BrowserTab {
  deli = [60, 30].map(ago => seen(ago, 1, 5, store: "Deli"))
  tab = open_with([butter(keeps: 21, also: deli)])
  tab.type("Item", "Butter")
  tab.type("Store", "Alder")
  copy_butter(tab, size, unit, price)
  tab
}

pub fn enter_packs(tab: BrowserTab, packs: Str, size: Str, unit: Str) {
  tab.type("Packs at home", packs)
  tab.type("Size of each", size)
  tab.type("Size of each: unit", unit)
}

pub fn supply(tab: BrowserTab) -> Text { tab.texts(css(".bars .supply dd:last-child"))[0] }

pub fn warns_of_spoiling(tab: BrowserTab) -> Bool {
  tab.has_text(css(".why"), "Some of what's at home will spoil before you can use it.")
}

pub fn in_pantry(tab: BrowserTab) -> List<Text> { tab.texts(css(".in-pantry")) }

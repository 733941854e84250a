import test_tabs { BrowserTab, css, open_tab }
import ./steps { copy_tag, saved_items }

with test_tabs

test "a first visit opens on a worked example" {
  tab = open_tab("/")

  // Three 10.5 oz bags cost $18.98, and four last the 42 days to the next sale.
  expect tab.texts(css(".unit-price, .shrink h3, .advice > h2"))
    == ["$0.603 per oz", "Shrunk from 12 oz to 10.5 oz", "Buy 4"]
  tab.resize(390, 800)
  expect tab.texts(css(".gist")) == ["$0.603 per oz (taking 3) Good price · Buy 4 · It has shrunk"]
}

test "nothing from the sample gets into her own book, which opens from then on" {
  tab = open_tab("/")
  tab.click("Save price")
  tab.click("Start my own book")
  expect tab.value("Store") == "" and tab.is_visible("Copy a shelf tag")
  expect saved_items(tab).is_empty()
  tab.reload()
  copy_tag(tab, "Coffee", "12", "9")
  expect tab.is_visible("First price") and tab.count(css(".sample")) == 0
}

test "a book that can't be read is reported, and not hidden behind the sample" {
  tab = open_tab("/")
  tab.store(:unsent, "book", "[oops")
  tab.reload()
  expect tab.is_visible(
    "Your saved book couldn't be read, so this one is empty. You can restore a backup in Settings."
  )
}

const cut_off = `{"items":[[1,{"name":"Tea"`

fn open_unreadable() -> BrowserTab {
  tab = open_tab("/")
  tab.store(:unsent, "book", cut_off)
  tab.reload()
  tab
}

fn warnings(tab: BrowserTab) -> Int {
  tab.texts(css(".alert")).count(text => text.contains("couldn't be read"))
}

fn saved_names(tab: BrowserTab) -> List<Text> { saved_items(tab).map(item => item.name) }

test "an unreadable book can be downloaded until she agrees to discard it" {
  tab = open_unreadable()
  copy_tag(tab, "Rice", "12", "9")
  tab.click("Save price")
  tab.reload()
  expect saved_names(tab) == ["Rice"] and warnings(tab) == 1

  tab.click("Discard the text")
  tab.click("Cancel")
  tab.reload()
  tab.click("Download the text")
  expect tab.downloads()[0].name == "price-book-unreadable-2027-03-01.json"
  expect tab.downloads()[0].text() == cut_off

  tab.click("Discard the text")
  tab.click("Discard it")
  expect warnings(tab) == 0
  tab.reload()
  expect saved_names(tab) == ["Rice"] and warnings(tab) == 0
}

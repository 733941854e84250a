import random
import test_tabs { BrowserTab, css, open_tab, wait }
import ../rules/examples { butter, usual_butter }
import ../rules/item { Item }
import ../steps {
  backup_of, begin_lot, choose_backup, copy_tag, lots_left, open_with, restore_items, saved_items,
}

with test_tabs

const warning = "Closing or reloading this tab loses them. A backup keeps them."

fn is_warned(tab: BrowserTab) -> Bool { tab.has_text(css("body"), warning) }

fn is_warned_on_every_screen(tab: BrowserTab) -> Bool {
  ["Pantry", "Trip", "Book", "Basket", "Settings", "Aisle"].all(screen => {
    tab.click(css("nav a", text: screen))
    is_warned(tab)
  })
}

fn dismiss_notices(tab: BrowserTab) {
  if tab.is_visible(css("#notices button")) { tab.click(css("#notices button")) }
}

fn save_price(tab: BrowserTab, name: Str) {
  tab.click("Aisle")
  copy_tag(tab, name, "8", "3")
  tab.click("Save price")
}

fn add_butter(tab: BrowserTab) {
  tab.click("Pantry")
  begin_lot(tab, "Butter", "2", "1", "lb")
  tab.click("Add to pantry")
}

fn restore_rice(tab: BrowserTab) {
  tab.click("Settings")
  restore_items(tab, [Item { name: "Rice" }])
}

fn download_backup(tab: BrowserTab) -> Text {
  tab.click("Settings")
  tab.click("Download")
  wait(1s)  // Only ten downloads can begin every 1.2 s.
  tab.downloads().last()?.text() else panic("it was downloaded")
}

fn backup_of_storage(tab: BrowserTab) -> Text { backup_of(tab.stored(:unsent, "book") else "") }

test "the warning stays on every screen until everything is saved, and a backup has it all" {
  set_time_limit(120s)
  tab = open_with([butter(also: usual_butter)])
  tab.set_storage_full(true)
  save_price(tab, "Jam")
  dismiss_notices(tab)
  save_price(tab, "Tea")
  add_butter(tab)
  wait(2m)
  expect is_warned_on_every_screen(tab)

  elsewhere = open_tab("/settings", browser: "phone")
  choose_backup(elsewhere, download_backup(tab))
  elsewhere.click("Restore")
  expect saved_items(elsewhere).map(item => (item.name, item.notes.size, item.pantry?.lots.size))
    == [("Butter", 5, 1), ("Jam", 1, none), ("Tea", 1, none)]

  tab.set_storage_full(false)
  expect is_warned(tab)
  save_price(tab, "Oats")
  expect not is_warned(tab) and not tab.has_text(css("body"), "couldn't be saved")
  tab.visit("/pantry")
  expect lots_left(tab) == ["2 lb"]
  expect saved_items(tab).map(item => item.name) == ["Butter", "Jam", "Tea", "Oats"]
}

test "a restore that isn't saved is warned of, even after an earlier notice" {
  tab = open_with([butter()])
  tab.set_storage_full(true)
  if each(false, true) {
    save_price(tab, "Jam")
    dismiss_notices(tab)
    wait(2m)
  }

  restore_rice(tab)
  expect is_warned_on_every_screen(tab)
}

test "she's warned in a browser that has never been able to store anything" {
  tab = open_tab("/")
  tab.set_storage_full(true)
  tab.click("Start my own book")
  dismiss_notices(tab)
  save_price(tab, "Tea")
  expect is_warned_on_every_screen(tab)
}

test "a failed save to the sample only gets a notice, which she can dismiss" {
  notice = "Your changes couldn't be saved on this device."
  tab = open_tab("/")
  tab.set_storage_full(true)
  tab.click("Save price")
  expect not tab.is_visible("Saved")
  expect tab.has_text(css("#notices"), notice) and not is_warned(tab)
  dismiss_notices(tab)
  tab.click("Pantry")
  expect not tab.has_text(css("body"), notice) and not is_warned(tab)
}

test "another tab's save doesn't end the warning" {
  (first, second) = (open_with([butter()]), open_tab("/"))
  first.set_storage_full(true)
  save_price(first, "Jam")
  first.set_storage_full(false)
  save_price(second, "Tea")
  expect is_warned_on_every_screen(first) and not is_warned(second)
  save_price(first, "Oats")
  expect is_warned(first) == (download_backup(first) != backup_of_storage(first))
}

type Event =
  | fill_storage
  | free_storage
  | note_price
  | note_same_price
  | record
  | add_lot
  | restore
  | choose_currency
  | undo
  | dismiss
  | put_away
  | reload

fn take_step(tab: BrowserTab, event: Event, step: Int) {
  match event {
    :fill_storage => tab.set_storage_full(true)
    :free_storage => tab.set_storage_full(false)
    :note_price => save_price(tab, "Item {step}")
    :note_same_price => save_price(tab, "Jam")
    :record => {
      tab.click("Aisle")
      copy_tag(tab, "Jam", "8", "3")
      tab.type("I bought", "1")
      tab.click("Record")
    }
    :add_lot => add_butter(tab)
    :restore => restore_rice(tab)
    :choose_currency => tab.type("Currency", if step % 2 == 0 { "Euro (€)" } else { "Dollar ($)" })
    :undo => if tab.count(css(".toast button", text: "Undo")) == 1 { tab.click("Undo") }
    :dismiss => dismiss_notices(tab)
    :put_away => {
      tab.hide()
      wait(2m)
      tab.show()
    }
    :reload => tab.reload()
  }
}

test "whatever happens in either of two tabs, each warns just while its book isn't the saved one" {
  set_time_limit(120s)
  tabs = [open_with([butter()], address: "/settings"), open_tab("/settings")]
  var dice = random.new(each(1..=6))
  for step in 0..30 {
    take_step(tabs[dice.below(2)], Event.all[dice.below(Event.all.size)], step)
    for tab in tabs {
      expect is_warned(tab) == (download_backup(tab) != backup_of_storage(tab))
    }
  }
}

test "the warning stays beside the sample, and its backup is of her own book" {
  tab = open_with([butter()])
  tab.set_storage_full(true)
  save_price(tab, "Jam")
  shown = download_backup(tab)
  tab.click("Open the sample")
  expect is_warned_on_every_screen(tab)
  tab.click("Download a backup")
  expect tab.downloads()[1].name == "price-book-2027-03-01.json"
    and tab.downloads()[1].text() == shown
}

test "on a phone, the warning is in sight from the foot of the page" {
  set_time_limit(120s)
  tab = open_with([butter()])
  tab.resize(340, 700)
  tab.set_storage_full(true)
  copy_tag(tab, "Butter", "1", "3")
  tab.click("Record")
  (bar, notice) = (tab.bounding_box(css(".shell > header")), tab.bounding_box(css(".unsaved")))
  expect tab.bounding_box("Item").y < 0.0 and 0.0 <= notice.y < 100.0 and not notice.overlaps(bar)
  expect not tab.overflows_horizontally(css("html"))
}

test "the warning goes when an unsaved change is taken back" {
  tab = open_with([butter()], address: "/settings")
  tab.set_storage_full(true)
  tab.type("Currency", "Euro (€)")
  expect is_warned(tab)
  tab.type("Currency", "Dollar ($)")
  expect not is_warned(tab)
}

test "an unsaved change beside an unreadable book is warned of, until discarding that saves it" {
  tab = open_tab("/")
  tab.store(:unsent, "book", "[oops")
  tab.set_storage_full(true)
  save_price(tab, "Jam")
  expect is_warned(tab) and tab.is_visible("Download the text")
  tab.set_storage_full(false)
  tab.click("Discard the text")
  tab.click("Discard it")
  expect not is_warned(tab) and saved_items(tab).map(item => item.name) == ["Jam"]
}

test "the warning goes when another tab saves the same change" {
  (first, second) = (open_with([butter()]), open_tab("/"))
  first.set_storage_full(true)
  save_price(first, "Jam")
  first.set_storage_full(false)
  expect is_warned(first)
  save_price(second, "Jam")
  expect not is_warned(first)
  save_price(first, "Tea")
  expect saved_items(first).map(item => item.name) == ["Butter", "Jam", "Tea"]
}

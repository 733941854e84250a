import json
import random
import test_tabs { BrowserTab, css, open_tab, wait }
import ../rules/book { Book }
import ../rules/item { Item }
import ../steps { copy_tag, restore_items, saved_items }

with test_tabs

test "a book that can't be read is reported, and not hidden behind the sample" {
  tab = open_tab("/")
  tab.store(:unsent, "book", "[oops")
  tab.reload()
  expect tab.is_visible(
    "Your saved book couldn't be read, so a new one was started. You can download the old one's text, or restore a backup in Settings."
  )
}

const cut_off = `{"items":[[1,{"name":"Tea"`

fn open_unreadable() -> BrowserTab {
  tab = open_tab("/")
  tab.store(:unsent, "book", cut_off)
  tab.reload()
  tab
}

fn warnings(tab: BrowserTab) -> Int {
  tab.texts(css(".alert")).count(text => text.contains("couldn't be read"))
}

fn saved_names(tab: BrowserTab) -> List<Text> { saved_items(tab).map(item => item.name) }

// Presses each warning's download button, and returns what's in the files.
fn rescued(tab: BrowserTab) -> List<Text> {
  earlier = tab.downloads().size
  for place in 1..=warnings(tab) {
    tab.click(css(".unreadable:nth-child({place}) button", text: "Download the text"))
  }

  wait(2s)  // Only ten downloads can begin every 1.2 s.
  tab.downloads()[earlier..].map(file => file.text())
}

fn answer_first_warning(tab: BrowserTab, answer: Str) {
  tab.click(css(".unreadable:first-child button", text: "Discard the text"))
  tab.click(answer)
}

test "an unreadable book can be downloaded until she agrees to discard it" {
  tab = open_unreadable()
  copy_tag(tab, "Rice", "12", "9")
  tab.click("Save price")
  tab.reload()
  expect saved_names(tab) == ["Rice"] and warnings(tab) == 1

  tab.click("Discard the text")
  tab.click("Cancel")
  tab.reload()
  tab.click("Download the text")
  expect tab.downloads()[0].name == "price-book-unreadable-2027-03-01.json"
  expect tab.downloads()[0].text() == cut_off

  tab.click("Discard the text")
  tab.click("Discard it")
  expect warnings(tab) == 0
  tab.reload()
  expect saved_names(tab) == ["Rice"] and warnings(tab) == 0
}

test "discarding the text before any save leaves her an empty book, if the browser can store one" {
  is_full = each(false, true)
  tab = open_unreadable()
  tab.set_storage_full(is_full)
  answer_first_warning(tab, "Discard it")
  expect tab.is_visible("The text couldn't be discarded.") == is_full
  tab.set_storage_full(false)
  copy_tag(tab, "Rice", "12", "9")
  tab.click("Save price")
  tab.reload()
  expect saved_names(tab) == ["Rice"] and warnings(tab) == if is_full { 1 } else { 0 }
}

test "a text that's discarded after a save has failed stays gone, and the next save works" {
  tab = open_unreadable()
  tab.set_storage_full(true)
  copy_tag(tab, "Rice", "12", "9")
  tab.click("Save price")
  expect rescued(tab) == [cut_off]
  tab.set_storage_full(false)
  answer_first_warning(tab, "Discard it")
  tab.click("Save price")
  tab.reload()
  expect saved_names(tab) == ["Rice"] and warnings(tab) == 0
}

test "a yes discards only the text that she was asked about" {
  (tab, other) = (open_unreadable(), open_tab("/"))
  tab.click("Discard the text")
  copy_tag(other, "Rice", "12", "9")
  other.click("Save price")
  is_damaged_again = each(false, true)
  if is_damaged_again { other.store(:unsent, "book", "[oops") }
  tab.click("Discard it")
  if is_damaged_again {
    expect rescued(tab) == ["[oops"]
  } else {
    expect warnings(tab) == 0 and saved_names(tab) == ["Rice"]
  }
}

type Event = damage | save | restore | reload | see_sample | decline | discard

test "whatever happens in either of two tabs, an unreadable book goes only when she agrees" {
  set_time_limit(120s)
  damaged: List<Text> = [cut_off, "", " [\"Café ☕\",\r\n", `{"items":7}`]
  tabs = [open_unreadable(), open_tab("/")]
  var dice = random.new(each(1, 2, 3)), kept: List<Text> = [cut_off]
  for step in 0..30 {
    tab = tabs[dice.below(2)]
    match Event.all[dice.below(Event.all.size)] {
      // The page can't stop an outsider from writing over a text, so only a sound book is damaged.
      :damage => if json.try_decode<Book>(tab.stored(:unsent, "book") else "") is not none {
        text = damaged[dice.below(damaged.size)]
        tab.store(:unsent, "book", text)
        if not kept.has(text) { kept.push(text) }
      }
      :save => {
        tab.visit("/")
        copy_tag(tab, "Item {step}", "12", "9")
        tab.click("Save price")
        expect saved_names(tab).has("Item {step}")
      }
      :restore => {
        tab.click("Settings")
        restore_items(tab, [Item { name: "Jam" }])
        expect saved_names(tab) == ["Jam"]
      }
      :reload => tab.reload()
      :see_sample => {
        tab.visit("/settings")
        tab.click("Open the sample")
      }
      :decline => if not kept.is_empty() { answer_first_warning(tab, "Cancel") }
      :discard => if rescued(tab).first() is some(first) {
        answer_first_warning(tab, "Discard it")
        kept.retain(text => text != first)
      }
    }

    for one in tabs { expect rescued(one).sorted() == kept.sorted() }
  }
}

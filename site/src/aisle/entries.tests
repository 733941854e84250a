import random
import test_tabs { BrowserTab, css, wait }
import ../rules/examples { butter, days_ago, stocked, usual_butter }
import ../steps { advised, copy_sale_tag, open_sale_tag, pantry_says, saved_items }

with test_tabs

fn copy_from_trip(tab: BrowserTab) {
  tab.click("Trip")
  tab.click(css(".what strong", text: "Butter"))
  tab.type("Package size", "1")
  tab.type("Price for one", "4.75")
}

fn pantry_after_recording(tab: BrowserTab) -> List<Text> {
  tab.click("Record")
  tab.click("Pantry")
  pantry_says(tab)
}

test "the packs that she typed three weeks ago aren't counted, or put back in the pantry" {
  set_time_limit(20m)
  tab = open_sale_tag(stocked(butter(keeps: 14, also: usual_butter), 2))
  tab.type("Packs at home", "2")
  tab.click("Save price")
  wait(24h * 21)
  copy_from_trip(tab)
  expect tab.value("Packs at home") == ""
  expect advised(tab) == ["Buy 1", "1 × $4.75 $4.75", "Total $4.75"]
  expect pantry_after_recording(tab) == ["1 lb left", "7 days of supply"]
}

test "a tag that's left overnight loses its packs at home, and keeps its use-by date" {
  tab = open_sale_tag(stocked(butter(keeps: 14, also: usual_butter), 2))
  tab.type("Packs at home", "2")
  tab.type("Use-by date", "2027-03-15")
  wait(16h)
  expect tab.value("Packs at home") == "" and not tab.is_visible("Size of each")
  expect tab.value("Use-by date") == "2027-03-15"
}

test "the last trip's use-by date isn't used for today's tag" {
  set_time_limit(20m)
  tab = open_sale_tag(butter(also: usual_butter))
  tab.type("Use-by date", "2027-03-15")
  expect advised(tab)[0] == "Buy 2"
  tab.click("Record")
  expect tab.value("Use-by date") == "2027-03-15" and advised(tab) == ["Skip it"]
  wait(24h * 14)
  copy_from_trip(tab)
  expect tab.value("Use-by date") == "" and advised(tab)[0] == "Buy 1"
  tab.type("I bought", "2")
  expect pantry_after_recording(tab) == ["2 lb left", "14 days of supply"]
}

test "her own number outlasts a retyped price, the history and a new offer" {
  tab = open_sale_tag(butter(also: usual_butter))
  tab.type("I bought", "2")
  tab.type("Price for one", "")
  tab.type("Price for one", "2.99")
  expect tab.value("I bought") == "2"
  tab.click("Full history")
  tab.back()
  expect tab.value("I bought") == "2"
  tab.click("Bundle")
  tab.type("Price for all", "8")
  expect tab.value("I bought") == "2" and advised(tab)[0] == "Buy 9"
  expect pantry_after_recording(tab) == ["2 lb left", "14 days of supply"]
}

test "the number follows the advice again for a new tag, or on a new day" {
  tab = open_sale_tag(butter(also: usual_butter))
  tab.type("I bought", "2")
  if each(false, true) {
    wait(16h)
  } else {
    tab.click("Clear")
    copy_sale_tag(tab)
  }

  expect tab.value("I bought") == "7"
  tab.type("Packs at home", "3")
  expect tab.value("I bought") == "4"
}

test "a saved tag keeps its entries through Note another, until she copies the next" {
  tab = open_sale_tag(butter(also: usual_butter))
  fields = ["Packs at home", "Use-by date", "I bought"]
  tab.type("Packs at home", "3")
  tab.type("Use-by date", "2027-03-22")
  tab.type("I bought", "2")
  tab.click("Save price")
  tab.click("Note another")
  expect tab.is_visible("Saved") and advised(tab)[0] == "Buy 3"
  expect fields.map(field => tab.value(field)) == ["3", "2027-03-22", "2"]
  copy_sale_tag(tab)
  expect not tab.is_visible("Saved") and advised(tab)[0] == "Buy 7"
  expect fields.map(field => tab.value(field)) == ["", "", "7"]
}

// The rest compares the fields with a model of the tag that's on show.
data Model { packs: Text = "", use_by: Text = "", bought: Text? = none, is_saved: Bool = false }

type Step = enter | count | correct | look_away | save | record | new_tag | overnight

fn correct_tag(tab: BrowserTab, way: Int) {
  (field, slip) =
    [("Price for one", ""), ("Package size", "x"), ("Store", ""), ("Date", "2027-02-01")][way]
  whole = tab.value(field)
  for text in [slip, whole[..]] {
    tab.type(field, text)
    tab.focus("Item")
  }
}

// Every way leads to another tag for the same item.
fn copy_next_tag(tab: BrowserTab, edit model: Model, way: Int) {
  match way {
    0 => copy_from_trip(tab)
    1 => {
      tab.click("Full history")
      tab.click("Note a price")
    }
    2 => tab.click("Clear")
    3 if model.is_saved => tab.click("Note another")
    else => {}
  }

  if way < 2 {
    tab.type("Package size", "1")
    tab.type("Price for one", "3")
  } else {
    copy_sale_tag(tab)
  }

  model = Model {}
}

// Returns what "I bought" should hold.
fn Model.count(self, tab: BrowserTab) -> Text {
  @bought else advised(tab)[0].strip_prefix("Buy ") else ""
}

// The purchase is undone, so that Butter stays on the list for the trip.
fn record_and_undo(tab: BrowserTab, edit model: Model) {
  (count, before) = (model.count(tab), saved_items(tab))
  tab.click("Record")
  packs = count.to_int() else {
    expect saved_items(tab) == before
    return
  }

  stock = saved_items(tab)[0].pantry else panic("it's in the pantry")
  expect stock.lots.size == if model.packs == "" { 1 } else { 2 }
  newest = stock.lots.max_by(lot => lot.id) else panic("one was bought")
  expect newest.left == newest.size.magnitude() * 1000 * stock.scale * packs
  expect (newest.use_by.map(day => "{day}") else "") == model.use_by
  tab.click("Undo")
  model = Model { use_by: model.use_by, is_saved: true }
}

test "whatever she does, the fields hold just what she typed for this tag" {
  set_time_limit(20m)
  tab = open_sale_tag(stocked(butter(also: usual_butter), 1, ago: 7))
  var dice = random.new(each(1..=4)), model = Model {}
  for _ in 0..50 {
    match Step.all[dice.below(Step.all.size)] {
      :enter => {
        (model.packs, model.use_by) = ("{1 + dice.below(3)}", "{days_ago(-60 - dice.below(60))}")
        tab.type("Packs at home", model.packs)
        tab.type("Use-by date", model.use_by)
      }
      :count => {
        text = ["2", "11", "12", "2x", ""][dice.below(5)]
        tab.type("I bought", "1")
        tab.type("I bought", text)
        model.bought = text
      }
      :correct => if not model.is_saved { correct_tag(tab, dice.below(4)) }
      :look_away => {
        tab.click(["Full history", "Pantry", "Trip"][dice.below(3)])
        tab.click("Aisle")
      }
      :save => if not model.is_saved {
        tab.click("Save price")
        model.is_saved = true
      }
      :record => record_and_undo(tab, edit model)
      :new_tag => copy_next_tag(tab, edit model, dice.below(5))
      :overnight => {
        wait(24h)
        (model.packs, model.bought) = ("", none)

        // A saved tag is now a past price, which has no fields.
        if model.is_saved { copy_next_tag(tab, edit model, dice.below(5)) }
      }
    }

    expect (tab.value("Packs at home"), tab.value("Use-by date")) == (model.packs, model.use_by)
    expect tab.is_visible("Size of each") == (model.packs != "")
    expect tab.value("I bought") == model.count(tab)
  }
}

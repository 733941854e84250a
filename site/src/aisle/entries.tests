import test_tabs { BrowserTab, css, wait }
import ../rules/examples { butter, stocked, usual_butter }
import ../rules/item { Item }
import ../steps { advised, copy_alder_sale, open_with, pantry_says }

with test_tabs

fn open_sale(item: Item) -> BrowserTab {
  tab = open_with([item])
  copy_alder_sale(tab)
  tab
}

fn copy_from_trip(tab: BrowserTab) {
  tab.click("Trip")
  tab.click(css(".what strong", text: "Butter"))
  tab.type("Package size", "1")
  tab.type("Price for one", "4.75")
}

fn pantry_after_recording(tab: BrowserTab) -> List<Text> {
  tab.click("Record")
  tab.click("Pantry")
  pantry_says(tab)
}

test "the packs that she typed three weeks ago aren't counted, or put back in the pantry" {
  set_time_limit(5m)
  tab = open_sale(stocked(butter(keeps: 14, also: usual_butter), 2))
  tab.type("Packs at home", "2")
  tab.click("Save price")
  wait(24h * 21)
  copy_from_trip(tab)
  expect tab.value("Packs at home") == ""
  expect advised(tab) == ["Buy 1", "1 × $4.75 $4.75", "Total $4.75"]
  expect pantry_after_recording(tab) == ["1 lb left", "7 days of supply"]
}

test "a tag that's left overnight loses its packs at home, and keeps its use-by date" {
  tab = open_sale(stocked(butter(keeps: 14, also: usual_butter), 2))
  tab.type("Packs at home", "2")
  tab.type("Use-by date", "2027-03-15")
  wait(16h)
  expect tab.value("Packs at home") == "" and not tab.is_visible("Size of each")
  expect tab.value("Use-by date") == "2027-03-15"
}

test "the last trip's use-by date isn't used for today's tag" {
  set_time_limit(5m)
  tab = open_sale(butter(also: usual_butter))
  tab.type("Use-by date", "2027-03-15")
  expect advised(tab)[0] == "Buy 2"
  tab.click("Record")
  expect tab.value("Use-by date") == "2027-03-15" and advised(tab) == ["Skip it"]
  wait(24h * 14)
  copy_from_trip(tab)
  expect tab.value("Use-by date") == "" and advised(tab)[0] == "Buy 1"
  tab.type("I bought", "2")
  expect pantry_after_recording(tab) == ["2 lb left", "14 days of supply"]
}

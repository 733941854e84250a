import test_tabs
import ../steps { open_with, saved_items }

with test_tabs

const items = [Item { name: "Sopu" }, Item { name: "Rice" }]

test "an item can be renamed, but not to another's name" {
  tab = open_with(items, address: "/book/1")
  tab.click("More")
  tab.click("Rename")
  tab.type("Name", "rice")
  tab.click("Save")
  expect tab.is_visible("Give it a name that no other item has.")
  tab.type("Name", "Soup")
  tab.click("Save")
  expect saved_items(tab).map(item => item.name) == ["Soup", "Rice"]
}

test "an item is deleted only if she confirms it" {
  tab = open_with(items, address: "/book/1")
  tab.click("More")
  tab.click("Delete item")
  tab.click("Cancel")
  expect saved_items(tab).size == 2
  tab.click("More")
  tab.click("Delete item")
  tab.click("Delete it")
  expect saved_items(tab) == [items[1]]
}

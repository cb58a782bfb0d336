import test_tabs { css }
import ./helpers { field, open_at }

with test_tabs

test "a new lantern joins the comparison" {
  tab = open_at(["Lanterns", "Add a lantern"])

  // This is Avocet's data sheet, and a new lantern starts with Avocet's optic.
  entries = [
    ("name", " Heron "), ("lumens", "3500"), ("watts", "25"), ("price", "265"), ("life", "25"),
  ]
  for (name, entry) in entries { tab.type(field(name), entry) }
  tab.click("Save")
  tab.click("Compare")
  expect tab.texts(css("[aria-label=Heron] .total")) == ["56.50"]
}

test "saving a form that wasn't touched changes nothing" {
  tab = open_at(["Lanterns", "Edit Egret"])
  tab.click("Save")
  expect tab.count(css("dialog")) == 0 and tab.is_disabled("Undo")
}

test "a new price changes that lantern's total and no other" {
  tab = open_at(["Lanterns", "Edit Curlew"])
  tab.type(field("price"), "570")
  tab.click("Save")
  tab.click("Compare")

  // £160 is a tenth of the scale for cost, which weighs 25.
  expect tab.texts(css(".total")) == ["56.50", "57.05", "56.30", "67.85"]
}

test "a mistake is explained, and Cancel discards it" {
  (name, entry, message) = each(
    ("name", "Avocet ", "Another lantern has this name."),
    ("name", "  ", "Give a name of up to 30 letters."),
    ("watts", "0", "Enter whole watts, from 1 to 250."),
    ("reach_behind", "0", "Enter 0.2 to 4."),
  )

  tab = open_at(["Lanterns", "Edit Curlew"])
  tab.type(field(name), entry)
  tab.click("Save")
  expect tab.is_visible(message)
  tab.click("Cancel")
  expect tab.is_disabled("Undo")
}

test "a lantern is deleted only once that's confirmed" {
  tab = open_at(["Lanterns"])
  tab.click("Delete Curlew")
  tab.press("escape")
  tab.click("Delete Curlew")
  tab.click("Delete")
  tab.click("Compare")
  expect tab.texts(css(".option h3")) == ["Avocet", "Bittern", "Dunlin"]
}

test "saving a form keeps the price that another tab changed while it was open" {
  (first, second) = (open_at(["Lanterns"]), open_at(["Lanterns"]))
  for tab in [first, second] { tab.click("Edit Curlew") }
  second.type(field("price"), "570")
  second.click("Save")
  first.type(field("watts"), "23")
  first.click("Save")
  expect second.texts(css("tr:has([aria-label='Compare Curlew']) > *"))[3..5] == ["23", "£570"]
}

test "a name that's pasted with a no-break space is still taken" {
  tab = open_at(["Lanterns", "Edit Dunlin"])
  tab.type(field("name"), "Curlew\u{a0}")
  tab.click("Save")
  expect tab.is_visible("Another lantern has this name.")
}

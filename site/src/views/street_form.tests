import test_tabs { css }
import ./helpers { first_totals, open_at }

with test_tabs

test "a street entered from scratch is appraised like its twin" {
  tab = open_at(["Street", "Add a street"])
  tab.type("Name", "Twin Road")
  tab.type("Length (m)", "180")
  tab.click("Save")
  tab.click("Compare")
  expect tab.is_visible("No columns have been entered for this street.")

  tab.click("Enter the columns")
  for (positions, side) in [("10 62 136", "Left"), ("168, 34, 110", "Right")] {
    tab.type("Positions (m)", positions)
    tab.type("Side of the road", side)
    tab.click("Add")
  }

  tab.click("Compare")
  expect tab.is_visible("Curlew is recommended for Twin Road")
  expect tab.texts(css(".total")) == first_totals
}

test "a street keeps its columns when its details change" {
  tab = open_at(["Street", "Edit street"])
  tab.type("Name", "Alder Way")
  tab.type("Road width (m)", "7.3")
  tab.type("Pavements (m)", "1.8")
  tab.type("Front gardens (m)", "0")
  tab.type("Column height (m)", "5")
  tab.click("Save")
  expect tab.value("Street to appraise") == "Alder Way"
  expect tab.texts(css("hgroup p")) == [
    "Alder Way is 180 m long. The road is 7.3 m wide, with 1.8 m pavements and no front gardens. "
      + "It has 6 columns, 5 m high and from 24 m to 48 m apart.",
  ]
}

test "a refused change leaves the street as it was" {
  (label, entry, message) = each(
    ("Length (m)", "150", "A column at 168 m would be outside the street."),
    ("Name", "Limes Avenue", "Another street has this name."),
    ("Column height (m)", "1.5", "Enter 4 to 12 metres."),
  )

  tab = open_at(["Street", "Edit street"])
  tab.type(label, entry)
  tab.click("Save")
  expect tab.is_visible(message)
  tab.click("Cancel")
  expect tab.is_disabled("Undo")
}

test "every street but the last can be deleted" {
  tab = open_at(["Street", "Delete street"])
  tab.click("Delete")
  tab.click("Delete street")
  tab.click("Delete")
  expect tab.texts(css("hgroup h2")) == ["Limes Avenue"] and tab.is_disabled("Delete street")
}

test "editing a street that another tab has renamed doesn't make an empty copy" {
  (first, second) = (open_at(["Street", "Edit street"]), open_at(["Street", "Edit street"]))
  second.type("Name", "Alder Way")
  second.click("Save")
  first.type("Road width (m)", "7")
  first.click("Save")
  expect second.value("Street to appraise") == "Alder Way" and second.count(css(".gap")) == 6
}

test "a name that's typed with two spaces is still taken" {
  tab = open_at(["Street", "Add a street"])
  tab.type("Name", "Alder  Road")
  tab.click("Save")
  expect tab.is_visible("Another street has this name.")
}

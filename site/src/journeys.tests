// Whole jobs that cross several screens, each done with the controls from a fresh page.
import test_tabs { BrowserTab, css, open_tab }
import ./views/helpers { begin_scheme, on_card }

with test_tabs

fn add_street(tab: BrowserTab, entries: [(Str, Str)]) {
  for control in ["Street", "Add a street"] { tab.click(control) }
  for (label, entry) in entries { tab.type(label, entry) }
  tab.click("Save")
}

fn add_columns(tab: BrowserTab, positions: Str, side: Str) {
  tab.click("Street")
  tab.type("Positions (m)", positions)
  tab.type("Side of the road", side)
  tab.click("Add")
}

fn add_scheme(tab: BrowserTab, name: Str, main: Str, other: Str, columns: [Int]) {
  begin_scheme(tab, name, main: main)
  for number in columns { tab.type("Lantern on column {number}", other) }
  tab.click("Save")
}

// This is the example in README.md.
test "a new street is taken from its dimensions to the report's recommendation" {
  set_time_limit(2m)
  tab = open_tab("/")
  add_street(tab, [
    ("Name", "Mill Lane"), ("Length (m)", "140"), ("Column height (m)", "6"),
    ("Road width (m)", "5.5"), ("Pavements (m)", "1.8"), ("Front gardens (m)", "3"),
  ])

  add_columns(tab, "12, 58.5, 126", "Left")
  add_columns(tab, "33, 101", "Right")
  tab.click("Compare")
  expect tab.texts(css(".verdict > *")) == [
    "Curlew is recommended for Mill Lane",
    "It has 58.85 points out of 100, which is 1.00 more than Avocet. "
      + "Dunlin is ruled out, whatever its score, for falling below the minimum of 1.00 lux.",
  ]

  expect on_card(tab, "Dunlin", ".badge, .caption strong, .total")
    == ["Below minimum", "10 m dark in 3 patches", "69.95"]

  begin_scheme(tab, "Mill mix")
  tab.type("Fill with", "Bittern")
  tab.click("Fill the gaps")
  expect tab.texts(css("dialog .mixture")) == ["Dunlin, with Bittern on column 5"]
  for control in ["Save", "Report"] { tab.click(control) }
  expect tab.texts(css(".recommendation p"))[..3] == [
    "Mill mix is recommended for Mill Lane.",
    "It has 63.25 points out of 100, which is 4.40 more than Curlew. "
      + "Dunlin is ruled out, whatever its score, for falling below the minimum of 1.00 lux.",
    "Curlew would win instead if the weight on spill rose from 15 to 37. "
      + "No smaller change to one weight would alter the result.",
  ]

  expect tab.texts(css(".costs tbody tr:first-child > :is(:first-child, :last-child)"))
    == ["Mill mix", "£4,536"]
}

fn description(tab: BrowserTab) -> Text {
  tab.click("Street")
  tab.texts(css("hgroup p"))[0]
}

test "a scheme can be made before its street has any columns" {
  set_time_limit(2m)
  tab = open_tab("/")
  add_street(tab, [("Name", "New Close"), ("Length (m)", "80")])
  begin_scheme(tab, "Early")
  expect tab.texts(css("dialog :is(.mixture, .darkness, .total)"))
    == ["Dunlin on every column", "160 m dark in 2 patches", "59.00"]
  tab.click("Save")
  expect description(tab).ends_with("It has no columns yet.")

  add_columns(tab, "10", "Left")
  expect description(tab).ends_with("It has 1 column, 6 m high.")
  tab.click("Report")
  expect tab.is_visible("On the left, a column stands at 10 m. There are no columns on the right.")

  add_columns(tab, "40, 70", "Left")
  expect description(tab).ends_with("It has 3 columns, 6 m high and 30 m apart.")
  tab.click("Compare")
  expect tab.texts(css(".verdict > *")) == [
    "Dunlin is recommended for New Close",
    "It has 78.55 points out of 100, as does Early, and is preferred only because it is listed first.",
  ]
}

test "a main lantern that's on no column is still named, kept and reported" {
  set_time_limit(2m)
  tab = open_tab("/")
  add_scheme(tab, "Swapped", "Egret", "Curlew", [1, 2, 3, 4, 5, 6])
  tab.click("Compare")
  expect on_card(tab, "Swapped", ".badge, header p, .total")
    == ["Ranked 2", "Egret, with Curlew on columns 1, 2, 3, 4, 5 and 6", "58.80"]
  expect on_card(tab, "Swapped", ".other-lantern .lamp") == ["1", "2", "3", "4", "5", "6"]

  for control in ["Lanterns", "Delete Egret"] { tab.click(control) }
  expect tab.is_visible("Egret can't be deleted, because it's used by Swapped on Alder Road.")
  tab.click("Report")
  expect tab.texts(css(".assumptions tbody tr > :first-child"))
    == ["Curlew", "Egret", "Bittern", "Avocet", "Dunlin"]
}

test "schemes of one name on two streets are kept apart" {
  set_time_limit(2m)
  tab = open_tab("/")
  add_scheme(tab, "Mix", "Dunlin", "Bittern", [3, 6])
  tab.type("Street to appraise", "Limes Avenue")
  add_scheme(tab, "Mix", "Bittern", "Godwit", [2])
  tab.click("Edit Bittern")
  tab.type("Name", "BITTERN")
  for control in ["Save", "Delete BITTERN"] { tab.click(control) }
  expect tab.is_visible(
    "BITTERN can't be deleted, because it's used by Mix on Alder Road and Mix on Limes Avenue."
  )

  tab.click("Compare Mix")
  expect not tab.is_checked("Compare Mix")
  tab.type("Street to appraise", "Alder Road")
  tab.click("Compare")
  expect on_card(tab, "Mix", ".badge, header p, .total")
    == ["Recommended", "Dunlin, with BITTERN on columns 3 and 6", "65.55"]
}

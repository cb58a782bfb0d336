import test_tabs { BrowserTab, css }
import ./helpers { open_at }

with test_tabs

const first_gaps: List<Text> = ["24 m", "28 m", "48 m", "26 m", "32 m", "–"]

test "the street is described, with the gaps between its columns" {
  tab = open_at(["Street"])
  expect tab.texts(css(".gap")) == first_gaps
  expect tab.texts(css("hgroup p")) == [
    "Alder Road is 180 m long. The road is 6 m wide, with 2 m pavements and 4 m front gardens. "
      + "It has 6 columns, 6 m high and from 24 m to 48 m apart.",
  ]
}

test "correcting a position changes the dark patches" {
  tab = open_at(["Street"])
  tab.type("Position of column 4", "100")
  tab.click("Compare")
  expect tab.texts(css("[aria-label=Dunlin] .caption > *"))
    == ["1 m dark in 1 patch", "Darkest 0.92 lux"]
}

test "a column that passes another is renumbered, and keeps the focus" {
  tab = open_at(["Street"])
  tab.type("Position of column 1", "40.5")
  tab.press("enter")
  expect tab.value("Position of column 2") == "40.5" and tab.is_focused("Position of column 2")
  tab.type("Side of column 2", "Right")
  expect tab.value("Side of column 2") == "right"
  expect tab.texts(css(".gap"))[..2] == ["6.5 m", "21.5 m"]
}

test "an impossible position is explained and put back" {
  (entry, message) = each(
    ("181", "A column at 181 m would be outside the street."),
    ("62", "That would put two columns on the left at 62 m."),
  )

  tab = open_at(["Street"])
  tab.type("Position of column 1", entry)
  tab.press("enter")
  expect tab.is_visible(message) and tab.value("Position of column 1") == "10.0"
}

test "several columns are added at once" {
  tab = open_at(["Street"])
  tab.type("Positions (m)", "180, 86.5")
  tab.type("Side of the road", "Right")
  tab.click("Add")
  expect tab.texts(css(".gap")) == ["24 m", "28 m", "24.5 m", "23.5 m", "26 m", "32 m", "12 m", "–"]
  expect tab.value("Side of column 4") == "right" and tab.value("Positions (m)") == ""
}

test "a list with a mistake in it adds nothing, and is kept for correcting" {
  entry = each("", "20, forty", "20, 500", "20, 20")
  tab = open_at(["Street"])
  tab.type("Positions (m)", entry)
  tab.click("Add")
  expect tab.count(css(".field-error")) == 1 and tab.value(css("[name=positions]")) == entry
  expect tab.texts(css(".gap")) == first_gaps
}

test "a double click removes one column, and Undo brings it back" {
  tab = open_at(["Street"])
  tab.double_click("Remove column 2")
  expect tab.texts(css(".gap")) == ["52 m", "48 m", "26 m", "32 m", "–"]
  tab.click("Undo")
  expect tab.texts(css(".gap")) == first_gaps
}

test "a list that's half typed is still there after a look at another section" {
  tab = open_at(["Street"])
  tab.type("Positions (m)", "20, 50, 70")
  tab.type("Side of the road", "Right")
  for section in ["Compare", "Street"] { tab.click(section) }
  expect tab.value("Positions (m)") == "20, 50, 70" and tab.value("Side of the road") == "right"
}

test "once a list has been added, the browser leaves without asking" {
  tab = open_at(["Street"])
  tab.type("Positions (m)", "20")
  tab.click("Add")
  tab.reload()
  expect tab.browser_messages().is_empty()
}

test "a list with a decimal comma adds nothing, and is kept with a word on how to write it" {
  entry = each("12,5", "20, 47,5, 80")
  tab = open_at(["Street"])
  tab.type("Positions (m)", entry)
  tab.click("Add")
  expect tab.texts(css(".gap")) == first_gaps and tab.value(css("[name=positions]")) == entry
  expect tab.texts(css(".field-error"))
    == ["Write a decimal with a point, as in 12.5, or put a space after the comma."]
}

test "any other comma parts two columns" {
  (entry, added) = each(("12.5", 1), ("12, 5", 2), ("12,47.5,80", 3), ("12,50", 2))
  tab = open_at(["Street"])
  tab.type("Positions (m)", entry)
  tab.click("Add")
  expect tab.count(css(".gap")) == 6 + added
}

fn sides(tab: BrowserTab) -> List<Text> {
  List.filled_by(tab.count(css(".gap")), i => tab.value("Side of column {i + 1}"))
}

test "columns that are typed one at a time all go on the side that she chose" {
  tab = open_at(["Street"])
  tab.type("Street to appraise", "Limes Avenue")
  for number in [6, 4, 2] { tab.click("Remove column {number}") }
  tab.type("Side of the road", "Right")
  for position in ["48", "156", "249"] {
    tab.type("Positions (m)", position)
    tab.press("enter")
  }

  expect sides(tab) == ["left", "right", "left", "right", "left", "right"]
  expect tab.value("Positions (m)") == "" and tab.value("Side of the road") == "right"
  tab.click("Compare")
  expect tab.texts(css(".leader :is(h3, .total)")) == ["Bittern", "66.40"]
  tab.click("Street")
  expect tab.value("Side of the road") == "right"

  tab.reload()
  tab.click("Street")
  expect tab.browser_messages().is_empty() and tab.value("Side of the road") == "left"
}

type Errand = add | add_a_mistake | remove | undo | look_away | switch_street

fn add_at(tab: BrowserTab, position: Int) {
  tab.type(css("[name=positions]"), "{position}")
  tab.click("Add")
}

test "whatever else she does, a new column goes on the side that she last chose" {
  set_time_limit(2m)
  side = each(Side.left, :right)
  tab = open_at(["Street"])
  tab.type("Side of the road", side.label)
  for i, errand in Errand.all {
    match errand {
      :add => add_at(tab, 100)
      :add_a_mistake => add_at(tab, 500)
      :remove => tab.click("Remove column 2")
      :undo => tab.click("Undo")
      :look_away => for section in ["Lanterns", "Street"] { tab.click(section) }
      :switch_street => tab.type("Street to appraise", "Foundry Terrace")
    }

    expect tab.value("Side of the road") == side.name

    // Each is nearer the start than any column so far, so it becomes column 1.
    add_at(tab, 7 - i)
    expect tab.value("Position of column 1") == "{7 - i}.0"
    expect tab.value("Side of column 1") == side.name and tab.value("Positions (m)") == ""
  }
}

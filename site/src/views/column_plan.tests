import test_tabs { BrowserTab, css }
import ../rules/fixtures { with_gap_mix }
import ./helpers { open_at, open_with }

with test_tabs

// Presses column 4, which is at 110 m, and holds it at another place.
fn hold_at(metres: F64) -> BrowserTab {
  tab = open_at(["Street"])
  tab.hover("Move column 4")
  tab.pointer_down()
  tab.point_at(css(".plan"), tab.bounding_box(css(".plan")).width * metres / 180.0, 100.0)
  tab
}

test "a drag past other columns is one change" {
  tab = hold_at(20.0)
  expect tab.texts(css(".readout")) == ["20 m"] and tab.is_disabled("Undo")
  tab.pointer_up()
  expect tab.value("Position of column 2") == "20.0" and tab.value("Side of column 2") == "right"
  tab.click("Undo")
  expect tab.value("Position of column 4") == "110.0" and tab.is_disabled("Undo")
}

test "the readout of a drag lies in the road, clear of its marker" {
  tab = open_at(["Street"])
  marker = each("Move column 3", "Move column 4")
  tab.hover(marker)
  tab.pointer_down()
  (plan, readout) = (tab.bounding_box(css(".strip")), tab.bounding_box(css(".readout")))
  expect not readout.overlaps(tab.bounding_box(marker))
  expect plan.y + 0.3 * plan.height <= readout.y
  expect readout.y + readout.height <= plan.y + 0.7 * plan.height
}

test "a drag goes on once the pointer has left the plan" {
  tab = hold_at(100.0)
  tab.point_at(css("hgroup h2"), 1.0, 1.0)
  tab.pointer_up()
  expect tab.value("Position of column 1") == "0.0" and tab.value("Side of column 1") == "right"
}

test "Escape abandons a drag" {
  tab = hold_at(90.0)
  tab.press("escape")
  tab.pointer_up()
  expect tab.value("Position of column 4") == "110.0" and tab.is_disabled("Undo")
}

test "a column can't be dropped on another" {
  tab = hold_at(34.0)
  tab.pointer_up()
  expect tab.value("Position of column 4") == "110.0"
}

test "a click moves nothing, and an arrow key moves a metre" {
  tab = open_at(["Street"])
  tab.click("Move column 4")
  expect tab.is_disabled("Undo")
  for key in ["left", "left", "right"] { tab.press(key) }
  expect tab.value("Position of column 4") == "109.0"
}

test "the plan can be lit by any lantern" {
  tab = open_at(["Street"])
  expect tab.value("Lantern shown") == "Curlew" and tab.count(css(".plan .patch")) == 0
  tab.type("Lantern shown", "Lit by Dunlin")
  expect tab.count(css(".plan .patch")) == 3
}

test "the plan keeps its lantern when a moved column changes the lead, until she comes back" {
  tab = open_at(["Street"])
  expect tab.value("Lantern shown") == "Curlew"
  for (number, position) in [(4, "100"), (6, "170")] {
    tab.type("Position of column {number}", position)
    tab.press("enter")
  }

  expect tab.value("Lantern shown") == "Curlew"
  expect tab.attribute(css(".strip"), "aria-label") == "Plan with Curlew"
  tab.click("Compare")
  expect tab.texts(css(".leader :is(h3, .total)")) == ["Dunlin", "79.75"]
  tab.click("Street")
  expect tab.value("Lantern shown") == "Dunlin"
  expect tab.attribute(css(".strip"), "aria-label") == "Plan with Dunlin"
}

test "a column keeps its lantern while it's being dragged" {
  set_time_limit(2m)
  tab = open_with(with_gap_mix())
  tab.click("Street")
  tab.hover("Move column 3")
  tab.pointer_down()
  tab.point_at(css(".plan"), tab.bounding_box(css(".plan")).width * 120.0 / 180.0, 100.0)
  expect tab.texts(css(".other-lantern .lamp")) == ["4", "6"]
    and tab.count(css(".plan .patch")) == 2
}

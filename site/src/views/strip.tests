import test_tabs { BrowserTab, css, open_tab, wait }
import ../rules/fixtures { left }
import ../rules/samples { sample_project }
import ../rules/street { Metres }
import ./opening { open_with }

with test_tabs

test "the keyboard can find where a dark patch starts and ends" {
  tab = open_tab("/")
  tab.focus(css("[aria-label=Curlew] [aria-label='Knock out lamp 6']"))
  for _ in 0..3 { tab.press("tab") }
  wait(1s)
  expect tab.texts(css("[role=tooltip]")) == ["Right pavement dark from 75 to 92 m"]
}

// With a column every 15 m, the markers run together.
fn open_crowded_street() -> BrowserTab {
  layout = Layout { length: 400, road: 7, pavement: 1.5, garden: 6, column_height: 6 }
  var street = Street("Long Road", layout), project = sample_project()
  for i in 0..27 { street.add(left(Metres(5 + 15 * i))) }
  project.add_street(street)
  tab = open_with(project)
  tab.type("Minimum light (lux)", "4")
  tab.press("enter")
  tab.type("Failed lamp", "Lamp 14 out")
  tab
}

fn patch_on(lantern: Str, extent: Str) -> Text {
  css("[aria-label='Plan with {lantern}'] [aria-label='{extent}']")
}

test "the patch beside a failed lamp can be pointed at, on a crowded street" {
  set_time_limit(2m)
  tab = open_crowded_street()
  tab.resize(each(390, 1440), 900)
  expect tab.texts(css("[aria-label=Dunlin] .caption strong")) == ["412 m dark in 2 patches"]

  extent = "Left pavement dark from 194 to 206 m"
  box = tab.bounding_box(patch_on("Dunlin", extent))
  expect box.width >= 5.0 and box.height >= 5.0

  // Pointing fails if anything else is on top there.
  for x in [1.0, box.width - 1.0] {
    for y in [1.0, box.height - 1.0] { tab.point_at(patch_on("Dunlin", extent), x, y) }
  }

  wait(1s)
  expect tab.texts(css("[role=tooltip]")) == [extent]
}

test "a metre of dark pavement at either end of a long street shows, on screen and on paper" {
  set_time_limit(2m)
  tab = open_crowded_street()
  expect tab.texts(css("[aria-label=Bittern] .caption strong")) == ["2 m dark in 2 patches"]
  for (section, width) in [("Compare", 390), ("Compare", 1440), ("Report", 657)] {
    tab.resize(width, 900)
    tab.click(section)
    tab.set_printing(section == "Report")
    for extent in ["Right pavement dark from 0 to 1 m", "Right pavement dark from 399 to 400 m"] {
      box = tab.bounding_box(patch_on("Bittern", extent))
      expect box.width >= 5.0 and box.height >= 5.0
    }
  }
}

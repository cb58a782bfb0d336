import random
import test_tabs { BoundingBox, BrowserTab, css, open_tab, wait }
import ../rules/catalogue { Listing }
import ../rules/fixtures { globe, scheme_with, with_gap_mix, with_long_road }
import ../rules/lantern { Lantern }
import ../rules/samples { sample_project }
import ../rules/street { Metres, max_columns }
import ./helpers { open_with }

with test_tabs

test "the keyboard can find where a dark patch starts and ends" {
  tab = open_tab("/")
  tab.focus(css("[aria-label=Curlew] [aria-label='Knock out lamp 6']"))
  for _ in 0..3 { tab.press("tab") }
  wait(1s)
  expect tab.texts(css("[role=tooltip]")) == ["Right pavement dark from 75 to 92 m"]
}

// With a column every 15 m, the markers run together.
fn open_crowded_street() -> BrowserTab {
  tab = open_with(with_long_road())
  tab.type("Minimum light (lux)", "4")
  tab.press("enter")
  tab.type("Failed lamp", "Lamp 14 out")
  tab
}

fn patch_on(lantern: Str, extent: Str) -> Text {
  css("[aria-label='Plan with {lantern}'] [aria-label='{extent}']")
}

test "the patch beside a failed lamp can be pointed at, on a crowded street" {
  set_time_limit(2m)
  tab = open_crowded_street()
  tab.resize(each(390, 1440), 900)
  expect tab.texts(css("[aria-label=Dunlin] .caption strong")) == ["412 m dark in 2 patches"]

  extent = "Left pavement dark from 194 to 206 m"
  box = tab.bounding_box(patch_on("Dunlin", extent))
  expect box.width >= 5.0 and box.height >= 5.0

  // A scroll hides a tooltip, so the strip is brought into view before the patch is pointed at.
  tab.hover(css("[aria-label=Dunlin] .strip"))
  wait(1s)

  // Pointing fails if anything else is on top there.
  for x in [1.0, box.width - 1.0] {
    for y in [1.0, box.height - 1.0] { tab.point_at(patch_on("Dunlin", extent), x, y) }
  }

  wait(1s)
  expect tab.texts(css("[role=tooltip]")) == [extent]
}

test "a metre of dark pavement at either end of a long street shows, on screen and on paper" {
  set_time_limit(2m)
  tab = open_crowded_street()
  expect tab.texts(css("[aria-label=Bittern] .caption strong")) == ["2 m dark in 2 patches"]
  for (section, width) in [("Compare", 390), ("Compare", 1440), ("Report", 657)] {
    tab.resize(width, 900)
    tab.click(section)
    tab.set_printing(section == "Report")
    for extent in ["Right pavement dark from 0 to 1 m", "Right pavement dark from 399 to 400 m"] {
      box = tab.bounding_box(patch_on("Bittern", extent))
      expect box.width >= 5.0 and box.height >= 5.0
    }
  }
}

// Its pool is a metre or two long, so it leaves short patches with little between them.
const spotlight = Lantern { ..globe, name: "Spotlight", lumens: 200, reach_along: 0.2 }

// The seed's bits make the road, the pavements and the gardens as narrow or as wide as they can be.
// The columns stand in bunches, and at both ends.
fn awkward_street(seed: Int) -> Street {
  var rng = random.new(seed)
  var street = Street("Awkward Street", Layout {
    length: if seed % 3 == 2 { 150 + rng.below(250) } else { 400 },
    road: if seed & 1 == 0 { 3 } else { 15 },
    pavement: if seed & 2 == 0 { 1 } else { 5 },
    garden: if seed & 4 == 0 { 0 } else { 15 },
    column_height: 4,
  })

  var metre = 2, side = Side.all[seed % 2]
  while street.columns.size < max_columns - 1 and metre < street.layout.length {
    street.add(Column { position: Metres(metre), side })
    metre += 3 + rng.below(3)
    if rng.below(8) == 0 {
      metre += rng.below(60)
      side = Side.all[rng.below(2)]
    }
  }

  street.add(Column { position: Metres(street.layout.length), side })
  street
}

fn encloses(outer: BoundingBox, inner: BoundingBox) -> Bool {
  slack = 0.1  // A browser lays out in fractions of a pixel.
  outer.x - slack <= inner.x
    and inner.x + inner.width <= outer.x + outer.width + slack
    and outer.y - slack <= inner.y
    and inner.y + inner.height <= outer.y + outer.height + slack
}

fn expect_patches_to_show(tab: BrowserTab, plan: Str, count: Int) {
  strip = tab.bounding_box(css(plan))
  patches = tab.bounding_boxes(css("{plan} .patch"))
  covers = tab.bounding_boxes(css(".lamp, .patch span"))
  expect patches.size == count
  expect tab.bounding_boxes(css("{plan} .distance span")).all(label => encloses(strip, label))
  for i, patch in patches {
    expect patch.width >= 5.0 and patch.height >= 5.0 and encloses(strip, patch)
    expect not covers.any(cover => cover.overlaps(patch))
    expect not patches[..i].any(other => other.overlaps(patch))
  }
}

fn expect_markers_by_their_columns(tab: BrowserTab, plan: Str, street: Street, is_upright: Bool) {
  strip = tab.bounding_box(css(plan))
  markers = tab.bounding_boxes(css("{plan} .lamp"))
  expect markers.size == street.columns.size
  for i, column in street.columns {
    marker = markers[i]
    (x, y) = (marker.x + marker.width / 2.0 - strip.x, marker.y + marker.height / 2.0 - strip.y)
    (along, length, across) = if is_upright {
      (strip.height - y, strip.height, x - strip.width / 2.0)
    } else {
      (x, strip.width, y - strip.height / 2.0)
    }

    expect along.is_near(F64(column.position) / F64(street.layout.length) * length, 0.5)

    // None of it is over the middle of the road.
    expect across * column.side.sign >= marker.width / 2.0
    expect not is_upright or min(marker.width, marker.height) >= 24.0
  }
}

test "on every plan of any street, each patch shows, and each marker is by its column" {
  set_time_limit(3m)
  street = awkward_street(each(0..8))
  var project = sample_project()
  project.add_street(street)
  project.add_listing(Listing { lantern: spotlight, is_ticked: true })
  for name in ["Avocet", "Bittern", "Curlew"] { project.tick_lantern(name, false) }
  tab = open_with(project)

  for (section, width, is_printed) in [
    ("Compare", 360, false),
    ("Compare", 1440, false),
    ("Street", 360, false),
    ("Street", 1440, false),
    ("Report", 360, false),
    ("Report", 657, true),
  ] {
    tab.click(section)
    if section == "Street" { tab.type("Lantern shown", "Lit by Spotlight") }
    tab.resize(width, 640)
    tab.set_printing(is_printed)
    for option in project.appraisal().options {
      if section == "Street" and option.name != "Spotlight" { continue }
      plan = "[aria-label='Plan with {option.name}']"
      expect_patches_to_show(tab, plan, option.at_full.all_patches(project.brief.minimum).size)
      expect_markers_by_their_columns(tab, plan, street, section == "Compare")
    }
  }
}

test "square markers leave each patch clear too, on a scheme's card and in its form" {
  set_time_limit(3m)
  street = awkward_street(each(0, 4))
  var project = sample_project()
  project.add_street(street)
  project.add_listing(Listing { lantern: spotlight, is_ticked: false })
  for name in ["Avocet", "Bittern", "Curlew", "Dunlin"] { project.tick_lantern(name, false) }
  others = street.columns[1..].map(column => (column, spotlight.name))
  project.save_scheme(scheme_with(street.name, "Spots", "Dunlin", others))
  count = project.appraisal().options[0].at_full.all_patches(project.brief.minimum).size

  tab = open_with(project)
  tab.resize(360, 640)
  expect_patches_to_show(tab, ".strip", count)
  expect_markers_by_their_columns(tab, ".strip", street, true)
  for control in ["Lanterns", "Edit Spots"] { tab.click(control) }
  wait(1s)
  expect tab.bounding_box(css(".strip")).width >= 280.0
  expect_patches_to_show(tab, ".strip", count)
  expect_markers_by_their_columns(tab, ".strip", street, false)
}

test "each strip draws its own lantern's pools" {
  tab = open_tab("/")

  // Dunlin peaks at about 7 lux, and the eighth band begins at 7.5.
  expect tab.attribute(css("[aria-label=Dunlin] .band-7"), "d") == ""
  pools = tab.attribute(css("[aria-label=Avocet] .band-7"), "d") else ""
  expect pools.bytes.count(letter => letter == 'M') == 6
}

// The middle of an element, in metres along Alder Road and to the right of its centre line as
// they're drawn, which puts each kerb at 4.4.
fn place_of(tab: BrowserTab, selector: Str) -> (F64, F64) {
  strip = tab.bounding_box(css("[aria-label=Avocet] .strip"))
  box = tab.bounding_box(css("[aria-label=Avocet] {selector}"))
  along = 1.0 - (box.y + box.height / 2.0 - strip.y) / strip.height
  across = (box.x + box.width / 2.0 - strip.x) / strip.width - 0.5
  (along * 180.0, across * 22.0)
}

test "the lamps, and the pools beneath them, are drawn where the columns stand" {
  tab = open_tab("/")
  (along, across) = place_of(tab, "[aria-label='Knock out lamp 3']")

  // The marker is 24 pixels wide, and stands 2 from the kerb.
  metres_a_pixel = 22.0 / tab.bounding_box(css("[aria-label=Avocet] .strip")).width
  expect along.is_near(62.0, 0.5) and across.is_near(-4.4 + 14.0 * metres_a_pixel, 0.1)

  // Without the last lamp, the bright pools run from the one at 10 m to the one at 136 m.
  tab.type("Failed lamp", "Lamp 6 out")
  expect place_of(tab, ".band-7").0.is_near(73.0, 1.0)
  expect place_of(tab, ".roadside-left").1.is_near(-7.7, 0.5)
}

test "each house front glows by the light that falls on it" {
  tab = open_tab("/")

  // Curlew's shield spares the house behind column 3, but not the one opposite.
  (side, glow) = each(("left", "0.12"), ("right", "0.28"))
  front = css("[aria-label=Curlew] .roadside-{side} .front[x='60.6']")
  expect tab.attribute(front, "opacity") == glow
}

test "just the columns without the main lantern have the other marker, which the key explains" {
  tab = open_with(with_gap_mix())
  for section in ["Compare", "Street", "Report"] {
    tab.click(section)
    expect tab.texts(css("[aria-label='Plan with Gap mix'] .other-lantern .lamp")) == ["3", "6"]
    expect tab.count(css(".other-lantern")) == 2
    expect tab.has_text(
      css(".key"),
      "A square marker is a column without its scheme's main lantern",
    )
  }

  for control in ["Compare", "Compare Gap mix"] { tab.click(control) }
  expect tab.count(css(".other-lantern, .square-marker")) == 0
  tab.click("Street")
  tab.type("Lantern shown", "Lit by Gap mix")
  expect tab.count(css(".other-lantern, .square-marker")) == 3
}

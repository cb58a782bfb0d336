import test_tabs { BrowserTab, css, open_tab }
import ../rules/fixtures { left, right, street_with }
import ../rules/samples { sample_project }
import ../rules/street { Column, Metres }
import ./helpers { open_with }

with test_tabs

fn lamp(number: Int) -> Text {
  css("[aria-label=Avocet] [aria-label='Knock out lamp {number}']")
}

fn darkness(tab: BrowserTab) -> List<Text> { tab.texts(css(".caption strong")) }

test "a lamp that's knocked out on one strip goes out on all, until it's pressed again" {
  tab = open_tab("/")
  before = tab.screen()
  tab.click(lamp(4))
  expect tab.texts(css(".lamp[aria-pressed=true]")) == ["4", "4", "4", "4"]
  expect tab.value("Failed lamp") == "4"
  expect darkness(tab) == [
    "72 m dark in 2 patches",
    "47 m dark in 2 patches",
    "72 m dark in 2 patches",
    "94 m dark in 3 patches",
  ]

  expect tab.count(css("[aria-label=Bittern] [aria-label='Left pavement dark from 89 to 109 m']"))
    == 1
  pools = tab.attribute(css("[aria-label=Avocet] .band-7"), "d") else ""
  expect pools.bytes.count(letter => letter == 'M') == 5

  tab.click(lamp(4))
  expect tab.screen() == before
}

test "the late-night level can be tried alone, or with a failed lamp" {
  tab = open_tab("/")
  tab.click("Late night")
  expect darkness(tab)[1..]
    == ["No dark patches", "38 m dark in 3 patches", "95 m dark in 7 patches"]
  expect tab.count(css("[aria-label=Dunlin] [aria-label='Right pavement dark from 179 to 180 m']"))
    == 1
  tab.type("Failed lamp", "Lamp 4 out")
  expect tab.texts(css("[aria-label=Bittern] .caption span")) == ["Darkest 0.37 lux"]
  tab.type("Failed lamp", "All lamps working")
  tab.click("Full output")
  expect darkness(tab)[2] == "No dark patches"
}

test "no trial touches the ranking, the points or the tipping points" {
  tab = open_tab("/")
  judgement = css(".verdict, .badge, .breakdown, .tipping")
  before = tab.texts(judgement)
  for output in ["Late night", "Full output"] {
    tab.click(output)
    for number in 1..=6 {
      tab.click(lamp(number))
      expect tab.texts(judgement) == before
    }
  }
}

test "a failed lamp outlasts a change of weight, but not a change of street" {
  tab = open_tab("/")
  tab.click(lamp(1))
  tab.type("Energy slider", "50")
  expect tab.count(css(".lamp[aria-pressed=true]")) == 4

  // This street's first column is in the same place.
  tab.type("Street to appraise", "Limes Avenue")
  expect tab.count(css(".lamp[aria-pressed=true]")) == 0
}

fn open_street_with(columns: [Column]) -> BrowserTab {
  var project = sample_project()
  project.add_street(street_with(columns))
  open_with(project)
}

fn pools(tab: BrowserTab) -> Text? { tab.attribute(css("[aria-label=Avocet] .band-7"), "d") }

test "the right lamp goes out when columns were entered out of order, or stand opposite" {
  entered = [right(70), right(10), left(70), left(35)]
  (number, column) = each((1, right(10)), (2, left(35)), (3, left(70)), (4, right(70)))
  without = open_street_with(entered.filter(other => other != column))
  expected = (pools(without), darkness(without))
  without.close()

  tab = open_street_with(entered)
  expect pools(tab) != expected.0
  tab.type("Failed lamp", "Lamp {number} out")
  expect (pools(tab), darkness(tab)) == expected
  expect tab.texts(css("[aria-label=Avocet] .lamp[aria-pressed=true]")) == ["{number}"]

  tab.type("Failed lamp", "All lamps working")
  tab.click(lamp(number))
  expect (pools(tab), darkness(tab)) == expected and tab.value("Failed lamp") == "{number}"
}

test "however close the columns, the failed lamp is uncovered, and pressing it brings it back" {
  set_time_limit(2m)
  gap = each(1, 10, 30)  // These are tenths of a metre.
  tab = open_street_with([2, 0, 3, 1].map(place => left(Metres.units(400 + place * gap))))
  expect tab.bounding_box(lamp(1)).overlaps(tab.bounding_box(lamp(2)))

  for number in 1..=4 {
    tab.type("Failed lamp", "Lamp {number} out")

    // Pointing fails if anything else is on top there.
    height = tab.bounding_box(lamp(number)).height
    for y in [3.0, height / 2.0, height - 3.0] { tab.point_at(lamp(number), height / 2.0, y) }
    tab.click(lamp(number))
    expect tab.value("Failed lamp") == ""
  }
}

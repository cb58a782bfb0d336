import random
import test_tabs { BrowserTab, css, open_tab }
import ../rules/criteria { Criterion }
import ../rules/samples { sample_project }
import ./helpers { open_with }

with test_tabs

test "each caption gives its strip's darkest point, and a dark patch is drawn where it lies" {
  tab = open_tab("/")
  expect tab.texts(css(".caption span"))
    == ["1.15", "1.96", "1.21", "0.68"].map(it => "Darkest {it} lux")
  expect tab.texts(css(".has-dark strong")) == ["35 m dark in 3 patches"]
  expect tab.count(css(".option .patch")) == 3

  patch = css("[aria-label=Dunlin] [aria-label='Right pavement dark from 75 to 92 m']")
  style = tab.attribute(patch, "style") else ""
  for (name, percent) in [("left", 70.0), ("top", 48.89), ("width", 7.5), ("height", 9.44)] {
    expect style.contains("{name}: calc({percent}% + 0px)")
  }
}

test "on a phone, a caption's second line starts below its first, clear of the card's edge" {
  tab = open_tab("/")
  tab.resize(390, 800)
  tab.type("Failed lamp", "Lamp 3 out")
  card = tab.bounding_box(css("[aria-label=Avocet]"))
  first = tab.bounding_box(css("[aria-label=Avocet] strong", text: "75 m dark in 2 patches"))
  second = tab.bounding_box(css("[aria-label=Avocet] span", text: "Darkest 0.30 lux"))
  expect second.y >= first.y + first.height and second.x == first.x
  expect first.x >= card.x + 8.0
}

test "at any width, every caption is two lines, set in on a band that's joined to its strip" {
  set_time_limit(2m)
  tab = open_tab("/")
  for name in ["Egret", "Fulmar", "Godwit"] { tab.click("Compare {name}") }
  tab.type("Failed lamp", each("All lamps working", "Lamp 3 out"))
  for width in [320, 360, 390, 768, 1024, 1280, 1920] {
    tab.resize(width, 800)
    strips = tab.bounding_boxes(css(".option .strip"))
    bands = tab.bounding_boxes(css(".caption"))
    lines = tab.bounding_boxes(css(".caption > *"))
    expect (strips.size, bands.size, lines.size) == (7, 7, 14)

    for i, strip in strips {
      (band, first, second) = (bands[i], lines[2 * i], lines[2 * i + 1])
      expect (band.x, band.y, band.width) == (strip.x, strip.y + strip.height, strip.width)
      expect second.y >= first.y + first.height
      for line in [first, second] {
        expect line.x >= band.x + 8.0 and line.x + line.width <= band.x + band.width - 8.0
      }
    }
  }
}

const judgement = ".verdict, .leader h3, .option h3, .badge, .breakdown, .leads, .tipping"

table Road | title: Str {
  alder    | "Alder Road"
  foundry  | "Foundry Terrace"
  limes    | "Limes Avenue"
}

type Setting = Int where 0 <= it <= 100
type Tenths = Int where 1 <= it <= 30
type Row = Int where 0 <= it < 7
type LampNumber = Int where 1 <= it <= 5
type Change = weigh(Criterion, Setting) | set_minimum(Tenths) | tick(Row) | hold_late | undo

fn make(change: Change, tab: BrowserTab) {
  match change {
    :weigh(criterion, to) => tab.type("{criterion.label} slider", "{to}")
    :set_minimum(tenths) => {
      tab.type("Minimum light (lux)", "{tenths / 10}.{tenths % 10}")
      tab.press("enter")
    }
    :tick(row) => tab.click("Compare {tab.texts(css(".tick-box"))[row]}")
    :hold_late => tab.click("Hold the minimum late at night too")
    :undo => if not tab.is_disabled("Undo") { tab.click("Undo") }
  }
}

// Two browsers are given the same changes, and only one of them has a lamp out.
fn expect_same_judgement(road: Road, lamp: LampNumber, is_late: Bool, changes: [Change]) {
  var project = sample_project()
  project.choose_street(road.title)
  (working, trying) = (open_with(project), open_with(project, browser: "other"))
  if is_late { trying.click("Late night") }
  trying.type("Failed lamp", "Lamp {lamp} out")
  expect trying.texts(css(".caption")) != working.texts(css(".caption"))
  expect trying.texts(css(judgement)) == working.texts(css(judgement))

  for change in changes {
    for tab in [working, trying] { make(change, tab) }
    expect trying.value("Failed lamp") == "{lamp}" and working.value("Failed lamp") == ""
    expect trying.texts(css(judgement)) == working.texts(css(judgement))
  }

  for tab in [working, trying] { tab.click("Report") }
  expect trying.texts(css(".paper")) == working.texts(css(".paper"))
}

test "on each street, a failed lamp is ignored as weights, minimum and candidates change" {
  set_time_limit(2m)
  (road, lamp, is_late) =
    each((Road.alder, 3, false), (Road.foundry, 5, true), (Road.limes, 1, false))
  expect_same_judgement(road, lamp, is_late, [
    :weigh(:evenness, 80), :set_minimum(5), :tick(6), :tick(1), :hold_late, :set_minimum(30), :undo,
  ])
}

// A session takes seconds, so this draws a few from seeds, where parameters would draw hundreds.
test "a failed lamp is ignored, whatever is changed while it's out" {
  set_time_limit(2m)
  seed = each(0..6)
  var rng = random.new(seed)
  var changes: List<Change> = [
    :weigh(Criterion.all[rng.below(4)], rng.below(101)),
    :set_minimum(1 + rng.below(30)),
    :tick(rng.below(7)),
    :hold_late,
    :undo,
  ]

  rng.shuffle(edit changes)
  expect_same_judgement(Road.all[seed % 3], 1 + rng.below(5), seed % 2 == 0, changes)
}

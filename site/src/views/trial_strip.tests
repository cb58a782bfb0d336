// Two browsers are given the same changes, and only one of them has a lamp out.
import random
import test_tabs { BrowserTab, css }
import ../rules/criteria { Criterion }
import ../rules/samples { sample_project }
import ./helpers { open_with }

with test_tabs

const judgement = ".verdict, .leader h3, .option h3, .badge, .breakdown, .leads, .tipping"

table Road | title: Str {
  alder    | "Alder Road"
  foundry  | "Foundry Terrace"
  limes    | "Limes Avenue"
}

type Setting = Int where 0 <= it <= 100
type Tenths = Int where 1 <= it <= 30
type Row = Int where 0 <= it < 7
type LampNumber = Int where 1 <= it <= 5
type Change = weigh(Criterion, Setting) | set_minimum(Tenths) | tick(Row) | hold_late | undo

fn make(change: Change, tab: BrowserTab) {
  match change {
    :weigh(criterion, to) => tab.type("{criterion.label} slider", "{to}")
    :set_minimum(tenths) => {
      tab.type("Minimum light (lux)", "{tenths / 10}.{tenths % 10}")
      tab.press("enter")
    }
    :tick(row) => tab.click("Compare {tab.texts(css(".tick-box"))[row]}")
    :hold_late => tab.click("Hold the minimum late at night too")
    :undo => if not tab.is_disabled("Undo") { tab.click("Undo") }
  }
}

fn expect_same_judgement(road: Road, lamp: LampNumber, is_late: Bool, changes: [Change]) {
  var project = sample_project()
  project.choose_street(road.title)
  (working, trying) = (open_with(project), open_with(project, browser: "other"))
  if is_late { trying.click("Late night") }
  trying.type("Failed lamp", "Lamp {lamp} out")
  expect trying.texts(css(".caption")) != working.texts(css(".caption"))
  expect trying.texts(css(judgement)) == working.texts(css(judgement))

  for change in changes {
    for tab in [working, trying] { make(change, tab) }
    expect trying.value("Failed lamp") == "{lamp}" and working.value("Failed lamp") == ""
    expect trying.texts(css(judgement)) == working.texts(css(judgement))
  }

  for tab in [working, trying] { tab.click("Report") }
  expect trying.texts(css(".paper")) == working.texts(css(".paper"))
}

test "on each street, a failed lamp is ignored as weights, minimum and candidates change" {
  set_time_limit(2m)
  (road, lamp, is_late) =
    each((Road.alder, 3, false), (Road.foundry, 5, true), (Road.limes, 1, false))
  expect_same_judgement(road, lamp, is_late, [
    :weigh(:evenness, 80), :set_minimum(5), :tick(6), :tick(1), :hold_late, :set_minimum(30), :undo,
  ])
}

// A session takes seconds, so this draws a few from seeds, where parameters would draw hundreds.
test "a failed lamp is ignored, whatever is changed while it's out" {
  set_time_limit(2m)
  seed = each(0..6)
  var rng = random.new(seed)
  var changes: List<Change> = [
    :weigh(Criterion.all[rng.below(4)], rng.below(101)),
    :set_minimum(1 + rng.below(30)),
    :tick(rng.below(7)),
    :hold_late,
    :undo,
  ]

  rng.shuffle(edit changes)
  expect_same_judgement(Road.all[seed % 3], 1 + rng.below(5), seed % 2 == 0, changes)
}

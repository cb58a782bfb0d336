import test_tabs { BrowserTab, css, open_tab }
import ./rules/fixtures { dunlin_with }
import ./rules/lantern { Lantern }
import ./rules/samples { sample_project }
import ./rules/scoring { Points }
import ./views/helpers { open_at, open_with }

with test_tabs

test "choosing another street appraises that one" {
  tab = open_tab("/")
  expect tab.texts(css(".leader h3")) == ["Curlew"]
  tab.type("Street to appraise", "Foundry Terrace")
  expect tab.texts(css(".leader h3")) == ["Dunlin"]
  expect tab.count(css(".leader .lamp")) == 5
}

test "every section fits a phone" {
  tab = open_tab("/")
  tab.resize(360, 740)
  for section in ["Street", "Lanterns", "Compare", "Report"] {
    tab.click(section)
    expect not tab.overflows_horizontally(css("html"))
  }
}

fn hundredths(tab: BrowserTab, selector: Str) -> List<Int> {
  tab.texts(css(selector)).map(text => (Points.read(text) else panic("this isn't a number")).units)
}

test "whatever is pressed, each total is the sum of what's printed beneath it" {
  set_time_limit(3m)
  section = each("Street", "Lanterns", "Compare", "Report")
  tab = open_tab("/")
  for _ in 0..3 {
    tab.click(section)
    tab.run_random_steps(25)
    tab.reload()
    contributions = hundredths(tab, ".contribution")
    for i, total in hundredths(tab, ".total") { expect contributions.chunk(i, 4).sum() == total }
    expect tab.count(css(".leader .patch")) == 0
  }
}

test "every section copes with an empty catalogue" {
  tab = open_at(["Lanterns"])
  for name in tab.texts(css(".tick-box")) {
    tab.click("Delete {name}")
    tab.click("Delete")
  }

  expect tab.is_visible("There are no lanterns yet.") and tab.is_disabled("Add a scheme")
  tab.click("Street")
  expect tab.count(css(".gap")) == 6
  for section in ["Compare", "Report"] {
    tab.click(section)
    expect tab.is_visible("No candidates have been chosen.")
  }
}

fn text_fields(section: Section) -> List<Text> {
  match section {
    :street => ["Positions (m)"]
    :report => ["Committee", "Author"]
    :lanterns | :compare => []
  }
}

test "no section's text is lost at a reload, unless the browser has asked" {
  set_time_limit(2m)
  section = Section.all[each(0..4)]
  for label in text_fields(section) {
    tab = open_tab("/", browser: label)
    tab.click(section.label)
    tab.type(label, "20, 50")
    tab.reload()
    tab.click(section.label)
    expect (tab.value(label) == "20, 50") != tab.browser_messages().has("Leave site?")
  }

  // A new field has to be listed above. One for a single number counts once it's entered.
  tab = open_tab("/")
  tab.click(section.label)
  expect tab.count(css("textarea, input:not([type], [inputmode])")) == text_fields(section).size
}

test "nothing is said only in a title, which a keyboard can't bring up" {
  tab = open_tab("/")
  tab.type("Minimum light (lux)", "2")
  for section in Section.all {
    tab.click(section.label)
    expect section is :lanterns or tab.count(css(".strip .patch")) > 0

    // The titles under a slider say who wins where, which moving the slider also shows.
    expect tab.count(css("[title]")) == tab.count(css(".leads [title]"))
  }
}

// Every name and description is as wide as it can be, and has nowhere to break.
fn open_with_widest_names() -> BrowserTab {
  var project = sample_project()
  project.save_scheme(dunlin_with("W".repeat(30), [(3, "Bittern"), (6, "Bittern")]))
  project.save_street("W".repeat(60), copy project.street().layout, replaces: "Alder Road")
  for i, listing in sample_project().catalogue {
    wide = Lantern { ..listing.lantern, name: "{"W".repeat(29)}{i}", description: "W".repeat(80) }
    project.save_lantern(wide, replaces: listing.lantern.name)
  }

  open_with(project)
}

test "with the widest names, every section fits a phone and a desk" {
  set_time_limit(2m)
  tab = open_with_widest_names()
  for width in [360, 1280] {
    tab.resize(width, 740)
    for section in Section.all {
      tab.click(section.label)
      expect not tab.overflows_horizontally(css("html"))
    }

    for control in ["Lanterns", "Add a scheme"] { tab.click(control) }
    expect not tab.overflows_horizontally(css("dialog"))
    tab.click("Cancel")
  }
}

test "with the widest names, no table or badge runs off an A4 sheet" {
  set_time_limit(2m)
  tab = open_with_widest_names()
  tab.click("Report")
  tab.resize(657, 1000)
  tab.set_printing(true)
  boxes = tab.bounding_boxes(css(".paper table, .paper .badge"))
  expect boxes.size == 11

  // A table's padding hangs ten pixels into each margin.
  for box in boxes { expect box.x + box.width <= 657.0 + 10.0 }
}

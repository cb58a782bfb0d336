// What the page tests share. Streets, lanterns and projects to test with are in
// rules/fixtures.tests.
import json
import test_tabs { BrowserTab, css, open_tab }
import ../rules/criteria { Criterion }
import ../rules/project { Project }

// The totals of Avocet, Bittern, Curlew and Dunlin on a fresh page.
pub const first_totals: List<Text> = ["56.50", "57.05", "58.80", "67.85"]

// Opens the page, and presses these controls in turn.
pub fn open_at(controls: [Str], browser: Str = "tab") -> BrowserTab {
  tab = open_tab("/", browser: browser)
  for control in controls { tab.click(control) }
  tab
}

// Opens the page as if this project had been saved in the browser.
pub fn open_with(project: Project, browser: Str = "tab") -> BrowserTab {
  tab = open_tab("/", browser: browser)
  tab.store(:unsent, "lantern-appraisal", json.encode(project))
  tab.reload()
  tab
}

// Opens a fresh page, and moves the four sliders.
pub fn open_with_weights(weights: [Int; 4]) -> BrowserTab {
  tab = open_tab("/")
  for it in Criterion.all { tab.type("{it.label} slider", "{weights[Int(it)]}") }
  tab
}

// A field of the open dialog.
pub fn field(name: Str) -> Text { css("dialog [name='{name}']") }

// The texts of these parts of an option's card.
pub fn on_card(tab: BrowserTab, name: Str, selector: Str) -> List<Text> {
  tab.texts(css("[aria-label='{name}'] :is({selector})"))
}

// Opens the form for a new scheme, and leaves it unsaved.
pub fn begin_scheme(tab: BrowserTab, name: Str, main: Str = "Dunlin") {
  for control in ["Lanterns", "Add a scheme"] { tab.click(control) }
  tab.type("Name", name)
  tab.type("Main lantern", main)
}

// Checks the leader and all of the sentence beneath, while only Dunlin is ruled out.
pub fn expect_verdict(tab: BrowserTab, leader: Str, sentence: Str) {
  expect tab.texts(css(".leader h3")) == [leader]
  expect tab.texts(css(".verdict p")) == [
    "{sentence} Dunlin is ruled out, whatever its score, for falling below the minimum of 1.00 lux.",
  ]
}

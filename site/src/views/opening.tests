import json
import test_tabs { BrowserTab, open_tab }
import ../rules/criteria { Criterion }
import ../rules/project { Project }

// Opens the page as if this project had been saved in the browser.
pub fn open_with(project: Project, browser: Str = "tab") -> BrowserTab {
  tab = open_tab("/", browser: browser)
  tab.store(:unsent, "lantern-appraisal", json.encode(project))
  tab.reload()
  tab
}

// Opens a fresh page, and moves the four sliders.
pub fn open_with_weights(weights: [Int; 4]) -> BrowserTab {
  tab = open_tab("/")
  for it in Criterion.all { tab.type("{it.label} slider", "{weights[Int(it)]}") }
  tab
}

import json
import test_tabs { BrowserTab, open_blank_tab }
import ../rules/project { Project }

// Opens the page as if this project had been saved in the browser.
pub fn open_with(project: Project, browser: Str = "tab") -> BrowserTab {
  tab = open_blank_tab(browser: browser)
  tab.store(:local, "lantern-appraisal", json.encode(project))
  tab.visit("/")
  tab
}

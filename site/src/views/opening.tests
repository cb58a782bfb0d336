import json
import test_tabs { BrowserTab, open_tab }
import ../rules/project { Project }

// Opens the page as if this project had been saved in the browser.
pub fn open_with(project: Project, browser: Str = "tab") -> BrowserTab {
  tab = open_tab("/", browser: browser)
  tab.store(:unsent, "lantern-appraisal", json.encode(project))
  tab.reload()
  tab
}

import test_tabs { css, open_tab }

with test_tabs

test "choosing another street appraises that one" {
  tab = open_tab("/")
  expect tab.texts(css(".leader h3")) == ["Curlew"]
  tab.type("Street to appraise", "Foundry Terrace")
  expect tab.texts(css(".leader h3")) == ["Dunlin"]
  expect tab.count(css(".leader .lamp")) == 5
}

test "every section fits a phone" {
  tab = open_tab("/")
  tab.resize(360, 740)
  for section in ["Street", "Lanterns", "Compare", "Report"] {
    tab.click(section)
    expect not tab.overflows_horizontally(css("html"))
  }
}

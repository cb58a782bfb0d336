import test_tabs { css, open_tab, wait }

with test_tabs

test "the keyboard can find where a dark patch starts and ends" {
  tab = open_tab("/")
  tab.focus(css("[aria-label=Curlew] [aria-label='Knock out lamp 6']"))
  for _ in 0..3 { tab.press("tab") }
  wait(1s)
  expect tab.texts(css("[role=tooltip]")) == ["Right pavement dark from 75 to 92 m"]
}

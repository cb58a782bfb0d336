import test_tabs { css, open_tab }

with test_tabs

test "the catalogue shows each lantern's data" {
  tab = open_tab("/")
  tab.click("Lanterns")
  expect tab.texts(css("tr:has([aria-label='Compare Curlew']) > *")).first_items(9)
    == ["Curlew", "Shielded at the rear", "3,100", "24", "£410", "25", "2.50", "1.20", "0.42"]
}

test "adding and removing candidates leaves the others' scores alone" {
  tab = open_tab("/")
  bittern = css("[aria-label=Bittern] .points")
  before = tab.texts(bittern)
  tab.click("Compare Godwit")
  expect tab.texts(css(".total")) == ["56.50", "57.05", "58.80", "67.85", "36.35"]
  for name in ["Dunlin", "Curlew", "Egret", "Avocet"] {
    tab.click("Compare {name}")
    expect tab.texts(bittern) == before
  }

  expect tab.texts(css(".option h3")) == ["Bittern", "Egret", "Godwit"]
  expect tab.texts(css(".leader h3")) == ["Bittern"]
}

test "with no candidates, the page leads to the catalogue" {
  tab = open_tab("/")
  for name in ["Avocet", "Bittern", "Curlew", "Dunlin"] { tab.click("Compare {name}") }
  expect tab.is_visible("No candidates have been chosen.")
  tab.click("Choose lanterns")
  tab.click("Compare Godwit")
  tab.click("Compare")
  expect tab.is_visible("Godwit is recommended for Alder Road")
}

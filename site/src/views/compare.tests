// The verdict, and which options it's drawn from.
import test_tabs { css, open_tab }
import ../rules/fixtures { layout, left }
import ../rules/samples { sample_project }
import ../rules/street { Layout, Metres, Street }
import ./helpers { first_totals, open_with }

with test_tabs

test "the verdict names the leader, its margin and what was ruled out" {
  tab = open_tab("/")
  expect tab.texts(css(".verdict > *")) == [
    "Curlew is recommended for Alder Road",
    "It has 58.80 points out of 100, which is 1.75 more than Bittern. "
      + "Dunlin is ruled out, whatever its score, for falling below the minimum of 1.00 lux.",
  ]
}

test "nothing is recommended when everything is too dark" {
  tab = open_tab("/")
  tab.type("Minimum light (lux)", "2")
  tab.press("enter")
  expect tab.count(css(".leader")) == 0 and tab.count(css(".leads span")) == 0
  expect tab.texts(css(".verdict > *")) == [
    "No option can be recommended for Alder Road",
    "Every candidate falls below the minimum of 2.00 lux. The nearest is Bittern, at 1.96 lux.",
  ]
}

test "with no candidates, the page leads to the catalogue" {
  tab = open_tab("/")
  for name in ["Avocet", "Bittern", "Curlew", "Dunlin"] { tab.click("Compare {name}") }
  expect tab.is_visible("No candidates have been chosen.")
  tab.click("Choose lanterns")
  tab.click("Compare Godwit")
  tab.click("Compare")
  expect tab.is_visible("Godwit is recommended for Alder Road")
}

test "adding and removing candidates leaves the others' scores alone" {
  tab = open_tab("/")
  bittern = css("[aria-label=Bittern] .breakdown")
  before = tab.texts(bittern)
  tab.click("Compare Godwit")
  expect tab.texts(css(".total")) == first_totals + ["36.35"]
  for name in ["Dunlin", "Curlew", "Egret", "Avocet"] {
    tab.click("Compare {name}")
    expect tab.texts(bittern) == before
  }

  expect tab.texts(css(".option h3")) == ["Bittern", "Egret", "Godwit"]
  expect tab.texts(css(".leader h3")) == ["Bittern"]
}

test "a lantern that's too dark only at the street's very end is ruled out" {
  tab = open_tab("/")
  tab.type("Street to appraise", "Foundry Terrace")
  tab.type("Minimum light (lux)", "1.40")
  tab.press("enter")
  expect tab.texts(css(".option .badge"))
    == ["Recommended", "Ranked 3", "Ranked 2", "Below minimum"]
  expect tab.texts(css(".total")) == ["60.90", "53.55", "59.30", "73.05"]
  expect tab.texts(css("[aria-label=Dunlin] .caption > *"))
    == ["1 m dark in 1 patch", "Darkest 1.34 lux"]
  expect tab.attribute(css(".option .patch"), "aria-label")
    == "Right pavement dark from 119 to 120 m"

  for (minimum, leader) in [("1.34", "Dunlin"), ("1.35", "Avocet")] {
    tab.type("Minimum light (lux)", minimum)
    tab.press("enter")
    expect tab.texts(css(".leader h3")) == [leader]
  }
}

test "the street's very end is held to the minimum late at night too" {
  (minimum, avocet, leader) =
    each(("1.36", "Recommended", "Avocet"), ("1.37", "Dark when dimmed", "Bittern"))

  tab = open_tab("/")
  tab.type("Street to appraise", "Foundry Terrace")
  tab.click("Hold the minimum late at night too")
  tab.type("Minimum light (lux)", minimum)
  tab.press("enter")
  expect tab.texts(css("[aria-label=Avocet] .badge")) == [avocet]
  expect tab.texts(css(".leader h3")) == [leader]
}

test "a lantern that's too dark only at the street's very start is ruled out" {
  var street = Street("Short Close", Layout { ..layout, length: 40, garden: 4 })
  for position in [18, 35] { street.add(left(Metres(position))) }
  var project = sample_project()
  project.add_street(street)
  tab = open_with(project)
  expect tab.texts(css(".leader h3, .leader .total")) == ["Bittern", "43.75"]
  for (name, darkest) in [("Curlew", "0.98"), ("Avocet", "0.97")] {
    expect tab.texts(css("[aria-label={name}] .caption > *"))
      == ["1 m dark in 1 patch", "Darkest {darkest} lux"]
    expect tab.attribute(css("[aria-label={name}] .patch"), "aria-label")
      == "Right pavement dark from 0 to 1 m"
  }
}

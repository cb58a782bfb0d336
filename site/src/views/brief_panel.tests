import test_tabs { css, open_tab }
import ../rules/fixtures { layout }
import ../rules/samples { sample_project }
import ../rules/street { Street }
import ./helpers { first_totals, open_with }

with test_tabs

test "each slider says where the lead would change" {
  tab = open_tab("/")
  expect tab.texts(css(".tipping")) == [
    "Bittern wins at 42.",
    "Bittern wins at 16.",
    "Bittern wins at 10 and Avocet wins at 58.",
    "Bittern wins at 8.",
  ]

  band = css(".weight-cost [title='Curlew wins from 11 to 57']")
  expect (tab.attribute(band, "style") else "").contains("flex-grow: 47")
}

test "101 is beyond the slider's end, and 100 isn't" {
  (cost, spill, note) = each(
    ("15", "14", "Bittern wins at 101, beyond the slider's end."),
    ("13", "15", "Bittern wins at 100."),
  )

  tab = open_tab("/")
  tab.type("Street to appraise", "Foundry Terrace")
  for name in ["Egret", "Fulmar", "Godwit"] { tab.click("Compare {name}") }
  tab.type("Lifetime cost slider", cost)
  tab.type("Spill slider", spill)
  expect tab.texts(css(".weight-evenness .tipping")) == [note]
}

test "the lead changes at the stated weight, and not one before" {
  (slider, before, at, winner) = each(
    ("Evenness slider", "41", "42", "Bittern"),
    ("Energy slider", "17", "16", "Bittern"),
    ("Lifetime cost slider", "57", "58", "Avocet"),
    ("Spill slider", "9", "8", "Bittern"),
  )

  tab = open_tab("/")
  tab.type(slider, before)
  expect tab.texts(css(".leader h3")) == ["Curlew"]
  tab.type(slider, at)
  expect tab.texts(css(".leader h3")) == [winner]
}

test "a typed weight stops at 100, and moves no other slider" {
  tab = open_tab("/")
  tab.type("Spill weight", "250")
  tab.press("enter")
  expect tab.value("Spill weight") == "100" and tab.value("Spill slider") == "100"
  expect ["Evenness", "Energy", "Lifetime cost"].map(name => tab.value("{name} slider"))
    == ["35", "25", "25"]
  expect tab.texts(css(".leader .contribution")) == ["7.95", "9.05", "8.38", "42.70"]
  expect tab.texts(css(".leader .breakdown p > *")) == ["Total out of 100", "68.08"]
}

test "the last weight can't be taken away" {
  tab = open_tab("/")
  for name in ["Evenness", "Energy", "Lifetime cost", "Spill"] { tab.type("{name} slider", "0") }
  expect tab.value("Spill slider") == "1" and tab.texts(css(".leader .total")) == ["79.00"]
}

test "a figure that's off its scale is pointed out under that slider alone" {
  tab = open_tab("/")
  tab.type("Street to appraise", "Foundry Terrace")
  expect tab.count(css(".off-scale")) == 0
  for name in ["Egret", "Godwit"] { tab.click("Compare {name}") }
  expect tab.texts(css(".weight-spill .off-scale"))
    == ["Spill is off the scale for Egret and Godwit, and is scored as if it were at the end."]
  expect tab.count(css(".off-scale")) == 1
  for name in ["Egret", "Godwit"] { tab.click("Compare {name}") }
  expect tab.count(css(".off-scale")) == 0
}

test "as in the report, nothing is called off the scale on a street with no columns" {
  var project = sample_project()
  project.add_street(Street("Bare Lane", layout))
  tab = open_with(project)
  expect tab.is_visible("Enter the columns") and tab.count(css(".weight")) == 4
  expect tab.count(css(".off-scale")) == 0
}

test "the minimum decides who may be recommended" {
  (minimum, leader) = each(("0.68", "Dunlin"), ("0.69", "Curlew"), ("1.22", "Bittern"))
  tab = open_tab("/")
  tab.type("Minimum light (lux)", minimum)
  tab.press("enter")
  expect tab.texts(css(".leader h3")) == [leader]
  expect tab.texts(css(".total")) == first_totals
}

test "a minimum that makes no sense changes nothing" {
  tab = open_tab("/")
  tab.type("Minimum light (lux)", each("0", "-1", "", "dim", "0.005"))
  tab.press("enter")
  expect tab.is_visible("Pavement below 1.00 lux")
}

test "holding the minimum late at night rules more out" {
  tab = open_tab("/")
  tab.click("Hold the minimum late at night too")
  expect tab.texts(css(".badge.danger"))
    == ["Dark when dimmed", "Dark when dimmed", "Below minimum"]
  expect tab.texts(css(".verdict p")) == [
    "It has 57.05 points out of 100, and is the only candidate that is bright enough. "
      + "Avocet, Curlew and Dunlin are ruled out, whatever their scores, "
      + "for falling below the minimum of 1.00 lux when dimmed.",
  ]
}

test "the dimming level and the tariff reach the energy and the cost" {
  (label, entry, energy, cost) = each(
    ("Late-night output (%)", "30", "64.8 kWh earns 77% of 25", "£1,121 earns 67% of 25"),
    ("Electricity (p per kWh)", "40", "79.2 kWh earns 67% of 25", "£1,492 earns 44% of 25"),
  )

  tab = open_tab("/")
  tab.type(label, entry)
  tab.press("enter")
  expect tab.texts(css("[aria-label=Curlew] .working"))[1..3] == [energy, cost]
}

test "a lantern keeps its colour, on its card and under the sliders, when another goes" {
  tab = open_tab("/")
  tab.click("Compare Avocet")
  expect tab.texts(css(".option.colour-teal h3")) == ["Curlew"]
  expect tab.texts(css(".weight-spill .colour-teal")) == ["Curlew"]
}

// How a saved scheme is compared, and what becomes of it when things change on other screens.
import test_tabs { BrowserTab, css }
import ../rules/fixtures { with_gap_mix }
import ./helpers { first_totals, on_card, open_with }

with test_tabs

// What goes where, the badge and the total, on Gap mix's card.
fn summary(tab: BrowserTab) -> List<Text> {
  tab.click("Compare")
  ["header p", ".badge", ".total"].flat_map(selector => on_card(tab, "Gap mix", selector))
}

const gap_mix: List<Text> = ["Dunlin, with Bittern on columns 3 and 6", "Recommended", "65.55"]

test "a scheme is scored and ranked like a lantern, on its own street only" {
  tab = open_with(with_gap_mix())
  expect summary(tab) == gap_mix
  expect tab.texts(css(".verdict h2")) == ["Gap mix is recommended for Alder Road"]
  expect tab.has_text(css(".verdict p"), "which is 6.75 more than Curlew.")
  expect tab.texts(css(".total")) == first_totals + ["65.55"]
  expect on_card(tab, "Gap mix", ".contribution") == ["18.90", "18.50", "19.00", "9.15"]
  expect on_card(tab, "Gap mix", ".working") == [
    "31.6% earns 54% of 35",
    "69.3 kWh earns 74% of 25",
    "£991 earns 76% of 25",
    "3.12 lux earns 61% of 15",
  ]

  safe = "This weight can't change the result."
  expect tab.texts(css(".tipping")) == ["Bittern wins at 85.", safe, safe, "Curlew wins at 53."]
  tab.type("Street to appraise", "Foundry Terrace")
  expect tab.count(css(".option")) == 4 and tab.count(css(".tick-box")) == 7
}

test "a scheme is tried like a lantern, and held to the late minimum" {
  tab = open_with(with_gap_mix())
  lamp = css("[aria-label='Gap mix'] [aria-label='Knock out lamp 3']")
  tab.click(lamp)
  expect on_card(tab, "Gap mix", ".caption strong") == ["95 m dark in 2 patches"]
  expect tab.attribute(lamp, "aria-pressed") == "true" and summary(tab) == gap_mix

  // Ticking a scheme isn't a change to the street, so the lamp stays out.
  for _ in 0..2 { tab.click("Compare Gap mix") }
  expect tab.value("Failed lamp") == "3"

  tab.click("Hold the minimum late at night too")
  expect summary(tab) == [gap_mix[0], "Dark when dimmed", "65.55"]
  expect tab.texts(css(".leader h3")) == ["Bittern"]
}

test "a column keeps its lantern as it moves, and a new one gets the main lantern" {
  tab = open_with(with_gap_mix())
  tab.click("Street")
  tab.type("Position of column 3", "120")
  tab.press("enter")
  expect summary(tab) == ["Dunlin, with Bittern on columns 4 and 6", "Below minimum", "45.00"]
  expect on_card(tab, "Gap mix", ".caption strong") == ["81 m dark in 2 patches"]

  for control in ["Undo", "Street", "Remove column 6"] { tab.click(control) }
  tab.type("Positions (m)", "168")
  tab.type("Side of the road", "Right")
  tab.click("Add")
  expect summary(tab) == ["Dunlin, with Bittern on column 3", "Below minimum", "65.05"]
  for _ in 0..2 { tab.click("Undo") }
  expect summary(tab) == gap_mix
  tab.reload()
  expect summary(tab) == gap_mix

  for control in ["Save to a file", "Start again", "Replace them"] { tab.click(control) }
  expect tab.count(css(".option")) == 4
  tab.add_file("saved.json", "application/json", tab.downloads()[0].body)
  tab.type(css("input[type=file]"), "saved.json")
  tab.click("Replace them")
  expect summary(tab) == gap_mix

  tab.click("Street")
  tab.type("Side of column 3", "Right")
  expect summary(tab)[0] == gap_mix[0]
}

fn rename_egret(tab: BrowserTab) {
  tab.click("Edit Egret")
  tab.type("Name", "gap  MIX")
  tab.click("Save")
}

test "a scheme follows its lanterns, and keeps them and its name while its street is there" {
  tab = open_with(with_gap_mix())
  for control in ["Lanterns", "Edit Bittern"] { tab.click(control) }
  tab.type("Name", "Heron")
  tab.type("Price (£)", "610")
  tab.click("Save")
  expect summary(tab) == ["Dunlin, with Heron on columns 3 and 6", "Recommended", "64.30"]
  expect on_card(tab, "Gap mix", ".working")[2] == "£1,057 earns 71% of 25"

  tab.click("Compare Gap mix")
  tab.type("Street to appraise", "Limes Avenue")
  tab.click("Lanterns")
  for name in ["Heron", "Dunlin"] {
    tab.click("Delete {name}")
    expect tab.is_visible("{name} can't be deleted, because it's used by Gap mix on Alder Road.")
  }

  rename_egret(tab)
  expect tab.is_visible("A scheme on Alder Road has this name.")
  tab.click("Cancel")
  expect tab.count(css(".tick-box")) == 7

  tab.type("Street to appraise", "Alder Road")
  for control in ["Street", "Delete street"] { tab.click(control) }
  expect tab.is_visible("Its schemes will be deleted too.")
  for control in ["Delete", "Lanterns", "Delete Heron", "Delete", "Delete Dunlin", "Delete"] {
    tab.click(control)
  }

  rename_egret(tab)
  expect tab.texts(css(".tick-box")) == ["Avocet", "Curlew", "gap MIX", "Fulmar", "Godwit"]
}

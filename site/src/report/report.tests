import test_tabs { BrowserTab, css, open_tab, wait }
import ../rules/fixtures { dunlin_with, with_gap_mix }
import ../rules/samples { sample_project }
import ../views/helpers { field, open_at, open_with, open_with_weights }

with test_tabs

// A section's table, with a bar between the cells of each row.
fn rows(tab: BrowserTab, section: Str) -> List<Text> {
  cells = tab.texts(css(".{section} tbody tr > *"))
  var lines = List<Text>()
  for row in cells.chunks(tab.count(css(".{section} thead th"))) { lines.push(row.join(" | ")) }
  lines
}

test "the report names the leader and the nearest way to lose" {
  expect open_at(["Report"]).texts(css(".recommendation p")) == [
    "Curlew is recommended for Alder Road.",
    "It has 58.80 points out of 100, which is 1.75 more than Bittern. "
      + "Dunlin is ruled out, whatever its score, for falling below the minimum of 1.00 lux.",
    "Bittern would win instead if the weight on evenness rose from 35 to 42. "
      + "No smaller change to one weight would alter the result.",
    "When dimmed to 60% late at night, Curlew would leave 38 m of pavement below the minimum, "
      + "which has been applied only at full output.",
  ]
}

test "the report says when a weight would have to fall, or none could matter" {
  (changes, sentence) = each(
    ("Compare Avocet", "Curlew would win instead if the weight on evenness fell from 50 to 41."),
    ("Compare Avocet,Compare Bittern,Compare Egret", "No change to any one weight would put"),
  )

  tab = open_tab("/")
  tab.type("Evenness slider", "50")
  for control in changes.split(',') { tab.click(control) }
  tab.click("Report")
  expect tab.texts(css(".recommendation p"))[2].starts_with(sentence)
}

test "the report gives the columns, and the options from the best down" {
  tab = open_at(["Report"])
  expect tab.texts(css(".site p"))[1]
    == "On the left, columns stand at 10 m, 62 m and 136 m. "
      + "On the right, columns stand at 34 m, 110 m and 168 m."
  expect tab.texts(css(".entry h4")) == ["Curlew", "Bittern", "Avocet", "Dunlin"]
  expect tab.texts(css(".total")) == ["58.80", "57.05", "56.50", "67.85"]
  expect tab.texts(css(".levels"))[3]
    == "15 W and 2,100 lumens. "
      + "The pavements average 2.94 lux, and 0.68 at their darkest. 35 m dark in 3 patches."
}

test "the report says how far each weight would have to move" {
  expect rows(open_at(["Report"]), "tipping-points") == [
    "Evenness | 35 | No change | By 7, to 42: Bittern wins",
    "Energy | 25 | By 9, to 16: Bittern wins | No change",
    "Lifetime cost | 25 | By 15, to 10: Bittern wins | By 33, to 58: Avocet wins",
    "Spill | 15 | By 7, to 8: Bittern wins | No change",
  ]
}

test "a tipping point beyond the slider's end is reported, and not called safe" {
  tab = open_tab("/")
  tab.type("Street to appraise", "Foundry Terrace")
  for name in ["Egret", "Fulmar", "Godwit"] { tab.click("Compare {name}") }

  // Bittern is 27.55 points behind on the rest, and gains 0.23 for each unit of this weight.
  safe = "This weight can't change the result."
  expect tab.texts(css(".tipping"))
    == ["Bittern wins at 120, beyond the slider's end.", safe, safe, safe]
  tab.click("Report")
  expect rows(tab, "tipping-points")[0] == "Evenness | 35 | No change | By 85, to 120: Bittern wins"
  expect tab.texts(css(".recommendation p"))[2]
    == "Bittern would win instead if the weight on evenness rose from 35 to 120. "
      + "No smaller change to one weight would alter the result."
}

test "the street's ends count towards evenness, and not towards the average or the spill" {
  tab = open_at(["Report"])
  tab.type("Street to appraise", "Foundry Terrace")
  expect tab.texts(css(".levels"))[0]
    == "15 W and 2,100 lumens. "
      + "The pavements average 4.28 lux, and 1.34 at their darkest. No dark patches."
  working = tab.texts(css(".working"))
  expect working[0] == "31.3% earns 53% of 35" and working[3] == "2.42 lux earns 70% of 15"
  expect tab.is_visible(
    "The first and last metre of each pavement are also read at the street's very end, at the same "
      + "three places across it, and their level is the lowest of the six. The average light and the "
      + "spill use only the middles."
  )
}

test "a trial that's left on doesn't reach the report" {
  tab = open_at(["Report"])
  before = tab.screen()
  tab.click("Compare")
  tab.click("Late night")
  tab.type("Failed lamp", "Lamp 3 out")
  tab.click("Report")
  expect tab.screen() == before
}

test "a report with nothing bright enough recommends nothing" {
  tab = open_tab("/")
  tab.type("Minimum light (lux)", "5")
  tab.click("Report")
  expect tab.is_visible("No option can be recommended for Alder Road.")
  expect tab.count(css(".tipping-points")) == 0
  expect tab.count(css(".badge", text: "Below minimum")) == 4
}

test "the printed report has its author, and none of the controls" {
  tab = open_at(["Report"])
  tab.type("Author", "R. Okafor")
  tab.press("enter")
  expect tab.is_visible("Print the report") and tab.is_visible("Compare")
  tab.set_printing(true)
  expect tab.texts(css(".paper > header dd"))[..2] == ["Highways Committee", "R. Okafor"]
  expect not tab.is_visible("Print the report") and not tab.is_visible("Compare")
}

test "the report shows the dark pavement when dimmed, and with the worst lamp out" {
  expect rows(open_at(["Report"]), "darkness") == [
    "Curlew | None | 38 m | 74 m (lamp 3)",
    "Bittern | None | None | 50 m (lamp 3)",
    "Avocet | None | 35 m | 75 m (lamp 3)",
    "Dunlin | 35 m | 95 m | 101 m (lamp 5)",
  ]
}

test "the street's costs are six times a column's" {
  // A column takes 79.2 kWh a year, and costs £500 + £515 + £200.
  tab = open_at(["Report"])
  expect rows(tab, "costs")[0] == "Curlew | 475.2 kWh | £3,000 | £3,090 | £1,200 | £7,290"

  // The street's 475.2 kWh would come to £3,089.
  expect tab.has_text(css(".assumptions"), "Electricity is rounded to the pound for each column")
}

test "the report states its scales, and any figure that's off one" {
  tab = open_at(["Report"])
  expect rows(tab, "scoring") == [
    "Evenness | Darkest point against the average | 10% | 50% | 35 | 35",
    "Energy | Per column, per year | 180 kWh | 30 kWh | 25 | 25",
    "Lifetime cost | Per column, over 25 years | £2,200 | £600 | 25 | 25",
    "Spill | On the brightest house front | 8.00 lux | 0.00 lux | 15 | 15",
  ]

  expect tab.count(css(".off-scale")) == 0
  tab.type("Street to appraise", "Foundry Terrace")
  for control in ["Compare", "Compare Egret", "Report"] { tab.click(control) }
  expect tab.texts(css(".off-scale"))
    == ["Spill is off the scale for Egret, and is scored as if it were at the end."]
}

test "the report gives marks out of 100, each weight's share, and tipping points as weights" {
  tab = open_with_weights([35, 30, 25, 15])
  tab.click("Report")
  expect tab.has_text(
    css(".recommendation"),
    "It has 59.19 points out of 100, which is 2.29 more than Avocet.",
  )

  expect tab.texts(css(".total")) == ["59.19", "56.90", "56.57", "68.76"]
  expect tab.count(css(".breakdown span", text: "Total out of 100")) == 4
  expect tab.texts(css(".contribution"))[..4] == ["14.00", "19.14", "14.76", "11.29"]
  expect tab.texts(css(".working"))[1] == "79.2 kWh earns 67% of 28.57"
  expect tab.texts(css(".scoring thead th"))[4..] == ["Weight", "Share"]
  expect tab.texts(css(".scoring tbody tr > :nth-child(n + 5)"))
    == ["35", "33.33", "30", "28.57", "25", "23.81", "15", "14.29"]
  expect tab.has_text(css(".shares"), "its weight, times 100, over the sum of the four weights.")
  expect rows(tab, "tipping-points")[1] == "Energy | 30 | By 14, to 16: Bittern wins | No change"
}

test "the assumptions follow the engineer's settings" {
  tab = open_tab("/")
  tab.type("Late-night output (%)", "45")
  tab.type("Electricity (p per kWh)", "31.5")
  tab.click("Report")
  expect tab.is_visible(
    "Lamps run for 2,100 hours a year at full output, and 2,000 at 45% of their light and power. "
      + "Electricity costs 31.5p a kWh."
  )

  expect tab.is_visible("Dirt and ageing leave 80% of a new lantern's light.")
  expect rows(tab, "assumptions")[0] == "Curlew | 3,100 | 24 | £410 | 25 | 2.50, 1.20, 0.42"
}

test "no table runs off the side of an A4 sheet" {
  tab = open_at(["Report"])
  tab.resize(657, 1000)
  tab.set_printing(true)
  for section in ["tipping-points", "darkness", "costs", "scoring", "assumptions"] {
    // A table's padding hangs ten pixels into each margin.
    expect tab.bounding_box(css(".{section} table")).width <= 657.0 + 20.0
  }
}

test "an author who's still being typed is printed, and outlasts a reload" {
  tab = open_at(["Report"])
  tab.type("Author", "R. Okafor")
  expect tab.texts(css(".paper > header dd"))[1] == "R. Okafor"
  tab.reload()
  tab.click("Report")
  expect tab.value("Author") == "R. Okafor"
}

test "one undo takes back all that was typed in a field" {
  tab = open_at(["Report"])
  for label in ["Committee", "Author"] {
    for so_far in ["R", "R.", "R. O"] { tab.type(label, so_far) }
  }

  tab.click("Undo")
  expect tab.texts(css(".paper > header dd"))[..2] == ["R. O", "Borough Lighting Engineer"]
}

test "a report that's left open overnight has the new day's date" {
  set_time_limit(2m)
  tab = open_at(["Report"])
  expect tab.is_visible("1 March 2027")
  wait(24h)
  expect tab.is_visible("2 March 2027")
}

test "a lantern that's named by its product code doesn't push the report off a phone" {
  tab = open_at(["Lanterns", "Edit Curlew"])
  tab.type(field("name"), "URBAN_LED_MK2_4000K_DW50_24W")
  for control in ["Save", "Report"] { tab.click(control) }
  tab.resize(360, 740)
  expect not tab.overflows_horizontally(css("html"))
}

test "a recommended scheme has its figures, a schedule, and the data of its unticked lantern" {
  tab = open_with(with_gap_mix())
  for control in ["Compare Bittern", "Report"] { tab.click(control) }
  expect tab.texts(css(".entry header > *"))[..3]
    == ["Gap mix", "Dunlin, with Bittern on columns 3 and 6", "Recommended"]
  expect tab.texts(css(".total"))[0] == "65.55"
  expect tab.texts(css(".levels"))[0]
    == "The pavements average 3.63 lux, and 1.15 at their darkest. No dark patches."
  expect rows(tab, "darkness")[0] == "Gap mix | None | 43 m | 95 m (lamp 3)"
  expect rows(tab, "costs")[0] == "Gap mix | 415.8 kWh | £2,040 | £2,704 | £1,200 | £5,944"
  expect rows(tab, "column-schedule") == [
    "1 | 10 m | Left | Dunlin",
    "2 | 34 m | Right | Dunlin",
    "3 | 62 m | Left | Bittern",
    "4 | 110 m | Right | Dunlin",
    "5 | 136 m | Left | Dunlin",
    "6 | 168 m | Right | Bittern",
  ]

  expect tab.texts(css(".assumptions tbody tr > :first-child"))
    == ["Dunlin", "Bittern", "Curlew", "Avocet"]
  expect tab.has_text(css(".assumptions"), "adds up the columns' own figures")
  expect tab.has_text(css(".scoring"), "Schemes come after the lanterns, oldest first.")
}

test "a scheme that isn't recommended has no schedule, and a report without one says nothing of them" {
  var project = sample_project()
  project.save_scheme(dunlin_with("Thrifty", [(3, "Egret")]))
  tab = open_with(project)
  tab.click("Report")
  expect tab.count(css(".column-schedule")) == 0 and rows(tab, "assumptions").size == 5
  for control in ["Compare", "Compare Thrifty", "Report"] { tab.click(control) }
  expect not tab.screen().lower_ascii().contains("scheme") and rows(tab, "assumptions").size == 4
}

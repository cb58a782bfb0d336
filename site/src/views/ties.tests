// How the comparison and the report settle totals that are equal, or that only look equal.
import test_tabs { BrowserTab, css, open_tab }
import ../rules/lantern { Lantern }
import ../rules/project { Project }
import ../rules/samples { sample_project }
import ../rules/scheme { Scheme }
import ./helpers { begin_scheme, expect_verdict, on_card, open_at, open_with, open_with_weights }

with test_tabs

fn curlew() -> Lantern { sample_project().catalogue[2].lantern }

// The samples, with this lantern added as Heron.
fn with_heron(sheet: Lantern) -> Project {
  var project = sample_project()
  project.save_lantern(Lantern { ..sheet, name: "Heron" })
  project
}

fn expect_tie(tab: BrowserTab, winner: Str, loser: Str, total: Str, reason: Str) {
  expect tab.texts(css(".verdict h2")) == ["{winner} is recommended for Alder Road"]
  expect tab.texts(css(".verdict p"))[0]
    .starts_with("It has {total} points out of 100, as does {loser}, and is preferred {reason}")
  expect tab.texts(css("[aria-label={loser}] .badge")) == ["Ranked 2"]
}

// The first three options in the report's financial table, and their lifetime costs.
fn first_costs(tab: BrowserTab) -> List<Text> {
  tab.texts(css(".costs tbody tr > :is(:first-child, :last-child)")).first_items(6)
}

test "the cheaper of two identical lanterns is recommended, and a mixture of them is between" {
  set_time_limit(2m)
  tab = open_with(with_heron(Lantern { ..curlew(), price: 396 }))
  expect_tie(tab, "Heron", "Curlew", "58.80", "because it costs less.")
  expect tab.texts(css(".weight-cost .tipping")) == ["Bittern wins at 10 and Avocet wins at 58."]
  expect tab.attribute(css(".weight-cost .leads > :nth-child(2)"), "title")
    == "Heron wins from 11 to 57"

  begin_scheme(tab, "Mix", main: "Curlew")
  tab.type("Lantern on column 1", "Heron")
  for control in ["Save", "Report"] { tab.click(control) }
  expect tab.texts(css(".entry .total"))[..3] == ["58.80", "58.80", "58.80"]
  expect first_costs(tab) == ["Heron", "£7,206", "Mix", "£7,276", "Curlew", "£7,290"]
}

test "a brighter darkest point counts before a lower cost" {
  tab = open_with(with_heron(Lantern { ..curlew(), price: 396, lumens: 3090 }))
  expect tab.texts(css(":is([aria-label=Curlew], [aria-label=Heron]) .caption span"))
    == ["Darkest 1.21 lux", "Darkest 1.20 lux"]
  expect_tie(tab, "Curlew", "Heron", "58.80", "because its darkest point is brighter.")
}

test "at the same cost, less energy settles a tie, even when it has no weight" {
  var project = with_heron(Lantern { ..curlew(), watts: 23, price: 432 })
  for name in ["Avocet", "Bittern", "Dunlin"] { project.tick_lantern(name, false) }
  project.brief.set_weight(:energy, 0)
  tab = open_with(project)
  expect_tie(tab, "Heron", "Curlew", "56.07", "because it uses less energy.")
  tab.click("Report")
  expect first_costs(tab) == ["Heron", "£7,290", "Curlew", "£7,290"]
}

test "with the same energy too, less spill settles a tie" {
  var project = with_heron(curlew())
  project.save_lantern(Lantern { ..curlew(), lumens: 3110 }, replaces: "Curlew")
  tab = open_with(project)
  expect tab.has_text(css("[aria-label=Curlew] .breakdown"), "1.68 lux")
  expect tab.has_text(css("[aria-label=Heron] .breakdown"), "1.67 lux")
  expect_tie(tab, "Heron", "Curlew", "58.80", "because it spills less light.")
}

test "with the same spill too, more even light settles a tie" {
  tab = open_with(with_heron(Lantern { ..curlew(), lumens: 3095 }))
  expect tab.has_text(css("[aria-label=Curlew] .breakdown"), "26.8%")
  expect tab.has_text(css("[aria-label=Heron] .breakdown"), "26.9%")
  expect_tie(tab, "Heron", "Curlew", "58.80", "because its light is more even.")
}

test "only an exact copy loses for being listed later" {
  tab = open_with(with_heron(curlew()))
  expect_tie(tab, "Curlew", "Heron", "58.80", "only because it is listed first.")
}

test "a true tie goes to the brighter darkest point" {
  expect_verdict(
    open_with_weights([0, 5, 10, 5]),
    "Curlew",
    "It has 67.50 points out of 100, as does Avocet, "
      + "and is preferred because its darkest point is brighter.",
  )
}

test "a lead that's too small to show still wins, though the runner-up is brighter" {
  tab = open_with_weights([61, 45, 40, 15])
  expect tab.texts(css(".total"))[1..3] == ["57.40", "57.40"]
  expect_verdict(
    tab,
    "Curlew",
    "It has 57.40 points out of 100, which is less than 0.01 more than Bittern.",
  )

  expect tab.texts(css(".weight-evenness .tipping")) == ["Avocet wins at 1 and Bittern wins at 62."]
}

test "a scheme of one lantern ties with it" {
  tab = open_tab("/")
  begin_scheme(tab, "All Curlew", main: "Curlew")
  for control in ["Save", "Compare"] { tab.click(control) }
  expect on_card(tab, "All Curlew", ".badge, header p, .total")
    == ["Ranked 2", "Curlew on every column", "58.80"]
  expect on_card(tab, "All Curlew", ".breakdown, .caption")
    == tab.texts(css(".leader :is(.breakdown, .caption)"))
}

test "a tie goes to the lantern, and then to the older scheme" {
  var project = sample_project()
  project.save_scheme(Scheme("Alder Road", "Older", "Curlew"))
  project.save_scheme(Scheme("Alder Road", "Newer", "Curlew"))
  project.save_scheme(Scheme("Alder Road", "Still older", "Curlew"), replaces: "Older")
  tab = open_with(project)
  expect tab.texts(css(".option h3"))[4..] == ["Still older", "Newer"]
  expect tab.texts(css(".option .badge"))[2..]
    == ["Recommended", "Below minimum", "Ranked 2", "Ranked 3"]
}

test "the report says why totals that look alike needn't go to the brighter option" {
  tab = open_with_weights([61, 45, 40, 15])
  tab.click("Report")
  expect tab.texts(css(".entry :is(h4, .total)"))[..4] == ["Curlew", "57.40", "Bittern", "57.40"]
  expect tab.has_text(css(".recommendation"), "which is less than 0.01 more than Bittern.")
  expect tab.has_text(css(".scoring"), "Options are ranked on their totals before rounding.")
}

test "the report gives the order in which equal totals are settled" {
  tab = open_at(["Report"])
  expect tab.has_text(
    css(".scoring"),
    "Totals that are exactly equal go to the first of these that parts them, whatever the weights: "
      + "the brighter darkest point at full output, the lower lifetime cost for the whole street, "
      + "less energy for the whole street, the lower spill figure, the higher evenness figure, and "
      + "then the first in the catalogue.",
  )
}

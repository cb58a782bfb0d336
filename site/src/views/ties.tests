// How equal totals are settled, as the comparison and the report show it.
import test_tabs { BrowserTab, css }
import ../rules/lantern { Lantern }
import ../rules/project { Project }
import ../rules/samples { sample_project }
import ./helpers { open_with }

with test_tabs

fn curlew() -> Lantern { sample_project().catalogue[2].lantern }

// The samples, with this lantern added as Heron.
fn with_heron(sheet: Lantern) -> Project {
  var project = sample_project()
  project.save_lantern(Lantern { ..sheet, name: "Heron" })
  project
}

fn expect_tie(tab: BrowserTab, winner: Str, loser: Str, total: Str, reason: Str) {
  expect tab.texts(css(".verdict h2")) == ["{winner} is recommended for Alder Road"]
  expect tab.texts(css(".verdict p"))[0]
    .starts_with("It has {total} points out of 100, as does {loser}, and is preferred {reason}")
  expect tab.texts(css("[aria-label={loser}] .badge")) == ["Ranked 2"]
}

// The first three options in the report's financial table, and their lifetime costs.
fn first_costs(tab: BrowserTab) -> List<Text> {
  tab.texts(css(".costs tbody tr > :is(:first-child, :last-child)")).first_items(6)
}

test "the cheaper of two identical lanterns is recommended, and a mixture of them is between" {
  set_time_limit(2m)
  tab = open_with(with_heron(Lantern { ..curlew(), price: 396 }))
  expect_tie(tab, "Heron", "Curlew", "58.80", "because it costs less.")
  expect tab.texts(css(".weight-cost .tipping")) == ["Bittern wins at 10 and Avocet wins at 58."]
  expect tab.attribute(css(".weight-cost .leads > :nth-child(2)"), "title")
    == "Heron wins from 11 to 57"

  for control in ["Lanterns", "Add a scheme"] { tab.click(control) }
  tab.type("Name", "Mix")
  tab.type("Main lantern", "Curlew")
  tab.type("Lantern on column 1", "Heron")
  for control in ["Save", "Report"] { tab.click(control) }
  expect tab.texts(css(".entry .total"))[..3] == ["58.80", "58.80", "58.80"]
  expect first_costs(tab) == ["Heron", "£7,206", "Mix", "£7,276", "Curlew", "£7,290"]
}

test "a brighter darkest point counts before a lower cost" {
  tab = open_with(with_heron(Lantern { ..curlew(), price: 396, lumens: 3090 }))
  expect tab.texts(css(":is([aria-label=Curlew], [aria-label=Heron]) .caption span"))
    == ["Darkest 1.21 lux", "Darkest 1.20 lux"]
  expect_tie(tab, "Curlew", "Heron", "58.80", "because its darkest point is brighter.")
}

test "at the same cost, less energy settles a tie, even when it has no weight" {
  var project = with_heron(Lantern { ..curlew(), watts: 23, price: 432 })
  for name in ["Avocet", "Bittern", "Dunlin"] { project.tick_lantern(name, false) }
  project.brief.set_weight(:energy, 0)
  tab = open_with(project)
  expect_tie(tab, "Heron", "Curlew", "56.07", "because it uses less energy.")
  tab.click("Report")
  expect first_costs(tab) == ["Heron", "£7,290", "Curlew", "£7,290"]
}

test "with the same energy too, less spill settles a tie" {
  var project = with_heron(curlew())
  project.save_lantern(Lantern { ..curlew(), lumens: 3110 }, replaces: "Curlew")
  tab = open_with(project)
  expect tab.has_text(css("[aria-label=Curlew] .breakdown"), "1.68 lux")
  expect tab.has_text(css("[aria-label=Heron] .breakdown"), "1.67 lux")
  expect_tie(tab, "Heron", "Curlew", "58.80", "because it spills less light.")
}

test "with the same spill too, more even light settles a tie" {
  tab = open_with(with_heron(Lantern { ..curlew(), lumens: 3095 }))
  expect tab.has_text(css("[aria-label=Curlew] .breakdown"), "26.8%")
  expect tab.has_text(css("[aria-label=Heron] .breakdown"), "26.9%")
  expect_tie(tab, "Heron", "Curlew", "58.80", "because its light is more even.")
}

test "only an exact copy loses for being listed later" {
  tab = open_with(with_heron(curlew()))
  expect_tie(tab, "Curlew", "Heron", "58.80", "only because it is listed first.")
}

// The figures here come from a separate implementation of the report's stated method.
import test_tabs { css, open_tab }
import ../rules/fixtures { dunlin_with, with_gap_mix }
import ../rules/samples { sample_project }
import ./helpers { expect_verdict, first_totals, open_with, open_with_weights }

with test_tabs

test "each total is printed above its contributions and their working" {
  tab = open_tab("/")
  expect tab.texts(css(".option h3")) == ["Avocet", "Bittern", "Curlew", "Dunlin"]
  expect tab.texts(css(".total")) == first_totals
  expect tab.texts(css(".leader .contribution")) == ["14.70", "16.75", "15.50", "11.85"]
  expect tab.texts(css(".leader .working")) == [
    "26.8% earns 42% of 35",
    "79.2 kWh earns 67% of 25",
    "£1,215 earns 62% of 25",
    "1.67 lux earns 79% of 15",
  ]
}

test "doubling every weight changes nothing on the cards" {
  tab = open_with_weights([70, 50, 50, 30])
  expect tab.texts(css(".option")) == open_tab("/", browser: "other").texts(css(".option"))
  expect tab.texts(css("[aria-label=Avocet] .breakdown :is(p > *, dd)"))[..4]
    == ["Total out of 100", "56.50", "12.95", "24.6% earns 37% of 35"]
  expect_verdict(tab, "Curlew", "It has 58.80 points out of 100, which is 1.75 more than Bittern.")
  expect tab.value("Evenness slider") == "70"
  expect tab.texts(css(".weight-evenness .tipping")) == ["Bittern wins at 83."]
}

test "weights that add up to more than 100 give marks out of 100" {
  tab = open_with_weights([35, 30, 25, 15])
  expect tab.texts(css(".total")) == ["56.90", "56.57", "59.19", "68.76"]
  expect_verdict(tab, "Curlew", "It has 59.19 points out of 100, which is 2.29 more than Avocet.")
  expect tab.texts(css(".leader .contribution")) == ["14.00", "19.14", "14.76", "11.29"]
  expect tab.texts(css(".leader .working"))[1] == "79.2 kWh earns 67% of 28.57"
}

test "weights that add up to less than 100 give marks out of 100" {
  tab = open_with_weights([35, 0, 25, 15])
  expect tab.texts(css(".total")) == ["53.67", "60.40", "56.07", "61.47"]
  expect_verdict(tab, "Bittern", "It has 60.40 points out of 100, which is 4.33 more than Curlew.")
  expect tab.texts(css(".leader .contribution")) == ["33.13", "0.00", "16.67", "10.60"]
  expect tab.texts(css(".leader .working"))[3] == "3.79 lux earns 53% of 20"
}

test "a weight that's the only one has all the marks" {
  tab = open_with_weights([0, 1, 0, 0])
  expect tab.texts(css(".total")) == ["65.00", "47.00", "67.00", "87.00"]
  expect tab.texts(css("[aria-label=Curlew] .working"))[..2]
    == ["26.8% earns 42% of 0", "79.2 kWh earns 67% of 100"]
}

test "the printed contributions add up where their nearest hundredths wouldn't" {
  tab = open_with_weights([35, 28, 25, 15])
  expect tab.texts(css(".leader :is(.total, .contribution)"))
    == ["59.04", "14.27", "18.21", "15.05", "11.51"]
}

test "each card has its standing, and the highest total is ruled out" {
  tab = open_tab("/")
  expect tab.texts(css(".option .badge"))
    == ["Ranked 3", "Ranked 2", "Recommended", "Below minimum"]
}

test "a bar's length is its score" {
  tab = open_tab("/")
  style = tab.attribute(css(".leader dl > :first-child .bar span"), "style") else ""
  expect style.contains("width: 42%")
}

test "strips in one row stay level, however much a scheme's card has to say" {
  set_time_limit(2m)
  var project = sample_project()
  project.save_scheme(dunlin_with("Medley", [
    (1, "Avocet"), (2, "Bittern"), (3, "Curlew"), (4, "Egret"), (5, "Fulmar"),
  ]))
  project.tick_lantern("Avocet", false)
  tab = open_with(project)
  for width in [360, 768, 1440] {
    tab.resize(width, 800)
    (cards, strips) =
      (tab.bounding_boxes(css(".option")), tab.bounding_boxes(css(".option .strip")))
    expect cards[3].y == cards[2].y and strips[3].y == strips[2].y
  }
}

test "contributions in one row stay level when a long share takes one card's working onto two lines" {
  set_time_limit(2m)
  tab = open_with(with_gap_mix())
  tab.type("Spill slider", "41")
  for width in [360, 375, 390, 1265, 1280] {
    tab.resize(width, 800)
    tops = ["Avocet", "Bittern"].map(name => {
      tab.bounding_boxes(css("[aria-label={name}] .contribution")).map(box => box.y.round())
    })

    expect tops[0].size == 4 and tops[0] == tops[1]
  }
}

// The figures here come from a separate implementation of the report's stated method.
import test_tabs { css, open_tab }

with test_tabs

test "each total is printed above its contributions and their working" {
  tab = open_tab("/")
  expect tab.texts(css(".option h3")) == ["Avocet", "Bittern", "Curlew", "Dunlin"]
  expect tab.texts(css(".total")) == ["56.50", "57.05", "58.80", "67.85"]
  expect tab.texts(css(".leader .contribution")) == ["14.70", "16.75", "15.50", "11.85"]
  expect tab.texts(css(".leader .working")) == [
    "26.8% earns 42% of 35",
    "79.2 kWh earns 67% of 25",
    "£1,215 earns 62% of 25",
    "1.67 lux earns 79% of 15",
  ]
}

test "the highest total is ruled out, and its strip shows why" {
  tab = open_tab("/")
  expect tab.texts(css(".option .badge"))
    == ["Ranked 3", "Ranked 2", "Recommended", "Below minimum"]
  expect tab.texts(css(".caption span"))
    == ["1.15", "1.96", "1.21", "0.68"].map(it => "Darkest {it} lux")
  expect tab.texts(css(".has-dark strong")) == ["35 m dark in 3 patches"]
  expect tab.count(css(".option .patch")) == 3

  patch = css("[aria-label=Dunlin] [title='Right pavement dark from 75 to 92 m']")
  style = tab.attribute(patch, "style") else ""
  expect ["left: 63.64%", "top: 48.89%", "width: 9.09%", "height: 9.44%"].all(
    it => style.contains(it)
  )
}

test "each strip draws its own lantern's pools" {
  tab = open_tab("/")

  // Dunlin peaks at about 7 lux, and the eighth band begins at 7.5.
  expect tab.attribute(css("[aria-label=Dunlin] .band-7"), "d") == ""
  pools = tab.attribute(css("[aria-label=Avocet] .band-7"), "d") else ""
  expect pools.bytes.count(letter => letter == 'M') == 6
}

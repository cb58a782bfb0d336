// The figures here come from a separate implementation of the report's stated method.
import test_tabs { BrowserTab, css, open_tab }
import ./helpers { first_totals, open_with_weights }

with test_tabs

test "each total is printed above its contributions and their working" {
  tab = open_tab("/")
  expect tab.texts(css(".option h3")) == ["Avocet", "Bittern", "Curlew", "Dunlin"]
  expect tab.texts(css(".total")) == first_totals
  expect tab.texts(css(".leader .contribution")) == ["14.70", "16.75", "15.50", "11.85"]
  expect tab.texts(css(".leader .working")) == [
    "26.8% earns 42% of 35",
    "79.2 kWh earns 67% of 25",
    "£1,215 earns 62% of 25",
    "1.67 lux earns 79% of 15",
  ]
}

fn expect_verdict(tab: BrowserTab, leader: Str, sentence: Str) {
  expect tab.texts(css(".leader h3")) == [leader]
  expect tab.texts(css(".verdict p")) == [
    "{sentence} Dunlin is ruled out, whatever its score, for falling below the minimum of 1.00 lux.",
  ]
}

test "doubling every weight changes nothing on the cards" {
  tab = open_with_weights([70, 50, 50, 30])
  expect tab.texts(css(".option")) == open_tab("/", browser: "other").texts(css(".option"))
  expect tab.texts(css("[aria-label=Avocet] .breakdown :is(p > *, dd)"))[..4]
    == ["Total out of 100", "56.50", "12.95", "24.6% earns 37% of 35"]
  expect_verdict(tab, "Curlew", "It has 58.80 points out of 100, which is 1.75 more than Bittern.")
  expect tab.value("Evenness slider") == "70"
  expect tab.texts(css(".weight-evenness .tipping")) == ["Bittern wins at 83."]
}

test "weights that add up to more than 100 give marks out of 100" {
  tab = open_with_weights([35, 30, 25, 15])
  expect tab.texts(css(".total")) == ["56.90", "56.57", "59.19", "68.76"]
  expect_verdict(tab, "Curlew", "It has 59.19 points out of 100, which is 2.29 more than Avocet.")
  expect tab.texts(css(".leader .contribution")) == ["14.00", "19.14", "14.76", "11.29"]
  expect tab.texts(css(".leader .working"))[1] == "79.2 kWh earns 67% of 28.57"
}

test "weights that add up to less than 100 give marks out of 100" {
  tab = open_with_weights([35, 0, 25, 15])
  expect tab.texts(css(".total")) == ["53.67", "60.40", "56.07", "61.47"]
  expect_verdict(tab, "Bittern", "It has 60.40 points out of 100, which is 4.33 more than Curlew.")
  expect tab.texts(css(".leader .contribution")) == ["33.13", "0.00", "16.67", "10.60"]
  expect tab.texts(css(".leader .working"))[3] == "3.79 lux earns 53% of 20"
}

test "a weight that's the only one has all the marks" {
  tab = open_with_weights([0, 1, 0, 0])
  expect tab.texts(css(".total")) == ["65.00", "47.00", "67.00", "87.00"]
  expect tab.texts(css("[aria-label=Curlew] .working"))[..2]
    == ["26.8% earns 42% of 0", "79.2 kWh earns 67% of 100"]
}

test "a lead that's too small to show still wins, though the runner-up is brighter" {
  tab = open_with_weights([61, 45, 40, 15])
  expect tab.texts(css(".total"))[1..3] == ["57.40", "57.40"]
  expect_verdict(
    tab,
    "Curlew",
    "It has 57.40 points out of 100, which is less than 0.01 more than Bittern.",
  )

  expect tab.texts(css(".weight-evenness .tipping")) == ["Avocet wins at 1 and Bittern wins at 62."]
}

test "a true tie goes to the brighter darkest point" {
  expect_verdict(
    open_with_weights([0, 5, 10, 5]),
    "Curlew",
    "It has 67.50 points out of 100, as does Avocet, "
      + "and is preferred because its darkest point is brighter.",
  )
}

test "the printed contributions add up where their nearest hundredths wouldn't" {
  tab = open_with_weights([35, 28, 25, 15])
  expect tab.texts(css(".leader :is(.total, .contribution)"))
    == ["59.04", "14.27", "18.21", "15.05", "11.51"]
}

test "the highest total is ruled out, and its strip shows why" {
  tab = open_tab("/")
  expect tab.texts(css(".option .badge"))
    == ["Ranked 3", "Ranked 2", "Recommended", "Below minimum"]
  expect tab.texts(css(".caption span"))
    == ["1.15", "1.96", "1.21", "0.68"].map(it => "Darkest {it} lux")
  expect tab.texts(css(".has-dark strong")) == ["35 m dark in 3 patches"]
  expect tab.count(css(".option .patch")) == 3

  patch = css("[aria-label=Dunlin] [aria-label='Right pavement dark from 75 to 92 m']")
  style = tab.attribute(patch, "style") else ""
  for (name, percent) in [("left", 70.0), ("top", 48.89), ("width", 7.5), ("height", 9.44)] {
    expect style.contains("{name}: calc({percent}% + 0px)")
  }
}

test "each strip draws its own lantern's pools" {
  tab = open_tab("/")

  // Dunlin peaks at about 7 lux, and the eighth band begins at 7.5.
  expect tab.attribute(css("[aria-label=Dunlin] .band-7"), "d") == ""
  pools = tab.attribute(css("[aria-label=Avocet] .band-7"), "d") else ""
  expect pools.bytes.count(letter => letter == 'M') == 6
}

// The middle of an element, in metres along Alder Road and to the right of its centre line as
// they're drawn, which puts each kerb at 4.4.
fn place_of(tab: BrowserTab, selector: Str) -> (F64, F64) {
  strip = tab.bounding_box(css("[aria-label=Avocet] .strip"))
  box = tab.bounding_box(css("[aria-label=Avocet] {selector}"))
  along = 1.0 - (box.y + box.height / 2.0 - strip.y) / strip.height
  across = (box.x + box.width / 2.0 - strip.x) / strip.width - 0.5
  (along * 180.0, across * 22.0)
}

test "the lamps, and the pools beneath them, are drawn where the columns stand" {
  tab = open_tab("/")
  (along, across) = place_of(tab, "[aria-label='Knock out lamp 3']")

  // The marker is 24 pixels wide, and stands 2 from the kerb.
  metres_a_pixel = 22.0 / tab.bounding_box(css("[aria-label=Avocet] .strip")).width
  expect along.is_near(62.0, 0.5) and across.is_near(-4.4 + 14.0 * metres_a_pixel, 0.1)

  // Without the last lamp, the bright pools run from the one at 10 m to the one at 136 m.
  tab.type("Failed lamp", "Lamp 6 out")
  expect place_of(tab, ".band-7").0.is_near(73.0, 1.0)
  expect place_of(tab, ".roadside-left").1.is_near(-7.7, 0.5)
}

test "each house front glows by the light that falls on it" {
  tab = open_tab("/")

  // Curlew's shield spares the house behind column 3, but not the one opposite.
  (side, glow) = each(("left", "0.12"), ("right", "0.28"))
  front = css("[aria-label=Curlew] .roadside-{side} .front[x='60.6']")
  expect tab.attribute(front, "opacity") == glow
}

test "a bar's length is its score" {
  tab = open_tab("/")
  style = tab.attribute(css(".leader dl > :first-child .bar span"), "style") else ""
  expect style.contains("width: 42%")
}

test "on a phone, a caption's second line starts below its first, clear of the card's edge" {
  tab = open_tab("/")
  tab.resize(390, 800)
  tab.type("Failed lamp", "Lamp 3 out")
  card = tab.bounding_box(css("[aria-label=Avocet]"))
  first = tab.bounding_box(css("[aria-label=Avocet] strong", text: "75 m dark in 2 patches"))
  second = tab.bounding_box(css("[aria-label=Avocet] span", text: "Darkest 0.30 lux"))
  expect second.y >= first.y + first.height and second.x == first.x
  expect first.x >= card.x + 8.0
}

test "at any width, every caption is two lines, set in on a band that's joined to its strip" {
  set_time_limit(2m)
  tab = open_tab("/")
  for name in ["Egret", "Fulmar", "Godwit"] { tab.click("Compare {name}") }
  tab.type("Failed lamp", each("All lamps working", "Lamp 3 out"))
  for width in [320, 360, 390, 768, 1024, 1280, 1920] {
    tab.resize(width, 800)
    strips = tab.bounding_boxes(css(".option .strip"))
    bands = tab.bounding_boxes(css(".caption"))
    lines = tab.bounding_boxes(css(".caption > *"))
    expect (strips.size, bands.size, lines.size) == (7, 7, 14)

    for i, strip in strips {
      (band, first, second) = (bands[i], lines[2 * i], lines[2 * i + 1])
      expect (band.x, band.y, band.width) == (strip.x, strip.y + strip.height, strip.width)
      expect second.y >= first.y + first.height
      for line in [first, second] {
        expect line.x >= band.x + 8.0 and line.x + line.width <= band.x + band.width - 8.0
      }
    }
  }
}

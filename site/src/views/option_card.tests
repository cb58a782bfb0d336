// The figures here come from a separate implementation of the report's stated method.
import test_tabs { BrowserTab, css, open_tab }

with test_tabs

test "each total is printed above its contributions and their working" {
  tab = open_tab("/")
  expect tab.texts(css(".option h3")) == ["Avocet", "Bittern", "Curlew", "Dunlin"]
  expect tab.texts(css(".total")) == ["56.50", "57.05", "58.80", "67.85"]
  expect tab.texts(css(".leader .contribution")) == ["14.70", "16.75", "15.50", "11.85"]
  expect tab.texts(css(".leader .working")) == [
    "26.8% earns 42% of 35",
    "79.2 kWh earns 67% of 25",
    "£1,215 earns 62% of 25",
    "1.67 lux earns 79% of 15",
  ]
}

test "the highest total is ruled out, and its strip shows why" {
  tab = open_tab("/")
  expect tab.texts(css(".option .badge"))
    == ["Ranked 3", "Ranked 2", "Recommended", "Below minimum"]
  expect tab.texts(css(".caption span"))
    == ["1.15", "1.96", "1.21", "0.68"].map(it => "Darkest {it} lux")
  expect tab.texts(css(".has-dark strong")) == ["35 m dark in 3 patches"]
  expect tab.count(css(".option .patch")) == 3

  patch = css("[aria-label=Dunlin] [aria-label='Right pavement dark from 75 to 92 m']")
  style = tab.attribute(patch, "style") else ""
  for (name, percent) in [("left", 70.0), ("top", 48.89), ("width", 7.5), ("height", 9.44)] {
    expect style.contains("{name}: calc({percent}% + 0px)")
  }
}

test "each strip draws its own lantern's pools" {
  tab = open_tab("/")

  // Dunlin peaks at about 7 lux, and the eighth band begins at 7.5.
  expect tab.attribute(css("[aria-label=Dunlin] .band-7"), "d") == ""
  pools = tab.attribute(css("[aria-label=Avocet] .band-7"), "d") else ""
  expect pools.bytes.count(letter => letter == 'M') == 6
}

// The middle of an element, in metres along Alder Road and to the right of its centre line as
// they're drawn, which puts each kerb at 4.4.
fn place_of(tab: BrowserTab, selector: Str) -> (F64, F64) {
  strip = tab.bounding_box(css("[aria-label=Avocet] .strip"))
  box = tab.bounding_box(css("[aria-label=Avocet] {selector}"))
  along = 1.0 - (box.y + box.height / 2.0 - strip.y) / strip.height
  across = (box.x + box.width / 2.0 - strip.x) / strip.width - 0.5
  (along * 180.0, across * 22.0)
}

test "the lamps, and the pools beneath them, are drawn where the columns stand" {
  tab = open_tab("/")
  (along, across) = place_of(tab, "[aria-label='Knock out lamp 3']")

  // The marker is 24 pixels wide, and stands 2 from the kerb.
  metres_a_pixel = 22.0 / tab.bounding_box(css("[aria-label=Avocet] .strip")).width
  expect along.is_near(62.0, 0.5) and across.is_near(-4.4 + 14.0 * metres_a_pixel, 0.1)

  // Without the last lamp, the bright pools run from the one at 10 m to the one at 136 m.
  tab.type("Failed lamp", "Lamp 6 out")
  expect place_of(tab, ".band-7").0.is_near(73.0, 1.0)
  expect place_of(tab, ".roadside-left").1.is_near(-7.7, 0.5)
}

test "each house front glows by the light that falls on it" {
  tab = open_tab("/")

  // Curlew's shield spares the house behind column 3, but not the one opposite.
  (side, glow) = each(("left", "0.12"), ("right", "0.28"))
  front = css("[aria-label=Curlew] .roadside-{side} .front[x='60.6']")
  expect tab.attribute(front, "opacity") == glow
}

test "a bar's length is its score" {
  tab = open_tab("/")
  style = tab.attribute(css(".leader dl > :first-child .bar span"), "style") else ""
  expect style.contains("width: 42%")
}

test "on a phone, a caption's second line starts below its first, clear of the card's edge" {
  tab = open_tab("/")
  tab.resize(390, 800)
  tab.type("Failed lamp", "Lamp 3 out")
  card = tab.bounding_box(css("[aria-label=Avocet]"))
  first = tab.bounding_box(css("[aria-label=Avocet] strong", text: "75 m dark in 2 patches"))
  second = tab.bounding_box(css("[aria-label=Avocet] span", text: "Darkest 0.30 lux"))
  expect second.y >= first.y + first.height and second.x == first.x
  expect first.x >= card.x + 8.0
}

test "at any width, every caption is two lines, set in on a band that's joined to its strip" {
  set_time_limit(2m)
  tab = open_tab("/")
  for name in ["Egret", "Fulmar", "Godwit"] { tab.click("Compare {name}") }
  tab.type("Failed lamp", each("All lamps working", "Lamp 3 out"))
  for width in [320, 360, 390, 768, 1024, 1280, 1920] {
    tab.resize(width, 800)
    strips = tab.bounding_boxes(css(".option .strip"))
    bands = tab.bounding_boxes(css(".caption"))
    lines = tab.bounding_boxes(css(".caption > *"))
    expect (strips.size, bands.size, lines.size) == (7, 7, 14)

    for i, strip in strips {
      (band, first, second) = (bands[i], lines[2 * i], lines[2 * i + 1])
      expect (band.x, band.y, band.width) == (strip.x, strip.y + strip.height, strip.width)
      expect second.y >= first.y + first.height
      for line in [first, second] {
        expect line.x >= band.x + 8.0 and line.x + line.width <= band.x + band.width - 8.0
      }
    }
  }
}

import test_tabs { BrowserTab, css }
import ../rules/fixtures { scheme_with, with_long_road }
import ../rules/lantern { LanternName }
import ./helpers { open_with }

with test_tabs

// The scheme has each of the seven lanterns on four or five of 30 columns.
fn open_long_scheme(name: LanternName) -> BrowserTab {
  var project = with_long_road(columns: 30, apart: 13)
  columns = project.street().in_order()
  placed = List.filled_by(30, i => (columns[i], project.catalogue[i % 7].lantern.name))
  others = placed.filter(it => it.1 != "Avocet")
  project.save_scheme(scheme_with("Long Road", name, "Avocet", others))
  tab = open_with(project)
  tab.click("Lanterns")
  tab
}

test "a long name is shown whole, beside a long account of what goes where" {
  set_time_limit(2m)
  name = each("Scheme number 1 of the long st", "WWWWWWWWWWWWWWWWWWWWWWWWWWWWWW")
  tab = open_long_scheme(name)
  for width in [1280, 800, 360] {
    tab.resize(width, 900)
    expect tab.texts(css(".schemes .tick-box")) == [name]
    for part in [".schemes .tick-box", ".schemes tbody tr > :has(.tick-box)", "html"] {
      expect not tab.overflows_horizontally(css(part))
    }

    (row, label) =
      (tab.bounding_box(css(".schemes tbody tr")), tab.bounding_box(css(".schemes .tick-box")))
    expect label.y >= row.y and label.y + label.height <= row.y + row.height
    expect row.x + row.width <= F64(width)
  }
}

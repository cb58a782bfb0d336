import test_tabs { BrowserTab, css }
import ../rules/lantern { Description, Lantern, LanternName }
import ../rules/samples { sample_project }
import ./helpers { field, open_at, open_with }

with test_tabs

test "the catalogue shows each lantern's data" {
  tab = open_at(["Lanterns"])
  expect tab.texts(css("tr:has([aria-label='Compare Curlew']) > *")).first_items(9)
    == ["Curlew", "Shielded at the rear", "3,100", "24", "£410", "25", "2.50", "1.20", "0.42"]
}

// Opens the list, with these lanterns added after the samples.
fn open_with_lanterns(names: [LanternName], description: Description) -> BrowserTab {
  var project = sample_project()
  for name in names {
    project.save_lantern(Lantern { ..project.catalogue[0].lantern, name, description })
  }

  tab = open_with(project)
  tab.click("Lanterns")
  tab
}

test "names that differ only at their ends are shown whole, beside a long description" {
  set_time_limit(2m)
  names: List<LanternName> = [
    "Northlight Urbis 24LED 3000K",
    "Northlight Urbis 24LED 4000K",
    "NORTHLIGHTURBIS24LED4000KNEMA7",
  ]

  tab = open_with_lanterns(
    names,
    "Side-entry, asymmetric optic with rear shield and a 7-pin NEMA socket",
  )
  for width in [1280, 1024, 800, 360] {
    tab.resize(width, 900)
    expect tab.texts(css(".tick-box"))[7..] == names
    for part in [".tick-box", "tbody tr > *", "html"] {
      expect not tab.overflows_horizontally(css(part))
    }

    // In a narrow window, the figures and buttons may have to be scrolled to.
    if width < 1024 { tab.scroll_by(css(".tick-box", text: "Godwit"), 2000.0, 0.0) }

    for button in tab.bounding_boxes(css(".row-actions button")) {
      expect button.x >= 0.0 and button.x + button.width <= F64(width)
    }

    for control in ["Delete {names[2]}", "Cancel"] { tab.click(control) }
  }
}

test "a sorted list follows an edit, and the cards keep the catalogue's order" {
  tab = open_at(["Lanterns", "Watts"])
  expect tab.texts(css(".tick-box"))
    == ["Dunlin", "Curlew", "Avocet", "Bittern", "Fulmar", "Godwit", "Egret"]

  for control in ["Compare Fulmar", "Edit Dunlin"] { tab.click(control) }
  tab.type(field("watts"), "40")
  tab.click("Save")
  expect tab.texts(css(".tick-box"))
    == ["Curlew", "Avocet", "Bittern", "Fulmar", "Dunlin", "Godwit", "Egret"]

  tab.click("Compare")
  expect tab.texts(css(".option h3")) == ["Avocet", "Bittern", "Curlew", "Dunlin", "Fulmar"]
  expect tab.texts(css(".total")) == ["56.50", "57.05", "58.80", "45.60", "33.70"]
}

import test_tabs { BrowserTab, css, open_tab }
import ../rules/fixtures { with_gap_mix, with_long_road }
import ./helpers { begin_scheme, first_totals, on_card, open_with }

with test_tabs

fn edit_scheme(tab: BrowserTab, name: Str = "Gap mix") {
  for control in ["Lanterns", "Edit {name}"] { tab.click(control) }
}

// What goes where, the dark patches and the total.
fn in_form(tab: BrowserTab) -> List<Text> {
  tab.texts(css("dialog :is(.mixture, .darkness, .total)"))
}

fn save_and_compare(tab: BrowserTab) {
  for control in ["Save", "Compare"] { tab.click(control) }
}

test "a scheme is made by hand, and edited" {
  tab = open_tab("/")
  begin_scheme(tab, " By hand ")
  for number in [3, 4] { tab.type("Lantern on column {number}", "Bittern") }
  expect in_form(tab) == ["Dunlin, with Bittern on columns 3 and 4", "1 m dark in 1 patch", "60.15"]
  expect tab.texts(css("dialog .other-lantern")) == ["3", "4"] and tab.is_disabled("Undo")
  save_and_compare(tab)
  expect tab.texts(css(".total")) == first_totals + ["60.15"]
  expect tab.texts(css(".option h3"))[4..] == ["By hand"]
  expect on_card(tab, "By hand", ".badge, .caption > *")
    == ["Below minimum", "1 m dark in 1 patch", "Darkest 0.95 lux"]
  expect tab.attribute(css("[aria-label='By hand'] .patch"), "aria-label")
    == "Left pavement dark from 179 to 180 m"
  expect tab.texts(css(".leader h3")) == ["Curlew"]

  edit_scheme(tab, name: "By hand")
  tab.type("Lantern on column 3", "Avocet")
  tab.type("Lantern on column 4", "Dunlin")
  save_and_compare(tab)
  expect on_card(tab, "By hand", ".working")[1..3]
    == ["55 kWh earns 83% of 25", "£834 earns 85% of 25"]
  tab.click("Report")
  expect tab.texts(css(".costs tbody tr:last-child > *"))
    == ["By hand", "330 kWh", "£1,655", "£2,146", "£1,200", "£5,001"]

  edit_scheme(tab, name: "By hand")
  tab.type("Main lantern", "Curlew")
  save_and_compare(tab)
  expect on_card(tab, "By hand", "header p") == ["Curlew, with Avocet on column 3"]
}

test "a scheme is marked out of 100 in its form and on its card, and the weights are kept as set" {
  tab = open_tab("/")
  tab.type("Spill slider", "40")
  begin_scheme(tab, "Gap mix")
  for number in [3, 6] { tab.type("Lantern on column {number}", "Bittern") }
  expect tab.texts(css("dialog .outcome .end")) == ["Total 64.64 out of 100"]
  save_and_compare(tab)
  expect on_card(tab, "Gap mix", ".badge, .total, .contribution")
    == ["Recommended", "64.64", "15.12", "14.80", "15.20", "19.52"]
  expect tab.has_text(css(".verdict p"), "which is 1.80 more than Curlew.")
  tab.reload()
  expect ["Evenness", "Energy", "Lifetime cost", "Spill"].map(name => tab.value("{name} weight"))
    == ["35", "25", "25", "40"]
}

test "a scheme has a name of its own on its street" {
  tab = open_tab("/")
  begin_scheme(tab, "All Curlew", main: "Curlew")
  tab.click("Save")
  for (name, message) in [
    ("all curlew", "Another scheme on this street has this name."),
    ("Godwit", "A lantern has this name."),
    ("W".repeat(31), "Give a name of up to 30 letters."),
    (" ", "Give a name of up to 30 letters."),
  ] {
    begin_scheme(tab, name)
    tab.click("Save")
    expect tab.is_visible(message)
    tab.click("Cancel")
  }

  tab.type("Street to appraise", "Foundry Terrace")
  begin_scheme(tab, "All Curlew", main: "Curlew")
  save_and_compare(tab)
  expect tab.texts(css(".option h3"))[4..] == ["All Curlew"]
}

test "a scheme is unticked, keeps that through an edit, and is deleted once that's confirmed" {
  tab = open_with(with_gap_mix())
  edit_scheme(tab)
  tab.click("Save")
  expect tab.count(css("dialog")) == 0 and tab.is_disabled("Undo")
  expect tab.texts(css(".schemes .mixture")) == ["Dunlin, with Bittern on columns 3 and 6"]

  for control in ["Compare Gap mix", "Edit Gap mix"] { tab.click(control) }
  tab.type("Name", "Spare")
  tab.click("Save")
  expect not tab.is_checked("Compare Spare")
  for control in ["Delete Spare", "Cancel", "Delete Spare", "Delete"] { tab.click(control) }
  expect tab.is_visible("This street has no schemes yet.")
  tab.click("Undo")
  expect tab.texts(css(".schemes .tick-box")) == ["Spare"]
}

test "the browser asks before it leaves a scheme's form, just while that has unsaved choices" {
  (label, entry, does_ask) = each(
    ("Name", "Other", true),
    ("Main lantern", "Avocet", true),
    ("Lantern on column 3", "Dunlin", true),
    ("Lantern on column 3", "Bittern", false),
  )

  tab = open_with(with_gap_mix())
  edit_scheme(tab)
  tab.type(label, entry)
  tab.reload()
  expect tab.browser_messages().has("Leave site?") == does_ask
}

fn fill_with(tab: BrowserTab, lantern: Str) {
  tab.type("Fill with", lantern)
  tab.click("Fill the gaps")
}

test "the gaps are filled when she asks, and again once the minimum is held late at night" {
  tab = open_tab("/")
  begin_scheme(tab, "Gap mix")
  tab.type("Fill with", "Bittern")
  expect in_form(tab) == ["Dunlin on every column", "35 m dark in 3 patches", "67.85"]
  tab.click("Fill the gaps")
  expect in_form(tab) == ["Dunlin, with Bittern on columns 3 and 6", "No dark patches", "65.55"]
  expect tab.value("Lantern on column 6") == "Bittern"
  save_and_compare(tab)
  expect tab.is_visible("Gap mix is recommended for Alder Road")

  tab.click("Hold the minimum late at night too")
  edit_scheme(tab)
  expect in_form(tab)[..2] == ["Dunlin, with Bittern on columns 3 and 6", "No dark patches"]
  expect in_form(tab)[2].starts_with("43 m dark in ")
  fill_with(tab, "Bittern")
  expect in_form(tab)[2] == "No dark patches late at night"
  save_and_compare(tab)
  expect on_card(tab, "Gap mix", ".badge, header p, .total")
    == ["Recommended", "Dunlin, with Bittern on columns 1, 3, 4 and 6", "67.50"]
}

test "a fill that fails changes nothing, and one that works keeps what she chose by hand" {
  tab = open_tab("/")
  begin_scheme(tab, "Mix")
  fill_with(tab, "Fulmar")
  expect tab.is_visible("Fulmar can't fill the gaps.")
    and in_form(tab)[0] == "Dunlin on every column"
  tab.type("Lantern on column 3", "Curlew")
  expect not tab.is_visible("Fulmar can't fill the gaps.")
  fill_with(tab, "Bittern")
  expect in_form(tab) == [
    "Dunlin, with Bittern on columns 4 and 6, and Curlew on column 3",
    "No dark patches",
    "62.00",
  ]
}

test "a fill changes nothing where nothing is dark" {
  tab = open_tab("/")
  tab.type("Street to appraise", "Foundry Terrace")
  begin_scheme(tab, "Mix")
  fill_with(tab, "Bittern")
  expect tab.is_visible("There are no gaps to fill.")
    and in_form(tab)[0] == "Dunlin on every column"
}

test "trying each main lantern in turn keeps the columns that have their own" {
  set_time_limit(2m)
  given = each("by hand", "by a fill", "when saved")
  tab = open_tab("/")
  begin_scheme(tab, "Gap mix")
  if given == "by a fill" {
    fill_with(tab, "Bittern")
  } else {
    for number in [3, 6] { tab.type("Lantern on column {number}", "Bittern") }
  }

  if given == "when saved" {
    tab.click("Save")
    edit_scheme(tab)
  }

  for (main, mixture, total) in [
    ("Curlew", "Curlew, with Bittern on columns 3 and 6", "58.15"),
    ("Bittern", "Bittern on every column", "57.05"),
    ("Avocet", "Avocet, with Bittern on columns 3 and 6", "57.55"),
  ] {
    tab.type("Main lantern", main)
    expect tab.texts(css("dialog :is(.mixture, .total)")) == [mixture, total]
  }
}

test "a column follows again once it's given the main lantern, or is saved with it" {
  tab = open_tab("/")
  begin_scheme(tab, "Gap mix")
  for number in [3, 6] { tab.type("Lantern on column {number}", "Bittern") }
  tab.type("Lantern on column 6", "Dunlin")
  tab.type("Main lantern", "Avocet")
  expect in_form(tab)[0] == "Avocet, with Bittern on column 3"

  tab.type("Main lantern", "Bittern")
  tab.click("Save")
  edit_scheme(tab)
  tab.type("Main lantern", "Curlew")
  expect in_form(tab)[0] == "Curlew on every column"
}

test "a fill on the way through a main lantern leaves the other columns their own" {
  tab = open_tab("/")
  begin_scheme(tab, "Mix", main: "Avocet")
  tab.type("Lantern on column 1", "Dunlin")
  tab.type("Main lantern", "Dunlin")
  fill_with(tab, "Bittern")
  tab.type("Main lantern", "Curlew")
  expect in_form(tab)[0] == "Curlew, with Bittern on columns 3 and 6, and Dunlin on column 1"
}

test "a long street is filled at its two ends" {
  set_time_limit(2m)
  var project = with_long_road()
  project.brief.minimum = 3
  tab = open_with(project)
  begin_scheme(tab, "Ends")
  fill_with(tab, "Godwit")
  save_and_compare(tab)
  expect on_card(tab, "Ends", ".badge, header p, .total")
    == ["Recommended", "Dunlin, with Godwit on columns 1 and 27", "78.55"]

  tab.click("Report")
  expect tab.texts(css(".column-schedule tbody tr > :last-child"))
    == List<Text>.filled_by(27, i => if i == 0 or i == 26 { "Godwit" } else { "Dunlin" })
}

// The first tab has put Curlew on column 2 of Gap mix, and hasn't saved that.
fn two_tabs() -> (BrowserTab, BrowserTab) {
  first = open_with(with_gap_mix())
  edit_scheme(first)
  first.type("Lantern on column 2", "Curlew")
  (first, open_tab("/", browser: "tab"))
}

test "two tabs that edit one scheme at once keep each other's changes" {
  (first, second) = two_tabs()
  edit_scheme(second)
  second.type("Main lantern", "Avocet")
  second.type("Lantern on column 6", "Godwit")
  for control in ["Save", "Compare Gap mix"] { second.click(control) }
  second.type("Street to appraise", "Limes Avenue")

  both = "Avocet, with Bittern on column 3, Curlew on column 2, and Godwit on column 6"
  expect in_form(first)[0] == both
  first.click("Save")
  expect second.count(css(".schemes .mixture")) == 0
  second.type("Street to appraise", "Alder Road")
  expect second.texts(css(".schemes .mixture")) == [both]
    and not second.is_checked("Compare Gap mix")
}

test "an unsaved choice stays with its column while another tab changes the street" {
  (first, second) = two_tabs()
  if each(false, true) { first.hide() }
  second.click("Street")
  second.type("Position of column 2", "120")
  second.press("enter")
  second.click("Remove column 1")
  first.show()
  expect in_form(first)[0] == "Dunlin, with Bittern on columns 1 and 5, and Curlew on column 3"

  second.click("Remove column 3")
  second.type("Positions (m)", "120")
  second.type("Side of the road", "Right")
  second.click("Add")
  first.click("Save")
  expect first.texts(css(".schemes .mixture")) == ["Dunlin, with Bittern on columns 1 and 5"]
}

test "a form saves nothing once another tab has renamed or deleted its scheme or its street" {
  (first, second) = two_tabs()
  steps = each(
    "Lanterns,Edit Gap mix,Name,Save",
    "Lanterns,Delete Gap mix,Delete",
    "Street,Edit street,Name,Save",
    "Street,Delete street,Delete",
  )

  for step in steps.split(',') {
    if step == "Name" { second.type(step, "Renamed") } else { second.click(step) }
  }

  first.click("Save")
  expect first.is_visible(gone_message) and first.value("Lantern on column 2") == "Curlew"
  expect first.is_disabled("Undo")
}

test "a lantern that another tab deletes has to be replaced before the scheme is saved" {
  (first, second) = two_tabs()
  for control in ["Lanterns", "Delete Curlew", "Delete"] { second.click(control) }
  first.click("Save")
  expect first.is_visible(lantern_gone) and first.is_disabled("Undo")
  first.type("Lantern on column 2", "Egret")
  first.click("Save")
  expect second.texts(css(".schemes .mixture"))
    == ["Dunlin, with Bittern on columns 3 and 6, and Egret on column 2"]
}

test "a lantern isn't deleted if another tab puts it in a scheme while she's being asked" {
  (first, second) = two_tabs()
  for control in ["Lanterns", "Delete Curlew"] { second.click(control) }
  first.click("Save")
  second.click("Delete")
  expect second.is_visible("Curlew can't be deleted, because it's used by Gap mix on Alder Road.")
}

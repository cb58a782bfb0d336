import test_tabs { TabStorageArea, css, open_blank_tab, open_tab }
import ../rules/fixtures { with_gap_mix }
import ./helpers { open_at }

with test_tabs

test "the work outlasts a reload, but a trial doesn't" {
  tab = open_tab("/")
  tab.type("Evenness slider", "60")
  tab.type("Failed lamp", "Lamp 2 out")
  tab.reload()
  expect tab.texts(css(".leader h3")) == ["Bittern"] and tab.value("Failed lamp") == ""
}

test "one undo takes back the whole of a slider's move" {
  tab = open_tab("/")
  expect tab.is_disabled("Undo")
  for weight in ["36", "40", "60"] { tab.type("Evenness slider", weight) }
  tab.type("Spill slider", "5")
  tab.click("Undo")
  expect tab.value("Evenness slider") == "60" and tab.value("Spill slider") == "15"
  tab.press("ctrl+z")
  expect tab.value("Evenness slider") == "35" and tab.is_disabled("Undo")
  tab.click("Redo")
  expect tab.value("Evenness slider") == "60"
}

test "just the last 200 changes can be undone" {
  set_time_limit(5m)
  tab = open_at(["Lanterns"])
  for _ in 0..201 { tab.click("Compare Egret") }
  for _ in 0..200 {
    expect not tab.is_disabled("Undo")
    tab.click("Undo")
  }

  expect tab.is_disabled("Undo") and tab.is_checked("Compare Egret")
}

test "two tabs keep each other's changes, and neither can undo the other's" {
  (first, second) = (open_tab("/"), open_tab("/"))
  first.type("Evenness slider", "60")
  second.type("Spill slider", "5")
  expect first.value("Spill slider") == "5" and second.value("Evenness slider") == "60"
  expect first.is_disabled("Undo")
}

test "a saved file brings the work back after starting again" {
  tab = open_tab("/")
  tab.type("Evenness slider", "60")
  tab.click("Save to a file")
  tab.click("Start again")
  tab.click("Replace them")
  expect tab.value("Evenness slider") == "35"

  tab.add_file("saved.json", "application/json", tab.downloads()[0].body)
  tab.type(css("input[type=file]"), "saved.json")
  tab.click("Cancel")
  expect tab.value("Evenness slider") == "35"
  tab.type(css("input[type=file]"), "saved.json")
  tab.click("Replace them")
  expect tab.value("Evenness slider") == "60"

  tab.type(css("input[type=file]"), "saved.json")
  expect tab.is_visible("That file has just what's here already.")
  tab.click("Undo")
  expect tab.value("Evenness slider") == "35"
}

test "a file that breaks a rule is refused" {
  (good, bad) = each(
    (`"chosen":0`, `"chosen":3`),
    ("Bittern", "Avocet"),
    (`"length":180`, `"length":100`),
    (`"evenness":35`, `"evenness":101`),
    ("streets", "roads"),
    (`"lantern":"Bittern"`, `"lantern":"Heron"`),
    ("Gap mix", "curlew"),
  )

  tab = open_tab("/")
  tab.add_file("bad.json", "application/json", json.encode(with_gap_mix()).replace(good, bad).bytes)
  tab.type(css("input[type=file]"), "bad.json")
  expect tab.is_visible("That file isn't a saved appraisal, so nothing has changed.")
  expect tab.is_disabled("Undo")
}

test "the page says so if what was saved can't be read" {
  tab = open_tab("/")
  tab.store(each(TabStorageArea.local, :unsent), "lantern-appraisal", "nonsense")
  tab.reload()
  warning = "The work saved in this browser can't be read, so these are the samples."
  expect tab.is_visible(warning)
  tab.type("Evenness slider", "60")
  expect not tab.is_visible(warning)
}

test "work that an earlier version saved is carried on, and doesn't come back over later work" {
  var project = sample_project()
  project.brief.set_weight(:evenness, 60)
  tab = open_blank_tab()
  tab.store(:local, "lantern-appraisal", json.encode(project))
  tab.visit("/")
  tab.type("Spill slider", "5")
  tab.reload()
  expect tab.value("Evenness slider") == "60" and tab.value("Spill slider") == "5"

  tab.click("Start again")
  tab.click("Replace them")
  tab.reload()
  expect tab.value("Evenness slider") == "35"
}

test "choosing an old file doesn't erase the work by itself" {
  tab = open_tab("/")
  tab.type("Evenness slider", "60")
  tab.add_file("old.json", "application/json", json.encode(sample_project()).bytes)
  tab.type(css("input[type=file]"), "old.json")
  tab.reload()
  expect tab.value("Evenness slider") == "60"
}

import test_tabs { BrowserTab, css }
import ./helpers { field, open_at }

with test_tabs

table Editor | section: Str | opener: Str {
  lantern    | "Lanterns"   | "Edit Curlew"
  street     | "Street"     | "Edit street"
  scales     | "Compare"    | "Change the scales"
}

// A new value for each of a form's fields, apart from its name.
fn Editor.entries(self) -> List<(Text, Text)> {
  match self {
    :lantern => [
      ("description", "Revised"), ("lumens", "3200"), ("watts", "23"), ("price", "570"),
      ("life", "20"), ("reach_along", "2.6"), ("reach_across", "1.3"), ("reach_behind", "0.5"),
    ]
    :street => [
      ("length", "190"), ("column_height", "7"), ("road", "8"), ("pavement", "3"), ("garden", "5"),
    ]
    :scales => ["evenness", "energy", "cost", "spill"].flat_map(name => {
      (worst, best) = if name == "evenness" { ("1", "9000") } else { ("9000", "1") }
      [("ends.{name}.worst", "{worst}"), ("ends.{name}.best", "{best}")]
    })
  }
}

fn Editor.open(self, browser: Str = "tab") -> BrowserTab {
  open_at([@section, @opener], browser: browser)
}

fn saved_work(tab: BrowserTab) -> Text? {
  tab.click("Save to a file")
  tab.downloads().last()?.text()
}

test "two tabs that edit different fields at once get what one tab would" {
  set_time_limit(8m)
  editor = each(Editor.lantern, :street, :scales)
  entries = editor.entries()
  for i, theirs in entries {
    mine = entries[(i + 1) % entries.size]
    alone = editor.open(browser: "alone{i}")
    for (name, entry) in [mine, theirs] { alone.type(field(name), entry) }
    alone.click("Save")

    (first, second) = (editor.open(browser: "pair{i}"), editor.open(browser: "pair{i}"))
    first.type(field(mine.0), mine.1)
    second.type(field(theirs.0), theirs.1)
    for tab in [second, first] { tab.click("Save") }
    expect saved_work(first) == saved_work(alone)
    for tab in [alone, first, second] { tab.close() }
  }
}

test "a form saves nothing once another tab has renamed or deleted its subject" {
  (editor, deleter) = each((Editor.lantern, "Delete Curlew"), (Editor.street, "Delete street"))
  steps = each("Save", "Cancel,{deleter},Delete")
  (first, second) = (editor.open(), editor.open())
  second.type(field("name"), "Renamed")
  for step in steps.split(',') { second.click(step) }
  before = saved_work(second)

  (name, entry) = editor.entries()[0]
  first.type(field(name), entry)
  first.click("Save")
  expect saved_work(second) == before
  expect first.is_visible("This has been renamed or deleted in another tab, so it can't be saved.")
  expect first.value(field(name)) == entry
}

test "a limit on letters counts an accented one as one" {
  (editor, name, limit) = each(
    (Editor.lantern, "name", 30),
    (Editor.lantern, "description", 80),
    (Editor.street, "name", 60),
  )
  tab = editor.open()
  tab.type(field(name), "ŵ".repeat(limit + 1))
  tab.click("Save")
  expect tab.has_text(css(".field-error"), "to {limit} letters.")
  tab.type(field(name), "ŵ".repeat(limit))
  tab.click("Save")
  expect tab.count(css("dialog")) == 0
}

test "the browser asks before it leaves a form, just while that has unsaved entries" {
  set_time_limit(2m)
  editor = each(Editor.lantern, :street, :scales)
  (name, entry) = editor.entries()[0]
  (is_typed, button) = each((false, ""), (true, ""), (true, "Save"), (true, "Cancel"))
  tab = editor.open()
  if is_typed { tab.type(field(name), entry) }
  if button != "" { tab.click(button) }
  tab.reload()
  expect tab.browser_messages().has("Leave site?") == (is_typed and button == "")
}

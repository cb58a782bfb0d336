import test_tabs { css, open_tab }
import ./helpers { field }

with test_tabs

test "a new scale rescores just its own criterion" {
  tab = open_tab("/")
  tab.click("Change the scales")
  tab.type(field("ends.spill.worst"), "3.34")
  tab.click("Save")
  expect tab.texts(css("[aria-label=Curlew] .contribution")) == ["14.70", "16.75", "15.50", "7.50"]
  expect tab.texts(css("[aria-label=Bittern] .working"))[3] == "3.79 lux earns 0% of 15"
}

test "a scale can't run backwards, or have no length" {
  tab = open_tab("/")
  tab.click("Change the scales")
  tab.type(field("ends.energy.best"), each("180", "200"))
  tab.click("Save")
  expect tab.is_visible("This has to be less than the figure that earns nothing.")
  tab.click("Cancel")
  expect tab.is_disabled("Undo")
}

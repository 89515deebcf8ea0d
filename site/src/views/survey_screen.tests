import test_tabs { BrowserTab, css, open_tab }
import ../page_helpers { add_radiator }

with test_tabs

fn listed(tab: BrowserTab) -> List<Text> { tab.texts(css(".item b")) }

test "radiators are added, changed and removed, and the picture follows" {
  tab = open_tab("/")
  tab.click("Start a real job")
  add_radiator(tab, "First floor", "Nursery")
  add_radiator(tab, "Ground floor", "Porch", setting: "1¼ turns open")
  add_radiator(tab, "Ground floor", "Study")
  expect listed(tab) == ["Porch", "Study", "Nursery"]
  tab.click("Change Porch")
  tab.type("Size", "Large, 1,700 W")
  tab.click("Save radiator")
  tab.click("Remove Study")
  tab.click("Remove it")
  tab.reload()
  expect tab.texts(css(".item small")) == ["Large, 1¼ turns open", "Medium, fully open"]
  expect tab.texts(css(".caption b")) == ["Nursery", "Porch"]
}

test "a radiator with no name, or another's, stays in the dialog, and Cancel drops it" {
  tab = open_tab("/?show=job")
  add_radiator(tab, "Ground floor", "Porch")
  add_radiator(tab, "Ground floor", " ")
  expect tab.is_visible("Give the radiator a name, such as its room.")
  tab.type("Name", "porch")
  tab.click("Save radiator")
  expect tab.is_visible("Another radiator has that name.")
  tab.click("Cancel")
  expect listed(tab) == ["Porch"]
}

test "a setting follows its valve's travel" {
  tab = open_tab("/?show=job")
  tab.click("Add a radiator: Ground floor")
  tab.type("Lockshield's travel", "4 turns")
  expect tab.count(css(".notches .open")) == 16
  tab.type("Its setting now", "3½ turns open")
  tab.type("Lockshield's travel", "2 turns")
  expect tab.count(css(".notches .open")) == 8 and tab.count(css(".notches i")) == 8
}

test "a radiator can be dragged to another floor" {
  tab = open_tab("/?show=job")
  add_radiator(tab, "Ground floor", "Porch")
  add_radiator(tab, "Ground floor", "Study")
  add_radiator(tab, "First floor", "Nursery")
  tab.drag(css(".item b", text: "Porch"), css(".item b", text: "Nursery"))
  expect tab.texts(css(".storey:last-child .caption b")) == ["Study"]
}

test "a radiator is removed only after a yes to a question that names it" {
  tab = open_tab("/?show=job")
  add_radiator(tab, "Ground floor", "Hall")
  add_radiator(tab, "Ground floor", "Lounge", setting: "1¼ turns open")
  add_radiator(tab, "Ground floor", "Bedroom")
  before = tab.stored(:unsent, "house")
  tab.click("Remove Lounge")
  expect tab.is_visible("Remove Lounge?")
  if each(false, true) { tab.press("escape") } else { tab.click("Cancel") }
  expect listed(tab) == ["Hall", "Lounge", "Bedroom"] and tab.stored(:unsent, "house") == before
  expect tab.texts(css(".item small"))[1] == "Medium, 1¼ turns open"
  tab.click("Remove Lounge")
  tab.click("Remove it")
  expect listed(tab) == ["Hall", "Bedroom"]
}

test "a double click removes only one radiator" {
  tab = open_tab("/?show=job")
  for name in ["Porch", "Study"] { add_radiator(tab, "Ground floor", name) }
  tab.double_click("Remove Porch")
  expect listed(tab) == ["Porch", "Study"]
  tab.double_click("Remove it")
  expect listed(tab) == ["Study"]
}

test "a house is cleared only after a yes" {
  tab = open_tab("/?show=job")
  add_radiator(tab, "Ground floor", "Porch")
  tab.click("Clear this house")
  tab.click("Cancel")
  expect listed(tab) == ["Porch"]
  tab.click("Clear this house")
  tab.click("Clear it")
  expect listed(tab).is_empty()
}

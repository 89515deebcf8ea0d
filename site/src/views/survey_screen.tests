import test_tabs { BrowserTab, css, open_tab }
import ../page_helpers { Listing, add_radiator, full, ground_floor, list_house }

with test_tabs

fn listed(tab: BrowserTab) -> List<Text> { tab.texts(css(".item b")) }

test "radiators are added, changed and removed, and the picture follows" {
  tab = open_tab("/")
  tab.click("Start a real job")
  add_radiator(tab, "First floor", "Nursery")
  add_radiator(tab, "Ground floor", "Porch", setting: "1¼ turns open")
  add_radiator(tab, "Ground floor", "Study")
  expect listed(tab) == ["Porch", "Study", "Nursery"]
  tab.click("Change Porch")
  tab.type("Size", "Large, 1,700 W")
  tab.click("Save radiator")
  tab.click("Remove Study")
  tab.click("Remove it")
  tab.reload()
  expect tab.texts(css(".item small")) == ["Large, 1¼ turns open", "Medium, fully open"]
  expect tab.texts(css(".caption b")) == ["Nursery", "Porch"]
}

test "a radiator with no name, or another's, stays in the dialog, and Cancel drops it" {
  tab = list_house(ground_floor(["Porch"]))
  add_radiator(tab, "Ground floor", " ")
  expect tab.is_visible("Give the radiator a name, such as its room.")
  tab.type("Name", "porch")
  tab.click("Save radiator")
  expect tab.is_visible("Another radiator has that name.")
  tab.click("Cancel")
  expect listed(tab) == ["Porch"]
}

test "a name can have 40 letters, and the next radiator starts with the last one's travel" {
  tab = list_house([])
  add_radiator(tab, "Ground floor", "a".repeat(41), travel: "5 turns")
  expect tab.is_visible("Keep the name to 40 letters.") and listed(tab).is_empty()
  tab.type("Name", "a".repeat(40))
  tab.click("Save radiator")
  expect listed(tab) == ["a".repeat(40)]
  tab.click("Add a radiator: First floor")

  // A lockshield's two fields count in quarter turns.
  expect ["Floor", "Size", "Lockshield's travel", "Its setting now"].map(it => tab.value(it))
    == ["first", "medium", "20", "20"]
}

test "a setting follows its valve's travel" {
  tab = open_tab("/?show=job")
  tab.click("Add a radiator: Ground floor")
  tab.type("Lockshield's travel", "4 turns")
  expect tab.count(css(".notches .open")) == 16
  tab.type("Its setting now", "3½ turns open")
  tab.type("Lockshield's travel", "2 turns")
  expect tab.count(css(".notches .open")) == 8 and tab.count(css(".notches i")) == 8
}

test "a radiator can be dragged to another floor" {
  tab = list_house(
    ground_floor(["Porch", "Study"]) + [Listing { name: "Nursery", floor: "First floor" }]
  )
  tab.drag(css(".item b", text: "Porch"), css(".item b", text: "Nursery"))
  expect tab.texts(css(".storey:last-child .caption b")) == ["Study"]
}

test "a radiator is removed only after a yes to a question that names it" {
  settings = [full, "1¼ turns open", full]
  tab = list_house(ground_floor(["Hall", "Lounge", "Bedroom"], settings: settings))
  before = tab.stored(:unsent, "house")
  tab.click("Remove Lounge")
  expect tab.is_visible("Remove Lounge?")
  if each(false, true) { tab.press("escape") } else { tab.click("Cancel") }
  expect listed(tab) == ["Hall", "Lounge", "Bedroom"] and tab.stored(:unsent, "house") == before
  expect tab.texts(css(".item small"))[1] == "Medium, 1¼ turns open"
  tab.click("Remove Lounge")
  tab.click("Remove it")
  expect listed(tab) == ["Hall", "Bedroom"]
}

test "a double click removes only one radiator" {
  tab = list_house(ground_floor(["Porch", "Study"]))
  tab.double_click("Remove Porch")
  expect listed(tab) == ["Porch", "Study"]
  tab.double_click("Remove it")
  expect listed(tab) == ["Study"]
}

test "a house is cleared only after a yes" {
  tab = list_house(ground_floor(["Porch"]))
  tab.click("Clear this house")
  tab.click("Cancel")
  expect listed(tab) == ["Porch"]
  tab.click("Clear this house")
  tab.click("Clear it")
  expect listed(tab).is_empty()
}

test "a job won't start without two radiators and a way round" {
  tab = list_house(ground_floor(["Porch"], settings: ["shut"]))
  tab.click("Start the readings")
  expect tab.is_visible("List at least two radiators to balance.")
  add_radiator(tab, "Ground floor", "Study", setting: "shut")
  expect tab.count(css(".alert")) == 0
  tab.click("Start the readings")
  expect tab.has_text(css(".alert"), "Every lockshield is shut.")
}

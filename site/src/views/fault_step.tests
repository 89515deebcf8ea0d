import test_tabs { css, open_tab }
import ../helpers { job_with }
import ../page_helpers { enter_reading, ground_floor, notes, pictured, start_job, title }

with test_tabs

test "each fault is seen to in turn, and a repair wipes the readings but not the other faults" {
  tab = open_tab("/?show=practice")
  tab.click("Read them all")
  expect tab.texts(css(".flag")) == ["Air?", "Stuck valve?", "Sludge?"]
  expect title(tab) == "Living room: flush the radiator"
  tab.click("I've flushed it")
  expect pictured(tab).all(it => it == "not read")
  expect tab.texts(css(".flag")) == ["Air?", "Stuck valve?"]

  // Going to a room with a fault that's still owed leads to the fault, and not to a reading.
  tab.click("Go to Front bedroom")
  expect title(tab) == "Front bedroom: free the valve"
  tab.click("I freed it, or turned the head up")
  tab.click("I let the air out")
  tab.click("Read them all")
  expect tab.count(css(".flag")) == 0
}

test "a fault that's looked into and left keeps the readings" {
  tab = open_tab("/?show=practice")
  tab.click("Read them all")
  before = pictured(tab)
  tab.click("Leave it for another day")
  expect pictured(tab) == before and title(tab) == "Bathroom: bleed the radiator"
}

test "a thermostatic head that had to be turned up is entered as a repair" {
  tab = open_tab("/?show=practice")
  for button in ["Read them all", "Leave it for another day", "Only water came out"] {
    tab.click(button)
  }

  expect title(tab) == "Front bedroom: free the valve"
  expect tab.texts(css(".panel > div.row button"))
    == ["I freed it, or turned the head up", "It was already free and turned up"]
  tab.click("I freed it, or turned the head up")
  expect pictured(tab).all(it => it == "not read")
}

test "air that comes back is bled again with a warning, and the card lists both repairs" {
  set_time_limit(120s)
  tab = start_job(ground_floor(["Hall", "Bedroom"]))
  enter_reading(tab, "Hot all over", "70", "60")
  enter_reading(tab, "Cold all over", "70", "66")
  expect title(tab) == "Bedroom: bleed the radiator" and tab.count(css(".alert")) == 0
  expect tab.texts(css(".evidence"))
    == ["It's cold although hot water is passing along the bottom, so it's probably full of air."]
  tab.click("I let the air out")
  enter_reading(tab, "Hot all over", "70", "60")
  enter_reading(tab, "Cold at the top", "70", "60")
  expect title(tab) == "Bedroom: bleed the radiator"
  expect tab.has_text(css(".alert"), "You've mended this once already.")
  tab.click("I let the air out")
  for _ in 0..2 { enter_reading(tab, "Hot all over", "70", "60") }
  expect notes(tab) == ["Repairs", "Bedroom: bled.", "Bedroom: bled."]
}

test "a double click mends only one fault" {
  tab = open_tab("/?show=practice")
  tab.click("Read them all")
  tab.double_click("I've flushed it")
  expect tab.texts(css(".flag")) == ["Air?", "Stuck valve?"]
}

test "a house with no heat sends the fitter to the boiler" {
  tab = open_tab("/?show=practice")
  for _ in 0..6 { enter_reading(tab, "Cold all over", "19", "18") }
  expect title(tab) == "Check the boiler and the pump" and tab.count(css(".flag")) == 0
  tab.click("The heating is on now")
  expect tab.is_visible("Reading 1 of 6")
}

test "what was typed before a repair in another tab isn't kept" {
  tab = open_tab("/?show=practice")
  enter_reading(tab, "Cold at the top", "68", "61")
  tab.click("Read them all")
  tab.click("Go to Kitchen")
  tab.type("Flow pipe, °C", "66")
  other = open_tab("/?show=practice")
  for button in [
    "I let the air out",
    "I've flushed it",
    "I let the air out",
    "I freed it, or turned the head up",
  ] {
    other.click(button)
  }

  tab.click("Go to Kitchen")
  expect tab.value("Flow pipe, °C") == ""
}

test "whatever its pipes read, a radiator is said to have water enough only if they show it" {
  for flow in 300..=900 by 30 {
    for back in 180..=flow {
      silted = Reading { feel: :cold_bottom, flow, back }
      job = job_with([12, 12], [Reading { ..silted, feel: :hot }, silted])
      expect job.suspicion(1) == :sludge
      words = evidence(job, 1, :sludge)
      keeps_its_heat = back >= 300 and 3 * (back - 180) >= 2 * (flow - 180)
      expect words.contains("water enough") == keeps_its_heat
      expect words.contains("only be short of water") == not keeps_its_heat
    }
  }
}

import test_tabs { css, open_tab, role }
import ../page_helpers { enter_reading, ground_floor, heading, pictured, start_job, title }

with test_tabs

test "a reading shows on its own radiator, and the next form starts empty" {
  tab = open_tab("/")
  tab.click("Try the practice house")
  expect title(tab) == "Hall"
  enter_reading(tab, "Hot all over", "68,5", "61")
  expect pictured(tab)
    == ["not read", "not read", "not read", "68.5° → 61.0°", "not read", "not read"]
  expect title(tab) == "Kitchen" and tab.is_visible("Reading 2 of 6")
  expect tab.value("Flow pipe, °C") == "" and not tab.is_checked("Hot all over")
  expect tab.is_focused(css("#step-title"))
  tab.reload()
  expect title(tab) == "Kitchen"
}

test "a radiator is painted in the colors of its own pipes, and gray until it's read" {
  tab = open_tab("/?show=practice")
  enter_reading(tab, "Hot all over", "60", "50")
  hall = ".storey:last-child .is-read .fins"
  expect tab.attribute(css("{hall} path:nth-child(2)"), "stroke") == "rgb(252 145 45)"
  expect tab.attribute(css("{hall} path:last-child"), "stroke") == "rgb(232 75 90)"
  expect tab.attribute(css(".current .fins path:last-child"), "stroke") == "rgb(84 95 122)"
}

test "a half-filled form says what's missing, and swapped pipes can be put right" {
  tab = open_tab("/?show=practice")
  tab.click("Save reading")
  expect tab.is_visible("Choose where the radiator feels cold.")
  enter_reading(tab, "Hot all over", "61", "")
  expect tab.has_text(css(".alert"), "Give the return pipe's temperature")
  enter_reading(tab, "Hot all over", "61", "68")
  tab.click("Swap them")
  tab.click("Save reading")
  expect pictured(tab)[3] == "68.0° → 61.0°"
}

test "radiators can be read in any order, and what's typed for one doesn't follow to another" {
  tab = open_tab("/?show=practice")
  tab.type("Flow pipe, °C", "70")
  tab.click("Go to Bathroom")
  expect tab.value("Flow pipe, °C") == ""
  tab.click("Measure this one")
  expect tab.is_checked("Cold at the top")
  tab.click("Save reading")
  expect tab.texts(css(".flag")) == ["Air?"] and title(tab) == "Hall"
}

test "a slip can be corrected, and the fault that it suggested goes with it" {
  tab = open_tab("/?show=practice")
  enter_reading(tab, "Cold at the top", "68", "61")
  expect tab.count(css(".flag")) == 1
  tab.click("Go to Hall")
  expect tab.value("Return pipe, °C") == "61.0"
  tab.click("Keep it as it is")
  expect title(tab) == "Kitchen"
  tab.click("Go to Hall")
  tab.click("Hot all over")
  tab.click("Save reading")
  expect tab.count(css(".flag")) == 0 and pictured(tab)[3] == "68.0° → 61.0°"
}

test "a hot radiator whose return pipe is colder than the room is refused, and the form is kept" {
  set_time_limit(120s)
  tab = start_job(ground_floor(["Hall", "Lounge", "Bedroom"]))
  for back in ["6", "17.9"] {
    enter_reading(tab, "Hot all over", "70", back)
    expect tab.texts(role(:alert)) == [
      "A radiator can't be hot all over with its return pipe under 18 °C, which is colder than the room. Check for a missing digit.",
    ]
    expect tab.value("Flow pipe, °C") == "70" and tab.value("Return pipe, °C") == back
    expect tab.is_checked("Hot all over") and pictured(tab)[0] == "not read"
  }

  enter_reading(tab, "Hot all over", "70", "18")
  enter_reading(tab, "Cold all over", "9", "8")
  expect pictured(tab) == ["70.0° → 18.0°", "9.0° → 8.0°", "not read"]
  for name in ["Hall", "Lounge", "Bedroom"] {
    tab.click("Go to {name}")
    enter_reading(tab, "Hot all over", "70", "60")
  }

  expect title(tab) == "The house is balanced"
}

test "a hot radiator with cold pipes is refused, and so is a pipe over 100 °C" {
  tab = start_job(ground_floor(["Hall", "Bedroom"]))
  enter_reading(tab, "Hot all over", "29.9", "25")
  expect tab.texts(role(:alert))
    == ["A radiator can't be hot all over with both pipes under 30 °C. Check the thermometer."]
  enter_reading(tab, "Lukewarm all over", "100.1", "60")
  expect tab.texts(role(:alert))
    == ["Give the flow pipe's temperature, from 0 to 100 °C, such as 68.5."]
  expect pictured(tab) == ["not read", "not read"]
  enter_reading(tab, "Lukewarm all over", "100", "60")
  expect pictured(tab) == ["100.0° → 60.0°", "not read"]
}

test "the Enter key in the return pipe's field saves the reading" {
  tab = start_job(ground_floor(["Hall", "Bedroom"]))
  tab.click("Hot all over")
  tab.type("Flow pipe, °C", "70")
  tab.type("Return pipe, °C", "62")
  tab.press_in("Return pipe, °C", "enter")
  expect pictured(tab) == ["70.0° → 62.0°", "not read"]
  expect heading(tab) == "Reading 2 of 2 · Bedroom"
}

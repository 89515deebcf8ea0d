// An ordinary job, from its first reading to its card.
import test_tabs { css, open_tab, wait }
import ../page_helpers {
  card_settings, end_job, enter_own_turn, enter_reading, make_first_turn, notes, pictured,
  porch_and_nursery, start_job, title,
}

with test_tabs

test "a real job goes from the survey to a card, and leaves its settings for the next" {
  tab = start_job(porch_and_nursery(), address: "4 Mill Lane")
  expect not tab.is_visible("Read them all") and not tab.is_visible("Measure this one")
  make_first_turn(tab)
  enter_reading(tab, "Hot all over", "70", "60")
  enter_reading(tab, "Hot all over", "69", "56.5")
  expect title(tab) == "The house is balanced"
    and tab.has_text(css(".step-heading p"), "4 Mill Lane · ")
  expect tab.is_visible("The temperature drops differ by up to 2.5 °C.")
  expect card_settings(tab) == ["1½ turns open", "fully open"]
  expect tab.texts(css(".settings td:last-child")) == ["10.0°", "12.5°"]
  expect tab.count(css(".setting .open")) == 6 + 12
  end_job(tab)
  expect tab.texts(css(".item small")) == ["Medium, 1½ turns open", "Medium, fully open"]
  tab.click("Start the readings")
  expect pictured(tab) == ["not read", "not read"]
}

test "the amount of a turn is the gap between its two settings, whichever way it goes" {
  tab = start_job(porch_and_nursery(nursery: "¾ turn open"))
  enter_reading(tab, "Hot all over", "70", "66")
  enter_reading(tab, "Lukewarm all over", "66", "38")
  expect title(tab) == "Nursery: open the lockshield by ½ turn"
  expect tab.texts(css(".way")) == ["Anticlockwise, from ¾ turn open to 1¼ turns open."]
  tab.click("I've turned it")
  enter_own_turn(tab, "Nursery", "fully open")
  enter_own_turn(tab, "Porch", "1¼ turns open")
  enter_reading(tab, "Hot all over", "70", "66")
  enter_reading(tab, "Lukewarm all over", "66", "38")
  expect title(tab) == "Porch: close the lockshield by ½ turn"
  expect tab.texts(css(".way")) == ["Clockwise, from 1¼ turns open to ¾ turn open."]
}

test "the page says why a valve is opened when it's another that takes too much" {
  tab = start_job(porch_and_nursery(nursery: "2¾ turns open"))
  enter_reading(tab, "Hot all over", "70", "66")
  enter_reading(tab, "Hot all over", "70", "58")
  expect title(tab) == "Nursery: open the lockshield by ¼ turn"
  expect tab.has_text(css(".reason"), "Porch has the only lockshield that's fully open")
  tab.click("I've turned it")
  enter_reading(tab, "Hot all over", "70", "66")
  enter_reading(tab, "Hot all over", "70", "58")
  expect title(tab) == "Porch: close the lockshield by 1½ turns" and tab.count(css(".reason")) == 0
}

test "a card has the fitter's own turns, how each valve was found, and the day of the last reading" {
  tab = start_job(porch_and_nursery(nursery: "¾ turn open"), address: "4 Mill Lane")
  enter_reading(tab, "Hot all over", "70", "66")
  enter_reading(tab, "Lukewarm all over", "66", "38")
  enter_own_turn(tab, "Nursery", "fully open")
  enter_own_turn(tab, "Porch", "¼ turn open")
  tab.visit("/")
  wait(48h)
  tab.visit("/?show=job")
  enter_reading(tab, "Hot all over", "70", "60")
  enter_reading(tab, "Hot all over", "70", "60")
  wait(48h)
  tab.reload()
  expect tab.texts(css(".step-heading p")) == ["4 Mill Lane · Mar 3, 2027"]
  expect card_settings(tab) == ["¼ turn open", "fully open"]
  expect tab.texts(css(".setting small")) == ["was fully open", "was ¾ turn open"]
}

test "a radiator that's flushed is to be put back to its own setting" {
  tab = start_job(porch_and_nursery(nursery: "¾ turn open"))
  enter_reading(tab, "Hot all over", "70", "60")
  enter_reading(tab, "Cold at the bottom", "70", "62")
  expect tab.has_text(css(".how"), "put its lockshield back to ¾ turn open.")
}

test "air and a stuck valve that weren't found are still to do on the card" {
  tab = start_job(porch_and_nursery())
  enter_reading(tab, "Cold at the top", "70", "60")
  enter_reading(tab, "Lukewarm all over", "29.9", "25")
  tab.click("Only water came out")
  tab.click("It was already free and turned up")
  expect notes(tab) == [
    "Still to do",
    "Porch: still cold at the top, though no air came out. It may be silted up.",
    "Nursery: still gets next to no water, though its valve is free. Look for an airlock or a blockage.",
    "Nursery: the coolest radiator, with its return at 25.0 °C. If the room is still cold, check its pipes for a restriction.",
  ]
}

test "the wait for the pipes to settle counts down, and outlasts a reload" {
  set_time_limit(120s)
  tab = start_job(porch_and_nursery())
  make_first_turn(tab)
  expect tab.has_text(css(".alert"), "Give the pipes 10 more minutes")
  wait(9m + 30s)
  tab.reload()
  expect tab.has_text(css(".alert"), "Give the pipes 1 more minute to")
  wait(40s)
  expect tab.has_text(css(".aside"), "have had time to settle")
}

test "a radiator that was left shut is opened, and not blamed on its valve" {
  tab = start_job(porch_and_nursery(nursery: "shut"))
  enter_reading(tab, "Hot all over", "70", "66")
  enter_reading(tab, "Cold all over", "18", "18")
  expect title(tab) == "Nursery: open the lockshield by 3 turns"
  expect tab.texts(css(".way")) == ["Anticlockwise, from shut to fully open."]
  expect tab.attribute(css(".dial .spindle"), "style") == "--turn: -1080deg;"
  expect tab.texts(css(".share")) == ["200%", "0%"]
}

test "starting the practice again drops what was typed" {
  tab = open_tab("/?show=practice")
  tab.type("Flow pipe, °C", "70")
  tab.click("Start over")
  tab.click("Start again")
  expect tab.value("Flow pipe, °C") == ""
}

test "practising doesn't disturb a real job" {
  tab = start_job(porch_and_nursery())
  enter_reading(tab, "Hot all over", "70", "66")
  tab.click("The Last Cold Radiator")
  tab.click("Try the practice house")
  tab.click("Read them all")
  tab.click("Start over")
  tab.click("Start again")
  expect tab.is_visible("Reading 1 of 6")
  tab.back()
  tab.click("Carry on with your job")
  expect pictured(tab) == ["not read", "70.0° → 66.0°"]
}

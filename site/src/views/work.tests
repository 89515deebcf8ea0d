import test_tabs { BrowserTab, css, open_tab, wait }
import ../page_helpers {
  add_radiator, behind_its_back, card_settings, enter_own_turn, enter_reading, ground_floor,
  list_house, moved_on, notes, pictured, porch_and_nursery, start_job, title,
}

with test_tabs

fn make_first_turn(tab: BrowserTab) {
  enter_reading(tab, "Hot all over", "70", "66")
  enter_reading(tab, "Lukewarm all over", "66", "38")
  expect title(tab) == "Porch: close the lockshield by 1½ turns"
  tab.click("I've turned it")
}

test "a job won't start without two radiators and a way round" {
  tab = list_house(ground_floor(["Porch"], settings: ["shut"]))
  tab.click("Start the readings")
  expect tab.is_visible("List at least two radiators to balance.")
  add_radiator(tab, "Ground floor", "Study", setting: "shut")
  expect tab.count(css(".alert")) == 0
  tab.click("Start the readings")
  expect tab.has_text(css(".alert"), "Every lockshield is shut.")
}

test "a real job goes from the survey to a card, and leaves its settings for the next" {
  tab = start_job(porch_and_nursery(), address: "4 Mill Lane")
  expect not tab.is_visible("Read them all") and not tab.is_visible("Measure this one")
  make_first_turn(tab)
  enter_reading(tab, "Hot all over", "70", "60")
  enter_reading(tab, "Hot all over", "69", "56.5")
  expect title(tab) == "The house is balanced"
    and tab.has_text(css(".step-heading p"), "4 Mill Lane · ")
  expect tab.is_visible("The temperature drops differ by up to 2.5 °C.")
  expect card_settings(tab) == ["1½ turns open", "fully open"]
  expect tab.texts(css(".settings td:last-child")) == ["10.0°", "12.5°"]
  expect tab.count(css(".setting .open")) == 6 + 12
  tab.click("End the job")
  tab.click("End it")
  expect tab.texts(css(".item small")) == ["Medium, 1½ turns open", "Medium, fully open"]
  tab.click("Start the readings")
  expect pictured(tab) == ["not read", "not read"]
}

test "the amount of a turn is the gap between its two settings, whichever way it goes" {
  tab = start_job(porch_and_nursery(nursery: "¾ turn open"))
  enter_reading(tab, "Hot all over", "70", "66")
  enter_reading(tab, "Lukewarm all over", "66", "38")
  expect title(tab) == "Nursery: open the lockshield by ½ turn"
  expect tab.texts(css(".way")) == ["Anticlockwise, from ¾ turn open to 1¼ turns open."]
  tab.click("I've turned it")
  enter_own_turn(tab, "Nursery", "fully open")
  enter_own_turn(tab, "Porch", "1¼ turns open")
  enter_reading(tab, "Hot all over", "70", "66")
  enter_reading(tab, "Lukewarm all over", "66", "38")
  expect title(tab) == "Porch: close the lockshield by ½ turn"
  expect tab.texts(css(".way")) == ["Clockwise, from 1¼ turns open to ¾ turn open."]
}

test "the page says why a valve is opened when it's another that takes too much" {
  tab = start_job(porch_and_nursery(nursery: "2¾ turns open"))
  enter_reading(tab, "Hot all over", "70", "66")
  enter_reading(tab, "Hot all over", "70", "58")
  expect title(tab) == "Nursery: open the lockshield by ¼ turn"
  expect tab.has_text(css(".reason"), "Porch has the only lockshield that's fully open")
  tab.click("I've turned it")
  enter_reading(tab, "Hot all over", "70", "66")
  enter_reading(tab, "Hot all over", "70", "58")
  expect title(tab) == "Porch: close the lockshield by 1½ turns" and tab.count(css(".reason")) == 0
}

test "a card has the fitter's own turns, how each valve was found, and the day of the last reading" {
  tab = start_job(porch_and_nursery(nursery: "¾ turn open"), address: "4 Mill Lane")
  enter_reading(tab, "Hot all over", "70", "66")
  enter_reading(tab, "Lukewarm all over", "66", "38")
  enter_own_turn(tab, "Nursery", "fully open")
  enter_own_turn(tab, "Porch", "¼ turn open")
  tab.visit("/")
  wait(48h)
  tab.visit("/?show=job")
  enter_reading(tab, "Hot all over", "70", "60")
  enter_reading(tab, "Hot all over", "70", "60")
  wait(48h)
  tab.reload()
  expect tab.texts(css(".step-heading p")) == ["4 Mill Lane · Mar 3, 2027"]
  expect card_settings(tab) == ["¼ turn open", "fully open"]
  expect tab.texts(css(".setting small")) == ["was fully open", "was ¾ turn open"]
}

test "a radiator that's flushed is to be put back to its own setting" {
  tab = start_job(porch_and_nursery(nursery: "¾ turn open"))
  enter_reading(tab, "Hot all over", "70", "60")
  enter_reading(tab, "Cold at the bottom", "70", "62")
  expect tab.has_text(css(".how"), "put its lockshield back to ¾ turn open.")
}

test "air and a stuck valve that weren't found are still to do on the card" {
  tab = start_job(porch_and_nursery())
  enter_reading(tab, "Cold at the top", "70", "60")
  enter_reading(tab, "Lukewarm all over", "29.9", "25")
  tab.click("Only water came out")
  tab.click("It was already free and turned up")
  expect notes(tab) == [
    "Still to do",
    "Porch: still cold at the top, though no air came out. It may be silted up.",
    "Nursery: still gets next to no water, though its valve is free. Look for an airlock or a blockage.",
    "Nursery: the coolest radiator, with its return at 25.0 °C. If the room is still cold, check its pipes for a restriction.",
  ]
}

test "the wait for the pipes to settle counts down, and outlasts a reload" {
  set_time_limit(120s)
  tab = start_job(porch_and_nursery())
  make_first_turn(tab)
  expect tab.has_text(css(".alert"), "Give the pipes 10 more minutes")
  wait(9m + 30s)
  tab.reload()
  expect tab.has_text(css(".alert"), "Give the pipes 1 more minute to")
  wait(40s)
  expect tab.has_text(css(".aside"), "have had time to settle")
}

test "a radiator that was left shut is opened, and not blamed on its valve" {
  tab = start_job(porch_and_nursery(nursery: "shut"))
  enter_reading(tab, "Hot all over", "70", "66")
  enter_reading(tab, "Cold all over", "18", "18")
  expect title(tab) == "Nursery: open the lockshield by 3 turns"
  expect tab.texts(css(".way")) == ["Anticlockwise, from shut to fully open."]
  expect tab.attribute(css(".dial .spindle"), "style") == "--turn: -1080deg;"
  expect tab.texts(css(".share")) == ["200%", "0%"]
}

fn end_job(tab: BrowserTab) {
  tab.click("End the job")
  tab.click("End it")
}

test "a tab that slept through a turn in another has its reading refused" {
  tab = start_job(porch_and_nursery())
  behind_its_back(tab, make_first_turn)
  enter_reading(tab, "Hot all over", "70", "66")
  expect tab.is_visible(moved_on)
  expect pictured(tab) == ["not read", "not read"] and tab.value("Flow pipe, °C") == ""
}

test "a turn that's refused was still made, so the readings from before it go" {
  tab = start_job(porch_and_nursery())
  enter_reading(tab, "Hot all over", "70", "66")
  enter_reading(tab, "Lukewarm all over", "66", "38")
  behind_its_back(tab, other => {
    other.click("Read again")
    other.click("Read them again")
    enter_reading(other, "Hot all over", "70", "65")
  })

  tab.click("I've turned it")
  expect pictured(tab) == ["not read", "not read"]

  // The page doesn't have the turn, so it asks for the valve to be put back.
  wait(30s)
  expect tab.is_visible(
    "{moved_on} Porch: see that the lockshield is fully open. Then read every radiator again."
  )
}

test "a repair that's refused was still made, so the readings from before it go" {
  tab = start_job(porch_and_nursery())
  enter_reading(tab, "Cold at the top", "70", "66")
  enter_reading(tab, "Lukewarm all over", "66", "38")
  behind_its_back(tab, other => other.click("Only water came out"))
  tab.click("I let the air out")
  expect pictured(tab) == ["not read", "not read"]
  expect tab.is_visible("{moved_on} Read every radiator again.")
}

test "a flush on a card that's out of date wipes the readings, whether or not it's taken" {
  tab = start_job(porch_and_nursery())
  enter_reading(tab, "Hot all over", "70", "60")
  enter_reading(tab, "Cold at the bottom", "70", "60")
  tab.click("Leave it for another day")
  is_flushed_already = each(false, true)
  behind_its_back(tab, other => {
    if is_flushed_already {
      other.click("I've flushed it")
    } else {
      other.click("Read again")
      other.click("Read them again")
    }

    enter_reading(other, "Hot all over", "70", "61")
  })

  tab.click("I've flushed it")
  expect pictured(tab) == ["not read", "not read"]
  expect tab.is_visible("{moved_on} Read every radiator again.") == is_flushed_already
  for _ in 0..2 { enter_reading(tab, "Lukewarm all over", "70", "60") }
  expect notes(tab) == ["Repairs", "Nursery: flushed."]
}

test "a reading that was typed in one job isn't taken in the next" {
  tab = start_job(porch_and_nursery())
  tab.click("Hot all over")
  tab.type("Flow pipe, °C", "70")
  tab.type("Return pipe, °C", "66")
  is_heard = each(false, true)
  behind_its_back(tab, is_heard: is_heard, other => {
    make_first_turn(other)
    end_job(other)
    other.click("Start the readings")
  })

  if not is_heard {
    tab.click("Save reading")
    expect tab.is_visible(moved_on)
  }

  expect pictured(tab) == ["not read", "not read"] and tab.value("Flow pipe, °C") == ""
}

test "a reading for a job that has ended is refused aloud" {
  tab = start_job(porch_and_nursery())
  behind_its_back(tab, end_job)
  enter_reading(tab, "Hot all over", "70", "66")
  expect tab.is_visible(moved_on) and title(tab) == "List the radiators"
}

test "a turn that was advised in one job isn't entered in the next" {
  tab = start_job(porch_and_nursery())
  enter_reading(tab, "Hot all over", "70", "66")
  enter_reading(tab, "Lukewarm all over", "66", "38")
  behind_its_back(tab, other => {
    end_job(other)
    other.click("Remove Porch")
    other.click("Remove it")
    add_radiator(other, "Ground floor", "Cellar")
    other.click("Start the readings")
    enter_reading(other, "Hot all over", "70", "60")
    enter_reading(other, "Hot all over", "70", "60")
  })

  tab.click("I've turned it")
  expect tab.is_visible(moved_on) and title(tab) == "The house is balanced"
}

test "a yes to ending one job doesn't end the next" {
  tab = start_job(porch_and_nursery())
  tab.click("End the job")
  behind_its_back(tab, is_heard: each(false, true), other => {
    end_job(other)
    other.click("Start the readings")
    enter_reading(other, "Hot all over", "70", "60")
  })

  tab.click("End it")
  tab.reload()
  expect pictured(tab) == ["not read", "70.0° → 60.0°"]
}

const list_changed = "That wasn't done, because the list was changed or used in another tab."

fn do_a_job(tab: BrowserTab) {
  tab.click("Start the readings")
  make_first_turn(tab)
  end_job(tab)
}

test "a list that slept through a job doesn't remove the wrong radiator" {
  tab = list_house(porch_and_nursery())
  behind_its_back(tab, do_a_job)
  tab.click("Remove Nursery")
  tab.click("Remove it")
  expect tab.texts(css(".item b")) == ["Porch", "Nursery"] and tab.is_visible(list_changed)
}

test "a yes to removing one radiator doesn't remove another" {
  tab = list_house(porch_and_nursery())
  tab.click("Remove Nursery")
  behind_its_back(tab, do_a_job, is_heard: each(false, true))
  tab.click("Remove it")
  expect tab.texts(css(".item b")) == ["Porch", "Nursery"] and tab.is_visible(list_changed)
}

test "a form that was open all through a job doesn't change what the job left" {
  tab = list_house(porch_and_nursery())
  tab.click("Change Porch")
  behind_its_back(tab, do_a_job, is_heard: each(false, true))
  tab.type("Name", "Lobby")
  tab.click("Save radiator")
  expect tab.texts(css(".item")) == ["Porch Medium, 1½ turns open", "Nursery Medium, fully open"]
  expect tab.is_visible(list_changed)
}

test "a yes to clearing one list doesn't clear another" {
  tab = list_house(porch_and_nursery())
  tab.click("Clear this house")
  behind_its_back(tab, do_a_job, is_heard: each(false, true))
  tab.click("Clear it")
  expect tab.texts(css(".item b")) == ["Porch", "Nursery"] and tab.is_visible(list_changed)
}

test "a radiator that's added too late for a job is refused aloud" {
  tab = list_house(porch_and_nursery())
  behind_its_back(tab, other => other.click("Start the readings"))
  add_radiator(tab, "Ground floor", "Study")
  expect tab.is_visible("Reading 1 of 2") and tab.is_visible(list_changed)
}

test "starting the practice again drops what was typed" {
  tab = open_tab("/?show=practice")
  tab.type("Flow pipe, °C", "70")
  tab.click("Start over")
  tab.click("Start again")
  expect tab.value("Flow pipe, °C") == ""
}

test "practising doesn't disturb a real job" {
  tab = start_job(porch_and_nursery())
  enter_reading(tab, "Hot all over", "70", "66")
  tab.click("The Last Cold Radiator")
  tab.click("Try the practice house")
  tab.click("Read them all")
  tab.click("Start over")
  tab.click("Start again")
  expect tab.is_visible("Reading 1 of 6")
  tab.back()
  tab.click("Carry on with your job")
  expect pictured(tab) == ["not read", "70.0° → 66.0°"]
}

// A tab that slept while another moved the job on, or ended it.
import test_tabs { css, wait }
import ../page_helpers {
  add_radiator, behind_its_back, end_job, enter_reading, make_first_turn, moved_on, notes, pictured,
  porch_and_nursery, start_job, title,
}

with test_tabs

test "a tab that slept through a turn in another has its reading refused" {
  tab = start_job(porch_and_nursery())
  behind_its_back(tab, make_first_turn)
  enter_reading(tab, "Hot all over", "70", "66")
  expect tab.is_visible(moved_on)
  expect pictured(tab) == ["not read", "not read"] and tab.value("Flow pipe, °C") == ""
}

test "a turn that's refused was still made, so the readings from before it go" {
  tab = start_job(porch_and_nursery())
  enter_reading(tab, "Hot all over", "70", "66")
  enter_reading(tab, "Lukewarm all over", "66", "38")
  behind_its_back(tab, other => {
    other.click("Read again")
    other.click("Read them again")
    enter_reading(other, "Hot all over", "70", "65")
  })

  tab.click("I've turned it")
  expect pictured(tab) == ["not read", "not read"]

  // The page doesn't have the turn, so it asks for the valve to be put back.
  wait(30s)
  expect tab.is_visible(
    "{moved_on} Porch: see that the lockshield is fully open. Then read every radiator again."
  )
}

test "a repair that's refused was still made, so the readings from before it go" {
  tab = start_job(porch_and_nursery())
  enter_reading(tab, "Cold at the top", "70", "66")
  enter_reading(tab, "Lukewarm all over", "66", "38")
  behind_its_back(tab, other => other.click("Only water came out"))
  tab.click("I let the air out")
  expect pictured(tab) == ["not read", "not read"]
  expect tab.is_visible("{moved_on} Read every radiator again.")
}

test "a flush on a card that's out of date wipes the readings, whether or not it's taken" {
  tab = start_job(porch_and_nursery())
  enter_reading(tab, "Hot all over", "70", "60")
  enter_reading(tab, "Cold at the bottom", "70", "60")
  tab.click("Leave it for another day")
  is_flushed_already = each(false, true)
  behind_its_back(tab, other => {
    if is_flushed_already {
      other.click("I've flushed it")
    } else {
      other.click("Read again")
      other.click("Read them again")
    }

    enter_reading(other, "Hot all over", "70", "61")
  })

  tab.click("I've flushed it")
  expect pictured(tab) == ["not read", "not read"]
  expect tab.is_visible("{moved_on} Read every radiator again.") == is_flushed_already
  for _ in 0..2 { enter_reading(tab, "Lukewarm all over", "70", "60") }
  expect notes(tab) == ["Repairs", "Nursery: flushed."]
}

test "a reading that was typed in one job isn't taken in the next" {
  tab = start_job(porch_and_nursery())
  tab.click("Hot all over")
  tab.type("Flow pipe, °C", "70")
  tab.type("Return pipe, °C", "66")
  is_heard = each(false, true)
  behind_its_back(tab, is_heard: is_heard, other => {
    make_first_turn(other)
    end_job(other)
    other.click("Start the readings")
  })

  if not is_heard {
    tab.click("Save reading")
    expect tab.is_visible(moved_on)
  }

  expect pictured(tab) == ["not read", "not read"] and tab.value("Flow pipe, °C") == ""
}

test "a reading for a job that has ended is refused aloud" {
  tab = start_job(porch_and_nursery())
  behind_its_back(tab, end_job)
  enter_reading(tab, "Hot all over", "70", "66")
  expect tab.is_visible(moved_on) and title(tab) == "List the radiators"
}

test "a turn that was advised in one job isn't entered in the next" {
  tab = start_job(porch_and_nursery())
  enter_reading(tab, "Hot all over", "70", "66")
  enter_reading(tab, "Lukewarm all over", "66", "38")
  behind_its_back(tab, other => {
    end_job(other)
    other.click("Remove Porch")
    other.click("Remove it")
    add_radiator(other, "Ground floor", "Cellar")
    other.click("Start the readings")
    enter_reading(other, "Hot all over", "70", "60")
    enter_reading(other, "Hot all over", "70", "60")
  })

  tab.click("I've turned it")
  expect tab.is_visible(moved_on) and title(tab) == "The house is balanced"
}

test "a yes to ending one job doesn't end the next" {
  tab = start_job(porch_and_nursery())
  tab.click("End the job")
  behind_its_back(tab, is_heard: each(false, true), other => {
    end_job(other)
    other.click("Start the readings")
    enter_reading(other, "Hot all over", "70", "60")
  })

  tab.click("End it")
  tab.reload()
  expect pictured(tab) == ["not read", "70.0° → 60.0°"]
}

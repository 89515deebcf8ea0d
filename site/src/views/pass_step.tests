// Passes, in a real job with three greedy radiators and a cold bedroom.
import test_tabs { BrowserTab, css, open_tab, role, wait }
import ../page_helpers {
  as_read, behind_its_back, enter_own_turn, enter_reading, four_rooms, full, ground_floor, half,
  heading, mend_practice_faults, moved_on, pictured, planned, read_bedroom, read_four,
  read_greedy_three, round_settings, start_job, start_pass, title, unread,
}

with test_tabs

const single_turn = "Study: close the lockshield by 1½ turns"

// The step is the single turn, with nothing changed since the readings.
fn expect_as_read(tab: BrowserTab) {
  expect title(tab) == single_turn and tab.is_visible("Plan a pass")
  expect round_settings(tab) == [full, full, full, full] and pictured(tab) == as_read
}

test "a plan lists its turns and forecasts every share, and can be cancelled" {
  tab = read_four()
  expect_as_read(tab)
  saved = tab.stored(:unsent, "house")
  tab.click("Plan a pass")
  expect planned(tab) == [
    "Hall: close from fully open to 1½ turns open",
    "Lounge: close from fully open to 1½ turns open",
    "Study: close from fully open to 1½ turns open",
  ]
  expect tab.texts(css(".shift b")) == ["Hall", "Lounge", "Study", "Bedroom"]

  // The flows go as 1 / ln((flow - 18) / (back - 18)), which is 12.49, 12.49, 9.89 and 1.72.
  expect tab.texts(css(".shift > span:first-of-type")) == [
    "137% now, about 124% after",
    "137% now, about 137% after",
    "108% now, about 113% after",
    "19% now, about 27% after",
  ]
  tab.click("Cancel")
  expect_as_read(tab)
  expect tab.stored(:unsent, "house") == saved
}

test "no pass is offered while a valve is suspected, and then it leaves a clear path" {
  tab = start_job(four_rooms())
  read_greedy_three(tab)
  enter_reading(tab, "Cold all over", "19", "18")
  expect title(tab) == "Bedroom: free the valve" and not tab.is_visible("Plan a pass")
  tab.click("It was already free and turned up")
  tab.click("Plan a pass")
  expect planned(tab) == [
    "Hall: close from fully open to 1½ turns open",
    "Lounge: close from fully open to 1½ turns open",
  ]
}

test "no pass is offered when there's only one valve to turn" {
  tab = start_job(ground_floor(["Hall", "Bedroom"]))
  enter_reading(tab, "Hot all over", "70", "66")
  read_bedroom(tab)
  expect title(tab) == "Hall: close the lockshield by 1½ turns"
  expect not tab.is_visible("Plan a pass")
}

test "no pass is offered while a shut lockshield is still to be opened" {
  tab = start_job(four_rooms(settings: [full, full, full, "shut"]))
  read_greedy_three(tab)
  enter_reading(tab, "Cold all over", "19", "18")
  expect title(tab) == "Bedroom: open the lockshield by 3 turns"
  expect not tab.is_visible("Plan a pass")
}

test "a pass goes round one valve at a time, and then waits once" {
  set_time_limit(120s)
  tab = read_four()
  start_pass(tab)
  expect heading(tab) == "Pass: turn 1 of 3 · Hall: close the lockshield by 1½ turns"
  expect pictured(tab) == as_read and tab.has_text(css("main"), "137%")
  tab.double_click("I've turned it")
  for _ in 0..2 {
    expect pictured(tab) == unread and round_settings(tab) == [half, full, full, full]
    expect heading(tab) == "Pass: turn 2 of 3 · Lounge: close the lockshield by 1½ turns"
    expect tab.texts(css(".way")) == ["Clockwise, from fully open to 1½ turns open."]
    expect tab.attribute(css(".dial .spindle"), "style") == "--turn: 540deg;"
    expect tab.texts(css(".current b")) == ["Lounge"]
    expect tab.count(css(".share, .forecast")) == 0 and not tab.has_text(css(".panel"), "%")
    expect not tab.is_visible("Stop here") and not tab.is_visible("Plan a pass")
    tab.reload()
  }

  tab.click("I've turned it")
  expect tab.is_focused(css("#step-title"))
  wait(5m)
  tab.click("I've turned it")
  expect heading(tab) == "Reading 1 of 4 · Hall"
  expect tab.has_text(css(".alert"), "Give the pipes 10 more minutes")
  read_greedy_three(tab)
  expect heading(tab) == "Reading 4 of 4 · Bedroom"
  read_bedroom(tab)
  expect tab.texts(css(".stages .work"))
    == ["As found", "Hall to {half}, Lounge to {half}, Study to {half}"]
}

test "a pass that's ended part of the way keeps the turns that were made" {
  tab = read_four()
  start_pass(tab)
  tab.click("I've turned it")
  tab.double_click("Skip this one")
  expect heading(tab) == "Pass: turn 2 of 2 · Study: close the lockshield by 1½ turns"
  tab.double_click("End the pass here")
  expect round_settings(tab) == [half, full, full, full] and heading(tab) == "Reading 1 of 4 · Hall"
}

test "a pass in which nothing is turned leaves the readings standing" {
  tab = read_four()
  tab.click("Plan a pass")
  tab.double_click("Start the pass")
  expect heading(tab).starts_with("Pass: turn 1 of 3")
  if each(false, true) {
    for _ in 0..3 { tab.double_click("Skip this one") }
  } else {
    tab.double_click("End the pass here")
  }

  expect_as_read(tab)
  expect tab.count(css(".alert")) == 0 and tab.count(css(".stages li")) == 1
}

test "skipping an opening drops the closing that needed it, and the page says why" {
  tab = read_four([full, "2 turns open", "2 turns open", half])
  tab.click("Plan a pass")
  expect planned(tab) == [
    "Bedroom: open from 1½ turns open to fully open",
    "Hall: close from fully open to 1½ turns open",
    "Lounge: close from 2 turns open to 1 turn open",
    "Study: close from 2 turns open to 1 turn open",
  ]
  tab.click("Start the pass")
  tab.click("Skip this one")
  expect tab.texts(role(:alert))
    == ["Hall's turn is dropped, since it has the only lockshield that's fully open."]
  for step in ["1 of 2 · Lounge", "2 of 2 · Study"] {
    expect heading(tab) == "Pass: turn {step}: close the lockshield by 1 turn"
    tab.click("I've turned it")
    expect not tab.has_text(css(".panel"), "dropped")
  }

  expect round_settings(tab) == [full, "1 turn open", "1 turn open", half]
}

test "a turn that's dropped for the sake of those before it is told apart" {
  tab = read_four([full, full, "2 turns open", half])
  start_pass(tab)
  tab.click("Skip this one")
  expect tab.texts(role(:alert)) == [
    "Lounge's turn is dropped, since it would by then have the only lockshield that's fully open.",
  ]
  expect heading(tab) == "Pass: turn 1 of 2 · Hall: close the lockshield by 1½ turns"
}

test "beside a blocked radiator, a skip can drop every turn, and each is still named" {
  tab = start_job(four_rooms(settings: ["2 turns open", "2 turns open", "2¾ turns open", full]))
  for back in ["66", "66", "58"] { enter_reading(tab, "Hot all over", "70", back) }
  enter_reading(tab, "Cold all over", "19", "18")
  tab.click("It was already free and turned up")
  start_pass(tab)
  expect heading(tab) == "Pass: turn 1 of 3 · Study: open the lockshield by ¼ turn"
  tab.click("Skip this one")
  tab.reload()
  why = "turn is dropped, since Bedroom is blocked, and the pump would be left with no clear path."
  expect tab.texts(role(:alert)) == ["Hall's {why}", "Lounge's {why}"]
  expect heading(tab).starts_with("Turn one valve")
}

test "a reading or the fitter's own turn ends a pass for good, but a look at a form doesn't" {
  set_time_limit(120s)
  tab = read_four()
  start_pass(tab)
  tab.click("I've turned it")
  tab.click("Go to Bedroom")
  tab.click("Back to the pass")
  tab.click("Enter my own turn")
  tab.click("Cancel")
  expect heading(tab).starts_with("Pass: turn 2 of 3")
  is_reading = each(true, false)
  if is_reading {
    tab.click("Go to Bedroom")
    read_bedroom(tab)
  } else {
    enter_own_turn(tab, "Hall", "2 turns open")
  }

  for _ in 0..2 {
    expect heading(tab) == "Reading {if is_reading { 2 } else { 1 }} of 4 · Hall"
    expect round_settings(tab)[1..] == [full, full, full]
    tab.reload()
  }
}

test "before its first turn, a pass is ended by a correction, by reading again or with the job" {
  set_time_limit(120s)
  tab = read_four()
  start_pass(tab)
  presses: List<Text> = each(
    ["Go to Bedroom", "Save reading"],
    ["Read again", "Read them again"],
    ["End the job", "End it", "Start the readings"],
  )

  for button in presses { tab.click(button) }
  tab.reload()
  if title(tab) == "Hall" {
    read_greedy_three(tab)
    read_bedroom(tab)
  }

  expect_as_read(tab)
}

test "a second tab follows a pass as it's made" {
  tab = read_four()
  start_pass(tab)
  other = open_tab("/?show=job")
  tab.click("I've turned it")
  expect heading(other).starts_with("Pass: turn 2 of 3")
  tab.click("End the pass here")
  expect heading(other) == "Reading 1 of 4 · Hall"
}

test "a second tab that had the plan open is told of a turn that's dropped" {
  set_time_limit(120s)
  tab = read_four([full, "2 turns open", "2 turns open", half])
  other = open_tab("/?show=job")
  other.click("Plan a pass")
  start_pass(tab)
  tab.click("Skip this one")
  expect other.has_text(role(:alert), "Hall's turn is dropped")
}

test "a tab that slept through a pass can't enter its turn again, or bring it back" {
  set_time_limit(120s)
  tab = read_four()
  start_pass(tab)
  behind_its_back(tab, other => {
    other.click("I've turned it")
    other.click("End the pass here")
  })

  button = each("I've turned it", "Skip this one", "End the pass here")
  tab.click(button)
  what_to_check = " Hall: see that the lockshield is {half}. Then read every radiator again."
  expect tab.is_visible(moved_on + if button == "I've turned it" { what_to_check } else { "" })
  expect heading(tab) == "Reading 1 of 4 · Hall" and round_settings(tab) == [half, full, full, full]
  read_greedy_three(tab)
  read_bedroom(tab)
  expect tab.texts(css(".stages .work")) == ["As found", "Hall to {half}"]
}

test "a turn that was made for a pass that has ended still wipes the readings" {
  tab = read_four()
  start_pass(tab)
  behind_its_back(tab, other => other.click("End the pass here"))
  tab.click("I've turned it")
  expect pictured(tab) == unread and round_settings(tab) == [full, full, full, full]
  expect tab.is_visible(
    "{moved_on} Hall: see that the lockshield is fully open. Then read every radiator again."
  )
}

test "a plan that was left on the screen doesn't bring back a pass that has ended" {
  tab = read_four()
  tab.click("Plan a pass")
  behind_its_back(tab, other => {
    start_pass(other)
    other.click("End the pass here")
  })

  tab.click("Start the pass")
  expect tab.is_visible(moved_on)
  expect_as_read(tab)
}

test "the practice house can be balanced in passes" {
  tab = open_tab("/?show=practice")
  mend_practice_faults(tab)
  var waits = 0
  while tab.is_visible("I've turned it") {
    if tab.is_visible("Plan a pass") { start_pass(tab) }
    while tab.is_visible("I've turned it") { tab.click("I've turned it") }
    tab.click("Read them all")
    waits += 1
  }

  // It takes seven with single turns.
  expect title(tab) == "The house is balanced" and waits == 2
}

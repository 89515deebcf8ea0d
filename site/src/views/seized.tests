// Lockshields that won't turn, in a real job with three greedy radiators and a cold bedroom.
import test_tabs { BrowserTab, css, open_blank_tab, open_tab, role, wait }
import ../page_helpers {
  as_read, behind_its_back, end_job, enter_reading, four_rooms, full, ground_floor, half, heading,
  list_house, mend_practice_faults, moved_on, notes, pictured, planned, read_bedroom, read_four,
  read_greedy_three, round_settings, start_job, start_pass, title, unread,
}

with test_tabs

const wont_turn = "It won't turn"
const stalled = "No further turn is likely to help"

fn line(name: Str, state: Str = "seized, fully open") -> Text {
  "{name}: lockshield {state}. Free or replace the lockshield, and don't force it."
}

// The card's lines for seized lockshields. If there's a turn to make, it stops there to see them.
fn listed(tab: BrowserTab) -> List<Text> {
  if tab.is_visible("Stop here") { tab.click("Stop here") }
  expect tab.is_visible("Print the card")
  notes(tab).filter(it => it.contains("seized"))
}

fn closes_hall_or_lounge(tab: BrowserTab) -> Bool {
  title(tab).starts_with("Hall: close") or title(tab).starts_with("Lounge: close")
}

fn with_study_seized() -> BrowserTab {
  tab = read_four()
  expect title(tab).starts_with("Study: close")
  tab.double_click(wont_turn)
  tab
}

test "a double tap marks one lockshield, and the advice goes on from the same readings" {
  set_time_limit(120s)
  tab = with_study_seized()
  for _ in 0..2 {
    expect pictured(tab) == as_read and round_settings(tab) == [full, full, full, full]
    expect closes_hall_or_lounge(tab) and tab.count(css(".alert")) == 0
    tab.click("Plan a pass")
    expect planned(tab).map(it => it.cut(':').0) == ["Hall", "Lounge"]
    tab.click("Cancel")
    expect listed(tab) == [line("Study")]
    tab.reload()
  }
}

test "a seized radiator is still read, and keeps its line in print and in the copied text" {
  set_time_limit(120s)
  tab = with_study_seized()
  tab.click("I've turned it")
  for round in 0..2 {
    if round > 0 {
      for button in ["Read again", "Read them again"] { tab.click(button) }
    }

    for _ in 0..2 { enter_reading(tab, "Hot all over", "70", "66") }
    expect heading(tab) == "Reading 3 of 4 · Study"
    enter_reading(tab, "Hot all over", "70", "65")
    read_bedroom(tab)
    expect closes_hall_or_lounge(tab)
  }

  expect listed(tab) == [line("Study")]
  tab.click("Copy as text")
  expect (tab.copied() else "").contains("\nStill to do\n{line("Study")}\n")
  tab.set_printing(true)
  expect tab.is_visible("Still to do") and tab.is_visible(css(".notes li", text: line("Study")))
}

test "the fitter's own turn clears the mark" {
  set_time_limit(120s)
  tab = with_study_seized()
  clears = "It's marked as seized. Entering a turn clears the mark."
  tab.click("Enter my own turn")
  expect not tab.is_visible(clears)
  tab.type("Radiator", "Study")
  expect tab.is_visible(clears)
  tab.type("Lockshield", "2 turns open")
  tab.click("Enter this turn")
  expect pictured(tab) == unread and round_settings(tab) == [full, full, "2 turns open", full]
  read_greedy_three(tab)
  read_bedroom(tab)
  expect listed(tab) == []
}

test "with no other valve worth turning there's the card, and the mark ends with the job" {
  tab = list_house(ground_floor(["Hall", "Bedroom"]))
  for _ in 0..2 {
    tab.click("Start the readings")
    enter_reading(tab, "Hot all over", "70", "66")
    read_bedroom(tab)
    expect title(tab).starts_with("Hall: close")
    tab.click(wont_turn)
    expect title(tab) == stalled and listed(tab) == [line("Hall")]
    end_job(tab)
  }
}

test "beside a lockshield that's seized shut, the others are turned" {
  tab = start_job(four_rooms(settings: [full, full, full, "shut"]))
  for _ in 0..2 { enter_reading(tab, "Hot all over", "70", "66") }
  enter_reading(tab, "Lukewarm all over", "68", "46")
  enter_reading(tab, "Cold all over", "19", "18")
  expect title(tab).starts_with("Bedroom: open")
  tab.double_click(wont_turn)
  expect closes_hall_or_lounge(tab) and tab.texts(css(".shift b"))[1] == "Study"
  tab.click("Plan a pass")
  expect planned(tab).map(it => it.cut(':').0) == ["Hall", "Lounge"]
  expect tab.texts(css(".shift > span:first-of-type"))[3] == "0% now, about 0% after"
}

test "a house with a lockshield that's seized shut isn't called balanced" {
  tab = start_job(four_rooms(settings: [full, full, full, "shut"]))
  for _ in 0..3 { enter_reading(tab, "Hot all over", "70", "60") }
  enter_reading(tab, "Cold all over", "19", "18")
  tab.click(wont_turn)
  expect title(tab) == stalled
  expect notes(tab) == ["Still to do", line("Bedroom", state: "seized shut")]
}

test "a tab that slept marks only the lockshield that it showed, and only at that setting" {
  set_time_limit(120s)
  tab = read_four()
  is_turned = each(false, true)
  behind_its_back(tab, other => {
    other.click(if is_turned { "I've turned it" } else { wont_turn })
    if is_turned {
      read_greedy_three(other)
      read_bedroom(other)
    }
  })

  tab.click(wont_turn)
  expect tab.is_visible(moved_on) == is_turned and pictured(tab) == as_read
  expect listed(tab) == if is_turned { [] } else { [line("Study")] }
}

test "a lockshield can be marked in the practice house, until it's started over" {
  set_time_limit(120s)
  tab = open_tab("/?show=practice")
  mend_practice_faults(tab)
  tab.click(wont_turn)
  expect tab.is_focused(css("#step-title"))
  while tab.is_visible("I've turned it") {
    expect not title(tab).starts_with("Hall")
    for button in ["I've turned it", "Read them all"] { tab.click(button) }
  }

  expect listed(tab) == [line("Hall")]
  for button in ["Start over", "Start again"] { tab.click(button) }
  mend_practice_faults(tab)
  expect title(tab).starts_with("Hall: close")
}

test "a pass carries on past a seized lockshield, and its count follows" {
  set_time_limit(120s)
  tab = read_four()
  start_pass(tab)
  tab.double_click(wont_turn)
  expect pictured(tab) == as_read
  for step in ["1 of 2 · Lounge", "2 of 2 · Study"] {
    tab.reload()
    expect heading(tab) == "Pass: turn {step}: close the lockshield by 1½ turns"
    tab.click("I've turned it")
  }

  read_greedy_three(tab)
  read_bedroom(tab)
  expect round_settings(tab) == [full, half, half, full] and listed(tab) == [line("Hall")]
}

test "a mark after a pass's first turn neither ends the pass nor starts the wait again" {
  set_time_limit(120s)
  tab = read_four()
  start_pass(tab)
  tab.click("I've turned it")
  wait(4m)
  tab.click(wont_turn)
  expect heading(tab) == "Pass: turn 2 of 2 · Study: close the lockshield by 1½ turns"
  wait(1s)
  tab.click(wont_turn)
  expect tab.has_text(css(".alert"), "Give the pipes 6 more minutes")
  read_greedy_three(tab)
  read_bedroom(tab)
  expect listed(tab) == [line("Lounge"), line("Study")]
}

test "an opening that won't turn drops the closing that needed it" {
  tab = read_four([full, "2 turns open", "2 turns open", half])
  start_pass(tab)
  expect title(tab).starts_with("Bedroom: open")
  tab.click(wont_turn)
  expect tab.texts(role(:alert))
    == ["Hall's turn is dropped, since it has the only lockshield that's fully open."]
  expect heading(tab) == "Pass: turn 1 of 2 · Lounge: close the lockshield by 1 turn"
}

test "a tab that slept through a mark isn't told to put that lockshield back" {
  set_time_limit(120s)
  tab = read_four()
  start_pass(tab)
  behind_its_back(tab, other => other.click(wont_turn))
  tab.click("I've turned it")
  expect pictured(tab) == unread
    and tab.is_visible(
      "{moved_on} Hall: the lockshield is marked as seized. Read every radiator again, and enter your own turn if it has moved."
    )
}

test "a lockshield that won't shut for a flush is marked, and the flush then leaves it alone" {
  tab = start_job(four_rooms(settings: [half, full, full, full]))
  enter_reading(tab, "Cold at the bottom", "70", "62")
  enter_reading(tab, "Cold at the top", "70", "62")
  for _ in 0..2 { enter_reading(tab, "Hot all over", "70", "62") }
  expect tab.has_text(css(".how"), "Shut this radiator's two valves")
  tab.double_click(wont_turn)
  expect title(tab) == "Hall: flush the radiator" and not tab.is_visible(wont_turn)
  expect pictured(tab) == List.filled(4, "70.0° → 62.0°")
  expect tab.texts(css(".how li")) == [
    "Switch the heating off and let it cool. Its lockshield is seized, so leave that alone, and drain the system to below this radiator.",
    "Take it outside, and hose it through until the water runs clear.",
    "Refit it, and refill the system. Bleed it, top up the pressure and inhibitor, and switch back on.",
  ]
  wait(1s)
  tab.click("I've flushed it")
  expect title(tab) == "Lounge: bleed the radiator" and not tab.is_visible(wont_turn)
  tab.click("I let the air out")
  for _ in 0..4 { enter_reading(tab, "Hot all over", "70", "62") }
  expect title(tab) == "The house is balanced"
  expect listed(tab) == [line("Hall", state: "seized, {half}")]
}

test "on a phone, a double tap marks one lockshield and presses nothing else" {
  set_time_limit(120s)
  tab = open_blank_tab()
  tab.add_touch_screen()
  tab.resize(340, 700)
  tab.visit("/?show=practice")
  tab.tap("Read them all")
  tab.double_click(wont_turn)
  expect title(tab) == "Living room: flush the radiator"
  for button in [
    "I've flushed it",
    "I let the air out",
    "I freed it, or turned the head up",
    "Read them all",
  ] {
    tab.tap(button)
  }

  tab.double_click(wont_turn)
  expect not tab.overflows_horizontally(css("html"))
  expect listed(tab) == [line("Hall"), line("Living room")]
}

#!/usr/bin/env python3
"""The second tap of a double tap enters nothing, however slow the phone."""
import json, sys, time

sys.dont_write_bytecode = True
from phone import GREEDY, STARVED, house, run


def a_double_tap_on_the_last_reading_enters_no_turn(phone):
    phone.open(house(GREEDY + [None]))
    phone.fill("Lukewarm all over", "68", "46")
    phone.slow_down(6)
    phone.double_tap("Save reading")
    assert phone.figures() == ["70.0° → 66.0°"] * 29 + ["68.0° → 46.0°"], phone.title()
    assert phone.settings() == ["fully open"] * 30, phone.settings()
    assert "close the lockshield" in phone.title(), phone.title()


def a_double_tap_marks_one_lockshield_and_a_later_tap_marks_another(phone):
    phone.open(house(GREEDY + [STARVED]))
    first = phone.title().split(":")[0]
    phone.slow_down(6)
    phone.double_tap("It won't turn")
    second = phone.title().split(":")[0]
    phone.settle(1.4)
    phone.tap("It won't turn")
    phone.slow_down(1)
    seized = phone.seized()
    assert sorted(seized) == sorted([first, second]), seized


def a_second_tap_that_the_page_hears_late_enters_nothing(phone):
    """This time the next step is drawn between the two taps, and the page is busy after that."""
    phone.open(house(GREEDY[:3] + [STARVED]))
    point, at = phone.aim("It won't turn"), time.time() + 0.04
    for gap in 0, 0.25:
        phone.touch(point, at + gap)
        phone.settle()
    seized = phone.seized()
    assert seized == ["Room 3"], seized


def a_tap_that_is_repeated_just_as_a_slow_step_shows_enters_nothing(phone):
    phone.open(house(GREEDY[:3] + [STARVED]))
    point = phone.aim("It won't turn")
    phone.run("""window.drawn = new Promise(tell => addEventListener("click", () => {
      for (const start = Date.now(); Date.now() - start < 700;);
      requestAnimationFrame(() => tell(Date.now() / 1000))
    }, { once: true })); 0""")
    phone.touch(point, time.time() + 0.04)
    phone.touch(point, phone.run("drawn") + 0.3)
    phone.settle()
    seized = phone.seized()
    assert seized == ["Room 3"], seized


def a_finger_that_was_down_before_another_tab_changed_the_step_enters_nothing(phone):
    phone.open(house(GREEDY[:3] + [STARVED]))
    point, at = phone.aim("I've turned it"), time.time()
    phone.answer(phone.finger(point, at))
    changed = house(GREEDY[:3] + [STARVED])
    changed["visit"]["job"]["rooms"][2]["radiator"]["valve"]["open"] = 11
    changed["visit"]["job"]["rooms"][2]["finding"]["read"]["back"] = 680
    phone.run(f"""document.body.appendChild(document.createElement("iframe"))
      .contentWindow.localStorage.house = {json.dumps(json.dumps(changed))}""")
    phone.settle(0.05)
    assert phone.title() == "Room 3: close the lockshield by 1¼ turns", phone.title()
    phone.answer(phone.finger(None, time.time()))
    phone.settle()
    assert "not read" not in phone.figures(), phone.title()


sys.exit(run(
    a_double_tap_on_the_last_reading_enters_no_turn,
    a_double_tap_marks_one_lockshield_and_a_later_tap_marks_another,
    a_second_tap_that_the_page_hears_late_enters_nothing,
    a_tap_that_is_repeated_just_as_a_slow_step_shows_enters_nothing,
    a_finger_that_was_down_before_another_tab_changed_the_step_enters_nothing,
))

#!/usr/bin/env python3
"""A tap never counts for a step that wasn't yet on the screen."""
import sys

sys.dont_write_bytecode = True
from phone import GREEDY, house, run

# A way through every kind of step and question, from a job with nothing to do to the practice house.
WALK = [
    "Enter my own turn", "Cancel", "Read again", "Read them again", "End the job", "End it",
    "Remove Room 3", "Remove it", "Start the readings",
    "The Last Cold Radiator", "Try the practice house", "Measure this one", "Save reading", "Read them all",
    "I've flushed it", "Only water came out", "I freed it, or turned the head up", "Read them all",
    "It won't turn", "Stop here", "Carry on balancing", "Plan a pass", "Start the pass", "I've turned it",
]


def no_tap_counts_for_a_step_that_was_not_on_the_screen(phone):
    """After each tap, every control of the next step gets one that was made before it showed."""
    phone.open(house(GREEDY[:3]))
    for label in WALK:
        before = phone.screen()
        at = phone.tap(label)
        after = phone.screen()
        assert after != before, f"a tap on {label!r} did nothing"
        for control in phone.controls():
            phone.touch(phone.aim(control), at)
            phone.settle(0)
            assert phone.screen() == after, f"after {label!r}, an early tap pressed {control!r}"
        phone.settle(0.4)


sys.exit(run(no_tap_counts_for_a_step_that_was_not_on_the_screen))

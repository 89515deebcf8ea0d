// What the card says of a house that leaves the pump no clear path.
import test_tabs { BrowserTab }
import ../page_helpers {
  Listing, enter_reading, four_rooms, full, ground_floor, half, notes, start_job, title, to_do,
}

with test_tabs

const open_them = "No unblocked radiator has its lockshield fully open. If the house is cool, open the lockshields further."
const pump = "Every radiator drops by over 20 °C. Try a higher pump speed, and read them again."

fn copied(tab: BrowserTab) -> Text {
  tab.click("Copy as text")
  tab.copied() else panic("nothing was copied")
}

test "a throttled house is told to open its lockshields, before the pump is blamed" {
  set_time_limit(120s)
  (setting, lines): (Text, List<Text>) = each(("¼ turn open", [open_them, pump]), (full, [pump]))
  tab = start_job(four_rooms().map(it => Listing { ..it, setting, travel: "5 turns" }))
  for _ in 0..4 { enter_reading(tab, "Lukewarm all over", "64", "36") }
  expect title(tab) == "The house is balanced" and notes(tab) == ["Still to do"] + lines
  expect copied(tab).contains("\nStill to do\n{lines.join("\n")}\n\n")
  tab.set_printing(true)
  expect notes(tab) == ["Still to do"] + lines
}

test "an early card says to open the lockshields too" {
  tab = start_job(ground_floor(["Hall", "Bedroom"], settings: ["2 turns open", "2 turns open"]))
  enter_reading(tab, "Hot all over", "70", "66")
  enter_reading(tab, "Lukewarm all over", "68", "46")
  expect title(tab) == "Hall: close the lockshield by 1 turn"
  tab.click("Stop here")
  expect title(tab) == "Balancing isn't finished" and to_do(tab) == [open_them]
}

test "a blocked radiator's lockshield doesn't count as the one that's fully open" {
  hall = each(half, full)
  tab = start_job(ground_floor(["Hall", "Bedroom"], settings: [hall, full]))
  enter_reading(tab, "Hot all over", "70", "60")
  enter_reading(tab, "Cold all over", "19", "18")
  tab.click("It was already free and turned up")
  expect title(tab) == "No further turn is likely to help"
  expect to_do(tab).has(open_them) == (hall == half)
}

test "the card tells nobody to turn a seized lockshield" {
  set_time_limit(120s)
  others = each(full, half)
  tab = start_job(four_rooms(settings: [others, others, others, "shut"]))
  for _ in 0..3 { enter_reading(tab, "Hot all over", "70", "60") }
  enter_reading(tab, "Cold all over", "19", "18")
  tab.click("It won't turn")
  restore = "To restore a setting on a lockshield that isn't seized, shut it clockwise, and then open it by the turns shown."
  expect tab.is_visible(restore) and copied(tab).ends_with("\n{restore}")
  expect not notes(tab).has("Repairs")
  expect to_do(tab)[0].starts_with("Bedroom: lockshield seized shut.")
  expect to_do(tab)[1..]
    == if others == full {
      []
    } else {
      [
        "No unblocked radiator has its lockshield fully open. If the house is cool, open the lockshields further, except any that's seized.",
      ]
    }
}

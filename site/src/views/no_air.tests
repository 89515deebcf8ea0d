// What follows when a radiator is bled and only water comes out.
import test_tabs { BrowserTab }
import ../page_helpers {
  enter_reading, full, ground_floor, notes, pictured, start_job, title, to_do,
}

with test_tabs

fn read_dry_bedroom(tab: BrowserTab) {
  enter_reading(tab, "Hot all over", "70", "62")
  enter_reading(tab, "Cold at the top", "22", "19")
}

test "a radiator with no air and a cold flow pipe has its valve looked at, once" {
  set_time_limit(120s)
  tab = start_job(ground_floor(["Hall", "Bedroom"]))
  read_dry_bedroom(tab)
  expect title(tab) == "Bedroom: bleed the radiator"
  tab.double_click("Only water came out")
  expect title(tab) == "Bedroom: free the valve"
  tab.click("It was already free and turned up")
  for _ in 0..2 {
    expect notes(tab)[..3] == [
      "Still to do",
      "Bedroom: still cold at the top, though no air came out.",
      "Bedroom: still gets next to no water, though its valve is free. Look for an airlock or a blockage.",
    ]
    for button in ["Read again", "Read them again"] { tab.click(button) }
    tab.reload()
    read_dry_bedroom(tab)
  }
}

test "a radiator that's cold all over with hot pipes is called so, and no hot one is blamed" {
  tab = start_job(ground_floor(["Hall", "Lounge", "Bedroom"]))
  for back in ["60", "61"] { enter_reading(tab, "Hot all over", "70", back) }
  enter_reading(tab, "Cold all over", "70", "66")
  tab.click("Only water came out")
  expect notes(tab)
    == ["Still to do", "Bedroom: still cold all over, though no air came out. It may be silted up."]
}

test "once its valve is freed, a radiator that's still cold at the top isn't bled again" {
  set_time_limit(120s)
  tab = start_job(ground_floor(["Hall", "Bedroom"]))
  read_dry_bedroom(tab)
  for button in ["Only water came out", "I freed it, or turned the head up"] { tab.click(button) }
  expect pictured(tab) == ["not read", "not read"]
  expect tab.is_visible("Give the pipes 10 more minutes to settle before you read them.")
  enter_reading(tab, "Hot all over", "70", "62")
  enter_reading(tab, "Cold at the top", "70", "60")
  expect title(tab) == "The house is balanced"
  expect notes(tab) == [
    "Repairs",
    "Bedroom: valve freed.",
    "Still to do",
    "Bedroom: still cold at the top, though no air came out. It may be silted up.",
  ]
}

test "a lukewarm radiator is still called the coolest, beside one that's cold all over" {
  settings = ["¼ turn open", full, full]
  tab = start_job(ground_floor(["Hall", "Lounge", "Bedroom"], settings: settings))
  enter_reading(tab, "Hot all over", "70", "60")
  enter_reading(tab, "Lukewarm all over", "66", "40")
  enter_reading(tab, "Cold all over", "70", "66")
  tab.click("Only water came out")
  expect title(tab) == "No further turn is likely to help"
  expect to_do(tab) == [
    "Bedroom: still cold all over, though no air came out. It may be silted up.",
    "Lounge: the coolest radiator, with its return at 40.0 °C. If the room is still cold, check its pipes for a restriction.",
  ]
}

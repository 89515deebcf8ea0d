// Sludge in a real job, from the readings to the card.
import test_tabs { BrowserTab, css, in_row, open_tab }
import ../page_helpers { enter_reading, ground_floor, notes, pictured, start_job, title, to_do }

with test_tabs

const hot = "Hot all over"
const bottom = "Cold at the bottom"
const three_rooms = ground_floor(["Hall", "Lounge", "Bedroom"])
const lounge_sludge = "Lounge: suspected of sludge. Flush it, and check the balance afterwards."

// Leaves the Lounge's sludge, makes a turn, and reads a second round in which it has this feel.
fn leave_and_read_again(lounge: Str) -> BrowserTab {
  tab = start_job(three_rooms)
  enter_reading(tab, hot, "70", "54")
  enter_reading(tab, bottom, "70", "62")
  enter_reading(tab, hot, "69", "44")
  expect title(tab) == "Lounge: flush the radiator"
  tab.click("Leave it for another day")
  tab.click("I've turned it")
  tab.reload()
  enter_reading(tab, hot, "70", "53")
  enter_reading(tab, lounge, "70", "52")
  enter_reading(tab, hot, "69", "49")
  tab
}

test "sludge that was left is on a later card, and isn't asked about again" {
  tab = leave_and_read_again(each(bottom, "Lukewarm all over"))
  expect title(tab) == "The house is balanced"
  expect to_do(tab) == [lounge_sludge]
}

test "sludge that was left comes off the card once the radiator is hot all over" {
  tab = leave_and_read_again(hot)
  expect title(tab) == "The house is balanced" and to_do(tab).is_empty()
}

test "sludge that was left doesn't hide air, and looking for air doesn't lose the sludge" {
  tab = leave_and_read_again("Cold at the top")
  expect title(tab) == "Lounge: bleed the radiator"
  tab.click("Only water came out")
  expect to_do(tab) == [
    "Lounge: still cold at the top, though no air came out. It may be silted up.",
    lounge_sludge,
  ]
}

test "sludge is noticed in a house that runs with a wide drop" {
  tab = start_job(three_rooms)
  for feel in [hot, bottom, hot] { enter_reading(tab, feel, "70", "50") }
  expect title(tab) == "Lounge: flush the radiator"
  tab.click("Leave it for another day")
  expect title(tab) == "The house is balanced" and to_do(tab) == [lounge_sludge]
}

test "sludge that shows beside a hot radiator outlasts the readings, until it's flushed" {
  tab = start_job(three_rooms)
  enter_reading(tab, hot, "55", "42")
  enter_reading(tab, bottom, "55", "40")
  enter_reading(tab, hot, "55", "41")
  expect title(tab) == "Lounge: flush the radiator"
  tab.click("Read again")
  tab.click("Read them again")
  expect title(tab) == "Lounge: flush the radiator"
  expect tab.is_visible("This showed before the last adjustment, and hasn't been seen to yet.")
  tab.click("I've flushed it")
  expect tab.is_visible("Reading 1 of 3") and pictured(tab) == ["not read", "not read", "not read"]
}

test "a cold bottom is sludge while its return is within five degrees of a hot radiator's" {
  tab = start_job(three_rooms)
  enter_reading(tab, hot, "70", "50")
  enter_reading(tab, bottom, "70", "45")
  enter_reading(tab, hot, "70", "50")
  expect title(tab) == "Lounge: flush the radiator" and tab.texts(css(".flag")) == ["Sludge?"]
  tab.click("Go to Lounge")
  enter_reading(tab, bottom, "70", "44.9")
  expect tab.count(css(".flag")) == 0 and tab.is_visible("I've turned it")
}

test "the step names a hot radiator that shows the sludge, and gives both returns" {
  tab = start_job(three_rooms)
  enter_reading(tab, hot, "70", "60")
  enter_reading(tab, bottom, "70", "46")
  enter_reading(tab, hot, "70", "50.5")
  expect tab.texts(css(".evidence")) == [
    "It's cold at the bottom, yet its return pipe is at 46.0 °C. It may have sludge in it, or only be short of water. If in doubt, leave it, and see whether balancing warms it. For comparison, Bedroom is hot all over with its return at 50.5 °C.",
  ]

  // This return keeps two thirds of its heat, though it's too cool to match the others.
  tab.click("Go to Lounge")
  enter_reading(tab, bottom, "50", "44")
  expect tab.texts(css(".evidence")) == [
    "It's cold at the bottom, yet its return pipe is at 44.0 °C. So it has water enough, and something is lying in it.",
  ]
}

test "the step is sure of sludge only if the radiator's own pipes show it" {
  tab = start_job(three_rooms)
  enter_reading(tab, hot, "50", "42")
  enter_reading(tab, hot, "50", "38")
  enter_reading(tab, bottom, "49", "33.5")
  expect title(tab) == "Bedroom: flush the radiator"
  expect tab.texts(css(".evidence")) == [
    "It's cold at the bottom, yet its return pipe is at 33.5 °C. It may have sludge in it, or only be short of water. If in doubt, leave it, and see whether balancing warms it. For comparison, Lounge is hot all over with its return at 38.0 °C.",
  ]

  tab.click("Go to Bedroom")
  enter_reading(tab, bottom, "49", "40")
  expect tab.texts(css(".evidence")) == [
    "It's cold at the bottom, yet its return pipe is at 40.0 °C. So it has water enough, and something is lying in it. For comparison, Hall is hot all over with its return at 42.0 °C.",
  ]
}

test "an early card speaks of a cold bottom that shows no sign, on screen, in print and as text" {
  tab = start_job(three_rooms)
  enter_reading(tab, hot, "70", "64")
  enter_reading(tab, hot, "70", "62")
  enter_reading(tab, bottom, "66", "38")
  expect tab.count(css(".flag")) == 0 and tab.is_visible("I've turned it")
  tab.click("Stop here")
  line = "Bedroom: cold at the bottom. It may be short of water, or have sludge in it."
  expect title(tab) == "Balancing isn't finished" and to_do(tab) == [line]
  tab.click("Copy as text")
  expect (tab.copied() else "").contains("\nStill to do\n{line}\n\n")
  tab.set_printing(true)
  expect tab.is_visible(line) and not tab.is_visible("Copy as text")
}

test "a balanced card speaks of every cold bottom, and still of the pump" {
  tab = start_job(three_rooms)
  for _ in 0..3 { enter_reading(tab, bottom, "70", "45") }
  expect title(tab) == "The house is balanced"
  expect to_do(tab) == [
    "Hall: cold at the bottom. It may be short of water, or have sludge in it.",
    "Lounge: cold at the bottom. It may be short of water, or have sludge in it.",
    "Bedroom: cold at the bottom. It may be short of water, or have sludge in it.",
    "Every radiator drops by over 20 °C. Try a higher pump speed, and read them again.",
  ]
}

const flushed = "I've flushed it"

fn read_round(tab: BrowserTab, feels: [Str]) {
  for feel in feels { enter_reading(tab, feel, "70", "50") }
}

fn leave_the_lounge() -> BrowserTab {
  tab = start_job(three_rooms)
  read_round(tab, [hot, bottom, hot])
  tab.click("Leave it for another day")
  tab
}

test "the card offers the flush on the screen, and not in print or as text" {
  tab = leave_the_lounge()
  expect to_do(tab) == [lounge_sludge] and tab.is_visible(flushed)
  tab.click("Copy as text")
  copied = tab.copied() else ""
  expect copied.contains("\nStill to do\n{lounge_sludge}\n\n") and not copied.contains(flushed)
  tab.set_printing(true)
  expect tab.is_visible(lounge_sludge) and not tab.is_visible(flushed)
}

test "a flush that's entered on the card is a repair like any other" {
  tab = leave_the_lounge()
  tab.double_click(flushed)
  expect pictured(tab) == ["not read", "not read", "not read"]
  expect tab.has_text(css(".alert"), "Give the pipes 10 more minutes")
  read_round(tab, [hot, "Lukewarm all over", hot])
  expect title(tab) == "The house is balanced" and notes(tab) == ["Repairs", "Lounge: flushed."]
}

test "a sign that shows after a flush is suspected afresh" {
  tab = leave_the_lounge()
  tab.click(flushed)
  read_round(tab, [hot, bottom, hot])
  expect title(tab) == "Lounge: flush the radiator"
}

test "flushing one radiator leaves another's sludge on the card" {
  set_time_limit(120s)
  tab = start_job(three_rooms)
  read_round(tab, [hot, bottom, bottom])
  for _ in 0..2 { tab.click("Leave it for another day") }
  expect tab.count(css(".notes button")) == 2
  tab.click(in_row(lounge_sludge.replace("Lounge", "Bedroom"), flushed))
  tab.reload()
  read_round(tab, [hot, bottom, hot])
  expect tab.texts(css(".notes:has(+ .notes) li")) == ["Bedroom: flushed."]
  expect title(tab) == "The house is balanced" and to_do(tab) == [lounge_sludge]
}

test "a flush leaves the radiator's other line on the card, and doesn't ask about air again" {
  set_time_limit(120s)
  tab = leave_and_read_again("Cold at the top")
  tab.click("Only water came out")
  expect tab.count(css(".notes button")) == 1
  tab.click(flushed)
  read_round(tab, [hot, "Cold at the top", hot])
  expect notes(tab) == [
    "Repairs",
    "Lounge: flushed.",
    "Still to do",
    "Lounge: still cold at the top, though no air came out. It may be silted up.",
  ]
}

test "a job that the first version saved keeps the sludge that it had left" {
  tab = open_tab("/?show=job")
  rest = `"floor":"ground","kind":"medium","valve":{"travel":12,"open":12}`
  tab.store(
    :local,
    "house",
    """
      \{"visit":\{"address":"4 Mill Lane","job":\{"rooms":[
        \{"radiator":\{"name":"Hall",{rest}},"finding":"unread"},
        \{"radiator":\{"name":"Lounge",{rest}},"finding":"unread","excused":"sludge"}
      ],"log":[\{"excused":[1,"sludge"]},"restarted"],"round":2,"history":[]}}}
      """,
  )
  enter_reading(tab, hot, "70", "53")
  tab.reload()
  enter_reading(tab, "Lukewarm all over", "70", "52")
  expect to_do(tab) == [lounge_sludge] and tab.has_text(css(".step-heading p"), "4 Mill Lane · ")
}

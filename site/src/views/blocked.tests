// A real job in which the bedroom gets next to no water.
import test_tabs { BrowserTab, css, open_tab, role }
import ../page_helpers {
  card_settings, enter_own_turn, enter_reading, full, ground_floor, half, notes, pictured,
  start_job, title, to_do,
}

with test_tabs

const hot = "Hot all over"

// The two ways in which a radiator is found to be blocked.
table Blockage | feel: Str         | flow: Str | back: Str | to_do: Str {
  free_valve   | "Cold all over"   | "19"      | "18"      | "still gets next to no water"
  no_air       | "Cold at the top" | "22"      | "19"      | "still cold at the top"
}

fn read_bedroom(tab: BrowserTab, blockage: Blockage) {
  enter_reading(tab, blockage.feel, blockage.flow, blockage.back)
}

// Reads each working radiator as hot, with these return pipes, and then the bedroom as blocked.
fn find_blockage(tab: BrowserTab, blockage: Blockage, returns: [Str]) {
  for back in returns { enter_reading(tab, hot, "70", back) }
  read_bedroom(tab, blockage)
  if blockage == :no_air { tab.click("Only water came out") }
  tab.click("It was already free and turned up")
}

fn expect_refusal(tab: BrowserTab, name: Str, setting: Str) {
  tab.click("Enter my own turn")
  tab.type("Radiator", name)
  tab.type("Lockshield", setting)
  expect tab.is_disabled("Enter this turn")
  expect tab.has_text(role(:alert), "Bedroom is blocked")
  tab.click("Cancel")
}

test "the only radiator that works stays fully open" {
  blockage = each(Blockage.free_valve, Blockage.no_air)
  tab = start_job(ground_floor(["Hall", "Bedroom"]))
  find_blockage(tab, blockage, ["62"])
  expect title(tab) == "No further turn is likely to help"
  expect card_settings(tab) == ["fully open", "fully open"]
  expect notes(tab)[0] == "Still to do" and to_do(tab)[0].starts_with("Bedroom: {blockage.to_do}")
  expect_refusal(tab, "Hall", "2¾ turns open")
}

test "the only radiator that works can be opened, but not closed any further" {
  tab = start_job(ground_floor(["Hall", "Bedroom"], settings: [half, full]))
  find_blockage(tab, each(Blockage.free_valve, Blockage.no_air), ["60"])
  expect title(tab) == "No further turn is likely to help"
  expect_refusal(tab, "Hall", "1¼ turns open")
  enter_own_turn(tab, "Hall", "fully open")
  expect pictured(tab) == ["not read", "not read"]
  expect tab.texts(css(".readings td", text: "fully open")).size == 2
}

fn close_the_hall(blockage: Blockage) -> BrowserTab {
  tab = start_job(ground_floor(["Hall", "Lounge", "Bedroom"]))
  find_blockage(tab, blockage, ["62", "62"])
  enter_own_turn(tab, "Hall", "1½ turns open")
  expect pictured(tab) == ["not read", "not read", "not read"]
  tab
}

test "of two radiators that work, only one can be closed, even straight after a turn" {
  set_time_limit(120s)
  blockage = each(Blockage.free_valve, Blockage.no_air)
  tab = close_the_hall(blockage)
  expect_refusal(tab, "Lounge", "1½ turns open")
  tab.reload()
  expect_refusal(tab, "Lounge", "1½ turns open")
  for _ in 0..2 { enter_reading(tab, hot, "70", "62") }
  read_bedroom(tab, blockage)
  expect_refusal(tab, "Lounge", "1½ turns open")
}

test "a radiator that has come to life is a path again" {
  set_time_limit(120s)
  tab = close_the_hall(each(Blockage.free_valve, Blockage.no_air))
  enter_reading(tab, hot, "70", "60")
  enter_reading(tab, hot, "70", "62")
  enter_reading(tab, "Lukewarm all over", "60", "40")
  enter_own_turn(tab, "Lounge", "1½ turns open")
  expect tab.texts(css(".readings td", text: "1½ turns open")).size == 2
}

test "the page says why a valve is opened fully beside a blocked radiator" {
  (hall, reason) = each(
    (
      "fully open",
      "Hall has the only lockshield that's fully open on a radiator that isn't blocked, which keeps a clear path for the pump. After this turn, it can be closed if need be.",
    ),
    (
      "2½ turns open",
      "Bedroom is blocked, so the pump has no clear path. This turn makes one, so that other lockshields can be closed if need be.",
    ),
  )

  settings = [hall, "2¾ turns open", full]
  tab = start_job(ground_floor(["Hall", "Lounge", "Bedroom"], settings: settings))
  find_blockage(tab, :free_valve, ["66", "58"])
  expect title(tab) == "Lounge: open the lockshield by ¼ turn"
  expect tab.texts(css(".reason")) == [reason]
}

test "opening a blocked radiator's lockshield isn't said to free another" {
  tab = start_job(ground_floor(["Hall", "Bedroom"]))
  find_blockage(tab, :free_valve, ["62"])
  enter_own_turn(tab, "Bedroom", "1 turn open")
  enter_reading(tab, hot, "70", "62")
  read_bedroom(tab, :free_valve)
  expect title(tab) == "Bedroom: open the lockshield by 2 turns" and tab.count(css(".reason")) == 0
}

test "a job that was saved with its only working radiator throttled opens, and goes no further" {
  tab = open_tab("/?show=job")
  rest = `"floor":"ground","kind":"medium","valve":{"travel":12`
  readings = `{"feel":"hot","flow":700,"back":620},{"feel":"cold_top","flow":220,"back":190}`
  tab.store(
    :unsent,
    "house",
    """
      \{"visit":\{"address":"","job":\{"stet_version":2,"rooms":[
        \{"radiator":\{"name":"Hall",{rest},"open":6}},"finding":"unread"},
        \{"radiator":\{"name":"Bedroom",{rest},"open":12}},"finding":"unread","excused":"air"}
      ],"log":[\{"excused":[1,"air"]},\{"turned":\{"room":0,"from":12,"to":6}}],"round":2,
      "history":[\{"readings":[{readings}],"log_size":1}]}}}
      """,
  )
  expect tab.texts(css(".readings td", text: "1½ turns open")).size == 1
  expect tab.texts(css(".stages .work")) == ["As found"]
  expect_refusal(tab, "Hall", "¾ turn open")
}

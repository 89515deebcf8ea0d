// What's kept in the browser, through a crash and from an earlier version.
import json
import test_tabs { BrowserTab, css, open_blank_tab, open_tab }
import ./helpers { felt, job_with, read_all }
import ./job { Turn }
import ./page_helpers { add_radiator, enter_reading, ground_floor, pictured, start_job, title }

with test_tabs

// A browser that's killed can undo the last minute's saves in every area but `:unsent`.
fn kill_after(tab: BrowserTab, steps: fn()) {
  on_disk = Map.of(tab.stored_keys(:local), key => (key, tab.stored(:local, key)))
  steps()
  for key in tab.stored_keys(:local) { tab.store(:local, key, none, is_heard: false) }
  for key, text in on_disk { tab.store(:local, key, text, is_heard: false) }
  tab.reload()
}

test "a turn outlasts a browser that's killed, so it isn't asked for twice" {
  tab = start_job(ground_floor(["Porch", "Nursery"]))
  enter_reading(tab, "Hot all over", "70", "66")
  enter_reading(tab, "Lukewarm all over", "66", "38")
  kill_after(tab, () => tab.click("I've turned it"))
  expect pictured(tab) == ["not read", "not read"]
}

const old_readings: List<Text> = ["70.0° → 66.0°", "66.0° → 38.0°"]

// A job that's due its first turn.
fn saved_house() -> Text {
  job = job_with([12, 12], [felt(:hot, 70, 66), felt(:lukewarm, 66, 38)])
  "\{\"visit\":{json.encode(Visit("", job))}}"
}

fn open_with(earlier: Str) -> BrowserTab {
  tab = open_blank_tab()
  tab.store(:local, "house", earlier)
  tab.visit("/?show=job")
  tab
}

test "a job that an earlier version saved carries on, and leaves no copy with old readings" {
  tab = open_with(saved_house())
  expect pictured(tab) == old_readings and tab.stored(:unsent, "house") is none
  if each(false, true) {
    kill_after(tab, () => tab.click("I've turned it"))
  } else {
    tab.click("I've turned it")
  }

  expect tab.stored(:local, "house") == json.encode(House())
  tab.reload()
  expect pictured(tab) == ["not read", "not read"]
}

test "a job that an earlier version saved is kept for as long as it can't be moved" {
  tab = open_with(saved_house())
  tab.set_storage_full(true)
  tab.click("I've turned it")
  expect tab.stored(:local, "house") == saved_house()
}

test "a saved job opens with a reading that the form would now refuse" {
  tab = open_with(saved_house().replace(`"flow":700,"back":660`, `"flow":700,"back":60`))
  expect pictured(tab) == ["70.0° → 6.0°", "66.0° → 38.0°"]
}

test "a job that can't be read isn't thrown away when a new one is begun" {
  tab = open_with("not a job")
  expect tab.has_text(css(".alert"), "couldn't be read")
  add_radiator(tab, "Ground floor", "Porch")
  expect tab.count(css(".alert")) == 0 and tab.stored(:local, "house") == "not a job"
}

test "a saved job whose record doesn't fit its rooms is set aside, and the page says so" {
  var job = job_with([12, 12], [felt(:cold_top, 70, 66), felt(:lukewarm, 66, 38)])
  job.mend(0, :air)
  read_all(edit job, [felt(:hot, 70, 66), felt(:lukewarm, 66, 38)])
  job.turn(Turn { room: 0, from: 12, to: 6 })
  read_all(edit job, [felt(:hot, 70, 60), felt(:hot, 70, 60)])
  saved = "\{\"ended_round\":0,\"visit\":{json.encode(Visit("", job))}}"
  tab = open_tab("/?show=job")
  tab.store(:unsent, "house", saved)
  expect title(tab) == "The house is balanced"

  (sound, damaged) = each(
    (`"mended":[0`, `"mended":[2`),
    (`"room":0`, `"room":2`),
    (`"from":12`, `"from":13`),
    (`"to":6`, `"to":13`),
    (`"log_size":1`, `"log_size":3`),
    (`"log_size":0`, `"log_size":2`),
    (`"readings":[`, `"readings":[{"feel":"hot","flow":700,"back":600},`),
    (`"ended_round":0`, `"ended_round":3`),
  )

  tab.store(:unsent, "house", saved.replace(sound, damaged))
  tab.reload()
  expect title(tab) == "List the radiators" and tab.has_text(css(".alert"), "couldn't be read")
}

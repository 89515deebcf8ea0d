// Steps that the page tests share.
import test_tabs { BrowserTab, css, open_tab }

with test_tabs

pub const full = "fully open"
pub const half = "1½ turns open"

pub fn add_radiator(
  tab: BrowserTab,
  floor: Str,
  name: Str,
  setting: Str = full,
  travel: Str? = none,
) {
  tab.click("Add a radiator: {floor}")
  tab.type("Name", name)
  if travel is some(turns) { tab.type("Lockshield's travel", turns) }
  tab.type("Its setting now", setting)
  tab.click("Save radiator")
}

// A medium radiator to put on the list. With no `travel`, it has what the form starts with.
pub data Listing {
  name: Text,
  floor: Text = "Ground floor",
  setting: Text = full,
  travel: Text? = none,
}

// Radiators on the ground floor. They're all fully open, unless `settings` has one for each.
pub fn ground_floor(names: [Str], settings: [Str]? = none) -> List<Listing> {
  List.filled_by(names.size, at => Listing {
    name: names[at],
    setting: if settings is some(given) { given[at] } else { full },
  })
}

// The nursery is listed first, but it's upstairs, so the porch comes before it in a job.
pub fn porch_and_nursery(nursery: Str = full) -> List<Listing> {
  [Listing { name: "Nursery", floor: "First floor", setting: nursery }, Listing { name: "Porch" }]
}

// Opens a real job, and lists its radiators.
pub fn list_house(house: [Listing], address: Str? = none) -> BrowserTab {
  tab = open_tab("/?show=job")
  if address is some(given) { tab.type("Address, for the card", given) }
  for it in house {
    add_radiator(tab, it.floor, it.name, setting: it.setting, travel: it.travel)
  }

  tab
}

// Lists them, and goes on to the first reading.
pub fn start_job(house: [Listing], address: Str? = none) -> BrowserTab {
  tab = list_house(house, address: address)
  tab.click("Start the readings")
  tab
}

pub fn title(tab: BrowserTab) -> Text { tab.texts(css("#step-title")).join("") }

pub fn heading(tab: BrowserTab) -> Text {
  "{tab.texts(css(".step-heading p")).join("")} · {title(tab)}"
}

pub fn enter_reading(tab: BrowserTab, feel: Str, flow: Str, back: Str) {
  tab.click(feel)
  tab.type("Flow pipe, °C", flow)
  tab.type("Return pipe, °C", back)
  tab.click("Save reading")
}

pub fn enter_own_turn(tab: BrowserTab, name: Str, setting: Str) {
  tab.click("Enter my own turn")
  tab.type("Radiator", name)
  tab.type("Lockshield", setting)
  tab.click("Enter this turn")
}

pub fn end_job(tab: BrowserTab) {
  tab.click("End the job")
  tab.click("End it")
}

// What the picture says of each radiator's pipes, from the top floor down.
pub fn pictured(tab: BrowserTab) -> List<Text> { tab.texts(css(".caption .figures")) }

// The lockshields' settings in the table of this round's readings.
pub fn round_settings(tab: BrowserTab) -> List<Text> { tab.texts(css(".readings td:nth-child(2)")) }

pub fn card_settings(tab: BrowserTab) -> List<Text> { tab.texts(css(".setting b")) }

// All that the card has under its settings, with the headings "Repairs" and "Still to do".
pub fn notes(tab: BrowserTab) -> List<Text> { tab.texts(css(".notes h2, .notes li")) }

// Just the lines under "Still to do", without their buttons.
pub fn to_do(tab: BrowserTab) -> List<Text> { tab.texts(css(".notes li span")) }

// Gets the practice house as far as its first turn.
pub fn mend_practice_faults(tab: BrowserTab) {
  for button in [
    "Read them all",
    "I've flushed it",
    "I let the air out",
    "I freed it, or turned the head up",
    "Read them all",
  ] {
    tab.click(button)
  }
}

pub const moved_on = "That wasn't entered, because the job has moved on."

// Takes some steps in a second tab, while the first is frozen and hears nothing of them.
pub fn behind_its_back(tab: BrowserTab, steps: fn(BrowserTab), is_heard: Bool = false) {
  other = open_tab("/?show=job", browser: "other")
  other.store(:unsent, "house", tab.stored(:unsent, "house"))
  steps(other)
  tab.store(:unsent, "house", other.stored(:unsent, "house"), is_heard: is_heard)
}

// Reads `porch_and_nursery`, and makes the turn that's advised.
pub fn make_first_turn(tab: BrowserTab) {
  enter_reading(tab, "Hot all over", "70", "66")
  enter_reading(tab, "Lukewarm all over", "66", "38")
  expect title(tab) == "Porch: close the lockshield by 1½ turns"
  tab.click("I've turned it")
}

// The rest are for a real job with three greedy radiators and a cold bedroom.
pub const as_read: List<Text> = ["70.0° → 66.0°", "70.0° → 66.0°", "70.0° → 65.0°", "68.0° → 46.0°"]
pub const unread: List<Text> = ["not read", "not read", "not read", "not read"]

pub fn four_rooms(settings: [Str]? = none) -> List<Listing> {
  ground_floor(["Hall", "Lounge", "Study", "Bedroom"], settings: settings)
}

pub fn read_greedy_three(tab: BrowserTab) {
  for back in ["66", "66", "65"] { enter_reading(tab, "Hot all over", "70", back) }
}

pub fn read_bedroom(tab: BrowserTab) { enter_reading(tab, "Lukewarm all over", "68", "46") }

pub fn read_four(settings: [Str] = [full, full, full, full]) -> BrowserTab {
  tab = start_job(four_rooms(settings: settings))
  read_greedy_three(tab)
  read_bedroom(tab)
  tab
}

pub fn planned(tab: BrowserTab) -> List<Text> { tab.texts(css(".plan li")) }

pub fn start_pass(tab: BrowserTab) {
  tab.click("Plan a pass")
  tab.click("Start the pass")
}

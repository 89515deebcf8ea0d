// Steps that the page tests share.
import test_tabs { BrowserTab, css, open_tab }

with test_tabs

pub fn title(tab: BrowserTab) -> Text { tab.texts(css("#step-title")).join("") }

pub fn enter_reading(tab: BrowserTab, feel: Str, flow: Str, back: Str) {
  tab.click(feel)
  tab.type("Flow pipe, °C", flow)
  tab.type("Return pipe, °C", back)
  tab.click("Save reading")
}

pub fn enter_own_turn(tab: BrowserTab, name: Str, setting: Str) {
  tab.click("Enter my own turn")
  tab.type("Radiator", name)
  tab.type("Lockshield", setting)
  tab.click("Enter this turn")
}

// What the picture says of each radiator's pipes, from the top floor down.
pub fn pictured(tab: BrowserTab) -> List<Text> { tab.texts(css(".caption .figures")) }

// Gets the practice house as far as its first turn.
pub fn mend_practice_faults(tab: BrowserTab) {
  for button in [
    "Read them all",
    "I've flushed it",
    "I let the air out",
    "I freed it, or turned the head up",
    "Read them all",
  ] {
    tab.click(button)
  }
}

pub fn add_radiator(tab: BrowserTab, floor: Str, name: Str, setting: Str = "fully open") {
  tab.click("Add a radiator: {floor}")
  tab.type("Name", name)
  tab.type("Its setting now", setting)
  tab.click("Save radiator")
}

pub const moved_on = "That wasn't entered, because the job has moved on."

// Takes some steps in a second tab, while the first is frozen and hears nothing of them.
pub fn behind_its_back(tab: BrowserTab, steps: fn(BrowserTab), is_heard: Bool = false) {
  other = open_tab("/?show=job", browser: "other")
  other.store(:unsent, "house", tab.stored(:unsent, "house"))
  steps(other)
  tab.store(:unsent, "house", other.stored(:unsent, "house"), is_heard: is_heard)
}

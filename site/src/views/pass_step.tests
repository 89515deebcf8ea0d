// Passes, in a real job with three greedy radiators and a cold bedroom.
import test_tabs { BrowserTab, css, open_tab }
import ../page_helpers { add_radiator, enter_reading, pictured, title }

with test_tabs

const full = "fully open"
const half = "1½ turns open"
const single_turn = "Study: close the lockshield by 1½ turns"
const as_read: List<Text> = ["70.0° → 66.0°", "70.0° → 66.0°", "70.0° → 65.0°", "68.0° → 46.0°"]

fn list_four(settings: [Str]) -> BrowserTab {
  tab = open_tab("/?show=job")
  for at, name in ["Hall", "Lounge", "Study", "Bedroom"] {
    add_radiator(tab, "Ground floor", name, setting: settings[at])
  }

  tab.click("Start the readings")
  tab
}

fn read_greedy_three(tab: BrowserTab) {
  for back in ["66", "66", "65"] { enter_reading(tab, "Hot all over", "70", back) }
}

fn read_bedroom(tab: BrowserTab) { enter_reading(tab, "Lukewarm all over", "68", "46") }

fn read_four(settings: [Str] = [full, full, full, full]) -> BrowserTab {
  tab = list_four(settings)
  read_greedy_three(tab)
  read_bedroom(tab)
  tab
}

fn settings(tab: BrowserTab) -> List<Text> { tab.texts(css(".readings td:nth-child(2)")) }

fn planned(tab: BrowserTab) -> List<Text> { tab.texts(css(".plan li")) }

// The step is the single turn, with nothing changed since the readings.
fn expect_as_read(tab: BrowserTab) {
  expect title(tab) == single_turn and tab.is_visible("Plan a pass")
  expect settings(tab) == [full, full, full, full] and pictured(tab) == as_read
}

test "a plan lists its turns and forecasts every share, and can be cancelled" {
  tab = read_four()
  expect_as_read(tab)
  saved = tab.stored(:unsent, "house")
  tab.click("Plan a pass")
  expect planned(tab) == [
    "Hall: close from fully open to 1½ turns open",
    "Lounge: close from fully open to 1½ turns open",
    "Study: close from fully open to 1½ turns open",
  ]
  expect tab.texts(css(".shift b")) == ["Hall", "Lounge", "Study", "Bedroom"]

  // The flows go as 1 / ln((flow - 18) / (back - 18)), which is 12.49, 12.49, 9.89 and 1.72.
  expect tab.texts(css(".shift > span:first-of-type")) == [
    "137% now, about 124% after",
    "137% now, about 137% after",
    "108% now, about 113% after",
    "19% now, about 27% after",
  ]
  tab.click("Cancel")
  expect_as_read(tab)
  expect tab.stored(:unsent, "house") == saved
}

test "no pass is offered while a valve is suspected, and then it leaves a clear path" {
  tab = list_four([full, full, full, full])
  read_greedy_three(tab)
  enter_reading(tab, "Cold all over", "19", "18")
  expect title(tab) == "Bedroom: free the valve" and not tab.is_visible("Plan a pass")
  tab.click("It was already free and turned up")
  tab.click("Plan a pass")
  expect planned(tab) == [
    "Hall: close from fully open to 1½ turns open",
    "Lounge: close from fully open to 1½ turns open",
  ]
}

test "no pass is offered when there's only one valve to turn" {
  tab = open_tab("/?show=job")
  for name in ["Hall", "Bedroom"] { add_radiator(tab, "Ground floor", name) }
  tab.click("Start the readings")
  enter_reading(tab, "Hot all over", "70", "66")
  read_bedroom(tab)
  expect title(tab) == "Hall: close the lockshield by 1½ turns"
  expect not tab.is_visible("Plan a pass")
}

test "no pass is offered while a shut lockshield is still to be opened" {
  tab = list_four([full, full, full, "shut"])
  read_greedy_three(tab)
  enter_reading(tab, "Cold all over", "19", "18")
  expect title(tab) == "Bedroom: open the lockshield by 3 turns"
  expect not tab.is_visible("Plan a pass")
}

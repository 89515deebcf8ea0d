import json
import test_tabs { BrowserTab, css, open_tab }
import ./helpers { felt, read_all }
import ./job { Job }
import ./page_helpers { mend_practice_faults, title }
import ./radiator { Floor, Kind, Radiator }
import ./valve { Valve }
import ./visit { Visit }

with test_tabs

test "the first screen shows a house whose back bedroom is short of water" {
  tab = open_tab("/")
  expect tab.texts(css(".caption b"))
    == ["Bathroom", "Front bedroom", "Back bedroom", "Hall", "Kitchen", "Living room"]
  expect tab.is_visible("Thicker pipes carry more water")
}

// Thirty radiators with long names and ten-turn valves, each colder than the one before.
fn saved_mansion() -> Text {
  var job = Job(List.filled_by(30, at => Radiator {
    name: "The long gallery's window seat number {at}",
    floor: Floor.all[at / 10],
    kind: Kind.all[at % 5],
    valve: Valve { travel: 40, open: 40 },
  }))

  read_all(edit job, List.filled_by(30, at => felt(:hot, 70, 67 - at)))
  "\{\"visit\":{json.encode(Visit("", job))}}"
}

fn fits(tab: BrowserTab) -> Bool { not tab.overflows_horizontally(css("html")) }

test "every screen fits a small phone" {
  set_time_limit(120s)
  tab = open_tab("/")
  tab.resize(340, 700)
  expect fits(tab)
  tab.visit("/?show=job")
  expect fits(tab)
  tab.visit("/?show=practice")
  expect fits(tab)
  mend_practice_faults(tab)
  expect fits(tab) and not tab.overflows_horizontally(css(".readings .figures"))
  for button in ["Plan a pass", "Start the pass", "End the pass here"] {
    tab.click(button)
    expect fits(tab)
  }

  for button in ["It won't turn", "Stop here"] { tab.click(button) }
  expect fits(tab) and not tab.overflows_horizontally(css(".settings"))
}

test "a very large house gets advice and a full card, and still fits" {
  set_time_limit(120s)
  tab = open_tab("/?show=job")
  tab.resize(390, 800)
  tab.store(:local, "house", saved_mansion())
  expect title(tab).ends_with("close the lockshield by 5 turns") and fits(tab)
  for button in ["It won't turn", "Stop here"] { tab.click(button) }
  expect tab.count(css(".setting")) == 30 and fits(tab)
  expect tab.has_text(css(".notes"), "lockshield seized, fully open")
}

test "a very large house gets a pass, which still fits" {
  set_time_limit(120s)
  tab = open_tab("/?show=job")
  tab.resize(340, 700)
  tab.store(:local, "house", saved_mansion())
  tab.click("Plan a pass")
  expect tab.count(css(".plan li")) >= 10 and tab.count(css(".shift")) == 30 and fits(tab)
  tab.click("Start the pass")
  tab.click("I've turned it")
  expect tab.has_text(css(".step-heading"), "Pass: turn 2 of ") and fits(tab)
}

test "a saved job that breaks a rule is set aside, and the page says so" {
  tab = open_tab("/?show=job")
  tab.store(:local, "house", saved_mansion().replace(`"open":40`, `"open":0`))
  expect title(tab) == "List the radiators" and tab.has_text(css(".alert"), "couldn't be read")
}

test "pressing things at random breaks nothing" {
  set_time_limit(120s)
  tab = open_tab("/?show=practice")
  stage = each(0..3)
  if stage > 0 { mend_practice_faults(tab) }
  if stage > 1 {
    for button in ["Plan a pass", "Start the pass"] { tab.click(button) }
  }

  tab.run_random_steps(60)
}

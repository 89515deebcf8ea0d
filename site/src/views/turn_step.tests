import test_tabs { css, open_tab, role }
import ../helpers { felt, job_with, with_seized }
import ../page_helpers { mend_practice_faults, pictured, title }

with test_tabs

test "a turn is advised once the faults are mended, and then fresh readings are asked for" {
  tab = open_tab("/?show=practice")
  mend_practice_faults(tab)
  expect title(tab) == "Hall: close the lockshield by 1 turn"
  expect tab.texts(css(".way")) == ["Clockwise, from fully open to 1 turn open."]
  expect tab.count(css(".turn .open")) == 4 and tab.count(css(".turn .moving")) == 4
  expect tab.texts(css(".shift b")) == ["Hall", "Back bedroom"]
  expect tab.texts(css(".shift > span:first-of-type"))
    == ["262% now, about 208% after", "33% now, about 35% after"]
  expect tab.attribute(css(".dial .spindle"), "style") == "--turn: 360deg;"
  expect tab.texts(css(".current b")) == ["Hall"]
  tab.double_click("I've turned it")
  expect tab.is_visible("Reading 1 of 6") and pictured(tab).all(it => it == "not read")
}

test "no turn can be entered while a fault is suspected" {
  tab = open_tab("/?show=practice")
  tab.click("Read them all")
  for button in [
    "Leave it for another day",
    "Only water came out",
    "It was already free and turned up",
  ] {
    expect not tab.is_visible("Enter my own turn") and not tab.is_visible("I've turned it")
    tab.click(button)
  }

  expect tab.is_visible("Enter my own turn")
}

test "the fitter's own turns are taken, up to the last valve that's fully open" {
  tab = open_tab("/?show=practice")
  mend_practice_faults(tab)
  for name in ["Hall", "Living room", "Bathroom", "Back bedroom"] {
    tab.click("Enter my own turn")
    tab.type("Radiator", name)
    expect tab.is_disabled("Enter this turn")
    tab.type("Lockshield", "¾ turn open")
    if name != "Back bedroom" { tab.click("Enter this turn") }
  }

  expect tab.is_disabled("Enter this turn") and tab.has_text(css(".alert"), "last lockshield")
  tab.type("Radiator", "Bathroom")
  expect tab.is_visible("The page has it as ¾ turn open.")
}

test "readings are given up only after a yes" {
  tab = open_tab("/?show=practice")
  mend_practice_faults(tab)
  tab.click("Read again")
  tab.click("Cancel")
  expect tab.is_visible("I've turned it")
  tab.click("Read again")
  tab.click("Read them again")
  expect pictured(tab).all(it => it == "not read")
}

test "a turn in one tab takes the advice and a half-entered turn from another" {
  tab = open_tab("/?show=practice")
  mend_practice_faults(tab)
  tab.click("Enter my own turn")
  expect tab.is_visible("Enter this turn")
  open_tab("/?show=practice").click("I've turned it")
  expect not tab.is_visible("Enter this turn") and tab.is_visible("Reading 1 of 6")
}

test "a turn that can't be saved still wipes the readings, and the fitter is told" {
  tab = open_tab("/?show=practice")
  mend_practice_faults(tab)
  tab.set_storage_full(true)
  tab.click("I've turned it")
  expect tab.has_text(role(:alert), "couldn't be saved")
  expect pictured(tab).all(it => it == "not read")
  tab.click("Read them all")
  expect title(tab) == "Hall: close the lockshield by ½ turn"
}

test "an opening isn't said to let a seized lockshield be closed" {
  job = job_with([12, 6], [felt(:hot, 70, 66), felt(:lukewarm, 66, 38)])
  opening = Turn { room: 1, from: 6, to: 12 }
  expect what_it_frees(job, opening) is some(reason) and reason.contains("it can be closed")
  expect what_it_frees(with_seized(job, [0]), opening) is none
}

import test_tabs { css, open_tab }
import ../page_helpers { card_settings, mend_practice_faults, notes, title }

with test_tabs

test "following the advice balances the practice house, and ends with its card" {
  tab = open_tab("/?show=practice")
  mend_practice_faults(tab)
  var advised = List<Text>()
  while tab.is_visible("I've turned it") {
    advised.push(title(tab))
    tab.click("I've turned it")
    tab.click("Read them all")
  }

  expect advised == [
    "Hall: close the lockshield by 1 turn",
    "Hall: close the lockshield by ½ turn",
    "Bathroom: close the lockshield by 1 turn",
    "Bathroom: close the lockshield by ½ turn",
    "Living room: close the lockshield by 1 turn",
    "Kitchen: close the lockshield by ½ turn",
    "Front bedroom: close the lockshield by ½ turn",
  ]
  expect title(tab) == "The house is balanced"

  // These are the settings as found, less the turns above.
  expect card_settings(tab)
    == ["½ turn open", "½ turn open", "1 turn open", "½ turn open", "½ turn open", "fully open"]
  expect tab.texts(css(".setting small")).map(it => it.replace("was ", ""))
    == ["fully open", "1 turn open", "fully open", "fully open", "1 turn open"]
  expect notes(tab)
    == ["Repairs", "Living room: flushed.", "Bathroom: bled.", "Front bedroom: valve freed."]
  tab.click("Copy as text")
  expect (tab.copied() else "").contains("Back bedroom: fully open")
}

test "stopping early gives a card that says so" {
  tab = open_tab("/?show=practice")
  mend_practice_faults(tab)
  tab.click("Stop here")
  expect title(tab) == "Balancing isn't finished"
  expect card_settings(tab)
    == ["fully open", "1 turn open", "fully open", "fully open", "1 turn open", "fully open"]
  tab.click("Carry on balancing")
  expect tab.is_visible("I've turned it")
}

test "sludge can be flushed from an early card, and the practice house is then rid of it" {
  tab = open_tab("/?show=practice")
  for button in [
    "Read them all",
    "Leave it for another day",
    "I let the air out",
    "I freed it, or turned the head up",
    "Read them all",
    "Stop here",
    "I've flushed it",
    "Read them all",
    "Stop here",
  ] {
    tab.click(button)
  }

  expect notes(tab)
    == ["Repairs", "Bathroom: bled.", "Front bedroom: valve freed.", "Living room: flushed."]
}

test "only the card is printed" {
  tab = open_tab("/?show=practice")
  mend_practice_faults(tab)
  tab.click("Stop here")
  expect tab.is_visible("Print the card") and tab.is_visible(css(".night"))
  tab.set_printing(true)
  expect not tab.is_visible("Print the card") and not tab.is_visible(css(".night"))
  expect tab.count(css(".setting")) == 6
}

import test_tabs { css, open_tab }
import ../page_helpers { enter_reading, round_settings }

with test_tabs

test "the table and the chart show the figures that were worked out by hand" {
  tab = open_tab("/?show=practice")
  for back in ["66", "60", "60", "57", "60", "44"] {
    expect tab.count(css(".share")) == 0 and tab.count(css(".stages li")) == 0
    enter_reading(tab, "Hot all over", "70", back)
  }

  expect tab.texts(css(".readings td:nth-child(3)"))
    == ["4.0°", "10.0°", "10.0°", "13.0°", "10.0°", "26.0°"]

  // The flow for each watt goes as 1 / ln(52 / (back - 18)), which is 12.49, 4.68, 4.68, 3.48, 4.68
  // and 1.44. Weighted by 700, 1100, 1700, 700, 1100 and 1700 W, the fair figure is 4.56.
  expect tab.texts(css(".share")) == ["274%", "103%", "103%", "76%", "103%", "32%"]
  expect tab.texts(css(".shift span")).join("").starts_with("274% now")

  // The chart runs to 30 °C, so 4 °C is 13% of the way along it, and 26 °C is 86%.
  expect tab.texts(css(".spread")) == ["22.0° apart"]
  expect tab.attribute(css(".track i:first-of-type"), "style") == "left: 13%;"
  expect tab.attribute(css(".track i:last-of-type"), "style") == "left: 86%;"
  expect tab.attribute(css(".range"), "style") == "left: 13%; width: 73%;"

  // A bar is full at 250%, so the back bedroom's 32% fills 12% of it.
  expect tab.attribute(css(".shift:last-child .share-bar i"), "style") == "width: 12%;"

  // A pipe's width is 1 + 8 × the root of its part of the water. The back bedroom has 7.7% of it.
  expect tab.attribute(
    css(".storey:nth-of-type(1) .room:last-child .flow-pipe .main"),
    "stroke-width",
  ) == "3.2"

  // The pipe to the hall carries all of the ground floor's water, which is 68.5%.
  expect tab.attribute(css(".current .flow-pipe .main:first-child"), "stroke-width") == "7.6"

  tab.click("I've turned it")
  expect round_settings(tab)[0] == "1 turn open"
  expect tab.texts(css(".readings td:nth-child(3)")).all(it => it == "–")
  expect tab.count(css(".stages li")) == 1 and tab.count(css(".is-current")) == 0
}

test "no shares are given while a fault is suspected" {
  tab = open_tab("/?show=practice")
  tab.click("Read them all")
  expect tab.texts(css(".readings td:nth-child(4)")) == ["–", "–", "–", "–", "–", "–"]
}

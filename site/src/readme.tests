// The job that README.md walks through. If this changes, change that too.
import test_tabs { open_tab }
import ./page_helpers { add_radiator, enter_reading, title }

with test_tabs

test "README.md's job goes from the list of radiators to the card that it shows" {
  set_time_limit(120s)
  tab = open_tab("/")
  tab.click("Start a real job")
  tab.type("Address, for the card", "4 Mill Lane")
  add_radiator(tab, "Ground floor", "Hall")
  add_radiator(tab, "First floor", "Bedroom")
  tab.click("Start the readings")

  enter_reading(tab, "Hot all over", "70", "66")
  enter_reading(tab, "Cold at the top", "68", "50")
  expect title(tab) == "Bedroom: bleed the radiator"
  tab.click("I let the air out")

  enter_reading(tab, "Hot all over", "70", "66")
  enter_reading(tab, "Lukewarm all over", "68", "46")
  expect title(tab) == "Hall: close the lockshield by 1½ turns"
  tab.click("I've turned it")

  enter_reading(tab, "Hot all over", "70", "60")
  enter_reading(tab, "Hot all over", "69", "57")
  expect title(tab) == "The house is balanced"
  tab.click("Copy as text")
  expect tab.copied() == """
    4 Mill Lane · Mar 1, 2027
    The house is balanced. The temperature drops differ by up to 2.0 °C.

    Hall: 1½ turns open (drop 10.0 °C)
    Bedroom: fully open (drop 12.0 °C)

    Repairs
    Bedroom: bled.

    To restore a setting, shut the lockshield clockwise, and then open it by the turns shown.
    """
}

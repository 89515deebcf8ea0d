// A list of radiators that was left on the screen while another tab used it for a job.
import test_tabs { BrowserTab, css }
import ../page_helpers {
  add_radiator, behind_its_back, end_job, list_house, make_first_turn, porch_and_nursery,
}

with test_tabs

const list_changed = "That wasn't done, because the list was changed or used in another tab."

fn do_a_job(tab: BrowserTab) {
  tab.click("Start the readings")
  make_first_turn(tab)
  end_job(tab)
}

test "a list that slept through a job doesn't remove the wrong radiator" {
  tab = list_house(porch_and_nursery())
  behind_its_back(tab, do_a_job)
  tab.click("Remove Nursery")
  tab.click("Remove it")
  expect tab.texts(css(".item b")) == ["Porch", "Nursery"] and tab.is_visible(list_changed)
}

test "a yes to removing one radiator doesn't remove another" {
  tab = list_house(porch_and_nursery())
  tab.click("Remove Nursery")
  behind_its_back(tab, do_a_job, is_heard: each(false, true))
  tab.click("Remove it")
  expect tab.texts(css(".item b")) == ["Porch", "Nursery"] and tab.is_visible(list_changed)
}

test "a form that was open all through a job doesn't change what the job left" {
  tab = list_house(porch_and_nursery())
  tab.click("Change Porch")
  behind_its_back(tab, do_a_job, is_heard: each(false, true))
  tab.type("Name", "Lobby")
  tab.click("Save radiator")
  expect tab.texts(css(".item")) == ["Porch Medium, 1½ turns open", "Nursery Medium, fully open"]
  expect tab.is_visible(list_changed)
}

test "a yes to clearing one list doesn't clear another" {
  tab = list_house(porch_and_nursery())
  tab.click("Clear this house")
  behind_its_back(tab, do_a_job, is_heard: each(false, true))
  tab.click("Clear it")
  expect tab.texts(css(".item b")) == ["Porch", "Nursery"] and tab.is_visible(list_changed)
}

test "a radiator that's added too late for a job is refused aloud" {
  tab = list_house(porch_and_nursery())
  behind_its_back(tab, other => other.click("Start the readings"))
  add_radiator(tab, "Ground floor", "Study")
  expect tab.is_visible("Reading 1 of 2") and tab.is_visible(list_changed)
}

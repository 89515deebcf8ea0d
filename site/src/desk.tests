// What's kept in the browser, through a crash and from an earlier version.
import test_tabs { BrowserTab, open_tab }
import ./page_helpers { add_radiator, enter_reading, pictured }

with test_tabs

// A browser that's killed can undo the last minute's saves in every area but `:unsent`.
fn kill_after(tab: BrowserTab, steps: fn()) {
  on_disk = Map.of(tab.stored_keys(:local), key => (key, tab.stored(:local, key)))
  steps()
  for key in tab.stored_keys(:local) { tab.store(:local, key, none, is_heard: false) }
  for key, text in on_disk { tab.store(:local, key, text, is_heard: false) }
  tab.reload()
}

test "a turn outlasts a browser that's killed, so it isn't asked for twice" {
  tab = open_tab("/?show=job")
  for name in ["Porch", "Nursery"] { add_radiator(tab, "Ground floor", name) }
  tab.click("Start the readings")
  enter_reading(tab, "Hot all over", "70", "66")
  enter_reading(tab, "Lukewarm all over", "66", "38")
  kill_after(tab, () => tab.click("I've turned it"))
  expect pictured(tab) == ["not read", "not read"]
}

import test_tabs { BrowserTab, open_tab }
import ../page_helpers { mend_practice_faults, start_pass }

with test_tabs

// Whether a button's focus ends up on `next`, once another tab has moved the practice house on.
fn passes_focus_on(tab: BrowserTab, button: Str, next: Str) -> Bool {
  tab.focus(button)
  expect tab.is_focused(button)
  open_tab("/?show=practice").click(button)
  expect tab.is_visible(next)
  tab.is_focused(next)
}

test "when another tab mends a fault, the focus doesn't pass to the next fault's button" {
  tab = open_tab("/?show=practice")
  tab.click("Read them all")
  expect not passes_focus_on(tab, "I've flushed it", "I let the air out")
}

test "when another tab marks a lockshield, the focus doesn't pass to the next one's button" {
  tab = open_tab("/?show=practice")
  mend_practice_faults(tab)
  is_in_a_pass = each(false, true)
  if is_in_a_pass { start_pass(tab) }
  expect not passes_focus_on(tab, "It won't turn", "It won't turn")
}

import test_tabs { open_tab }
import ../helpers { from_the_bank, worths }

with test_tabs

test "a slider that's moved and brought back leaves nothing to undo" {
  tab = open_tab("/")
  tab.click("Even split")
  for rolls in ["3", "2"] { tab.type("50c rolls", rolls) }
  tab.click("Undo")
  expect worths(tab) == from_the_bank
}

test "a slide whose first move changes nothing can still be undone" {
  tab = open_tab("/")
  tab.click("Even split")
  even = worths(tab)
  tab.fire_event("50c rolls", "input")
  tab.type("50c rolls", "5")
  tab.click("Undo")
  expect worths(tab) == even
}

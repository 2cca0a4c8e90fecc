import test_tabs { open_tab }
import ../helpers { save }

with test_tabs

// A test can't kill its browser, so this looks in the one area that Stet brings back afterward.
test "a mix that has just been saved is kept where it outlasts a crash" {
  tab = open_tab("/")
  tab.click("Coins first")
  save(tab, "Jingle")
  expect (tab.stored(:unsent, "mixes") else "").contains("Jingle")
}

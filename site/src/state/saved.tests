import test_tabs { open_blank_tab, open_tab }
import ../helpers { names, save, set_amount }

with test_tabs

// A test can't kill its browser, so this looks in the one area that Stet brings back afterward.
test "a mix that has just been saved is kept where it outlasts a crash" {
  tab = open_tab("/")
  tab.click("Coins first")
  save(tab, "Jingle")
  expect (tab.stored(:unsent, "mixes") else "").contains("Jingle")
}

test "an earlier version's mixes are kept, and stay deleted once they're deleted" {
  tab = open_blank_tab()
  tab.store(
    :local,
    "mixes",
    `{"mixes":[{"name":"Old","mix":{"amount":50,"packs":[0,0,0,0,0,0,0,0,0,1,0,0]}}]}`,
  )
  tab.visit("/")
  save(tab, "New")
  tab.reload()
  expect names(tab).sorted() == ["New", "Old"]
  for name in ["New", "Old"] { tab.click("Delete {name}") }
  tab.reload()
  expect names(tab).is_empty()
}

test "two tabs that save and delete in turn keep each other's mixes" {
  (one, other) = (open_tab("/"), open_tab("/"))
  set_amount(one, "300")
  save(one, "One")
  other.click("Delete The bank's bag")
  set_amount(other, "400")
  save(other, "Other")
  one.click("Delete A bit of everything")
  expect names(one).sorted() == ["One", "Other"] and names(other).sorted() == ["One", "Other"]
}

test "mixes that are saved while the browser is full are stored once it has room" {
  tab = open_tab("/")
  tab.set_storage_full(true)
  set_amount(tab, "300")
  save(tab, "One")
  expect tab.screen().contains("couldn't be saved")
  tab.set_storage_full(false)
  set_amount(tab, "400")
  save(tab, "Two")
  tab.reload()
  expect names(tab).sorted() == ["A bit of everything", "One", "The bank's bag", "Two"]
}

const unread_mixes =
  "The mixes that were kept in this browser couldn't be read, and have been set aside."

test "the page says so when one mix that doesn't add up hides the rest" {
  good = `{"name":"Good","mix":{"amount":50,"packs":[0,0,0,0,0,0,0,0,0,1,0,0]}}`
  bad = `{"name":"Bad","mix":{"amount":51,"packs":[0,0,0,0,0,0,0,0,0,1,0,0]}}`
  tab = open_tab("/")
  tab.store(:unsent, "mixes", `{"mixes":[` + good + "," + bad + "]}")
  tab.reload()
  expect tab.is_visible(unread_mixes)
}

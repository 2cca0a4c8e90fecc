// What the browser keeps, and what happens when that's damaged or full. saved.tests has more on the
// saved mixes.
import test_tabs { TabStorageArea, open_blank_tab, open_tab }
import ../helpers { count_of, counts, from_the_bank, save, text, year_totals }

with test_tabs

test "a week and a drawer that an earlier version stored still open" {
  tab = open_blank_tab()
  tab.store(:local, "calendar", `{"week":17,"day":"friday"}`)
  tab.store(:local, "till", `{"mix":{"amount":200,"packs":[8,8,8,5,4,3,0,0,0,0,0,0]},"locked":[]}`)
  tab.visit("/")
  expect tab.is_checked("Week") and text(tab, ".display output") == "6 | 10"
  expect year_totals(tab) == "209 | 2829 | 278"
}

test "a stored drawer that doesn't add up is set aside" {
  tab = open_tab("/")
  tab.store(:local, "till", `{"mix":{"amount":200,"packs":[0,0,0,0,0,0,0,0,0,4,0,0]}}`)
  expect count_of(tab, :note_50) == 4
  tab.store(:local, "till", `{"mix":{"amount":200,"packs":[0,0,0,0,0,0,0,0,0,5,0,0]}}`)
  tab.reload()
  expect counts(tab) == from_the_bank
}

test "stored work is either read, or the page says that it was set aside" {
  set_time_limit(120s)
  mix = `"mix":{"amount":50,"packs":[0,0,0,0,0,0,0,0,0,1,0,0]}`
  shelf = `{"mixes":[{"name":"Fifty",` + mix + "}]}"
  (area, key, whole) = each(
    (TabStorageArea.unsent, "mixes", shelf),
    (TabStorageArea.local, "mixes", shelf),
    (TabStorageArea.local, "till", "\{{mix}}"),
  )

  stored =
    each(whole, whole.first_bytes(30), whole.replace("50", "51"), whole.replace("packs", "rolls"))
  tab = open_tab("/")
  tab.store(area, key, stored)
  tab.reload()
  expect tab.screen().contains("couldn't be read") == (stored != whole)

  // Once there's something new to keep, the notice has done its job.
  tab.click("Coins first")
  save(tab, "Afresh")
  tab.reload()
  expect tab.is_visible("Afresh") and not tab.screen().contains("couldn't be read")
}

test "the sliders work when the browser won't save" {
  tab = open_tab("/")
  tab.set_storage_full(true)
  tab.type("50c rolls", "6")
  expect count_of(tab, :coin_50) == 6
}

import test_tabs { TabStorageArea, css, open_tab }
import ./helpers { open_on_year, save }

with test_tabs

test "the page fits a phone, a tablet and a small laptop" {
  tab = open_tab("/")
  tab.resize(each(360, 800, 1_080), 740)
  expect not tab.overflows_horizontally(css("html"))
}

test "on Year, the table fits too, and doesn't scroll sideways" {
  set_time_limit(120s)
  tab = open_on_year()
  for width in [360, 660, 770, 970, 1_060, 1_280] {
    tab.resize(width, 740)
    expect not tab.overflows_horizontally(css("html"))
    expect not tab.overflows_horizontally(css(".standings :has(> table)"))
  }
}

test "clicking and typing at random breaks nothing" {
  set_time_limit(120s)
  open_tab("/").run_random_steps(60)
}

test "stored work is either read, or the page says that it was set aside" {
  set_time_limit(120s)
  mix = `"mix":{"amount":50,"packs":[0,0,0,0,0,0,0,0,0,1,0,0]}`
  shelf = `{"mixes":[{"name":"Fifty",` + mix + "}]}"
  (area, key, whole) = each(
    (TabStorageArea.unsent, "mixes", shelf),
    (TabStorageArea.local, "mixes", shelf),
    (TabStorageArea.local, "till", "\{{mix}}"),
  )

  stored =
    each(whole, whole.first_bytes(30), whole.replace("50", "51"), whole.replace("packs", "rolls"))
  tab = open_tab("/")
  tab.store(area, key, stored)
  tab.reload()
  expect tab.screen().contains("couldn't be read") == (stored != whole)

  // Once there's something new to keep, the notice has done its job.
  tab.click("Coins first")
  save(tab, "Afresh")
  tab.reload()
  expect tab.is_visible("Afresh") and not tab.screen().contains("couldn't be read")
}

// The page tests' figures for a year were worked out apart from this program. To check one, put the
// mix through the plain till's 364 days, as rules/year.tests does for "Coins first".
import test_tabs { css, open_tab, wait }
import ../helpers { set_amount, shown_day, text, year_totals }

with test_tabs

test "the panel has the bank's year" {
  tab = open_tab("/")
  expect year_totals(tab) == "818 | 1063 | 31"
  expect text(tab, ".weekdays dt") == "Mon | Tue | Wed | Thu | Fri | Sat | Sun"
  expect text(tab, ".weekdays dd") == "63 | 71 | 112 | 58 | 218 | 242 | 54"
  expect text(tab, ".worst span") == "Friday of week 1, with 7 calls"
}

test "the year follows the drawer, and a button shows its worst day" {
  tab = open_tab("/")
  tab.click("Coins first")
  expect year_totals(tab) == "209 | 2829 | 278"
  expect text(tab, ".worst span") == "Friday of week 17, with 6 calls"
  tab.click("Show that day")
  expect shown_day(tab) == "Week 17, Fri 6 calls" and text(tab, ".display output") == "6 | 10"
  tab.click("Undo")
  expect year_totals(tab) == "818 | 1063 | 31"
}

test "a year with no calls says so, and has no worst day" {
  tab = open_tab("/")
  set_amount(tab, "2000")
  tab.click("From the bank")
  expect year_totals(tab) == "0 | 2 | 364"
  expect text(tab, ".worst") == "The year has no calls, so there's none."
  expect not tab.is_visible("Show that day")
  tab.click("Coins first")
  expect year_totals(tab).starts_with("5 | ")
  expect text(tab, ".weekdays dd") == "0 | 0 | 0 | 0 | 5 | 0 | 0"
  expect text(tab, ".worst span") == "Friday of week 6, with 3 calls"
}

test "until a mix's figures come, the panel says that it's working and shows no others" {
  tab = open_tab("/")
  expect year_totals(tab) == "818 | 1063 | 31"

  // The mix in between is left before its worker starts, while it runs, or after it has answered.
  tab.click("Even split")
  wait(each(0ms, 105ms, 200ms))
  tab.click("Coins first")
  expect tab.is_visible("Working out the year…")
  while tab.is_visible("Working out the year…") {
    expect tab.texts(css(".year :is(dd, .worst, .bar b)")) == List.filled(11 + 52, "…")
    wait(5ms)
  }

  expect text(tab, ".totals dd") == "209 | 2829 | 278"
}

// The figures in the page tests are those of rules/plain_till.tests. It's compared with the scores
// in rules/ranking.tests, and with the page itself in chart.tests.
import test_tabs { css, open_tab }
import ../helpers { show_day, text }

with test_tabs

test "the tabs, the display and the headline count the calls" {
  tab = open_tab("/")
  expect text(tab, "[role=tab]")
    == "Mon 1 call | Tue 1 call | Wed 3 calls | Thu 1 call | Fri 7 calls | Sat 5 calls | Sun 1 call"
  expect text(tab, ".display output") == "3 | 19"
  expect text(tab, ".verdict") == "The till stops 3 times, first at 13:45"
  show_day(tab, :friday)
  expect text(tab, ".display output") == "7 | 19"
  expect tab.has_text(css(".display"), "Fri calls")
  expect tab.is_visible("Payday, and big notes all round. 100 customers pay in cash.")
}

test "the replay follows a slider" {
  tab = open_tab("/")
  tab.type("50c rolls", "6")
  expect text(tab, ".display output") == "1 | 11"
  expect text(tab, ".verdict") == "The till stops once, at 15:20"
  show_day(tab, :monday)
  expect text(tab, ".verdict") == "The change lasts all day"
}

test "another week has other customers, and going back brings the same ones" {
  tab = open_tab("/")
  expect tab.is_disabled("Previous week")
  tab.click("Next week")
  tab.reload()
  expect tab.is_visible("Week 2") and text(tab, ".display output") == "2 | 13"
  tab.click("Previous week")
  expect text(tab, ".display output") == "3 | 19"
}

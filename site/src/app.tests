import test_tabs { css, open_tab }
import ./helpers { open_on_year }

with test_tabs

test "the page fits a phone, a tablet and a small laptop" {
  tab = open_tab("/")
  tab.resize(each(360, 800, 1_080), 740)
  expect not tab.overflows_horizontally(css("html"))
}

test "on Year, the table fits too, and doesn't scroll sideways" {
  set_time_limit(120s)
  tab = open_on_year()
  for width in [360, 660, 770, 970, 1_060, 1_280] {
    tab.resize(width, 740)
    expect not tab.overflows_horizontally(css("html"))
    expect not tab.overflows_horizontally(css(".standings :has(> table)"))
  }
}

test "clicking and typing at random breaks nothing" {
  set_time_limit(120s)
  open_tab("/").run_random_steps(60)
}

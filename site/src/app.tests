import test_tabs { css, open_tab }

with test_tabs

test "the page fits a phone, a tablet and a small laptop" {
  tab = open_tab("/")
  tab.resize(each(360, 800, 1_080), 740)
  expect not tab.overflows_horizontally(css("html"))
}

test "clicking and typing at random breaks nothing" {
  set_time_limit(120s)
  open_tab("/").run_random_steps(60)
}

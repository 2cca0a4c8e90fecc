import test_tabs { css, open_tab }
import ./helpers { counts, drag, open_on_year, ranking, wait_for_the_year, week_calls }

with test_tabs

test "README.md's example runs as shown" {
  set_time_limit(120s)
  tab = open_tab("/")
  expect counts(tab) == [2, 1, 1, 1, 1, 8, 3, 4, 2, 1] and week_calls(tab) == "19"
  drag(tab, "50c rolls", [6])
  expect counts(tab) == [2, 1, 1, 6, 1, 8, 3, 4, 2, 0] and week_calls(tab) == "11"

  tab.type("Name for this mix", "More 50c")
  tab.click("Save mix")
  expect ranking(tab) == [
    "1, More 50c, R$ 200, 1, 11, 28",
    "2, A bit of everything, R$ 200, 0, 13, 68",
    "3, The bank's bag, R$ 200, 3, 19, 24",
  ]

  tab.click("Year")
  wait_for_the_year(tab)
  expect ranking(tab) == [
    "1, A bit of everything, R$ 200, 0, 378, 3543",
    "2, More 50c, R$ 200, 1, 470, 1408",
    "3, The bank's bag, R$ 200, 3, 818, 1063",
  ]
}

test "the page fits a phone, a tablet and a small laptop" {
  tab = open_tab("/")
  tab.resize(each(360, 800, 1_080), 740)
  expect not tab.overflows_horizontally(css("html"))
}

test "on Year, the table fits too, and doesn't scroll sideways" {
  set_time_limit(120s)
  tab = open_on_year()
  for width in [360, 660, 770, 970, 1_060, 1_280] {
    tab.resize(width, 740)
    expect not tab.overflows_horizontally(css("html"))
    expect not tab.overflows_horizontally(css(".standings :has(> table)"))
  }
}

test "clicking and typing at random breaks nothing" {
  set_time_limit(120s)
  open_tab("/").run_random_steps(60)
}

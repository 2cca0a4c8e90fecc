import test_tabs { css, open_tab }
import ../helpers {
  counts, drag, from_the_bank, lock, names, open_on_year, ranking, run_to_the_end, save, set_amount,
  show_day, text, wait_for_the_year, year_totals,
}

with test_tabs

test "the switch starts on Week, is remembered, and leaves the drawer and Undo alone" {
  tab = open_tab("/")
  by_week: List<Text> = [
    "1, A bit of everything, R$ 200, 0, 13, 68",
    "2, The bank's bag, R$ 200, 3, 19, 24",
  ]
  expect tab.is_checked("Week") and ranking(tab) == by_week
  tab.click("Year")
  expect counts(tab) == from_the_bank and tab.is_disabled("Undo")
  tab.click("Coins first")
  tab.click("Undo")
  expect tab.is_checked("Year") and tab.is_disabled("Undo")
  tab.reload()
  expect tab.is_checked("Year")
  tab.click("Week")
  expect ranking(tab) == by_week
}

test "the headings and the introduction say what's judged" {
  tab = open_tab("/")
  expect tab.is_visible("Week's calls") and tab.count(css("th", text: "Fistfuls")) == 1
  expect text(tab, ".standings hgroup").contains("those of week 1, and the fewest calls wins.")
  tab.click("Year")
  expect text(tab, "thead th").contains("Wed calls | Year's calls | Year's fistfuls")
  expect text(tab, ".standings hgroup").contains("52 weeks, and the fewest calls in the year wins.")
}

test "the mix that's found for one week loses over the year" {
  set_time_limit(120s)
  tab = open_tab("/")
  run_to_the_end(tab)
  save(tab, "Week one")
  tab.click("Coins first")
  save(tab, "Coins")
  expect names(tab) == ["Week one", "Coins", "A bit of everything", "The bank's bag"]
  tab.click("Year")
  wait_for_the_year(tab)
  expect ranking(tab) == [
    "1, Coins, R$ 200, 0, 209, 2829",
    "2, Week one, R$ 200, 0, 277, 1258",
    "3, A bit of everything, R$ 200, 0, 378, 3543",
    "4, The bank's bag, R$ 200, 3, 818, 1063",
  ]

  leads: List<Text> = [
    "0 fewer, 52 same, 0 more",
    "1 fewer, 9 same, 42 more",
    "1 fewer, 2 same, 49 more",
    "0 fewer, 0 same, 52 more",
  ]

  expect tab.texts(css(".lead")) == leads
  tab.click("Next week")
  expect tab.texts(css(".lead")) == leads
  tab.reload()
  wait_for_the_year(tab)
  expect tab.texts(css(".lead")) == leads
  tab.click("Week")
  expect tab.count(css(".lead")) == 0
}

test "on Year, only the day's column follows the week and the day" {
  tab = open_on_year()
  tab.click("Next week")
  show_day(tab, :friday)
  expect ranking(tab)
    == ["1, A bit of everything, R$ 200, 6, 378, 3543", "2, The bank's bag, R$ 200, 5, 818, 1063"]
}

test "on Year, fistfuls settle a tie, and mixes that tie on both share a place" {
  tab = open_on_year()
  lock(tab, ["5c", "10c", "25c", "50c", "R$ 1", "R$ 2", "R$ 5", "R$ 10", "R$ 20"])
  for reais in ["250", "300", "350"] {
    set_amount(tab, reais)
    save(tab, reais)
  }

  wait_for_the_year(tab)
  expect ranking(tab) == [
    "1, A bit of everything, R$ 200, 0, 378, 3543",
    "2, 300, R$ 300, 3, 817, 1062",
    "2, 350, R$ 350, 3, 817, 1062",
    "4, The bank's bag, R$ 200, 3, 818, 1063",
    "5, 250, R$ 250, 3, 818, 1068",
  ]
}

test "on Year, a quick drag ends with the figures and the rank of its last stop" {
  set_time_limit(120s)
  tab = open_on_year()
  drag(tab, "50c rolls", [6, 3])
  expect year_totals(tab).starts_with("651 | 1230 | ")
  expect text(tab, ".outlook") == "With 651 calls and 1230 fistfuls in the year, it would rank #2."
  expect names(tab) == ["A bit of everything", "The bank's bag"]
  expect tab.texts(css(".lead"))[1] == "3 fewer, 6 same, 43 more"
}

test "the words by the search's button say what it goes by" {
  tab = open_tab("/")
  expect text(tab, "#goes-by") == "Goes by the week"
  tab.click("Year")
  expect text(tab, "#goes-by") == "Goes by the year"
  tab.click("Week")
  expect text(tab, "#goes-by") == "Goes by the week"
}

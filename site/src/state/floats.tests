// Entering a new float. The figures are the ticket's.
import test_tabs { css, open_tab }
import ../helpers { counts, from_the_bank, lock, set_amount, week_calls, worths, year_totals }

with test_tabs

test "a larger float has more of everything, and each entry is one step to undo" {
  set_time_limit(120s)
  tab = open_tab("/")
  set_amount(tab, "400")
  expect counts(tab) == [4, 2, 2, 2, 2, 16, 6, 8, 4, 2]
  expect week_calls(tab) == "7" and year_totals(tab).starts_with("239 | 733 | ")
  set_amount(tab, "1.000")
  expect counts(tab) == [10, 5, 5, 5, 5, 40, 15, 20, 10, 5]
  expect year_totals(tab) == "0 | 20 | 364"
  tab.click("Undo")
  expect counts(tab) == [4, 2, 2, 2, 2, 16, 6, 8, 4, 2]
  tab.click("Undo")
  expect worths(tab) == from_the_bank and tab.is_disabled("Undo")
}

test "the locked money is taken off both floats" {
  tab = open_tab("/")
  lock(tab, ["R$ 50"])
  set_amount(tab, "240")
  expect counts(tab) == [3, 1, 1, 1, 1, 10, 4, 5, 3, 1] and tab.is_disabled("R$ 50 notes")
  expect year_totals(tab).starts_with("701 | ")
}

test "half a roll goes up" {
  tab = open_tab("/")
  lock(tab, ["50c", "R$ 1", "R$ 20", "R$ 50"])
  set_amount(tab, "220")
  expect counts(tab) == [3, 1, 1, 1, 1, 10, 4, 5, 2, 1]
}

test "if the unlocked compartments held nothing, the extra goes to the large notes" {
  tab = open_tab("/")
  tab.click("Coins first")
  lock(tab, ["5c", "10c", "25c", "50c", "R$ 1", "R$ 2"])
  set_amount(tab, "300")
  expect counts(tab) == [8, 8, 8, 5, 4, 3, 0, 0, 0, 2]
}

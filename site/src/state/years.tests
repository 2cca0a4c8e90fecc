import test_tabs { open_tab }
import ../helpers { counts, open_on_year, ranking, save, text, wait_for_the_year, year_totals }

with test_tabs

const working = "Working out the year…"

test "on switching to Year, no figure of the week stands in for the year's" {
  tab = open_tab("/")
  tab.click("Coins first")
  tab.click("Year")
  expect ranking(tab)
    == ["…, The bank's bag, R$ 200, …, …, …", "…, A bit of everything, R$ 200, …, …, …"]
  expect text(tab, ".standings .title .working") == working and text(tab, ".outlook") == working
}

test "no rank is promised until every saved mix's year is known" {
  tab = open_tab("/")
  tab.click("Coins first")
  wait_for_the_year(tab)
  tab.click("Year")
  expect text(tab, ".outlook") == working
  wait_for_the_year(tab)
  expect text(tab, ".outlook") == "With 209 calls and 2829 fistfuls in the year, it would rank #1."
  tab.click("Even split")
  tab.type("50c rolls", "3")
  expect text(tab, ".outlook") == working
}

test "no row is compared with a mix that has left the drawer" {
  tab = open_on_year()
  expect text(tab, ".lead").ends_with("0 fewer, 52 same, 0 more")
  tab.click("Coins first")
  expect text(tab, ".lead") == "… fewer, … same, … more | … fewer, … same, … more"
  wait_for_the_year(tab)
  expect text(tab, ".lead") == "1 fewer, 2 same, 49 more | 0 fewer, 0 same, 52 more"
}

test "mixes can be saved, loaded and deleted while the year is worked out" {
  tab = open_on_year()
  tab.click("Coins first")
  coins = counts(tab)
  save(tab, "Coins")
  expect text(tab, ".outlook") == "The drawer's mix is saved as “Coins”."
  tab.click("Load The bank's bag")
  tab.click("Delete A bit of everything")
  expect ranking(tab) == ["…, The bank's bag, R$ 200, 3, 818, 1063", "…, Coins, R$ 200, …, …, …"]
  tab.click("Load Coins")
  expect counts(tab) == coins
  tab.click("Delete Coins")
  expect ranking(tab) == ["1, The bank's bag, R$ 200, 3, 818, 1063"]
  expect year_totals(tab) == "209 | 2829 | 278"
}

test "a mix that's put back has its year again" {
  tab = open_on_year()
  before = ranking(tab)
  tab.click("Delete A bit of everything")
  tab.click("Coins first")
  wait_for_the_year(tab)
  tab.click("Put it back")
  wait_for_the_year(tab)
  expect ranking(tab) == before
}

test "the year follows what another tab does while it's worked out" {
  (tab, other) = (open_on_year(), open_tab("/"))
  tab.type("50c rolls", "3")
  other.click("Coins first")
  save(other, "Coins")
  for shown in [tab, other] {
    expect year_totals(shown) == "209 | 2829 | 278"
    expect ranking(shown)[0] == "1, Coins, R$ 200, 0, 209, 2829"
  }
}

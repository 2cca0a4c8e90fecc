import test_tabs { becomes_true, open_tab, wait }
import ../helpers { open_friday, show_day, text }

with test_tabs

test "a call shows what was owed and what the safe sent" {
  tab = open_friday()
  expect text(tab, ".counter h3") == "08:23 · Customer 3 spends R$ 16,20"
  expect text(tab, ".heaps h4") == "Hands over R$ 100,00 | Gets back R$ 83,80"
  expect text(tab, ".heaps > :last-child li")
    == "R$ 50 | R$ 20 | R$ 10 | R$ 2 | R$ 1 | 50c | 25c | 5c"
  expect text(tab, ".remark") == "The till stops: nothing in the drawer adds up to R$ 83,80."
  expect text(tab, ".delivery li") == "R$ 50 ×5 | R$ 20 ×5"
}

test "the buttons step from customer to customer" {
  tab = open_friday()
  tab.click("Previous customer")
  expect text(tab, ".heaps > :first-child li") == "R$ 100 | 10c ×2"
  expect text(tab, ".heaps > :last-child li") == "R$ 20 | R$ 10 ×2 | R$ 5 | R$ 2"
  expect text(tab, ".remark")
    == "The usual change isn't there, so the operator makes do with 5 pieces."
  tab.click("Next customer")
  tab.click("Next customer")
  expect text(tab, ".counter h3") == "08:33 · Customer 4 spends R$ 7,10"
  expect text(tab, ".remark") == "The usual change, in 2 pieces."
}

test "between two customers, the earlier one is shown" {
  tab = open_friday()
  tab.type("Time of day", "567")
  expect text(tab, ".counter h3") == "09:22 · Customer 11 spends R$ 72,50"
  expect text(tab, ".remark") == "The exact money. Obrigada!"
}

test "there's nobody before opening or after closing" {
  tab = open_tab("/")
  tab.type("Time of day", "420")
  expect tab.is_visible("The drawer opens with R$ 200") and tab.is_disabled("Previous customer")
  tab.type("Time of day", "1260")
  expect tab.is_disabled("Next customer") and not tab.is_disabled("Previous customer")
}

test "the day plays from opening, and holds at a call" {
  tab = open_friday()
  tab.click("Play the day")
  expect text(tab, ".clock") == "07:00"
  expect becomes_true(4s, () => text(tab, ".clock") == "08:23")
  wait(1s)
  expect text(tab, ".clock") == "08:23"
  tab.click("Pause")
  wait(5s)
  expect text(tab, ".clock") == "08:23"
  tab.click("Play the day")
  expect text(tab, ".clock") == "08:24"
}

test "playing ends at closing, and can start over" {
  tab = open_friday()
  tab.type("Time of day", "1250")
  tab.click("Play the day")
  wait(2s)
  expect text(tab, ".clock") == "21:00"
  tab.click("Play the day")
  expect text(tab, ".clock") == "07:00"
}

test "choosing a time or another day stops the playing" {
  tab = open_friday()
  tab.click("Play the day")
  tab.type("Time of day", "600")
  wait(1s)
  expect text(tab, ".clock") == "10:00"
  tab.click("Play the day")
  show_day(tab, :monday)
  wait(1s)
  expect text(tab, ".clock") == "17:09" and tab.is_visible("Play the day")
}

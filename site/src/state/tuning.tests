import test_tabs { BrowserTab, becomes_true, css, open_tab, wait }
import ../helpers { from_the_bank, grab, lock, point_at_stop, set_amount, text, week_calls, worths }

with test_tabs

fn run_to_the_end(tab: BrowserTab) {
  tab.click("Find a better mix")
  expect becomes_true(1m, () => tab.is_visible("Find a better mix"))
}

test "the search lowers the calls, keeps the total and the locks, and is one step to undo" {
  set_time_limit(120s)
  tab = open_tab("/")
  tab.click("Lock R$ 10")
  run_to_the_end(tab)
  calls = week_calls(tab)
  expect (calls.to_int() else 19) < 19
  expect tab.has_text(css(".toast"), "fell from 19 to {calls}.")
  expect worths(tab).sum() == 200 and worths(tab)[2] == 40 and tab.is_disabled("R$ 10 notes")
  tab.click("Undo")
  expect worths(tab) == from_the_bank
}

test "from the bank's mix, the search gets down to 7 calls and 21 fistfuls" {
  set_time_limit(120s)
  tab = open_tab("/")
  run_to_the_end(tab)
  expect week_calls(tab) == "7" and tab.screen().contains("With 7 calls and 21 fistfuls")
  expect worths(tab) == [54, 10, 20, 40, 0, 5, 6, 5, 60, 0]
  tab.click("Undo")
  expect worths(tab) == from_the_bank and tab.is_disabled("Undo")
}

test "the search is for the week that's shown" {
  set_time_limit(120s)
  tab = open_tab("/")
  tab.click("Next week")
  lock(tab, ["5c", "10c", "25c", "R$ 2", "R$ 5", "R$ 10"])
  run_to_the_end(tab)
  expect tab.has_text(css(".toast"), "fell from 13 to {week_calls(tab)}.")
}

test "it says so when it finds nothing" {
  tab = open_tab("/")
  set_amount(tab, "1")
  run_to_the_end(tab)
  expect tab.is_visible("None of the swaps that were tried did better.")
}

test "it says so when only the fistfuls fell" {
  before = Score { daily_calls: [1, 0], fistfuls: 9 }
  expect outcome(before, Score { daily_calls: [0, 1], fistfuls: 4 })
    == "The calls are the same, but fistfuls of change fell from 9 to 4."
}

test "it gives way to whatever is done meanwhile" {
  tab = open_tab("/")
  tab.click("Find a better mix")
  expect becomes_true(5s, () => worths(tab) != from_the_bank)
  tab.click(each("Stop looking", "Undo", "Even split", "Lock R$ 2", "Next week"))
  stopped_at = worths(tab)
  wait(500ms)
  expect worths(tab) == stopped_at and tab.is_visible("Find a better mix")
}

test "after a drag that interrupts it, Undo gives the drawer that was there at the press" {
  set_time_limit(120s)
  tab = open_tab("/")
  tab.set_frame_rate(4)
  tab.click("Find a better mix")
  grab(tab, "5c rolls")
  at_the_press = worths(tab)
  wait(3s)
  point_at_stop(tab, "5c rolls", 12)
  tab.pointer_up()
  expect tab.value("5c rolls") == "12"
  tab.click("Undo")
  expect worths(tab) == at_the_press
}

test "it goes on after a press that moves nothing" {
  tab = open_tab("/")
  tab.click("Find a better mix")
  tab.fire_event("5c rolls", "pointerdown")
  wait(1s)
  expect worths(tab) == from_the_bank
  tab.fire_event("5c rolls", each("pointerup", "pointercancel"))
  expect becomes_true(5s, () => worths(tab) != from_the_bank)
}

test "it isn't held up by an earlier press whose release was never heard" {
  tab = open_tab("/")
  tab.fire_event("5c rolls", "pointerdown")
  tab.click("Find a better mix")
  expect becomes_true(5s, () => worths(tab) != from_the_bank)
}

test "it isn't held up by a press on a locked slider" {
  set_time_limit(120s)
  tab = open_tab("/")
  tab.set_frame_rate(4)
  lock(tab, ["5c"])
  tab.click("Find a better mix")
  tab.point_at(css(".locked .well"), 20.0, 50.0)
  tab.pointer_down()
  at_the_press = worths(tab)
  expect becomes_true(5s, () => worths(tab) != at_the_press)
}

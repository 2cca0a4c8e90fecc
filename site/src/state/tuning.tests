import test_tabs { BrowserTab, becomes_true, css, open_tab, wait }
import ../helpers {
  count_of, counts, from_the_bank, grab, lock, open_on_year, point_at_stop, run_to_the_end,
  set_amount, show_day, text, total, wait_for_the_search, wait_for_the_year, week_calls,
  year_totals,
}

with test_tabs

test "the search lowers the calls, keeps the total and the locks, and is one step to undo" {
  set_time_limit(120s)
  tab = open_tab("/")
  tab.click("Lock R$ 10")
  run_to_the_end(tab)
  calls = week_calls(tab)
  expect (calls.to_int() else 19) < 19
  expect tab.has_text(css(".toast"), "fell from 19 to {calls}.")
  expect total(tab) == 200 and count_of(tab, :note_10) == 4 and tab.is_disabled("R$ 10 notes")
  tab.click("Undo")
  expect counts(tab) == from_the_bank
}

test "from the bank's mix, the search gets down to 7 calls and 21 fistfuls" {
  set_time_limit(120s)
  tab = open_tab("/")
  run_to_the_end(tab)
  expect week_calls(tab) == "7" and tab.screen().contains("With 7 calls and 21 fistfuls")
  expect counts(tab) == [5, 3, 1, 6, 0, 27, 2, 2, 2, 0]
  tab.click("Undo")
  expect counts(tab) == from_the_bank and tab.is_disabled("Undo")
}

test "the search is for the week that's shown" {
  set_time_limit(120s)
  tab = open_tab("/")
  tab.click("Next week")
  lock(tab, ["5c", "10c", "25c", "R$ 2", "R$ 5", "R$ 10"])
  run_to_the_end(tab)
  expect tab.has_text(css(".toast"), "fell from 13 to {week_calls(tab)}.")
}

test "it goes on while another day of the last week is shown" {
  set_time_limit(120s)
  tab = open_tab("/")
  wait_for_the_year(tab)
  tab.click("Week 52: 16 calls")
  expect tab.is_disabled("Next week")
  tab.click("Find a better mix")
  show_day(tab, :friday)
  expect tab.is_visible("Stop looking")
  wait_for_the_search(tab)
  expect counts(tab) == [2, 3, 2, 2, 1, 41, 6, 1, 1, 0]
  expect tab.has_text(css(".toast"), "The week's calls fell from 16 to 7.")
}

test "where it can't lower the calls, it lowers the fistfuls" {
  set_time_limit(120s)
  tab = open_tab("/")
  set_amount(tab, "1000")
  tab.click("Coins first")
  expect counts(tab) == [12, 12, 12, 12, 12, 2, 0, 0, 2, 10]
  run_to_the_end(tab)
  expect counts(tab) == [12, 12, 12, 12, 12, 2, 20, 10, 7, 4]
  expect tab.is_visible("The calls are the same, but fistfuls of change fell from 27 to 0.")
}

test "it says so when it finds nothing" {
  tab = open_tab("/")
  set_amount(tab, "1")
  run_to_the_end(tab)
  expect tab.is_visible("None of the swaps that were tried did better.")
}

test "it says so when only the fistfuls fell" {
  before = Score { daily_calls: [1, 0], fistfuls: 9 }
  after = Score { daily_calls: [0, 1], fistfuls: 4 }
  expect outcome(:week, before, after)
    == "The calls are the same, but fistfuls of change fell from 9 to 4."
  expect outcome(:year, before, after)
    == "The year's calls are the same, but fistfuls of change fell from 9 to 4."
}

test "it gives way to whatever is done meanwhile" {
  set_time_limit(120s)
  tab = open_tab("/")
  tab.click("Find a better mix")
  expect becomes_true(5s, () => counts(tab) != from_the_bank)
  tab.click(each("Stop looking", "Undo", "Even split", "Lock R$ 2", "Next week", "Year"))
  stopped_at = counts(tab)
  wait(500ms)
  expect counts(tab) == stopped_at and tab.is_visible("Find a better mix")
}

test "after a drag that interrupts it, Undo gives the drawer that was there at the press" {
  set_time_limit(120s)
  tab = open_tab("/")
  tab.set_frame_rate(4)
  tab.click("Find a better mix")
  grab(tab, "5c rolls")
  at_the_press = counts(tab)
  wait(3s)
  point_at_stop(tab, "5c rolls", 12)
  tab.pointer_up()
  expect tab.value("5c rolls") == "12"
  tab.click("Undo")
  expect counts(tab) == at_the_press
}

test "so it does after a key that's pressed on the held slider" {
  set_time_limit(120s)
  tab = open_tab("/")
  tab.set_frame_rate(4)

  // From nothing but fifties, one of these presses comes just before a swap that helps.
  tab.type("R$ 50 notes", "4")
  tab.click("Find a better mix")
  wait(250ms * each(0..4))
  tab.fire_event("5c rolls", "pointerdown")
  at_the_press = counts(tab)
  wait(1s)
  tab.press_in("5c rolls", "up")
  expect count_of(tab, :coin_5) > at_the_press[0]
  tab.click("Undo")
  expect counts(tab) == at_the_press
}

test "it goes on after a press that moves nothing" {
  tab = open_tab("/")
  tab.click("Find a better mix")
  tab.fire_event("5c rolls", "pointerdown")
  wait(1s)
  expect counts(tab) == from_the_bank
  tab.fire_event("5c rolls", each("pointerup", "pointercancel"))
  expect becomes_true(5s, () => counts(tab) != from_the_bank)
}

test "it isn't held up by an earlier press whose release was never heard" {
  tab = open_tab("/")
  tab.fire_event("5c rolls", "pointerdown")
  tab.click("Find a better mix")
  expect becomes_true(5s, () => counts(tab) != from_the_bank)
}

test "it isn't held up by a press on a locked slider" {
  set_time_limit(120s)
  tab = open_tab("/")
  tab.set_frame_rate(4)
  lock(tab, ["5c"])
  tab.click("Find a better mix")
  tab.point_at(css(".locked .well"), 20.0, 50.0)
  tab.pointer_down()
  at_the_press = counts(tab)
  expect becomes_true(5s, () => counts(tab) != at_the_press)
}

const looking = "Looking for a mix that's better over the whole year…"

test "on Year, it goes on through other weeks and days, down to 207 calls, as one step" {
  set_time_limit(4m)
  tab = open_on_year()
  tab.click("Find a better mix")
  expect becomes_true(5s, () => counts(tab) != from_the_bank)
  tab.click("Next week")
  show_day(tab, :friday)
  wait(100ms)
  expect text(tab, ".hint") == looking
  wait_for_the_search(tab)
  expect tab.is_visible("The year's calls fell from 818 to 207.") and text(tab, ".hint") != looking
  expect year_totals(tab).starts_with("207 | 1564 | ")
  expect counts(tab) == [5, 5, 6, 3, 1, 45, 3, 0, 0, 0]
  tab.click("Undo")
  expect counts(tab) == from_the_bank and tab.is_disabled("Undo")
}

test "on Year, it keeps the locks" {
  set_time_limit(4m)
  tab = open_on_year()
  lock(tab, ["R$ 50"])
  run_to_the_end(tab)
  expect year_totals(tab).starts_with("338 | 2488 | ")
  expect count_of(tab, :note_50) == 1 and tab.is_disabled("R$ 50 notes")
}

test "on Year, it says so when it finds nothing" {
  tab = open_on_year()
  set_amount(tab, "1")
  run_to_the_end(tab)
  expect tab.is_visible("None of the swaps that were tried did better.")
}

// Returns once the year's search has changed the drawer.
fn open_in_mid_search() -> BrowserTab {
  tab = open_on_year()
  tab.click("Find a better mix")
  expect becomes_true(5s, () => counts(tab) != from_the_bank)
  tab
}

test "the switch or the button stops the year's search, which leaves a better mix and its figures" {
  set_time_limit(120s)
  tab = open_in_mid_search()
  stopped_at = counts(tab)
  control = each("Week", "Stop looking")
  tab.click(control)
  wait(2s)
  expect counts(tab) == stopped_at and tab.is_visible("Find a better mix")

  totals = year_totals(tab)
  expect (text(tab, ".totals > :first-child dd").to_int() else 818) < 818
  expect year_totals(open_tab("/")) == totals
  tab.click("Undo")
  expect counts(tab) == from_the_bank and tab.is_disabled("Undo")
  expect tab.is_checked("Week") == (control == "Week")
}

test "the year's search gives way to whatever is done while a swap is tried" {
  set_time_limit(120s)
  tab = open_in_mid_search()
  match each("Undo", "Even split", "Lock R$ 2", "there and back", "another tab") {
    "there and back" => for span in ["Week", "Year"] { tab.click(span) }
    "another tab" => tab.store(:local, "judge_by", `"week"`)
    button => tab.click(button)
  }

  stopped_at = counts(tab)
  wait(2s)
  expect counts(tab) == stopped_at and tab.is_visible("Find a better mix")
}

test "the year's search waits while a slider is held, and stops only if it's moved" {
  set_time_limit(120s)
  tab = open_in_mid_search()
  tab.fire_event("5c rolls", "pointerdown")
  at_the_press = counts(tab)
  wait(3s)
  expect counts(tab) == at_the_press
  if each(true, false) {
    tab.fire_event("5c rolls", "pointerup")
    expect becomes_true(5s, () => counts(tab) != at_the_press)
  } else {
    tab.type("5c rolls", "12")
    tab.fire_event("5c rolls", "pointerup")
    wait(2s)
    expect tab.value("5c rolls") == "12" and tab.is_visible("Find a better mix")
    tab.click("Undo")
    expect counts(tab) == at_the_press
  }
}

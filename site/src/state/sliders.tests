// What a slide does to the drawer, with and without locks.
import test_tabs { open_tab }
import ../helpers { count_of, counts, drag, from_the_bank, lock, set_amount, total }

with test_tabs

test "a slide is paid for by the large notes, and lasts through a reload" {
  tab = open_tab("/")
  tab.type("50c rolls", "6")
  tab.reload()
  expect counts(tab) == [2, 1, 1, 6, 1, 8, 3, 4, 2, 0]
}

test "the float adds up all along a slide, and sliding back puts everything back" {
  tab = open_tab("/")
  for rolls in [3, 4, 5, 12, 0, 1, 2] {
    tab.type("5c rolls", "{rolls}")
    expect count_of(tab, :coin_5) == rolls and total(tab) == 200
  }

  expect counts(tab) == from_the_bank
}

test "dragging back to the first stop in a later drag puts everything back" {
  set_time_limit(120s)
  tab = open_tab("/")
  for rolls in [3, 4, 12, 2] { drag(tab, "5c rolls", [rolls]) }
  expect counts(tab) == from_the_bank
}

test "a locked compartment holds still until it's unlocked" {
  tab = open_tab("/")
  tab.click("Lock R$ 50")
  expect tab.is_disabled("R$ 50 notes")
  tab.type("50c rolls", "6")
  expect counts(tab) == [2, 1, 1, 6, 1, 8, 3, 3, 0, 1]
  tab.click("Lock R$ 50")
  expect not tab.is_disabled("R$ 50 notes")
}

test "a lock that's set between two slides holds what it saw" {
  tab = open_tab("/")
  tab.type("50c rolls", "6")
  tab.click("Lock R$ 50")
  tab.type("50c rolls", "1")
  expect count_of(tab, :note_50) == 0 and total(tab) == 200
}

test "a slider that can't move springs back, and says why" {
  tab = open_tab("/")
  lock(tab, ["5c", "10c", "25c", "50c", "R$ 1", "R$ 2", "R$ 5", "R$ 20", "R$ 50"])
  tab.type("R$ 10 notes", "9")
  expect tab.value("R$ 10 notes") == "4" and counts(tab) == from_the_bank
  expect tab.is_visible("The unlocked compartments can't make up the difference.")
}

test "a slider that's dragged between two stops stays on one, and the arrow keys step over the gap" {
  tab = open_tab("/")
  lock(tab, ["5c", "10c", "25c", "50c", "R$ 1", "R$ 2", "R$ 5", "R$ 10"])
  set_amount(tab, "210")

  // R$ 100 is free, which is two fifties or five twenties. The pointer asks for one fifty.
  expect counts(tab)[8..] == [0, 2]
  well = tab.bounding_box("R$ 50 notes")
  tab.point_at("R$ 50 notes", 20.0, well.height * 0.68)
  tab.pointer_down()
  for nudge in [1.0, 2.0, 3.0] {
    tab.point_at("R$ 50 notes", 20.0, well.height * 0.68 + nudge)
    expect counts(tab)[8..] == [5, 0]
  }

  tab.pointer_up()
  tab.press("up")
  expect counts(tab)[8..] == [0, 2]
}

test "a drag that jumps back past its start, to where no stop works, ends where it began" {
  tab = open_tab("/")
  tab.store(:local, "till", `{"mix":{"amount":200,"packs":[0,0,0,0,0,0,0,10,0,2,0,0]}}`)
  lock(tab, ["5c", "10c", "25c", "50c", "R$ 1", "R$ 2", "R$ 5", "R$ 50"])

  // The tens can turn into twenties, but there's nothing to make more of them from.
  well = tab.bounding_box("R$ 10 notes")
  tab.point_at("R$ 10 notes", 20.0, well.height * 0.5)
  tab.pointer_down()
  tab.point_at("R$ 10 notes", 20.0, well.height - 1.0)
  expect counts(tab)[7..9] == [0, 5]
  tab.point_at("R$ 10 notes", 20.0, 1.0)
  tab.pointer_up()
  expect counts(tab)[7..9] == [10, 0] and tab.value("R$ 10 notes") == "10"
  expect tab.is_visible("The unlocked compartments can't make up the difference.")
}

test "a slider starts afresh once the drawer is set, even to the mix that it has" {
  tab = open_tab("/")
  tab.type("R$ 50 notes", "4")
  match each("same float", "another slider") {
    "same float" => set_amount(tab, "R$ 200")
    else => tab.fire_event("5c rolls", "input")
  }

  tab.type("R$ 50 notes", "1")
  expect counts(tab) == [0, 0, 0, 0, 0, 0, 0, 1, 7, 1]
}

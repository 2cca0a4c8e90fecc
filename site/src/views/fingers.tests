// What a finger does to the drawer's sliders.
import test_tabs { BrowserTab, becomes_true }
import ../helpers {
  Device, counts, far_end, from_the_bank, middle_of_piece, open_on, scrolled, set_amount, stroke,
  swipe_up, worths, year_totals,
}
import ../rules/mix { compartments }

with test_tabs

fn is_as_it_opened(tab: BrowserTab) -> Bool {
  worths(tab) == from_the_bank and tab.is_disabled("Undo")
}

test "a swipe up from the empty part of a slider only scrolls" {
  set_time_limit(120s)
  tab = open_on(each(Device.phone, Device.tablet))
  swipe_up(tab, far_end(tab, :note_20))
  expect is_as_it_opened(tab) and scrolled(tab) > 100.0
  expect year_totals(tab).starts_with("818 | ")
}

test "on a phone, so does a swipe from the note, even if it drifts sideways" {
  set_time_limit(120s)
  tab = open_on(:phone)
  note = middle_of_piece(tab, :note_20)
  (at_first, in_all) = each((0.0, 0.0), (0.0, 10.0), (10.0, 10.0))
  stroke(tab, [note, note.moved(at_first, 0.0), note.moved(in_all, -150.0)])
  expect is_as_it_opened(tab) and scrolled(tab) > 100.0
}

test "touching a note, a coin or the empty part of a slider changes nothing" {
  set_time_limit(120s)
  device = each(Device.phone, Device.tablet)
  tab = open_on(device)
  for kind in compartments {
    for off_middle in [0.0, -10.0, 10.0] {
      stroke(tab, [middle_of_piece(tab, kind).along(device, off_middle)])
      expect is_as_it_opened(tab)
    }
  }

  stroke(tab, [far_end(tab, :note_20)])
  expect is_as_it_opened(tab)
}

test "a note that's held off its middle and dragged for two stops moves two stops, as one step" {
  set_time_limit(120s)
  (device, two_stops) = each((Device.phone, 33.0), (Device.tablet, 16.6))
  tab = open_on(device)
  held = middle_of_piece(tab, :note_20).along(device, each(-10.0, 10.0))
  stroke(tab, [held, held.along(device, two_stops)])
  expect counts(tab) == [2, 1, 1, 1, 1, 8, 3, 5, 4, 0] and year_totals(tab).starts_with("797 | ")
  tab.click("Undo")
  expect is_as_it_opened(tab)
}

test "a swipe and a touch don't end a row of floats" {
  set_time_limit(120s)
  tab = open_on(:phone)
  set_amount(tab, "40")
  swipe_up(tab, far_end(tab, :coin_25))
  stroke(tab, [middle_of_piece(tab, :note_20)])
  set_amount(tab, "200")
  expect worths(tab) == from_the_bank
}

test "a swipe and a touch don't stop a search" {
  set_time_limit(120s)
  tab = open_on(:phone)
  tab.set_frame_rate(4)
  tab.click("Find a better mix")
  stroke(tab, [middle_of_piece(tab, :note_5)])
  swipe_up(tab, far_end(tab, :note_20))
  expect tab.is_visible("Stop looking")
  expect becomes_true(1m, () => tab.is_visible("Find a better mix"))
  expect counts(tab) == [5, 3, 1, 6, 0, 27, 2, 2, 2, 0]
  tab.click("Undo")
  expect is_as_it_opened(tab)
}

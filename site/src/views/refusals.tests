// Where the reason for a refusal is shown, and for how long.
import random
import test_tabs { BrowserTab, becomes_true, css, open_tab, wait }
import ../helpers {
  Device, counts, far_end, from_the_bank, is_on_screen, lock, middle_of_piece, open_on, scroll_to,
  scrolled, set_amount, slider_of, stroke, swipe_up, text, wait_for_the_search,
}
import ../rules/mix { compartments }
import ../rules/money { Denomination }

with test_tabs

const out_of_range = "Enter whole reais, from 1 to 2000."
const too_little = "R$ 40 can't be made with those compartments locked."
const no_difference = "The unlocked compartments can't make up the difference."

fn can_read(tab: BrowserTab, device: Device, reason: Str) -> Bool {
  text(tab, ".refusal") == reason and is_on_screen(tab, device, css(".refusal"))
}

fn lock_all_but(tab: BrowserTab, free: Denomination) {
  lock(tab, compartments.filter(kind => kind != free).map(kind => kind.label))
}

test "the reason for a refused float can be read from the top of the page" {
  set_time_limit(120s)
  device = each(Device.phone, Device.short_laptop)
  tab = open_on(device)
  set_amount(tab, "3000")
  expect can_read(tab, device, out_of_range) and scrolled(tab) == 0.0
  lock(tab, ["R$ 50"])
  set_amount(tab, "40")
  expect can_read(tab, device, too_little) and scrolled(tab) == 0.0
  expect counts(tab) == from_the_bank
}

test "so can the reason for a refused slide, and the slider stays where it was" {
  set_time_limit(120s)
  tab = open_on(:phone)
  lock_all_but(tab, :note_2)
  scroll_to(tab, 0.0)
  (slider, note) = (tab.bounding_box("R$ 2 notes"), middle_of_piece(tab, :note_2))
  stroke(tab, [note, note.moved(60.0, 0.0)])
  expect can_read(tab, :phone, no_difference) and scrolled(tab) == 0.0
  expect tab.bounding_box("R$ 2 notes") == slider and middle_of_piece(tab, :note_2) == note
}

test "the year's search goes on through a touch, a swipe and a refusal, and leaves the reason" {
  set_time_limit(4m)
  tab = open_on(:phone)
  tab.click("Year")
  tab.click("Find a better mix")
  stroke(tab, [middle_of_piece(tab, :note_5)])
  swipe_up(tab, far_end(tab, :note_20))
  set_amount(tab, "12,5")
  expect tab.is_visible("Stop looking")
  wait_for_the_search(tab)
  expect counts(tab) == [5, 5, 6, 3, 1, 45, 3, 0, 0, 0]
  expect tab.is_visible("The year's calls fell from 818 to 207.")
  expect can_read(tab, :phone, out_of_range)
  tab.click("Undo")
  expect counts(tab) == from_the_bank and tab.is_disabled("Undo") and text(tab, ".refusal") == ""
}

test "on any screen, scrolled anywhere, a refusal can be read and shifts no slider" {
  set_time_limit(120s)
  device = Device.all[each(0..Device.all.size)]
  var rng = random.new(Int(device))
  tab = open_on(device)
  kind = compartments[rng.below(compartments.size)]
  lock_all_but(tab, kind)
  for turn in 0..8 {
    is_slide = turn % 2 == 0
    if is_slide { tab.focus(slider_of(kind)) } else { tab.type("Float in reais", "3000") }
    scroll_to(tab, F64(rng.below(if turn < 6 { 600 } else { 1_500 })))
    wells = tab.bounding_boxes(css(".well"))
    tab.press(if is_slide { "up" } else { "enter" })
    reason = if is_slide { no_difference } else { out_of_range }
    expect can_read(tab, device, reason)
      or (text(tab, ".toast > span") == reason and is_on_screen(tab, device, css(".toast")))
    expect tab.bounding_boxes(css(".well")) == wells
    wait(6s)
  }
}

test "a search leaves whatever was refused while it ran, and clears what was refused before" {
  set_time_limit(120s)
  tab = open_tab("/")
  tab.click(each("Week", "Year"))
  lock(tab, ["5c", "10c", "25c", "R$ 2", "R$ 5", "R$ 50"])
  set_amount(tab, "3000")
  tab.click("Find a better mix")
  reason = each("", out_of_range, too_little)
  if reason != "" {
    set_amount(tab, if reason == too_little { "40" } else { "3000" })
  }

  at_first = counts(tab)
  expect becomes_true(1m, () => counts(tab) != at_first)
  expect text(tab, ".refusal") == reason
}

test "a refusal goes when another tab clears the locks that it blames" {
  tab = open_tab("/")
  lock(tab, ["R$ 50"])
  set_amount(tab, "40")
  open_tab("/").click("Even split")
  expect not tab.is_visible("R$ 40 can't be made with those compartments locked.")
}

test "a refusal lasts only until the drawer changes, in this tab or another" {
  set_time_limit(120s)
  tab = open_tab("/")
  changing = if each(true, false) { tab } else { open_tab("/") }
  lock(changing, ["R$ 50"])
  set_amount(tab, "40")
  expect tab.is_visible(css(".refusal"))
  match each("slide", "amount", "Lock R$ 50", "Even split", "Undo") {
    "slide" => changing.type("50c rolls", "2")
    "amount" => set_amount(changing, "300")
    button => changing.click(button)
  }

  expect not tab.is_visible(css(".refusal"))
}

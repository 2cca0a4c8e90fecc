// Where the search's closing message is shown.
import test_tabs { BrowserTab, becomes_true, css, wait }
import ../helpers {
  Device, counts, from_the_bank, is_on_screen, open_on, run_to_the_end, scroll_to, scrolled,
  set_amount,
}

with test_tabs

const search_button = css(".improve")

fn covers(tab: BrowserTab, target: Str) -> Bool {
  tab.bounding_box(css(".toast")).overlaps(tab.bounding_box(target))
}

fn is_clear(tab: BrowserTab, device: Device) -> Bool {
  is_on_screen(tab, device, css(".toast"))
    and not covers(tab, "Undo")
    and not covers(tab, search_button)
}

// How far down the page is scrolled when the search's button is at the foot of the screen.
fn depth_of_foot(tab: BrowserTab, device: Device) -> F64 {
  button = tab.bounding_box(search_button)
  scrolled(tab) + button.y + button.height - F64(device.height)
}

test "the search's message leaves Undo and its own button clear, at the foot of the screen" {
  set_time_limit(120s)
  device = each(Device.laptop, Device.phone)
  tab = open_on(device)
  if device == :phone { scroll_to(tab, depth_of_foot(tab, device)) }
  run_to_the_end(tab)
  expect tab.has_text(css(".toast"), "The week's calls fell from 19 to 7.")
    and is_clear(tab, device)
  tab.click("Undo")
  expect counts(tab) == from_the_bank
}

test "on any screen, scrolled anywhere, the message is seen, and covers neither those nor a reason" {
  set_time_limit(120s)
  device = Device.all[each(0..Device.all.size)]
  tab = open_on(device)

  // With only one mix to try, the search ends at once.
  set_amount(tab, "1")
  tab.click("Find a better mix")
  expect becomes_true(5s, () => tab.is_visible(css(".toast")))
  tab.type("5c rolls", "0")
  foot = depth_of_foot(tab, device)
  for past_foot in -600..=300 by 50 {
    scroll_to(tab, max(foot + F64(past_foot), 0.0))
    wait(50ms)
    expect is_clear(tab, device) and not covers(tab, css(".refusal"))
  }

  scroll_to(tab, 5_000.0)
  wait(50ms)
  expect is_clear(tab, device)
}

// What the drawer shows, and how it's laid out.
import test_tabs { css, open_tab }
import ../helpers { Device, counts, from_the_bank, is_inside, open_on, set_amount }

with test_tabs

test "the drawer opens with R$ 200 from the bank" {
  tab = open_tab("/")
  expect tab.value("Float in reais") == "200"
  expect counts(tab) == from_the_bank
  expect tab.texts(css(".subtotal")) == ["R$ 161", "R$ 39"]
  expect tab.texts(css(".packs"))[3..7] == ["2 notes", "1 note", "2 rolls", "1 roll"]
}

test "a pile is drawn as high as its rolls" {
  tab = open_tab("/")
  two_rolls = tab.bounding_box(css(".compartment.money-coin_5 .pile")).height
  one_roll = tab.bounding_box(css(".compartment.money-coin_10 .pile")).height
  expect one_roll > 5.0 and (two_rolls - 2.0 * one_roll).abs() < 0.1
}

test "on the narrowest phone, the words by the search's button and on the bank's both fit" {
  set_time_limit(120s)
  tab = open_on(:narrow_phone)
  expect is_inside(tab.bounding_box(css("#goes-by")), tab.bounding_box(css(".drawer")))
  expect not tab.overflows_horizontally("From the bank")
}

test "from 320 px up, by finger or mouse and during a search, nothing in the drawer spills" {
  set_time_limit(120s)
  tab = open_on(each(Device.phone, Device.laptop))
  tab.click(each("Week", "Year"))
  set_amount(tab, "2000")
  if each(false, true) {
    // The search waits for as long as a slider is held.
    tab.set_frame_rate(4)
    tab.click("Find a better mix")
    tab.fire_event("5c rolls", "pointerdown")
    expect tab.is_visible("Stop looking")
  }

  for width in [320, 330, 340, 350, 360, 375, 390, 480, 640, 641, 820, 1_056, 1_057, 1_366] {
    tab.resize(width, 700)
    expect not tab.overflows_horizontally(css(".drawer, .drawer :not(.well, .well *)"))
    expect is_inside(tab.bounding_box(css("#goes-by")), tab.bounding_box(css(".keys")))
  }
}

test "on a phone and on a desktop, the search's words are level with its button, and on the screen" {
  set_time_limit(120s)
  tab = open_tab("/")
  tab.click(each("Week", "Year"))
  for width in [320, 360, 390, 800, 1_280] {
    tab.resize(width, 740)
    (button, words) = (tab.bounding_box("Find a better mix"), tab.bounding_box(css("#goes-by")))
    expect button.y <= words.y and words.y + words.height <= button.y + button.height
    expect 0.0 <= words.x - (button.x + button.width) <= 16.0
    expect words.x + words.width <= F64(width) and not tab.overflows_horizontally(css(".keys"))
  }
}

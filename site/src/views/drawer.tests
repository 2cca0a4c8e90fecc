import random
import test_tabs { css, open_blank_tab, open_tab }
import ../helpers {
  Device, count_of, counts, from_the_bank, is_inside, lock, open_on, set_amount, slider_of, total,
}
import ../rules/mix { Preset }
import ../rules/plain_amount { draw_entry, plain_amount }

with test_tabs

test "the drawer opens with R$ 200 from the bank" {
  tab = open_tab("/")
  expect tab.value("Float in reais") == "200"
  expect counts(tab) == from_the_bank
  expect tab.texts(css(".subtotal")) == ["R$ 161", "R$ 39"]
  expect tab.texts(css(".packs"))[3..7] == ["2 notes", "1 note", "2 rolls", "1 roll"]
}

test "a slide is paid for by the large notes, and lasts through a reload" {
  tab = open_tab("/")
  tab.type("50c rolls", "6")
  tab.reload()
  expect counts(tab) == [2, 1, 1, 6, 1, 8, 3, 4, 2, 0]
}

test "the float adds up all along a slide, and sliding back puts everything back" {
  tab = open_tab("/")
  for rolls in [3, 4, 5, 12, 0, 1, 2] {
    tab.type("5c rolls", "{rolls}")
    expect count_of(tab, :coin_5) == rolls and total(tab) == 200
  }

  expect counts(tab) == from_the_bank
}

test "a locked compartment holds still until it's unlocked" {
  tab = open_tab("/")
  tab.click("Lock R$ 50")
  expect tab.is_disabled("R$ 50 notes")
  tab.type("50c rolls", "6")
  expect counts(tab) == [2, 1, 1, 6, 1, 8, 3, 3, 0, 1]
  tab.click("Lock R$ 50")
  expect not tab.is_disabled("R$ 50 notes")
}

test "a lock that's set between two slides holds what it saw" {
  tab = open_tab("/")
  tab.type("50c rolls", "6")
  tab.click("Lock R$ 50")
  tab.type("50c rolls", "1")
  expect count_of(tab, :note_50) == 0 and total(tab) == 200
}

test "a slider that can't move springs back, and says why" {
  tab = open_tab("/")
  lock(tab, ["5c", "10c", "25c", "50c", "R$ 1", "R$ 2", "R$ 5", "R$ 20", "R$ 50"])
  tab.type("R$ 10 notes", "9")
  expect tab.value("R$ 10 notes") == "4" and counts(tab) == from_the_bank
  expect tab.is_visible("The unlocked compartments can't make up the difference.")
}

test "a slider that's dragged between two stops stays on one, and the arrow keys step over the gap" {
  tab = open_tab("/")
  lock(tab, ["5c", "10c", "25c", "50c", "R$ 1", "R$ 2", "R$ 5", "R$ 10"])
  set_amount(tab, "210")

  // R$ 100 is free, which is two fifties or five twenties. The pointer asks for one fifty.
  expect counts(tab)[8..] == [0, 2]
  well = tab.bounding_box("R$ 50 notes")
  tab.point_at("R$ 50 notes", 20.0, well.height * 0.68)
  tab.pointer_down()
  for nudge in [1.0, 2.0, 3.0] {
    tab.point_at("R$ 50 notes", 20.0, well.height * 0.68 + nudge)
    expect counts(tab)[8..] == [5, 0]
  }

  tab.pointer_up()
  tab.press("up")
  expect counts(tab)[8..] == [0, 2]
}

test "a drag that jumps back past its start, to where no stop works, ends where it began" {
  tab = open_tab("/")
  tab.store(:local, "till", `{"mix":{"amount":200,"packs":[0,0,0,0,0,0,0,10,0,2,0,0]}}`)
  lock(tab, ["5c", "10c", "25c", "50c", "R$ 1", "R$ 2", "R$ 5", "R$ 50"])

  // The tens can turn into twenties, but there's nothing to make more of them from.
  well = tab.bounding_box("R$ 10 notes")
  tab.point_at("R$ 10 notes", 20.0, well.height * 0.5)
  tab.pointer_down()
  tab.point_at("R$ 10 notes", 20.0, well.height - 1.0)
  expect counts(tab)[7..9] == [0, 5]
  tab.point_at("R$ 10 notes", 20.0, 1.0)
  tab.pointer_up()
  expect counts(tab)[7..9] == [10, 0] and tab.value("R$ 10 notes") == "10"
  expect tab.is_visible("The unlocked compartments can't make up the difference.")
}

test "a new amount scales the small money too" {
  tab = open_tab("/")
  set_amount(tab, "500")
  expect counts(tab) == [5, 3, 3, 3, 3, 22, 8, 10, 5, 2]
  expect tab.value("R$ 50 notes") == "2"
}

test "the largest float adds up, through a slide and each preset" {
  tab = open_tab("/")
  set_amount(tab, "2000")
  expect counts(tab) == [12, 10, 10, 10, 10, 59, 30, 40, 20, 11]
  expect tab.texts(css(".subtotal")) == ["R$ 1.618", "R$ 382"]
  tab.type("R$ 20 notes", "57")
  expect counts(tab) == [12, 10, 10, 10, 10, 59, 30, 21, 57, 0]
  for preset in ["From the bank", "Even split", "Coins first"] {
    tab.click(preset)
    expect counts(tab).size == 10 and total(tab) == 2_000
  }
}

test "an amount that isn't whole reais in range changes nothing" {
  tab = open_tab("/")
  set_amount(tab, each("", "0", "-5", "2001", "12.5", "lots"))
  expect counts(tab) == from_the_bank
  tab.press("tab")
  expect tab.value("Float in reais") == "200"
}

test "an amount that's too large is told the limit" {
  tab = open_tab("/")
  set_amount(tab, "2500")
  expect tab.screen().contains("Enter whole reais, from 1 to 2000.")
}

test "a whole number either becomes the float, or is told the range" {
  tab = open_tab("/")
  (reais, is_allowed) = each(
    (-1, false),
    (0, false),
    (1, true),
    (2_000, true),
    (2_001, false),
    (Int.max_value(), false),
  )
  set_amount(tab, "{reais}")
  expect tab.is_visible("Enter whole reais, from 1 to 2000.") == not is_allowed
  expect total(tab) == if is_allowed { reais } else { 200 }
  expect tab.value("Float in reais") == "{total(tab)}"
}

test "the float can be typed as the page writes it" {
  set_time_limit(120s)
  tab = open_tab("/")
  set_amount(tab, each("1500", "1.500", "R$ 1.500", " R$1.500,00 "))
  expect counts(tab) == [12, 8, 8, 8, 8, 56, 22, 30, 16, 7]
  expect tab.value("R$ 50 notes") == "7" and tab.value("Float in reais") == "1500"
}

test "the float can have centavos if they're ,00, and a dot from a thousand up" {
  tab = open_tab("/")
  set_amount(tab, "300,00")
  expect counts(tab) == [3, 2, 2, 2, 2, 14, 5, 6, 3, 1]
  tab.click("Undo")
  set_amount(tab, "2.000")
  expect counts(tab) == [12, 10, 10, 10, 10, 59, 30, 40, 20, 11]
  set_amount(tab, "1,00")
  expect counts(tab) == [1, 0, 0, 0, 0, 0, 0, 0, 0, 0]
}

test "what isn't whole reais in Brazilian money is told the range, and isn't rounded" {
  set_time_limit(120s)
  tab = open_tab("/")
  set_amount(
    tab,
    each("1,500", "12,50", "1.50", "300.00", "2.001", "0,00", "lots", "9".repeat(20), ""),
  )
  expect counts(tab) == from_the_bank and tab.is_disabled("Undo")
  expect tab.texts(css(".refusal")) == ["Enter whole reais, from 1 to 2000."]
  tab.press("tab")
  expect tab.value("Float in reais") == "200" and not tab.screen().contains("isn't valid")
}

test "in any language, the float becomes just what was typed, or stays and is told the range" {
  set_time_limit(120s)
  (language, seed) = each(("en-US", 1), ("pt-BR", 2))
  var rng = random.new(seed)
  tab = open_blank_tab()
  tab.set_language(language)
  tab.visit("/")
  for _ in 0..20 {
    (before, typed) = (counts(tab), draw_entry(edit rng))
    set_amount(tab, typed)
    if plain_amount(typed) is some(reais) {
      expect total(tab) == reais and not tab.is_visible(css(".refusal"))
    } else {
      expect counts(tab) == before
      expect tab.texts(css(".refusal")) == ["Enter whole reais, from 1 to 2000."]
    }

    expect tab.value("Float in reais") == "{total(tab)}"
    expect not tab.screen().contains("isn't valid")
  }
}

test "an amount that's less than what's locked is refused" {
  tab = open_tab("/")
  tab.click("Lock R$ 50")
  set_amount(tab, each("40", "R$ 40,00"))
  expect tab.is_visible("R$ 40 can't be made with those compartments locked.")
  expect tab.value("Float in reais") == "200" and counts(tab) == from_the_bank
}

test "a stored drawer that doesn't add up is set aside" {
  tab = open_tab("/")
  tab.store(:local, "till", `{"mix":{"amount":200,"packs":[0,0,0,0,0,0,0,0,0,4,0,0]}}`)
  expect count_of(tab, :note_50) == 4
  tab.store(:local, "till", `{"mix":{"amount":200,"packs":[0,0,0,0,0,0,0,0,0,5,0,0]}}`)
  tab.reload()
  expect counts(tab) == from_the_bank
}

test "the sliders work when the browser won't save" {
  tab = open_tab("/")
  tab.set_storage_full(true)
  tab.type("50c rolls", "6")
  expect count_of(tab, :coin_50) == 6
}

test "a preset keeps the amount, and clears the locks" {
  tab = open_tab("/")
  set_amount(tab, "300")
  tab.click("Lock R$ 50")
  tab.click("Coins first")
  expect counts(tab) == [12, 12, 12, 8, 6, 2, 0, 0, 0, 0]
  expect not tab.is_disabled("R$ 50 notes")
}

test "Undo takes back a whole slide at a time, and a preset pressed twice is one step" {
  tab = open_tab("/")
  expect tab.is_disabled("Undo")
  for rolls in 2..=6 { tab.type("50c rolls", "{rolls}") }
  tab.click("Even split")
  tab.click("Even split")
  tab.click("Undo")
  expect counts(tab) == [2, 1, 1, 6, 1, 8, 3, 4, 2, 0]
  tab.click("Undo")
  expect counts(tab) == from_the_bank and tab.is_disabled("Undo")
}

// With only four, moves often meet a lock.
const moved_kinds: List<Denomination> = [:note_2, :note_20, :note_50, :coin_25]

test "random moves keep the total and the locks, and can all be undone" {
  set_time_limit(120s)
  moves = 20
  var rng = random.new(each(1..=4)), locked = Set<Denomination>()
  tab = open_tab("/")
  for _ in 0..moves {
    (before, total_before) = (counts(tab), total(tab))
    kind = moved_kinds[rng.below(moved_kinds.size)]
    slider = slider_of(kind)
    match rng.below(10) {
      0 => {
        tab.click(Preset.all[rng.below(Preset.all.size)].label)
        locked.clear()
      }
      1..=2 => set_amount(tab, "{rng.between(1, 2_000)}")
      3..=4 => {
        lock(tab, [kind.label])
        if locked.has(kind) { locked.swap_remove(kind) } else { locked.add(kind) }
      }
      else => if not tab.is_disabled(slider) {
        most = tab.attribute(slider, "max")?.to_int() else panic("a slider has an end")
        tab.type(slider, "{rng.between(0, most)}")
        expect total(tab) == total_before
      }
    }

    expect tab.value("Float in reais") == "{total(tab)}"
    for held in locked { expect count_of(tab, held) == before[Int(held)] }
  }

  for _ in 0..moves {
    if not tab.is_disabled("Undo") { tab.click("Undo") }
  }

  expect counts(tab) == from_the_bank and tab.is_disabled("Undo")
}

test "a change in another tab isn't lost to a slide or an Undo in this one" {
  tab = open_tab("/")
  tab.type("50c rolls", "2")
  set_amount(open_tab("/"), "300")
  expect tab.is_disabled("Undo")
  tab.type("50c rolls", "3")
  expect total(tab) == 300
}

test "a pile is drawn as high as its rolls" {
  tab = open_tab("/")
  two_rolls = tab.bounding_box(css(".compartment.money-coin_5 .pile")).height
  one_roll = tab.bounding_box(css(".compartment.money-coin_10 .pile")).height
  expect one_roll > 5.0 and (two_rolls - 2.0 * one_roll).abs() < 0.1
}

test "on the narrowest phone, the words by the search's button and on the bank's both fit" {
  set_time_limit(120s)
  tab = open_on(:narrow_phone)
  expect is_inside(tab.bounding_box(css("#goes-by")), tab.bounding_box(css(".drawer")))
  expect not tab.overflows_horizontally("From the bank")
}

test "from 320 px up, by finger or mouse and during a search, nothing in the drawer spills" {
  set_time_limit(120s)
  tab = open_on(each(Device.phone, Device.laptop))
  tab.click(each("Week", "Year"))
  set_amount(tab, "2000")
  if each(false, true) {
    // The search waits for as long as a slider is held.
    tab.set_frame_rate(4)
    tab.click("Find a better mix")
    tab.fire_event("5c rolls", "pointerdown")
    expect tab.is_visible("Stop looking")
  }

  for width in [320, 330, 340, 350, 360, 375, 390, 480, 640, 641, 820, 1_056, 1_057, 1_366] {
    tab.resize(width, 700)
    expect not tab.overflows_horizontally(css(".drawer, .drawer :not(.well, .well *)"))
    expect is_inside(tab.bounding_box(css("#goes-by")), tab.bounding_box(css(".keys")))
  }
}

// Entering a new float. The counts follow by hand from "Entering a float" in README.md, and
// views/year.tests says how to check a year's figures.
import random
import test_tabs { BrowserTab, becomes_true, css, open_blank_tab, open_tab }
import ../helpers {
  counts, from_the_bank, lock, run_to_the_end, save, set_amount, text, total, week_calls,
  year_totals,
}
import ../rules/mix { Mix, Preset, Tray }
import ../rules/money { Denomination }
import ../rules/plain_amount { draw_entry, plain_amount }

with test_tabs

const out_of_range = "Enter whole reais, from 1 to 2000."

test "the float can be typed as the page writes it" {
  set_time_limit(120s)
  tab = open_tab("/")
  set_amount(tab, each("1500", "1.500", "R$ 1.500", " R$1.500,00 "))
  expect counts(tab) == [12, 8, 8, 8, 8, 56, 22, 30, 16, 7]
  expect tab.value("R$ 50 notes") == "7" and tab.value("Float in reais") == "1500"
}

test "the float can have centavos if they're ,00, and a dot from a thousand up" {
  tab = open_tab("/")
  set_amount(tab, "300,00")
  expect counts(tab) == [3, 2, 2, 2, 2, 14, 5, 6, 3, 1]
  tab.click("Undo")
  set_amount(tab, "2.000")
  expect counts(tab) == [12, 10, 10, 10, 10, 59, 30, 40, 20, 11]
  set_amount(tab, "1,00")
  expect counts(tab) == [1, 0, 0, 0, 0, 0, 0, 0, 0, 0]
}

test "the smallest float and the largest are both taken" {
  tab = open_tab("/")
  reais = each(1, 2_000)
  set_amount(tab, "{reais}")
  expect not tab.is_visible(out_of_range)
  expect total(tab) == reais and tab.value("Float in reais") == "{reais}"
}

test "what isn't whole reais from 1 to 2000 changes nothing, and is told the range" {
  set_time_limit(120s)
  too_small: List<Text> = ["0", "0,00", "-1", "-5"]
  too_large: List<Text> = ["2001", "2.001", "2500", "{Int.max_value()}", "9".repeat(20)]
  not_whole_reais: List<Text> = ["", "lots", "12.5", "12,50", "1.50", "1,500", "300.00"]
  entries = too_small + too_large + not_whole_reais

  tab = open_tab("/")
  set_amount(tab, entries[each(0..entries.size)])
  expect counts(tab) == from_the_bank and tab.is_disabled("Undo")
  expect tab.texts(css(".refusal")) == [out_of_range] and tab.is_visible(out_of_range)
  expect tab.value("Float in reais") == "200"
  tab.press("tab")
  expect tab.value("Float in reais") == "200" and not tab.screen().contains("isn't valid")
}

test "in any language, the float becomes just what was typed, or stays and is told the range" {
  set_time_limit(120s)
  (language, seed) = each(("en-US", 1), ("pt-BR", 2))
  var rng = random.new(seed)
  tab = open_blank_tab()
  tab.set_language(language)
  tab.visit("/")
  for _ in 0..20 {
    (before, typed) = (counts(tab), draw_entry(edit rng))
    set_amount(tab, typed)
    if plain_amount(typed) is some(reais) {
      expect total(tab) == reais and not tab.is_visible(css(".refusal"))
    } else {
      expect counts(tab) == before
      expect tab.texts(css(".refusal")) == [out_of_range]
    }

    expect tab.value("Float in reais") == "{total(tab)}"
    expect not tab.screen().contains("isn't valid")
  }
}

test "an amount that's less than what's locked is refused" {
  tab = open_tab("/")
  tab.click("Lock R$ 50")
  set_amount(tab, each("40", "R$ 40,00"))
  expect tab.is_visible("R$ 40 can't be made with those compartments locked.")
  expect tab.value("Float in reais") == "200" and counts(tab) == from_the_bank
}

test "a new amount scales the small money too" {
  tab = open_tab("/")
  set_amount(tab, "500")
  expect counts(tab) == [5, 3, 3, 3, 3, 22, 8, 10, 5, 2]
  expect tab.value("R$ 50 notes") == "2"
}

test "the largest float adds up, through a slide and each preset" {
  tab = open_tab("/")
  set_amount(tab, "2000")
  expect counts(tab) == [12, 10, 10, 10, 10, 59, 30, 40, 20, 11]
  expect tab.texts(css(".subtotal")) == ["R$ 1.618", "R$ 382"]
  tab.type("R$ 20 notes", "57")
  expect counts(tab) == [12, 10, 10, 10, 10, 59, 30, 21, 57, 0]
  for preset in ["From the bank", "Even split", "Coins first"] {
    tab.click(preset)
    expect counts(tab).size == 10 and total(tab) == 2_000
  }
}

test "a larger float has more of everything, and each entry is one step to undo" {
  set_time_limit(120s)
  tab = open_tab("/")
  set_amount(tab, "400")
  expect counts(tab) == [4, 2, 2, 2, 2, 16, 6, 8, 4, 2]
  expect week_calls(tab) == "7" and year_totals(tab).starts_with("239 | 733 | ")
  set_amount(tab, "1.000")
  expect counts(tab) == [10, 5, 5, 5, 5, 40, 15, 20, 10, 5]
  expect year_totals(tab) == "0 | 20 | 364"
  tab.click("Undo")
  expect counts(tab) == [4, 2, 2, 2, 2, 16, 6, 8, 4, 2]
  tab.click("Undo")
  expect counts(tab) == from_the_bank and tab.is_disabled("Undo")
}

test "the locked money is taken off both floats" {
  tab = open_tab("/")
  lock(tab, ["R$ 50"])
  set_amount(tab, "240")
  expect counts(tab) == [3, 1, 1, 1, 1, 10, 4, 5, 3, 1] and tab.is_disabled("R$ 50 notes")
  expect year_totals(tab).starts_with("701 | ")
}

test "half a roll goes up" {
  tab = open_tab("/")
  lock(tab, ["50c", "R$ 1", "R$ 20", "R$ 50"])
  set_amount(tab, "220")
  expect counts(tab) == [3, 1, 1, 1, 1, 10, 4, 5, 2, 1]
}

test "of two counts that are as near, a new float takes the lower" {
  tab = open_tab("/")

  // The scaled counts are the bank's, but three R$ 5 notes can't be kept.
  set_amount(tab, "195")
  expect counts(tab) == [2, 1, 1, 1, 1, 8, 2, 4, 2, 1]
}

test "if the unlocked compartments held nothing, the extra goes to the large notes" {
  tab = open_tab("/")
  tab.click("Coins first")
  lock(tab, ["5c", "10c", "25c", "50c", "R$ 1", "R$ 2"])
  set_amount(tab, "300")
  expect counts(tab) == [8, 8, 8, 5, 4, 3, 0, 0, 0, 2]
}

const at_ninety: List<Int> = [1, 0, 0, 0, 0, 2, 1, 1, 1, 1]

// Rounding has taken four of the five coins.
fn open_at_ninety() -> BrowserTab {
  tab = open_tab("/")
  lock(tab, ["R$ 50"])
  set_amount(tab, "90")
  expect counts(tab) == at_ninety
  tab
}

test "floats in a row are worked out from the first mix, even after a refusal" {
  tab = open_at_ninety()
  set_amount(tab, "40")
  expect text(tab, ".refusal") == "R$ 40 can't be made with those compartments locked."
  expect counts(tab) == at_ninety
  set_amount(tab, "12,5")
  expect text(tab, ".refusal") == out_of_range and counts(tab) == at_ninety
  set_amount(tab, "350")
  expect counts(tab) == [4, 2, 2, 2, 2, 16, 6, 8, 4, 1]
  set_amount(tab, "200")
  expect counts(tab) == from_the_bank
}

test "a change of lock ends the row" {
  tab = open_at_ninety()
  tab.click("Lock R$ 50")
  set_amount(tab, "180")
  expect counts(tab) == [2, 0, 0, 0, 0, 4, 2, 2, 2, 2]
}

test "Undo, a reload, a slider or another tab ends the row" {
  set_time_limit(120s)
  tab = open_at_ninety()
  match each("Undo", "reload", "slider", "another tab") {
    "Undo" => {
      set_amount(tab, "350")
      tab.click("Undo")
    }
    "reload" => tab.reload()
    "slider" => for notes in ["3", "1"] { tab.type("R$ 10 notes", notes) }
    else => lock(open_tab("/"), ["5c", "5c"])
  }

  set_amount(tab, "130")
  expect counts(tab) == [2, 0, 0, 0, 0, 4, 2, 2, 2, 1]
}

test "what leaves the drawer and the locks as they are doesn't end the row" {
  set_time_limit(120s)
  tab = open_tab("/")
  set_amount(tab, "1")
  match each("same float", "save", "slider", "search", "another tab", "From the bank", "Year") {
    "same float" => set_amount(tab, "R$ 1")
    "save" => save(tab, "One roll")
    "slider" => {
      tab.type("5c rolls", "0")
      expect tab.is_visible("The unlocked compartments can't make up the difference.")
    }
    "search" => {
      run_to_the_end(tab)
      expect tab.is_visible("None of the swaps that were tried did better.")
    }
    "another tab" => open_tab("/").click("Even split")
    button => tab.click(button)
  }

  set_amount(tab, "200")
  expect counts(tab) == from_the_bank
  tab.click("Undo")
  expect total(tab) == 1
  tab.click("Undo")
  expect tab.is_disabled("Undo")
}

test "nor does a slider that's set to the stop that it's on" {
  tab = open_at_ninety()
  tab.fire_event("5c rolls", "input")
  set_amount(tab, "200")
  expect counts(tab) == from_the_bank
}

test "a search that finds something ends the row" {
  set_time_limit(120s)
  tab = open_at_ninety()
  tab.click("Find a better mix")
  expect becomes_true(5s, () => counts(tab) != at_ninety)
  tab.click("Stop looking")
  found = counts(tab)
  set_amount(tab, "130")
  expect counts(tab) == found[..9].map(count => 2 * count) + [1]
}

fn shown_mix(tab: BrowserTab) -> Mix {
  var packs: Tray = [0; 12]
  for at, count in counts(tab) { packs[at] = count }
  Mix.from_packs(packs) else panic("the drawer adds up")
}

test "whatever came before, a row of floats keeps the locks and can go back to its first mix" {
  set_time_limit(120s)
  var rng = random.new(each(1..=4)), locked = List<Denomination>()
  tab = open_tab("/")
  for _ in 0..5 {
    kind = [Denomination.coin_25, :note_2, :note_50][rng.below(3)]
    if rng.below(4) == 0 {
      tab.click(Preset.all[rng.below(Preset.all.size)].label)
      locked.clear()
    }

    lock(tab, [kind.label])
    if locked.has(kind) { locked.retain(other => other != kind) } else { locked.push(kind) }
    first = shown_mix(tab)
    for _ in 0..3 {
      (before, amount) = (shown_mix(tab), rng.between(1, [100, 400, 2_000][rng.below(3)]))
      set_amount(tab, "{amount}")
      expect shown_mix(tab) == (first.with_amount(amount, locked) else before)
      for held in locked { expect shown_mix(tab).packs_of(held) == first.packs_of(held) }
    }

    if rng.below(2) == 0 {
      set_amount(tab, "{first.amount}")
      expect shown_mix(tab) == first
    }
  }
}

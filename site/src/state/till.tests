// Presets and Undo.
import random { Rng }
import test_tabs { BrowserTab, css, open_tab }
import ../helpers {
  Spot, count_of, counts, depth_of, drag, from_the_bank, lock, middle_of_piece, move_finger,
  open_on, point_at_stop, set_amount, put_finger, slider_of, stop_of, total, week_calls,
}

with test_tabs

test "a preset keeps the amount, and clears the locks" {
  tab = open_tab("/")
  set_amount(tab, "300")
  tab.click("Lock R$ 50")
  tab.click("Coins first")
  expect counts(tab) == [12, 12, 12, 8, 6, 2, 0, 0, 0, 0]
  expect not tab.is_disabled("R$ 50 notes")
}

test "Undo brings back a lock that a preset cleared, and then takes back the lock" {
  tab = open_tab("/")
  lock(tab, ["R$ 50"])
  tab.click("Even split")
  expect not tab.is_disabled("R$ 50 notes")
  tab.click("Undo")
  expect counts(tab) == from_the_bank and tab.is_disabled("R$ 50 notes")
  tab.click("Undo")
  expect not tab.is_disabled("R$ 50 notes") and tab.is_disabled("Undo")
}

test "Undo takes back a whole slide at a time, and a preset pressed twice is one step" {
  tab = open_tab("/")
  expect tab.is_disabled("Undo")
  for rolls in 2..=6 { tab.type("50c rolls", "{rolls}") }
  tab.click("Even split")
  tab.click("Even split")
  tab.click("Undo")
  expect counts(tab) == [2, 1, 1, 6, 1, 8, 3, 4, 2, 0]
  tab.click("Undo")
  expect counts(tab) == from_the_bank and tab.is_disabled("Undo")
}

test "a change in another tab isn't lost to a slide or an Undo in this one" {
  tab = open_tab("/")
  tab.type("50c rolls", "2")
  set_amount(open_tab("/"), "300")
  expect tab.is_disabled("Undo")
  tab.type("50c rolls", "3")
  expect total(tab) == 300
}

test "a slider that's moved and brought back leaves nothing to undo" {
  tab = open_tab("/")
  tab.click("Even split")
  for rolls in ["3", "2"] { tab.type("50c rolls", rolls) }
  tab.click("Undo")
  expect counts(tab) == from_the_bank
}

test "so does a run of keys that goes to both ends and back" {
  set_time_limit(120s)
  tab = open_tab("/")
  tab.press_in("R$ 50 notes", "end")
  expect counts(tab) == [0, 0, 0, 0, 0, 0, 0, 0, 0, 4] and week_calls(tab) == "33"
  tab.press("home")
  expect counts(tab) == [2, 1, 1, 1, 1, 8, 3, 3, 5, 0]
  tab.press("up")
  expect counts(tab) == from_the_bank and tab.is_disabled("Undo")
}

test "a slide whose first move changes nothing can still be undone" {
  tab = open_tab("/")
  tab.click("Even split")
  even = counts(tab)
  tab.fire_event("50c rolls", "input")
  tab.type("50c rolls", "5")
  tab.click("Undo")
  expect counts(tab) == even
}

const fifty_centavos = "50c rolls"
const with_three_rolls: List<Int> = [2, 1, 1, 3, 1, 8, 3, 4, 1, 1]

test "Undo takes back one drag at a time" {
  set_time_limit(120s)
  tab = open_tab("/")
  drag(tab, fifty_centavos, [3])
  expect counts(tab) == with_three_rolls and week_calls(tab) == "13"
  drag(tab, fifty_centavos, [6])
  expect counts(tab) == [2, 1, 1, 6, 1, 8, 3, 4, 2, 0] and week_calls(tab) == "11"
  tab.click("Undo")
  expect counts(tab) == with_three_rolls and week_calls(tab) == "13"
  tab.click("Undo")
  expect counts(tab) == from_the_bank and tab.is_disabled("Undo")
}

test "a drag that ends where it began is no step, but one back to an earlier stop is" {
  set_time_limit(120s)
  tab = open_tab("/")
  drag(tab, fifty_centavos, [3])
  drag(tab, fifty_centavos, [6, 3])
  drag(tab, fifty_centavos, [1])
  expect counts(tab) == from_the_bank
  tab.click("Undo")
  expect counts(tab) == with_three_rolls
  tab.click("Undo")
  expect counts(tab) == from_the_bank and tab.is_disabled("Undo")
}

test "key presses are one step, until the focus leaves their slider" {
  set_time_limit(120s)
  tab = open_tab("/")
  drag(tab, fifty_centavos, [3])
  for key in ["up", "up"] { tab.press(key) }
  expect tab.value(fifty_centavos) == "5" and week_calls(tab) == "12"
  for key in ["tab", "shift+tab", "up"] { tab.press(key) }
  expect tab.value(fifty_centavos) == "6"
  for rolls in ["5", "3", "1"] {
    tab.click("Undo")
    expect tab.value(fifty_centavos) == rolls
  }

  expect tab.is_disabled("Undo")
}

// The count in each compartment, and the names of those that are locked.
data ShownDrawer { counts: List<Int>, locked: List<Text> }

fn shown(tab: BrowserTab) -> ShownDrawer {
  ShownDrawer { counts: counts(tab), locked: tab.texts(css(".locked .piece")) }
}

// The last drawer in the trail is the one that's shown.
fn expect_undo_through(tab: BrowserTab, trail: [ShownDrawer]) {
  for earlier in reverse trail[..trail.size - 1] {
    tab.click("Undo")
    expect shown(tab) == earlier
  }

  expect tab.is_disabled("Undo")
}

// Moves a slider a few times, each to its first stop or to one beside that.
fn wiggle(tab: BrowserTab, slider: Str, edit rng: Rng) {
  if tab.is_disabled(slider) { return }
  first = tab.value(slider).to_int() else panic("a slider is at a stop")
  last = tab.attribute(slider, "max")?.to_int() else panic("a slider has an end")
  for _ in 0..rng.between(1, 3) {
    stop = "{rng.between(max(first - 1, 0), min(first + 1, last))}"
    if stop == tab.value(slider) { tab.fire_event(slider, "input") } else { tab.type(slider, stop) }
  }
}

test "Undo goes back through the drawer that each control left, and each press changes it" {
  set_time_limit(120s)
  var rng = random.new(each(1..=6)), last_used = ""
  tab = open_tab("/")
  var trail: List<ShownDrawer> = [shown(tab)]
  controls = ["50c rolls", "R$ 2 notes", "R$ 50 notes", "preset", "amount", "lock", "Undo"]
  for _ in 0..16 {
    // With no press or release between them, moves of one slider are one step. `wiggle` makes
    // those.
    others = controls.filter(control => control != last_used)
    control = others[rng.below(others.size)]
    match control {
      "preset" => tab.click(Preset.all[rng.below(Preset.all.size)].label)
      "amount" => set_amount(tab, ["40", "200", "300"][rng.below(3)])
      "lock" => lock(tab, [["50c", "R$ 50"][rng.below(2)]])
      "Undo" => if trail.size > 1 {
        tab.click("Undo")
        _ = trail.pop()
        expect shown(tab) == trail.last()
        last_used = control
      }
      else => wiggle(tab, control, edit rng)
    }

    if shown(tab) != trail.last() {
      trail.push(shown(tab))
      last_used = control
    }

    expect tab.is_disabled("Undo") == (trail.size == 1)
  }

  expect_undo_through(tab, trail)
}

// Stops that are near, so that a drag often ends where it or an earlier one began.
fn stop_near(tab: BrowserTab, slider: Str, edit rng: Rng) -> Int {
  (stop_of(tab, slider) + rng.between(-2, 2)).clamp(0, 10)
}

// Whatever key is pressed on the way, a drag lasts until it's released.
fn drag_by_mouse(tab: BrowserTab, slider: Str, edit rng: Rng) {
  point_at_stop(tab, slider, stop_near(tab, slider, edit rng))
  tab.pointer_down()
  point_at_stop(tab, slider, stop_near(tab, slider, edit rng))
  if rng.below(2) == 0 { tab.press(["up", "tab"][rng.below(2)]) }
  point_at_stop(tab, slider, stop_near(tab, slider, edit rng))
  tab.pointer_up()
}

// Unlike the mouse, a finger leaves the focus where it was.
fn drag_by_finger(tab: BrowserTab, kind: Denomination, edit rng: Rng) {
  (slider, note) = (slider_of(kind), middle_of_piece(tab, kind))
  put_finger(tab, note)
  move_finger(tab, Spot { ..note, y: depth_of(tab, slider, (stop_of(tab, slider) + 3) % 10) })
  if rng.below(2) == 0 { tab.finger_up() } else { tab.cancel_touch() }
}

type Gesture = mouse | finger | key | leave | undo

test "Undo goes back through the drawer that each drag and each run of keys left" {
  set_time_limit(120s)
  var rng = random.new(each(1..=4))
  tab = open_on(:touch_laptop)

  // The first `settled` drawers are from steps that have ended.
  var trail: List<ShownDrawer> = [shown(tab)], settled = 1, keyed_slider = ""
  gestures: List<Gesture> = [:mouse, :mouse, :finger, :key, :key, :key, :key, :leave, :undo]
  for _ in 0..20 {
    gesture = gestures[rng.below(gestures.size)]
    kind: Denomination = if rng.below(4) == 0 { :coin_5 } else { :coin_50 }
    slider = slider_of(kind)
    if gesture != :key or slider != keyed_slider { settled = trail.size }
    keyed_slider = if gesture == :key { slider } else { "" }
    match gesture {
      :mouse => drag_by_mouse(tab, slider, edit rng)
      :finger => drag_by_finger(tab, kind, edit rng)
      :key => tab.press_in(slider, ["up", "down"][rng.below(2)])
      :leave => tab.focus("Float in reais")
      :undo => if trail.size > 1 {
        tab.click("Undo")
        settled -= 1
        expect shown(tab) == trail[settled - 1]
      }
    }

    trail.truncate(settled)
    if shown(tab) != trail.last() { trail.push(shown(tab)) }
    expect tab.is_disabled("Undo") == (trail.size == 1)
  }

  expect_undo_through(tab, trail)
}

// With only four, moves often meet a lock.
const moved_kinds: List<Denomination> = [:note_2, :note_20, :note_50, :coin_25]

test "random moves keep the total and the locks, and can all be undone" {
  set_time_limit(120s)
  moves = 20
  var rng = random.new(each(1..=4)), locks = Set<Denomination>()
  tab = open_tab("/")
  for _ in 0..moves {
    (before, total_before) = (counts(tab), total(tab))
    kind = moved_kinds[rng.below(moved_kinds.size)]
    slider = slider_of(kind)
    match rng.below(10) {
      0 => {
        tab.click(Preset.all[rng.below(Preset.all.size)].label)
        locks.clear()
      }
      1..=2 => set_amount(tab, "{rng.between(1, 2_000)}")
      3..=4 => {
        lock(tab, [kind.label])
        if locks.has(kind) { locks.swap_remove(kind) } else { locks.add(kind) }
      }
      else => if not tab.is_disabled(slider) {
        most = tab.attribute(slider, "max")?.to_int() else panic("a slider has an end")
        tab.type(slider, "{rng.between(0, most)}")
        expect total(tab) == total_before
      }
    }

    expect tab.value("Float in reais") == "{total(tab)}"
    for held in locks { expect count_of(tab, held) == before[Int(held)] }
  }

  for _ in 0..moves {
    if not tab.is_disabled("Undo") { tab.click("Undo") }
  }

  expect counts(tab) == from_the_bank and tab.is_disabled("Undo")
}

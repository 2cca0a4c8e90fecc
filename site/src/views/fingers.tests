// What a finger does to the drawer's sliders.
import random { Rng }
import test_tabs { BoundingBox, BrowserTab, css }
import ../helpers {
  Device, Spot, count_of, counts, far_end, from_the_bank, lock, middle_of_piece, move_finger,
  open_on, piece_of, put_finger, scrolled, set_amount, slider_of, stroke, swipe_up,
  wait_for_the_search, year_totals,
}
import ../rules/mix { compartments }
import ../rules/money { Denomination }

with test_tabs

fn is_as_it_opened(tab: BrowserTab) -> Bool {
  counts(tab) == from_the_bank and tab.is_disabled("Undo")
}

test "a swipe up from the empty part of a slider only scrolls" {
  set_time_limit(120s)
  tab = open_on(each(Device.phone, Device.tablet))
  swipe_up(tab, far_end(tab, :note_20))
  expect is_as_it_opened(tab) and scrolled(tab) > 100.0
  expect year_totals(tab).starts_with("818 | ")
}

test "on a phone, so does a swipe from the note, even if it drifts sideways" {
  set_time_limit(120s)
  tab = open_on(each(Device.phone, Device.sideways_phone))
  note = middle_of_piece(tab, :note_20)
  (at_first, in_all) = each((0.0, 0.0), (0.0, 10.0), (10.0, 10.0))
  stroke(tab, [note, note.moved(at_first, 0.0), note.moved(in_all, -150.0)])
  expect is_as_it_opened(tab) and scrolled(tab) > 100.0
}

test "touching a note, a coin or the empty part of a slider changes nothing" {
  set_time_limit(120s)
  device = each(Device.phone, Device.tablet)
  tab = open_on(device)
  for kind in compartments {
    for off_middle in [0.0, -10.0, 10.0] {
      stroke(tab, [middle_of_piece(tab, kind).along(device, off_middle)])
      expect is_as_it_opened(tab)
    }
  }

  stroke(tab, [far_end(tab, :note_20)])
  expect is_as_it_opened(tab)
}

test "a note that's held off its middle and dragged for two stops moves two stops, as one step" {
  set_time_limit(120s)
  (device, two_stops) = each((Device.phone, 33.0), (Device.tablet, 16.6))
  tab = open_on(device)
  held = middle_of_piece(tab, :note_20).along(device, each(-10.0, 10.0))
  stroke(tab, [held, held.along(device, two_stops)])
  expect counts(tab) == [2, 1, 1, 1, 1, 8, 3, 5, 4, 0] and year_totals(tab).starts_with("797 | ")
  tab.click("Undo")
  expect is_as_it_opened(tab)
}

test "a note that's dragged and brought back leaves nothing to undo" {
  set_time_limit(120s)
  tab = open_on(:phone)
  note = middle_of_piece(tab, :note_20)
  put_finger(tab, note)
  move_finger(tab, note.moved(33.0, 0.0))
  expect counts(tab) == [2, 1, 1, 1, 1, 8, 3, 5, 4, 0]
  move_finger(tab, note)
  tab.finger_up()
  expect is_as_it_opened(tab)
}

test "a finger doesn't move a locked note, and isn't refused" {
  set_time_limit(120s)
  tab = open_on(:phone)
  lock(tab, ["R$ 20"])
  note = middle_of_piece(tab, :note_20)
  stroke(tab, [note, note.moved(60.0, 0.0)])
  expect counts(tab) == from_the_bank and not tab.is_visible(css(".refusal"))
}

test "a swipe and a touch don't end a row of floats" {
  set_time_limit(120s)
  tab = open_on(:phone)
  set_amount(tab, "40")
  swipe_up(tab, far_end(tab, :coin_25))
  stroke(tab, [middle_of_piece(tab, :note_20)])
  set_amount(tab, "200")
  expect counts(tab) == from_the_bank
}

test "a swipe and a touch don't stop a search" {
  set_time_limit(120s)
  tab = open_on(:phone)
  tab.set_frame_rate(4)
  tab.click("Find a better mix")
  stroke(tab, [middle_of_piece(tab, :note_5)])
  swipe_up(tab, far_end(tab, :note_20))
  expect tab.is_visible("Stop looking")
  tab.set_frame_rate(60)
  wait_for_the_search(tab)
  expect counts(tab) == [5, 3, 1, 6, 0, 27, 2, 2, 2, 0]
  tab.click("Undo")
  expect is_as_it_opened(tab)
}

fn between(low: F64, high: F64, edit rng: Rng) -> F64 { low + (high - low) * rng.float() }

fn anywhere_on_piece(tab: BrowserTab, kind: Denomination, edit rng: Rng) -> Spot {
  piece = tab.bounding_box(piece_of(kind))
  middle_of_piece(tab, kind).moved(
    piece.width * between(-0.45, 0.45, edit rng),
    piece.height * between(-0.45, 0.45, edit rng),
  )
}

fn anywhere_off_piece(tab: BrowserTab, kind: Denomination, edit rng: Rng) -> Spot {
  (well, piece) = (tab.bounding_box(slider_of(kind)), tab.bounding_box(piece_of(kind)))
  loop {
    (x, y) = (between(4.0, well.width - 4.0, edit rng), between(4.0, well.height - 4.0, edit rng))
    if not piece.overlaps(BoundingBox {
      x: well.x + x - 1.0,
      y: well.y + y - 1.0,
      width: 2.0,
      height: 2.0,
    }) {
      return Spot { kind, x, y }
    }
  }
}

type Stray = touch | scroll | stroke_off_piece

test "a finger that doesn't drag a note along its slider changes nothing, and can scroll" {
  set_time_limit(120s)
  (device, seed) =
    each((Device.phone, 1), (Device.phone, 2), (Device.tablet, 3), (Device.tablet, 4))
  var rng = random.new(seed)
  tab = open_on(device)
  set_amount(tab, ["40", "300", "2000"][rng.below(3)])
  before = counts(tab)
  for _ in 0..15 {
    kind = compartments[rng.below(compartments.size)]
    (on, off) = (anywhere_on_piece(tab, kind, edit rng), anywhere_off_piece(tab, kind, edit rng))
    from = if rng.below(2) == 0 { on } else { off }
    match Stray.all[rng.below(Stray.all.size)] {
      :touch =>
        stroke(tab, [from, from.moved(between(-4.0, 4.0, edit rng), between(-4.0, 4.0, edit rng))])
      :stroke_off_piece => stroke(tab, [off, off.along(device, between(-40.0, 40.0, edit rng))])
      :scroll => {
        start = if device.has_flat_sliders { from } else { off }
        put_finger(tab, start)
        at_first = scrolled(tab)
        move_finger(tab, start.moved(between(-10.0, 10.0, edit rng), -60.0))
        tab.finger_up()
        expect scrolled(tab) > at_first + 20.0
      }
    }

    expect counts(tab) == before and tab.value(slider_of(kind)) == "{count_of(tab, kind)}"
    tab.scroll_by(css(".drawer"), 0.0, -1_000.0)
  }

  tab.click("Undo")
  expect is_as_it_opened(tab)
}

fn place_along(device: Device, spot: Spot) -> F64 {
  if device.has_flat_sliders { spot.x } else { -spot.y }
}

test "wherever a note is held, it goes as far as the finger, and the page stays still" {
  set_time_limit(120s)
  (device, seed) = each((Device.phone, 1), (Device.tablet, 2))
  var rng = random.new(seed)
  tab = open_on(device)
  tab.set_reduced_motion(true)
  for kind in compartments {
    well = tab.bounding_box(slider_of(kind))
    length = if device.has_flat_sliders { well.width } else { well.height }
    stops = tab.attribute(slider_of(kind), "max")?.to_int() else panic("a slider has an end")
    (first, held) = (middle_of_piece(tab, kind), anywhere_on_piece(tab, kind, edit rng))
    put_finger(tab, held)
    at_first = scrolled(tab)

    // Once it's a drag, the finger may wander off the slider, and come back as near as it likes.
    for (least, wander) in [(15.0, 5.0), (0.0, 60.0), (0.0, 60.0)] {
      distance = between(least, length * 0.4, edit rng)
      aside = between(-wander, wander, edit rng)
      to = held.along(device, distance)
      move_finger(
        tab,
        if device.has_flat_sliders { to.moved(0.0, aside) } else { to.moved(aside, 0.0) },
      )
      moved = place_along(device, middle_of_piece(tab, kind)) - place_along(device, first)
      expect (moved - distance).abs() <= length / F64(stops) / 2.0
      expect scrolled(tab) == at_first
    }

    tab.finger_up()
    if counts(tab) != from_the_bank { tab.click("Undo") }
    expect is_as_it_opened(tab)
  }
}

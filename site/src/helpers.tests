// What the page tests share.
import test_tabs { BoundingBox, BrowserTab, becomes_true, css, open_blank_tab, open_tab }
import ./rules/customers { Day }
import ./rules/money { Denomination }

pub fn text(tab: BrowserTab, selector: Str) -> Text { tab.texts(css(selector)).join(" | ") }

// The reais in one roll or note, in the order of `counts`.
const pack_reais = [1, 2, 5, 10, 20, 2, 5, 10, 20, 50]

// The drawer, as README.md writes a mix: the rolls from 5c to R$ 1, and then the notes from R$ 2 to
// R$ 50. It also checks the worth that's shown under each count.
pub fn counts(tab: BrowserTab) -> List<Int> {
  shown = tab.texts(css(".packs, .worth"))
  expect shown.size == 20

  // The page has the notes above the coins.
  var found = List<Int>()
  for pair in (shown[10..] + shown[..10]).chunks(2) {
    count = pair[0].cut(' ').0.to_int() else panic("a count comes before its unit")
    expect pair[1].replace(".", "") == "R$ {count * pack_reais[found.size]}"
    found.push(count)
  }

  found
}

pub fn count_of(tab: BrowserTab, kind: Denomination) -> Int { counts(tab)[Int(kind)] }

// What the compartments add up to, in reais.
pub fn total(tab: BrowserTab) -> Int {
  var reais = 0
  for at, count in counts(tab) { reais += count * pack_reais[at] }
  reais
}

pub const from_the_bank: List<Int> = [2, 1, 1, 1, 1, 8, 3, 4, 2, 1]

pub fn set_amount(tab: BrowserTab, reais: Str) {
  tab.type("Float in reais", reais)
  tab.press("enter")
}

pub fn week_calls(tab: BrowserTab) -> Text { tab.texts(css(".display output"))[1] }

// How far a stop is below the top of its slider, in pixels.
pub fn depth_of(tab: BrowserTab, slider: Str, stop: Int) -> F64 {
  thumb = 36.8
  last = tab.attribute(slider, "max")?.to_int() else panic("a slider has an end")
  thumb / 2.0 + (tab.bounding_box(slider).height - thumb) * F64(last - stop) / F64(last)
}

pub fn point_at_stop(tab: BrowserTab, slider: Str, stop: Int) {
  tab.point_at(slider, 20.0, depth_of(tab, slider, stop))
}

pub fn stop_of(tab: BrowserTab, slider: Str) -> Int {
  tab.value(slider).to_int() else panic("a slider is at a stop")
}

// Presses the mouse's button on a slider's handle, and holds it.
pub fn grab(tab: BrowserTab, slider: Str) {
  point_at_stop(tab, slider, stop_of(tab, slider))
  tab.pointer_down()
}

// One drag, from press to release, through each of these stops.
pub fn drag(tab: BrowserTab, slider: Str, stops: [Int]) {
  grab(tab, slider)
  for stop in stops { point_at_stop(tab, slider, stop) }
  tab.pointer_up()
}

pub fn lock(tab: BrowserTab, labels: [Str]) {
  for label in labels { tab.click("Lock {label}") }
}

pub fn save(tab: BrowserTab, name: Str) {
  tab.type("Name for this mix", name)
  tab.press("enter")
}

pub fn wait_for_the_search(tab: BrowserTab) {
  expect becomes_true(1m, () => tab.is_visible("Find a better mix"))
  expect not tab.is_visible("Stop looking")
}

pub fn run_to_the_end(tab: BrowserTab) {
  tab.click("Find a better mix")
  wait_for_the_search(tab)
}

pub fn show_day(tab: BrowserTab, day: Day) {
  tab.click(css("[role=tab]:nth-child({Int(day) + 1})"))
}

pub fn open_friday() -> BrowserTab {
  tab = open_tab("/")
  show_day(tab, :friday)
  tab
}

pub fn wait_for_the_year(tab: BrowserTab) {
  expect becomes_true(5s, () => not tab.screen().contains("Working out"))
}

// The year's calls, its fistfuls and its days with no call, once they're ready.
pub fn year_totals(tab: BrowserTab) -> Text {
  wait_for_the_year(tab)
  text(tab, ".totals dd")
}

pub fn shown_day(tab: BrowserTab) -> Text {
  "{text(tab, ".week > span")}, {text(tab, "[role=tab][aria-selected=true]")}"
}

// Each row's rank, name, float, calls on the day, calls in the week or the year, and fistfuls.
pub fn ranking(tab: BrowserTab) -> List<Text> {
  var lines = List<Text>()
  for cells in tab.texts(css("tr:has(.place) :is(td, th):not(:has(.miniature, .lead, .buttons))"))
      .chunks(6) {
    lines.push(cells.join(", "))
  }

  lines
}

// The saved mixes' names, as they're listed.
pub fn names(tab: BrowserTab) -> List<Text> { tab.texts(css(".wrap strong")) }

pub fn open_on_year() -> BrowserTab {
  tab = open_tab("/")
  tab.click("Year")
  wait_for_the_year(tab)
  tab
}

pub table Device | width: Int | height: Int | is_touched: Bool | has_flat_sliders: Bool {
  phone          | 390        | 664         | true             | true
  sideways_phone | 844        | 390         | true             | true
  tablet         | 820        | 1_180       | true             | false
  narrow_phone   | 320        | 568         | true             | true
  laptop         | 1_366      | 768         | false            | false
  short_laptop   | 1_366      | 650         | false            | false
  small_phone    | 360        | 740         | true             | true
  touch_laptop   | 1_280      | 800         | true             | false
}

pub fn open_on(device: Device) -> BrowserTab {
  tab = open_blank_tab()
  if device.is_touched { tab.add_touch_screen() }
  tab.resize(device.width, device.height)
  tab.visit("/")
  tab
}

pub fn scrolled(tab: BrowserTab) -> F64 { -tab.bounding_box(css("main")).y }

pub fn scroll_to(tab: BrowserTab, depth: F64) {
  tab.scroll_by(css("html"), 0.0, depth - scrolled(tab))
}

pub fn is_inside(inner: BoundingBox, outer: BoundingBox) -> Bool {
  outer.x <= inner.x
    and inner.x + inner.width <= outer.x + outer.width
    and outer.y <= inner.y
    and inner.y + inner.height <= outer.y + outer.height
}

pub fn is_on_screen(tab: BrowserTab, device: Device, target: Str) -> Bool {
  screen = BoundingBox { x: 0.0, y: 0.0, width: F64(device.width), height: F64(device.height) }
  is_inside(tab.bounding_box(target), screen)
}

pub fn slider_of(kind: Denomination) -> Text { css(".compartment.money-{kind.name} input") }

pub fn well_of(kind: Denomination) -> Text { css(".compartment.money-{kind.name} .well") }

pub fn piece_of(kind: Denomination) -> Text { css(".compartment.money-{kind.name} .piece") }

// A point that's measured from the top left corner of a slider.
pub data Spot { kind: Denomination, x: F64, y: F64 }

pub fn Spot.moved(self, right: F64, down: F64) -> Spot {
  Spot { ..self, x: @x + right, y: @y + down }
}

// Moves it that many pixels towards more.
pub fn Spot.along(self, device: Device, pixels: F64) -> Spot {
  if device.has_flat_sliders { @moved(pixels, 0.0) } else { @moved(0.0, -pixels) }
}

pub fn middle_of_piece(tab: BrowserTab, kind: Denomination) -> Spot {
  (well, piece) = (tab.bounding_box(well_of(kind)), tab.bounding_box(piece_of(kind)))
  Spot { kind, x: piece.x + piece.width / 2.0 - well.x, y: piece.y + piece.height / 2.0 - well.y }
}

// It's empty unless the compartment is nearly full.
pub fn far_end(tab: BrowserTab, kind: Denomination) -> Spot {
  Spot { kind, x: tab.bounding_box(well_of(kind)).width - 50.0, y: 15.0 }
}

pub fn put_finger(tab: BrowserTab, at: Spot) { tab.finger_down(well_of(at.kind), at.x, at.y) }

pub fn move_finger(tab: BrowserTab, to: Spot) { tab.finger_move(well_of(to.kind), to.x, to.y) }

// Puts a finger on the first spot, moves it through any others, and lifts it.
pub fn stroke(tab: BrowserTab, path: [Spot]) {
  put_finger(tab, path[0])
  for spot in path[1..] { move_finger(tab, spot) }
  tab.finger_up()
}

pub fn swipe_up(tab: BrowserTab, from: Spot) { stroke(tab, [from, from.moved(0.0, -150.0)]) }

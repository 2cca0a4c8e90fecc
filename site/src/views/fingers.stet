// Follows fingers on a compartment's slider. The browser's own slider would jump to a finger
// wherever it landed, even one that's only scrolling the page.
//
// That takes two kinds of event. Pointer events say where a finger or a pen is, so they do the
// dragging. But they can't stop a scroll, and they end once one begins. Touch events can, and go on
// until the finger lifts.
import browser
import page
import ../rules/grip { Grip, Lie }
import ../rules/money { Denomination }
import ../state/sliders
import ../state/till
import ./compartment { selector_of }

// The pixels that compartment.css leaves at each end of a well, where the handle doesn't go.
const end_gap = 4.0

// A pen scrolls the page just as a finger does.
pub fn is_finger(event: PointerEvent) -> Bool { event.touch or event.pen }

pub helper fingers_on(kind: Denomination) {
  // The finger that holds the note or coin, which is the only one that moves the slider.
  var grip: Grip? = none

  // Whether any finger is on the slider. One that's beside the note, or is scrolling, has no grip,
  // but the browser's slider still jumps to it.
  pub var is_touched = false

  pub fn land(event: PointerEvent) {
    // Otherwise the browser would pass the press on as the mouse's.
    event.prevent_default()
    @grip = grip_at(kind, event) else return
    sliders.grab(kind)
  }

  pub fn follow(event: PointerEvent) {
    if edit @grip is some(grip) and grip.finger == event.id and sliders.can_move(kind) {
      stop = grip.follow(event.client_x, event.client_y, till.mix.most_of(kind)) else return
      if stop != till.mix.packs_of(kind) { sliders.slide(kind, stop) }
    }
  }

  pub fn lift(event: PointerEvent) {
    if @grip?.finger == event.id { let_go() }
  }

  pub fn let_go() {
    @grip = none
    sliders.release(kind)
  }

  pub fn notice_touches(handle: EventHandle) {
    touch = browser.event_of(handle)?.as<TouchEvent>() else panic("it's a touch's handler")
    @is_touched = touch.touches.any(other => other.target == touch.target)

    // A scroll can't be stopped if the finger landed while the page was still gliding.
    if @grip is not none and not touch.cancelable { let_go() }
  }

  pub fn stops_scrolling() -> Bool { @grip is some(grip) and grip.stops_scrolling() }
}

// Gives none unless the finger is on the note or coin.
fn grip_at(kind: Denomination, event: PointerEvent) -> Grip? {
  (x, y) = (event.client_x, event.client_y)
  piece = try page.rect(selector_of(kind, :piece))
  if not (0.0 <= x - piece.x <= piece.width and 0.0 <= y - piece.y <= piece.height) { return none }

  // The handle fills the well one way, and has room to move the other.
  handle = try page.rect(selector_of(kind, :handle))
  (room_across, room_up) = (event.width - handle.width, event.height - handle.height)
  lie: Lie = if room_across > room_up { :flat } else { :upright }
  stop_length = (max(room_across, room_up) - 2.0 * end_gap) / F64(till.mix.most_of(kind))
  Grip { finger: event.id, x, y, lie, stop: till.mix.packs_of(kind), stop_length }
}

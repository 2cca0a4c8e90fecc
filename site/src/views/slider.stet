import ../rules/money { Denomination }
import ../state/sliders
import ../state/till
import ./fingers { fingers_on, is_finger }

const sliding_keys: List<Text> = [
  "ArrowUp", "ArrowDown", "ArrowLeft", "ArrowRight", "PageUp", "PageDown", "Home", "End",
]

// The browser's own slider, which lies unseen over a compartment's well. It moves itself for the
// mouse and the keys, and leaves fingers to fingers.stet.
pub view Slider(kind: Denomination, ...input) {
  live fingers = fingers_on(kind)

  fn press(event: PointerEvent) {
    if event.button != 0 or not sliders.can_move(kind) { return }
    if is_finger(event) { @fingers.land(event) } else { sliders.grab(kind) }
  }

  // The mouse's release ends the drag even if a finger holds the note.
  fn lift(event: PointerEvent) {
    if is_finger(event) { @fingers.lift(event) } else { @fingers.let_go() }
  }

  <input
    type="range"
    min="0"
    max={till.mix.most_of(kind)}
    value={till.mix.packs_of(kind)}
    disabled={not sliders.can_move(kind)}
    ...
    // These are for the mouse and the keys.
    on.input={if not @fingers.is_touched { sliders.slide(kind, value) }}
    on.blur={sliders.end_step_unless_held()}
    // The slider doesn't hear every release, so a key mustn't count from an old grab.
    on.keydown={if sliding_keys.has(event.key) { sliders.forget_grab(kind) }}
    // These begin and end any drag.
    on.pointerdown={press(event)}
    on.pointerup={lift(event)}
    on.pointercancel={lift(event)}
    // The rest are for fingers.
    on.pointermove={@fingers.follow(event)}
    on.touchstart={@fingers.notice_touches(event.handle)}
    on.touchmove={if @fingers.stops_scrolling() { event.prevent_default() }}
    on.touchcancel={@fingers.notice_touches(event.handle)}
    // A tap would leave the slider hovered, as if the mouse were on it.
    on.touchend.prevent={@fingers.notice_touches(event.handle)}
  />
}

import browser
import icons { Icon }
import page
import ../rules/grip { Grip, Lie }
import ../rules/money { Denomination, reais_text }
import ../state/sliders
import ../state/till
import ./piece { Piece }

const sliding_keys: List<Text> = [
  "ArrowUp", "ArrowDown", "ArrowLeft", "ArrowRight", "PageUp", "PageDown", "Home", "End",
]

// The pixels that compartment.css leaves at each end of a well, where the handle doesn't go.
const end_gap = 4.0

// One compartment of the tray. Its stack is drawn under a real slider, which takes the mouse and
// keys. That would jump to a finger wherever it landed, so fingers are followed here instead.
pub view Compartment(kind: Denomination) {
  var grip: Grip? = none
  var is_touched = false

  live packs = till.mix.packs_of(kind)
  live most = till.mix.most_of(kind)
  live is_locked = till.locked.has(kind)
  live is_disabled = @is_locked or @most == 0
  live unit: Text = if kind.is_coin() { "roll" } else { "note" }
  live packs_text = @packs.with_noun(@unit, "{@unit}s")

  fn press(event: PointerEvent) {
    if event.button != 0 or @is_disabled { return }
    if not is_finger(event) { return sliders.grab(kind) }

    // Otherwise the browser would pass the press on as the mouse's.
    event.prevent_default()
    @grip = grip_at(kind, event) else return
    sliders.grab(kind)
  }

  fn follow(event: PointerEvent) {
    if edit @grip is some(grip) and grip.finger == event.id and not @is_disabled {
      stop = grip.follow(event.client_x, event.client_y, @most) else return
      if stop != @packs { sliders.slide(kind, stop) }
    }
  }

  fn lift(event: PointerEvent) {
    if not is_finger(event) or @grip?.finger == event.id { let_go() }
  }

  fn let_go() {
    @grip = none
    sliders.release(kind)
  }

  fn notice_touches(handle: EventHandle) {
    touch = browser.event_of(handle)?.as<TouchEvent>() else panic("it's a touch's handler")
    @is_touched = touch.touches.any(other => other.target == touch.target)

    // A scroll can't be stopped if the finger landed while the page was still gliding.
    if @grip is not none and not touch.cancelable { let_go() }
  }

  <div class="compartment money-{kind.name}" class.rolls={kind.is_coin()} class.locked={@is_locked}>
    <div class="well" style.--packs="{@packs}" style.--most="{max(@most, 1)}">
      <div class="pile"></div>
      <div class="handle" aria-hidden="true"><Piece kind={kind}/></div>
      <input
        type="range"
        min="0"
        max={@most}
        value={@packs}
        disabled={@is_disabled}
        aria-label="{kind.label} {@unit}s"
        aria-valuetext={@packs_text}
        on.pointerdown={press(event)}
        on.pointermove={follow(event)}
        on.pointerup={lift(event)}
        on.pointercancel={lift(event)}
        on.touchstart={notice_touches(event.handle)}
        on.touchmove={if @grip is some(grip) and grip.stops_scrolling() { event.prevent_default() }}
        // A tap would leave the slider hovered, as if the mouse were on it.
        on.touchend.prevent={notice_touches(event.handle)}
        on.touchcancel={notice_touches(event.handle)}
        // The slider doesn't hear every release, so a key mustn't count from an old grab.
        on.keydown={if sliding_keys.has(event.key) { sliders.forget_grab(kind) }}
        on.blur={sliders.end_step_unless_held()}
        on.input={if not @is_touched { sliders.slide(kind, value) }}
      />
    </div>
    <span class="packs">{@packs_text}</span>
    <span class="worth">{reais_text(till.mix.worth_of(kind))}</span>
    <button
      class="plain lock"
      aria-label="Lock {kind.label}"
      aria-pressed={@is_locked}
      data-tip="Hold this while you slide the others"
      on.click={till.toggle_lock(kind)}
    >
      <Icon name={if @is_locked { icons.lock } else { icons.lock_open }}/>
    </button>
  </div>
}

// A pen scrolls the page just as a finger does.
fn is_finger(event: PointerEvent) -> Bool { event.touch or event.pen }

// Gives none unless the finger is on the note or coin.
fn grip_at(kind: Denomination, event: PointerEvent) -> Grip? {
  (x, y) = (event.client_x, event.client_y)
  piece = try page.rect(".compartment.money-{kind.name} .piece")
  if not (0.0 <= x - piece.x <= piece.width and 0.0 <= y - piece.y <= piece.height) { return none }

  // The handle fills the well one way, and has room to move the other.
  handle = try page.rect(".compartment.money-{kind.name} .handle")
  (room_across, room_up) = (event.width - handle.width, event.height - handle.height)
  lie: Lie = if room_across > room_up { :flat } else { :upright }
  stop_length = (max(room_across, room_up) - 2.0 * end_gap) / F64(till.mix.most_of(kind))
  Grip { finger: event.id, x, y, lie, stop: till.mix.packs_of(kind), stop_length }
}

// A finger on a slider's note or coin. Lengths are in pixels.
import ./mix { Packs }

// `slack` is how far a finger can stray along a slider and still be just a touch. A flat slider
// allows more, since a swipe that scrolls the page from its note can begin by drifting sideways.
pub table Lie | slack: F64 {
  upright     | 6.0
  flat        | 12.0
}

// The finger came down at `x` and `y` in the window, when the slider was at `stop`.
pub data Grip {
  finger: Int,
  x: F64,
  y: F64,
  lie: Lie,
  stop: Packs,
  stop_length: F64,
  is_dragging: Bool = false,
}

// The stop that's as far from the first as the finger has come, or none if it's not yet a drag.
pub fn Grip.follow(edit self, x: F64, y: F64, last_stop: Packs) -> Packs? {
  (along, across) = match @lie {
    :upright => (@y - y, x - @x)
    :flat => (x - @x, y - @y)
  }

  if along.abs() > max(@lie.slack, across.abs()) { @is_dragging = true }
  if not @is_dragging { return none }
  (F64(@stop) + along / @stop_length).round().to_int_clamped(0, last_stop)
}

// On an upright slider, the browser would start to scroll before it could be told from a drag.
pub fn Grip.stops_scrolling(self) -> Bool { @is_dragging or @lie == :upright }

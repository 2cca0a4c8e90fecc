import page { Window }
import widgets/floating { Placement }
import widgets/toasts
import ../state/refusals { Refusal }
import ./compartment { selector_of }

// Why a float or a slide was refused, beside the box or the slider. It floats, so it shifts
// nothing.
pub view Reason(refusal: Refusal) {
  live control: Text = if refusal.slider is some(kind) {
    selector_of(kind, :well)
  } else {
    ".display input"
  }

  // Below a slider, the hand would hide it.
  live placement = Placement { side: if refusal.slider is none { :bottom } else { :top } }

  // A control that has been scrolled away still takes keys, and the box is read as the focus
  // leaves.
  task tell_if_out_of_sight {
    restart on refusals.count

    box = page.rect(@control) else return
    (_, window_height) = Window.size()
    if box.y + box.height < 0.0 or box.y > F64(window_height) { toasts.show(refusal.reason) }
  }

  <floating.Panel
    id="reason"
    anchor={:element(@control)}
    placement={@placement}
    popup_class="reason"
  >
    <span class="refusal" role="alert">{refusal.reason}</span>
  </floating.Panel>
}

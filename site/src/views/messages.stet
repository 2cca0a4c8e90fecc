import page { Rect, Window }
import widgets/toasts

// Undo and the search's button, and then the reason for a refusal, which is never below them.
const kept_clear: List<Text> = [".drawer .actions", ".refusal"]

// In pixels.
const gap = 16.0

// The toasts. They're at the foot of the window, and rise over what they mustn't cover.
pub view Messages() {
  // It's none until a toast has been measured, which takes a frame.
  var rise: F64? = none

  // The page can be scrolled while a toast shows, so it's measured on every frame.
  task keep_clear {
    loop {
      if page.exists(".toast") {
        @rise = clear_rise()
        _ = await Window.next_frame()
      } else {
        @rise = none
        await Window.wait_for_match(".toast")
      }
    }
  }

  <toasts.ToastList
    style.--rise="{@rise else gap}px"
    style.opacity={if @rise is none { "0" } else { "1" }}
  />
}

// How far above the foot of the window the toasts have room.
fn clear_rise() -> F64 {
  list = page.rect(".toasts") else return gap
  foot = F64(Window.size().1)
  var rise = gap
  for selector in kept_clear {
    box = page.rect(selector) else continue
    room = Rect { ..list, y: foot - rise - list.height, height: list.height + gap }
    if room.overlaps(box) { rise = foot - box.y + gap }
  }

  rise
}

import test_tabs { BrowserTab, css, open_tab }
import ../helpers { lock, middle_of_piece, put_finger }

with test_tabs

const tens = "R$ 10 notes"

// Only the tens and the twenties are free, and share R$ 100. So there can be 0, 2 … or 10 tens.
fn open_with_gaps() -> BrowserTab {
  tab = open_tab("/")
  tab.store(:local, "till", `{"mix":{"amount":200,"packs":[0,0,0,0,0,0,0,10,0,2,0,0]}}`)
  lock(tab, ["5c", "10c", "25c", "50c", "R$ 1", "R$ 2", "R$ 5", "R$ 50"])
  tab
}

// The button is let go outside the slider, which doesn't hear of that while it's locked.
fn tug_while_locked(tab: BrowserTab) {
  well = css(".compartment.money-note_10 .well")
  lock(tab, ["R$ 10"])
  tab.point_at(well, 20.0, 50.0)
  tab.pointer_down()
  tab.point_at(well, 20.0, -40.0)
  tab.pointer_up()
  lock(tab, ["R$ 10"])
}

test "the arrow keys work after someone has tried to drag a locked slider" {
  tab = open_with_gaps()
  tug_while_locked(tab)
  for key in ["down", "down", "up"] { tab.press_in(tens, key) }
  expect tab.value(tens) == "8"
}

type Press = released_outside | while_locked | right_button | interrupted_touch | never_released

fn make_press(tab: BrowserTab, press: Press) {
  match press {
    :released_outside => {
      tab.hover(tens)
      tab.pointer_down()
      tab.point_at(tens, 200.0, tab.bounding_box(tens).height / 2.0)
      tab.pointer_up()
    }
    :while_locked => tug_while_locked(tab)
    :right_button => tab.right_click(tens)
    :interrupted_touch => {
      put_finger(tab, middle_of_piece(tab, :note_10))
      tab.cancel_touch()
    }
    :never_released => tab.fire_event(tens, "pointerdown")
  }
}

test "however a press ended, an arrow key goes to the next stop that works in its direction" {
  set_time_limit(120s)
  tab = open_with_gaps()
  for key in ["down", "down"] { tab.press_in(tens, key) }
  make_press(tab, Press.all[each(0..Press.all.size)])
  var stop = tab.value(tens).to_int() else panic("a slider is at a stop")
  for (key, step) in [("down", -2), ("up", 2), ("left", -2), ("right", 2)] {
    for _ in 0..5 {
      tab.press_in(tens, key)
      stop = (stop + step).clamp(0, 10)
      expect tab.value(tens) == "{stop}"
    }
  }
}

import test_tabs { BrowserTab, css, open_tab }
import ../helpers { lock }

with test_tabs

const tens = "R$ 10 notes"

// Only the tens and the twenties are free, and share R$ 100. So there can be 0, 2 … or 10 tens.
fn open_with_gaps() -> BrowserTab {
  tab = open_tab("/")
  tab.store(:local, "till", `{"mix":{"amount":200,"packs":[0,0,0,0,0,0,0,10,0,2,0,0]}}`)
  lock(tab, ["5c", "10c", "25c", "50c", "R$ 1", "R$ 2", "R$ 5", "R$ 50"])
  tab
}

// The button is let go outside the slider, which doesn't hear of that while it's locked.
fn tug_while_locked(tab: BrowserTab) {
  well = css(".compartment.money-note_10 .well")
  lock(tab, ["R$ 10"])
  tab.point_at(well, 20.0, 50.0)
  tab.pointer_down()
  tab.point_at(well, 20.0, -40.0)
  tab.pointer_up()
  lock(tab, ["R$ 10"])
}

test "the arrow keys work after someone has tried to drag a locked slider" {
  tab = open_with_gaps()
  tug_while_locked(tab)
  for key in ["down", "down", "up"] { tab.press_in(tens, key) }
  expect tab.value(tens) == "8"
}

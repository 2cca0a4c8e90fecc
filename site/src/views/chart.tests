import test_tabs { BrowserTab, css, open_tab }
import ../helpers { open_friday, show_day, text }
import ../rules/customers { Day }
import ../rules/plain_till { plain_calls, plain_day }

with test_tabs

// The pieces that each lane shows at the playhead, from 5c to R$ 200.
fn lane_levels(tab: BrowserTab) -> Text { tab.texts(css(".lane .count")).join(" ") }

test "the counts are those of the time that's chosen, starting at the first call" {
  tab = open_friday()
  expect text(tab, ".clock") == "08:23" and lane_levels(tab) == "38 22 18 18 18 5 1 1 4 4 3 0"
  tab.type("Time of day", "420")
  expect text(tab, ".clock") == "07:00" and lane_levels(tab) == "40 20 20 20 20 8 3 4 2 1 0 0"
  tab.type("Time of day", "1260")
  expect lane_levels(tab) == "20 18 16 18 10 3 13 24 11 108 31 2"
  expect tab.texts(css(".peak")).join(" ") == "40 23 20 21 20 8 16 24 16 108 31 2"
}

test "each lane draws its own denomination, up to its peak" {
  tab = open_friday()
  path = tab.attribute(css(".lane.money-note_20 path"), "d") else ""
  expect path.starts_with("M420 0 V2 H449 V1 H495 V0 H503 V4 H538 V2 H541 V5 ")
  expect path.ends_with(" V11 H1260 V0")
  expect tab.attribute(css(".lane.money-note_20 svg"), "viewBox") == "420 0 840 16"
  expect tab.attribute(css(".lane.money-note_20 svg"), "aria-label")
    == "R$ 20 first runs out at 08:15"
}

// The times of day under an element's left and right edges.
fn minutes_under(tab: BrowserTab, selector: Str) -> (F64, F64) {
  plot = tab.bounding_box(css(".lane.money-note_20 svg"))
  box = tab.bounding_box(css(selector))
  from = 420.0 + (box.x - plot.x) * 840.0 / plot.width
  (from.round(), (from + box.width * 840.0 / plot.width).round())
}

test "a shortage, a call and the playhead are drawn at their times" {
  tab = open_friday()
  expect minutes_under(tab, ".lane.money-note_50 .shortage:first-child") == (449.0, 503.0)
  expect minutes_under(tab, ".call:first-of-type").0 == 503.0
  expect minutes_under(tab, ".playhead") == (502.0, 504.0)
}

test "each call has a bell that goes to it, and another day starts at its own first call" {
  tab = open_tab("/")
  expect tab.count(css(".call")) == 3
  for time in ["16:49", "13:45", "17:17"] {
    tab.click("Call at {time}")
    expect text(tab, ".clock") == time
  }

  show_day(tab, :monday)
  expect text(tab, ".clock") == "17:09"
}

test "another week keeps the day, and starts at that day's first call" {
  tab = open_friday()
  tab.type("Time of day", "420")
  tab.click("Next week")
  expect text(tab, ".verdict") == "The till stops 5 times, first at {text(tab, ".clock")}"
}

test "a lane is described as lasting all day or as starting empty" {
  tab = open_tab("/")
  expect tab.name_of(css(".lane.money-note_5 svg")) == "R$ 5 lasts all day"
  expect tab.name_of(css(".lane.money-note_100 svg")) == "R$ 100 starts empty"
}

test "what has run out is marked, apart from the notes that no float has" {
  tab = open_friday()
  tab.type("Time of day", "495")
  expect text(tab, ".lane:has(.gone) .piece") == "R$ 20 | R$ 50"
}

test "after every sale, the page shows the plain till's drawer and its calls" {
  set_time_limit(120s)
  (week, day) = each((1, Day.monday), (1, Day.wednesday), (1, Day.friday), (52, Day.sunday))
  purchases = customers.purchases(week, day)
  sales = plain_day([40, 20, 20, 20, 20, 8, 3, 4, 2, 1, 0, 0], purchases)

  tab = open_tab("/")
  tab.store(:local, "calendar", "\{\"week\":{week},\"day\":\"{day.name}\"}")
  expect tab.count(css(".call")) == plain_calls(sales)
  for at, sale in sales {
    minute = purchases[at].minute
    tab.type("Time of day", "{minute}")
    expect lane_levels(tab) == sale.after.map(count => "{count}").join(" ")
    expect tab.is_visible("Call at {clock_text(minute)}") == sale.is_call
    expect tab.is_visible("The safe sends") == sale.is_call
  }
}

import test_tabs { BrowserTab, css, open_tab, wait }
import ../helpers { open_on, shown_day, text, wait_for_the_year, week_calls, year_totals }

with test_tabs

fn marked(tab: BrowserTab) -> Text { text(tab, ".bar:has(:checked) small") }

fn bar_calls(tab: BrowserTab) -> List<Int> {
  wait_for_the_year(tab)
  tab.texts(css(".bar b")).map(calls => calls.to_int() else panic("a bar has a number"))
}

test "choosing a bar shows its week, and keeps the day, the year and the drawer" {
  tab = open_tab("/")
  calls = bar_calls(tab)
  expect [calls[0], calls[12], calls[51]] == [19, 9, 16] and marked(tab) == "1"
  expect calls.max() == 24
  tab.click("Week 38: 24 calls")
  expect shown_day(tab) == "Week 38, Wed 3 calls" and marked(tab) == "38"
  expect text(tab, ".totals dd") == "818 | 1063 | 31" and tab.is_disabled("Undo")
}

test "each bar has the calls that the page shows on going through the weeks one by one" {
  set_time_limit(120s)
  tab = open_tab("/")
  tab.click("Even split")
  calls = bar_calls(tab)
  for week in 1..=52 {
    expect marked(tab) == "{week}" and week_calls(tab) == "{calls[week - 1]}"
    if week < 52 { tab.click("Next week") }
  }

  expect year_totals(tab).starts_with("{calls.sum()} | ")
}

test "a week can be chosen before its calls are known" {
  tab = open_tab("/")
  tab.click("Week 38: not worked out yet")
  expect shown_day(tab) == "Week 38, Wed 3 calls"
}

test "the bars are as tall as their calls, and the arrow keys go through them" {
  set_time_limit(120s)
  tab = open_tab("/")
  calls = bar_calls(tab)
  stems = tab.bounding_boxes(css(".stem"))
  heights = stems.map(box => box.height)
  expect stems.size == 52 and stems.all(box => box.width > 10.0) and heights[37] > 30.0
  expect heights.map(height => (height * 24.0 / heights[37]).round()) == calls.map(it => F64(it))

  tab.focus("Show that day")
  for key in ["tab", "right", "right", "right", "left"] { tab.press(key) }
  expect marked(tab) == "3" and shown_day(tab).starts_with("Week 3, Wed ")
}

test "on a phone, a finger can choose a week that has no calls" {
  set_time_limit(120s)
  tab = open_on(:small_phone)
  tab.click("Coins first")

  // A test scrolls in no time, and the page drops a second press that comes at once in one place.
  wait(1s)
  target = tab.bounding_box("Week 12: 0 calls")
  expect target.width >= 24.0 and target.height >= 44.0
  tab.tap("Week 12: 0 calls")
  expect shown_day(tab) == "Week 12, Wed 0 calls" and marked(tab) == "12"
  expect not tab.overflows_horizontally(css("html"))

  // The day is far above the panel there, so the worst day's button goes to it.
  wait(1s)
  tab.tap("Show that day")
  expect marked(tab) == "17" and 0.0 <= tab.bounding_box(css(".verdict")).y < 740.0
}

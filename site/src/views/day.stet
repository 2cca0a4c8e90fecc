import icons { Icon }
import widgets/tabs
import ../rules/customers { Day, WeekNumber, clock_text }
import ../rules/replay { Replay }
import ../state/shop
import ./chart { Chart }
import ./counter { Counter }

pub view DayPanel() {
  <section id="day" class="panel day" aria-label="The day at the till">
    <div class="calendar">
      <DayTabs/>
      <div class="week">
        <WeekButton label="Previous week" to={WeekNumber.of(shop.week_number - 1)}>
          <Icon name={icons.chevron_left}/>
        </WeekButton>
        <span>"Week {shop.week_number}"</span>
        <WeekButton label="Next week" to={WeekNumber.of(shop.week_number + 1)}>
          <Icon name={icons.chevron_right}/>
        </WeekButton>
      </div>
    </div>
    <tabs.Panel id="days" class="story">
      <hgroup>
        <h2 class="verdict">{verdict(shop.today)}</h2>
        <p>"{shop.day.mood}. {shop.today.sales.size} customers pay in cash."</p>
      </hgroup>
      <Chart/>
      <Counter/>
    </tabs.Panel>
  </section>
}

view DayTabs() {
  <tabs.Tabs
    id="days"
    aria-label="Day"
    items={Day.all}
    selected={shop.day}
    on.select={shop.show_day(value)}
  >
    view label(day) {
      calls = shop.week[Int(day)].call_count()
      <span>"{day.short_label()} "</span>
      <span class="tally" class.clear={calls == 0}>{calls.with_noun("call", "calls")}</span>
    }
  </tabs.Tabs>
}

view WeekButton(label: Str, to: WeekNumber?, children: view()) {
  <button
    class="ghost icon small"
    aria-label={label}
    data-tip="Try other customers"
    disabled={to is none}
    on.click={if to is some(week) { shop.show_week(week) }}
  >
    children()
  </button>
}

fn verdict(replay: Replay) -> Text {
  times = replay.call_minutes().map(clock_text)
  match times {
    [] => "The change lasts all day"
    [only] => "The till stops once, at {only}"
    [first, ..] => "The till stops {times.size} times, first at {first}"
  }
}

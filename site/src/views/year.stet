import ../rules/customers { Day }
import ../state/shop
import ../state/years
import ./week_bars { WeekBars }
import ./working { Working, figure_text }

pub view YearPanel() {
  live score = years.of_drawer?.score()

  <section class="panel year" aria-label="The drawer's year">
    <hgroup>
      <h2>"The drawer's year"</h2>
      <p>
        if years.of_drawer is none { <Working/> } else { "How this mix does over all 52 weeks." }
      </p>
    </hgroup>
    <div class="summary">
      <dl class="totals">
        <Figure label="Calls" value={@score?.calls()}/>
        <Figure label="Fistfuls" value={@score?.fistfuls}/>
        <Figure label="Days of 364 with no call" value={years.of_drawer?.clear_days()}/>
      </dl>
      <div>
        <h3>"The year's calls on each day"</h3>
        <dl class="weekdays">
          for day in Day.all {
            <Figure label={day.short_label()} value={years.of_drawer?.calls_on_every(day)}/>
          }
        </dl>
      </div>
      <WorstDay/>
    </div>
    <div>
      <h3>"Each week's calls, above its number. Choose one to see that week."</h3>
      <WeekBars/>
    </div>
  </section>
}

view Figure(label: Str, value: Int?) {
  <div><dt>{label}</dt><dd>{figure_text(value)}</dd></div>
}

view WorstDay() {
  <div>
    <h3>"The worst day"</h3>
    <p class="worst">
      if years.of_drawer is some(year) {
        if year.worst_day() is some(worst) {
          <span>
            "{worst.day.label} of week {worst.week}, with {worst.calls.with_noun("call")}"
          </span>
          <button
            class="small"
            on.click={
              shop.show(worst.week, worst.day)
              Window.scroll_to("day")
            }
          >
            "Show that day"
          </button>
        } else {
          "The year has no calls, so there's none."
        }
      } else {
        "…"
      }
    </p>
  </div>
}

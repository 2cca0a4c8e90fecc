import ../rules/customers { WeekNumber }
import ../state/shop
import ../state/years
import ./working { figure_text }

// A bar for each week's calls. They're radio buttons, so they're one stop for Tab, and the arrow
// keys go from week to week.
pub view WeekBars() {
  live tallest = years.of_drawer?.weeks.map(week => week.calls()).max() else 0

  <div class="bars" role="radiogroup" aria-label="Each week's calls">
    for week in 1..=52 { <Bar week={week} tallest={@tallest}/> }
  </div>
}

view Bar(week: WeekNumber, tallest: Int) {
  live calls = years.of_drawer?.calls_in(week)
  live is_shown = week == shop.week_number

  <div class="bar" style.--share="{F64(@calls else 0) / F64(max(tallest, 1))}">
    <input
      type="radio"
      name="week"
      aria-label="Week {week}: {@calls?.with_noun("call") else "not worked out yet"}"
      checked={@is_shown}
      on.change={shop.show_week(week)}
    />
    <b>{figure_text(@calls)}</b>
    <span class="stem"></span>
    <small>"{week}"</small>
  </div>
}

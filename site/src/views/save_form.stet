import ../rules/ranking { Score }
import ../state/judging
import ../state/saved
import ../state/shop
import ../state/till
import ../state/years
import ./working { Working }

pub view SaveForm() {
  var name = ""
  live twin = saved.mixes.first_where(it => it.mix == till.mix)
  live score: Score? = if judging.is_by_year {
    years.of_drawer?.score()
  } else {
    Score.of(till.mix, shop.purchases)
  }

  fn save() {
    saved.add(@name, till.mix)
    @name = ""
  }

  <form on.submit={save()}>
    <input
      aria-label="Name for this mix"
      placeholder="Name the mix in the drawer"
      maxlength="40"
      value={edit @name}
    />
    <button class="primary" disabled={@twin is not none}>"Save mix"</button>
    <small class="outlook">
      if @twin is some(twin) {
        "The drawer's mix is saved as “{twin.name}”."
      } else if @score is some(score) and saved.place_for(score) is some(place) {
        figures = "{counted(score.calls(), "call")} and {counted(score.fistfuls, "fistful")}"
        span = if judging.is_by_year { " in the year" } else { "" }
        "With {figures}{span}, it would rank #{place}."
      } else {
        <Working/>
      }
    </small>
  </form>
}

// A Brazilian would read "1,230" as a decimal, so a count has no comma.
fn counted(count: Int, noun: Str) -> Text { count.with_noun(noun).replace(",", "") }

import ../rules/ranking { Score, place_of }
import ../state/saved
import ../state/shop
import ../state/till

pub view SaveForm() {
  var name = ""
  live twin = saved.standings.first_where(standing => standing.saved.mix == till.mix)
  live score = Score.of(till.mix, shop.purchases)

  fn save() {
    saved.add(@name, till.mix)
    @name = ""
  }

  <form on.submit={save()}>
    <input
      aria-label="Name for this mix"
      placeholder="Name the mix in the drawer"
      maxlength="40"
      value={edit @name}
    />
    <button class="primary" disabled={@twin is not none}>"Save mix"</button>
    <small class="outlook">
      if @twin is some(standing) {
        "The drawer's mix is saved as “{standing.saved.name}”."
      } else {
        calls = @score.calls().with_noun("call", "calls")
        fistfuls = @score.fistfuls.with_noun("fistful", "fistfuls")
        "With {calls} and {fistfuls}, it would rank #{place_of(@score, saved.standings)}."
      }
    </small>
  </form>
}

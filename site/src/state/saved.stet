// The saved mixes, which are kept in the browser, and how they rank.
import storage
import widgets/toasts
import ../rules/mix { Mix, Preset }
import ../rules/ranking { SavedMix, Score, place_of, rank }
import ../rules/shelf { Shelf }
import ./judging
import ./shop
import ./till
import ./years

// The shelf is in the area that outlasts a crash. Until it's first changed, it has the mixes that
// an earlier version kept in the usual one.
live earlier_shelf = storage.slot("mixes", first_shelf())
live shelf = storage.slot("mixes", @earlier_shelf.value, area: :unsent)

pub live mixes = @shelf.value.mixes
pub live standings = if judging.is_by_year { years.standings } else { rank(@mixes, shop.purchases) }

// The mixes that aren't in the standings, since their years are still being worked out.
pub live waiting = @mixes.filter(saved => not @standings.any(it => it.saved.name == saved.name))

pub live is_unreadable =
  @shelf.is_unreadable or (@shelf.found is none and @earlier_shelf.is_unreadable)

// No place is certain while a mix is waiting, since that one may be better.
pub fn place_for(score: Score) -> Int? {
  if @waiting.is_empty() { place_of(score, @standings) } else { none }
}

// A first visit has two mixes to beat.
fn first_shelf() -> Shelf {
  var examples = Shelf()
  examples.add("The bank's bag", Preset.bank.mix(till.usual_amount))
  examples.add("A bit of everything", Preset.even.mix(till.usual_amount))
  examples
}

pub fn add(name: Str, mix: Mix) { @shelf.change(it => it.add(name, mix)) }

pub action delete(name: Text) {
  overlap if running

  removed = @shelf.change(it => it.remove(name)) else return
  if await toasts.show_with_button("Deleted “{name}”", "Put it back") { put_back(removed) }
}

fn put_back(removed: SavedMix) {
  if @shelf.value.name_of(removed.mix) is some(name) {
    toasts.show("That mix is already saved as “{name}”.")
  } else {
    add(removed.name, removed.mix)
  }
}

// The saved mixes, which are kept in the browser, and how they rank this week.
import storage
import widgets/toasts
import ../rules/mix { Mix, Preset }
import ../rules/ranking { SavedMix, rank }
import ../rules/shelf { Shelf }
import ./shop
import ./till

// The shelf is in the area that outlasts a crash. Until it's first changed, it has the mixes that
// an earlier version kept in the usual one.
live earlier_shelf = storage.slot("mixes", first_shelf())
live shelf = storage.slot("mixes", @earlier_shelf.value, area: :unsent)

pub live standings = rank(@shelf.value.mixes, shop.purchases)

pub live is_unreadable =
  @shelf.is_unreadable or (@shelf.found is none and @earlier_shelf.is_unreadable)

// A first visit has two mixes to beat.
fn first_shelf() -> Shelf {
  var examples = Shelf()
  examples.add("The bank's bag", Preset.bank.mix(till.usual_amount))
  examples.add("A bit of everything", Preset.even.mix(till.usual_amount))
  examples
}

pub fn add(name: Str, mix: Mix) { @shelf.change(it => it.add(name, mix)) }

pub action delete(name: Text) {
  overlap if running

  removed = @shelf.change(it => it.remove(name)) else return
  if await toasts.show_with_button("Deleted “{name}”", "Put it back") { put_back(removed) }
}

fn put_back(removed: SavedMix) {
  if @shelf.value.name_of(removed.mix) is some(name) {
    toasts.show("That mix is already saved as “{name}”.")
  } else {
    add(removed.name, removed.mix)
  }
}

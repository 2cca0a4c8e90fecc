// Making change from what's in a drawer.
import ./money { Cash, Denomination }
import ./search { Pile }

// Whether any combination of the drawer's notes and coins adds up to the amount.
pub spec fn can_pay(drawer: Cash, amount: Int) -> Bool {
  any part: Cash { drawer.holds(part) and part.total() == amount }
}

// Of the combinations that work, this returns the one with the most of the largest pieces.
pub fn make_change(drawer: Cash, owed: Size) -> Cash? {
  claim if result is some(change) { change.total() == owed and drawer.holds(change) }
  claim (result is none) == not can_pay(drawer, owed)

  piles = Denomination.all.map(kind => Pile {
    worth: kind.centavos,
    size: drawer.count(kind),
    liked: drawer.count(kind),
  })

  // Any part of the drawer is one of the choices that the search covers.
  prove every part: Cash {
    if drawer.holds(part) { search.can_reach(piles, 12, part.total()) }
  } by {
    search.every_choice_is_reached(piles, part.counts, 12)
  }

  taken = try search.pick(piles, owed)
  var change = Cash {}
  for at, count in taken { change.counts[at] = count }
  change
}

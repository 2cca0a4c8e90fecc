// Making change from what's in a drawer.
import ./money { Cash, Denomination, has_larger_pieces }
import ./search { Pile }

// Whether any combination of the drawer's notes and coins adds up to the amount.
pub spec fn can_pay(drawer: Cash, amount: Int) -> Bool {
  any part: Cash { drawer.holds(part) and part.total() == amount }
}

// No other way to pay the same amount from this drawer has more of the largest pieces.
pub spec fn is_best_change(change: Cash, drawer: Cash) -> Bool {
  every other: Cash {
    if drawer.holds(other) and other.total() == change.total() {
      not has_larger_pieces(other, change)
    }
  }
}

// Of the combinations that work, this returns the one with the most of the largest pieces.
pub fn make_change(drawer: Cash, owed: Size) -> Cash? {
  claim never panics except ["deep recursion"]
  claim terminates
  claim if result is some(change) { change.total() == owed and drawer.holds(change) }
  claim (result is none) == not can_pay(drawer, owed)
  claim if result is some(change) { is_best_change(change, drawer) }

  piles = Denomination.all.map(kind => Pile {
    worth: kind.centavos,
    size: drawer.count(kind),
    liked: drawer.count(kind),
  })

  prove are_piles_of(piles, drawer)

  // Any part of the drawer is one of the choices that the search covers.
  prove every part: Cash {
    if drawer.holds(part) { search.can_reach(piles, 12, part.total()) }
  } by {
    part_is_a_choice(piles, drawer, part)
    search.every_choice_is_reached(piles, part.counts, 12)
  }

  taken = try search.pick(piles, owed)
  var change = Cash {}
  for at, count in taken { change.counts[at] = count }

  prove every at in 0..12 { change.counts[at] == taken[at] }
  proof nearest_is_best(piles, drawer, taken, change)
  change
}

spec fn are_piles_of(piles: [Pile], drawer: Cash) -> Bool {
  piles.size == 12 and every at in 0..12 {
    piles[at].worth == Denomination.all[at].centavos
      and piles[at].size == drawer.counts[at]
      and piles[at].liked == drawer.counts[at]
  }
}

proof fn part_is_a_choice(piles: [Pile], drawer: Cash, part: Cash) {
  require are_piles_of(piles, drawer), drawer.holds(part)
  claim every at in 0..12 { part.counts[at] <= piles[at].size }
  claim search.worth_of(piles, part.counts, 12) == part.total()
}

// Each pile likes to give all that it has, so the nearest choice has the most of the largest
// pieces.
proof fn nearest_is_best(piles: [Pile], drawer: Cash, taken: [Size], change: Cash) {
  require are_piles_of(piles, drawer), taken.size == 12, search.is_nearest(piles, taken, 12)
  require every at in 0..12 { change.counts[at] == taken[at] }
  require search.worth_of(piles, taken, 12) == change.total()
  claim is_best_change(change, drawer)

  prove every other: Cash {
    if drawer.holds(other) and other.total() == change.total() {
      not has_larger_pieces(other, change)
    }
  } by {
    part_is_a_choice(piles, drawer, other)
    prove every at in 0..12 {
      if every larger in at + 1..12 { other.counts[larger] == change.counts[larger] } {
        other.counts[at] <= change.counts[at]
      }
    } by {
      search.no_choice_is_nearer(piles, taken, other.counts, 12, at)
    }
  }
}

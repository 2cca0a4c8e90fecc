// Picks pieces from limited piles so that they add up to an exact amount. Making change and
// dividing the float are both this search.
//
// Taking the largest piece that fits isn't enough. With one R$ 5 note and three R$ 2 notes, it
// takes the five and then can't finish R$ 6. So the search goes back on its choices.

// `liked` is how many to take from the pile, if the amount allows it.
pub data Pile { worth: Int, size: Size, liked: Size } where worth > 0

// Whether some choice from the first `count` piles adds up to the amount.
pub spec fn can_reach(piles: [Pile], count: Int, amount: Int) -> Bool {
  require 0 <= count <= piles.size

  if count == 0 { return amount == 0 }
  pile = piles[count - 1]
  amount >= 0
    and any taken in 0..pile.size + 1 { can_reach(piles, count - 1, amount - taken * pile.worth) }
}

// What's taken from the first `count` piles is worth this much.
pub spec fn worth_of(piles: [Pile], taken: [Size], count: Int) -> Int {
  require 0 <= count <= piles.size, count <= taken.size
  claim result >= 0

  if count == 0 { return 0 }
  worth_of(piles, taken, count - 1) + taken[count - 1] * piles[count - 1].worth
}

pub proof fn every_choice_is_reached(piles: [Pile], taken: [Size], count: Int) {
  require 0 <= count <= piles.size, count <= taken.size
  require every at in 0..count { taken[at] <= piles[at].size }
  claim can_reach(piles, count, worth_of(piles, taken, count))

  if count > 0 {
    every_choice_is_reached(piles, taken, count - 1)
    prove can_reach(
      piles,
      count - 1,
      worth_of(piles, taken, count) - taken[count - 1] * piles[count - 1].worth,
    )
  }
}

// Whether `one` is nearer to `liked` than `other` is. Of two that are as near, the smaller wins.
pub spec fn is_nearer(one: Int, other: Int, liked: Int) -> Bool {
  (one - liked).abs() < (other - liked).abs()
    or ((one - liked).abs() == (other - liked).abs() and one < other)
}

// None of the first `count` piles could give a number nearer to its liked one, and leave an amount
// that the piles before it can reach.
pub spec fn is_nearest(piles: [Pile], taken: [Size], count: Int) -> Bool {
  require 0 <= count <= piles.size, count <= taken.size

  if count == 0 { return true }
  pile = piles[count - 1]
  is_nearest(piles, taken, count - 1) and every other in 0..pile.size + 1 {
    if is_nearer(other, taken[count - 1], pile.liked) {
      not can_reach(piles, count - 1, worth_of(piles, taken, count) - other * pile.worth)
    }
  }
}

// Another choice of the same worth does no better at the last pile where the two differ.
pub proof fn no_choice_is_nearer(piles: [Pile], taken: [Size], other: [Size], count: Int, at: Int) {
  require 0 <= at < count <= piles.size, count <= taken.size, count <= other.size
  require is_nearest(piles, taken, count)
  require every pile in 0..count { other[pile] <= piles[pile].size }
  require worth_of(piles, other, count) == worth_of(piles, taken, count)
  require every later in at + 1..count { other[later] == taken[later] }
  claim not is_nearer(other[at], taken[at], piles[at].liked)

  if at == count - 1 {
    every_choice_is_reached(piles, other, at)
  } else {
    no_choice_is_nearer(piles, taken, other, count - 1, at)
  }
}

proof fn later_piles_are_ignored(piles: [Pile], taken: [Size], next: Size, count: Int) {
  require 0 <= count <= piles.size, count <= taken.size
  claim worth_of(piles, taken + [next], count) == worth_of(piles, taken, count)
  claim is_nearest(piles, taken + [next], count) == is_nearest(piles, taken, count)

  if count > 0 { later_piles_are_ignored(piles, taken, next, count - 1) }
}

// Returns how many to take from each pile. The last pile gets as near to its liked number as it
// can, then the one before it, and so on.
pub fn pick(piles: [Pile], amount: Size) -> List<Size>? {
  claim if result is none { not can_reach(piles, piles.size, amount) }
  claim if result is some(taken) {
    taken.size == piles.size
      and worth_of(piles, taken, piles.size) == amount
      and is_nearest(piles, taken, piles.size)
      and every at in 0..piles.size { taken[at] <= piles[at].size }
  }

  var dead_ends = Set<(Size, Size)>()
  pick_from_first(piles, piles.size, amount, edit dead_ends)
}

spec fn are_dead_ends(piles: [Pile], ends: Set<(Size, Size)>) -> Bool {
  every end in ends { end.0 <= piles.size and not can_reach(piles, end.0, end.1) }
}

// Many choices leave the same amount, so without `dead_ends` a hopeless search would take minutes.
fn pick_from_first(
  piles: [Pile],
  count: Size,
  amount: Size,
  edit dead_ends: Set<(Size, Size)>,
) -> List<Size>? {
  proved require count <= piles.size and are_dead_ends(piles, dead_ends)
  claim are_dead_ends(piles, dead_ends)
  claim if result is none { not can_reach(piles, count, amount) }
  claim if result is some(taken) {
    taken.size == count
      and worth_of(piles, taken, count) == amount
      and is_nearest(piles, taken, count)
      and every at in 0..count { taken[at] <= piles[at].size }
  }

  if count == 0 {
    return if amount == 0 { List<Size>() } else { none }
  }

  if dead_ends.has((count, amount)) { return none }

  pile = piles[count - 1]
  most = min(pile.size, amount / pile.worth)
  aim = min(pile.liked, most)

  // The numbers between `below` and `above` have been tried, and they spread out from the aim.
  var below: Int = aim, above: Int = aim + 1
  while below >= 0 or above <= most {
    decreases below + 1 + most + 1 - above
    invariant every tried in below + 1..above {
      not can_reach(piles, count - 1, amount - tried * pile.worth)
    }

    goes_down = above > most or (below >= 0 and aim - below <= above - aim)
    next = if goes_down { below } else { above }
    if pick_from_first(piles, count - 1, amount - next * pile.worth, edit dead_ends)
        is some(taken) {
      proof later_piles_are_ignored(piles, taken, next, count - 1)
      return taken + [next]
    }

    if goes_down { below -= 1 } else { above += 1 }
  }

  dead_ends.add((count, amount))
  none
}

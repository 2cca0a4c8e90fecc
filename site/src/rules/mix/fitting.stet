// Finds the mix that's closest to counts which needn't add up. proofs/mix.stet has its lemmas.
part of mix

// The mix is of this amount, and has just what's liked in the locked compartments.
pub spec fn Mix.meets(self, amount: Int, liked: Tray, locked: [Denomination]) -> Bool {
  @amount == amount and every kind in locked { @packs_of(kind) == liked[Int(kind)] }
}

// At the smallest denomination where the two trays differ, `one` is nearer to what's liked.
pub spec fn is_closer(one: Tray, other: Tray, liked: Tray) -> Bool {
  any at in 0..12 {
    is_nearer(one[at], other[at], liked[at])
      and every smaller in 0..at { one[smaller] == other[smaller] }
  }
}

// Finds a mix of this amount that's close to `liked`, and has just that in the locked compartments.
// The small money stays as near as it can, so it's the large notes that take up the difference.
fn fit(amount: Amount, liked: Tray, locked: [Denomination]) -> Mix? {
  claim if result is some(mix) {
    mix.amount == amount and every kind in locked { mix.packs_of(kind) == liked[Int(kind)] }
  }

  // It refuses only if no mix would do, and otherwise finds the closest that does.
  claim every other: Mix {
    if other.meets(amount, liked, locked) {
      result is some(mix) and not is_closer(other.packs, mix.packs, liked)
    }
  }

  // With nothing locked, every amount can be divided.
  claim if locked.is_empty() { result is not none } by {
    prove plainest(amount).meets(amount, liked, locked)
  }

  var kept: Tray = [0; 12]
  for at, kind in Denomination.all {
    if locked.has(kind) { kept[at] = liked[at] }
  }

  // If any mix would do, neither of the next two lines refuses.
  prove is_locked_part(kept, liked, locked)
  prove every other: Mix {
    if other.meets(amount, liked, locked) { has_room_for(kept) and total_of(kept) <= amount * 100 }
  } by {
    holds_locked_part(other, kept, liked, locked)
  }

  if not has_room_for(kept) { return none }
  free = try Size.of(amount * 100 - total_of(kept))

  // The search favors its last pile, so the smallest coin goes last.
  piles = Denomination.all.reversed().map(kind => Pile {
    worth: kind.pack_worth(),
    size: if locked.has(kind) { 0 } else { kind.room },
    liked: liked[Int(kind)],
  })

  // Nor does the search, since that mix is one of its choices.
  prove are_free_piles(piles, liked, locked)
  prove every other: Mix {
    if other.meets(amount, liked, locked) { search.can_reach(piles, 12, free) }
  } by {
    mix_is_a_choice(other, piles, kept, liked, locked)
    search.every_choice_is_reached(piles, choice_of(other, locked), 12)
  }

  taken = try search.pick(piles, free)
  var packs = kept
  for at in 0..12 { packs[at] += taken[11 - at] }

  // Each compartment has what was kept and what its pile gave, which settles the rest.
  prove every at in 0..12 { packs[at] == kept[at] + taken[11 - at] }
  proof choice_is_a_mix(packs, piles, taken, kept, liked, locked)
  prove every other: Mix {
    if other.meets(amount, liked, locked) { not is_closer(other.packs, packs, liked) }
  } by {
    nearest_is_closest(packs, other, piles, taken, kept, liked, locked)
  }

  Mix { amount, packs }
}

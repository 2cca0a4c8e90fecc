// Shows that the mixes that keep the locks are just the choices that `fit` searches through.
part of mix

// Fifties, twos and perhaps a roll of 5c, which shows that every amount has a mix.
fn plainest(amount: Amount) -> Mix {
  claim never panics
  claim result.amount == amount

  Mix { amount, packs: [amount % 2, 0, 0, 0, 0, amount % 50 / 2, 0, 0, 0, amount / 50, 0, 0] }
}

spec fn is_locked_part(kept: Tray, liked: Tray, locked: [Denomination]) -> Bool {
  every at in 0..12 {
    kept[at] == if locked.has(Denomination.all[at]) { liked[at] } else { 0 }
  }
}

spec fn are_free_piles(piles: [Pile], liked: Tray, locked: [Denomination]) -> Bool {
  piles.size == 12 and every at in 0..12 {
    piles[at].worth == Denomination.all[11 - at].pack_worth()
      and piles[at].liked == liked[11 - at]
      and piles[at].size
        == if locked.has(Denomination.all[11 - at]) { 0 } else { Denomination.all[11 - at].room }
  }
}

// What a mix takes from each of those piles.
spec fn choice_of(mix: Mix, locked: [Denomination]) -> [Size] {
  claim result.size == 12
  claim every at in 0..12 {
    result[at] == if locked.has(Denomination.all[11 - at]) { 0 } else { mix.packs[11 - at] }
  }

  range_list(0, 12).map(at => if locked.has(Denomination.all[11 - at]) {
    Size(0)
  } else {
    Size(mix.packs[11 - at])
  })
}

proof fn holds_locked_part(mix: Mix, kept: Tray, liked: Tray, locked: [Denomination]) {
  require is_locked_part(kept, liked, locked), mix.meets(mix.amount, liked, locked)
  claim every at in 0..12 { mix.packs[at] == kept[at] + choice_of(mix, locked)[11 - at] }
  claim has_room_for(kept) and total_of(kept) <= mix.amount * 100
}

proof fn mix_is_a_choice(mix: Mix, piles: [Pile], kept: Tray, liked: Tray, locked: [Denomination]) {
  require is_locked_part(kept, liked, locked), are_free_piles(piles, liked, locked)
  require mix.meets(mix.amount, liked, locked)
  claim every at in 0..12 { choice_of(mix, locked)[at] <= piles[at].size }
  claim search.worth_of(piles, choice_of(mix, locked), 12) == mix.amount * 100 - total_of(kept)

  holds_locked_part(mix, kept, liked, locked)
}

proof fn choice_is_a_mix(
  packs: Tray,
  piles: [Pile],
  taken: [Size],
  kept: Tray,
  liked: Tray,
  locked: [Denomination],
) {
  require is_locked_part(kept, liked, locked), are_free_piles(piles, liked, locked)
  require taken.size == 12, has_room_for(kept)
  require every at in 0..12 { packs[at] == kept[at] + taken[11 - at] }
  require every at in 0..12 { taken[at] <= piles[at].size }
  claim total_of(packs) == total_of(kept) + search.worth_of(piles, taken, 12)
  claim has_room_for(packs)
  claim every kind in locked { packs[Int(kind)] == liked[Int(kind)] }
}

proof fn nearest_is_closest(
  packs: Tray,
  other: Mix,
  piles: [Pile],
  taken: [Size],
  kept: Tray,
  liked: Tray,
  locked: [Denomination],
) {
  require is_locked_part(kept, liked, locked), are_free_piles(piles, liked, locked)
  require taken.size == 12, search.is_nearest(piles, taken, 12)
  require every at in 0..12 { packs[at] == kept[at] + taken[11 - at] }
  require every at in 0..12 { taken[at] <= piles[at].size }
  require other.meets(other.amount, liked, locked)
  require search.worth_of(piles, taken, 12) == other.amount * 100 - total_of(kept)
  claim not is_closer(other.packs, packs, liked)

  mix_is_a_choice(other, piles, kept, liked, locked)
  prove every at in 0..12 {
    if every smaller in 0..at { other.packs[smaller] == packs[smaller] } {
      not is_nearer(other.packs[at], packs[at], liked[at])
    }
  } by {
    search.no_choice_is_nearer(piles, taken, choice_of(other, locked), 12, 11 - at)
  }
}

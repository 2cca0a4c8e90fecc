// A mix is one way to divide the float among notes and rolls of coins.
import json { Json }
import ./money { Cash, Denomination }
import ./search { Pile, is_nearer }

part proofs/mix

// The float, in whole reais. The tray has room for any amount in this range.
pub type Amount = Int where 1 <= it <= 2_000

pub type Packs = Int where 0 <= it <= 60

pub const compartments = Denomination.all.filter(kind => kind.room > 0)

// How many packs there are of each denomination.
pub type Tray = [Packs; 12]

fn total_of(packs: Tray) -> Int {
  Denomination.all.sum(kind => packs[Int(kind)] * kind.pack_worth())
}

fn has_room_for(packs: Tray) -> Bool { Denomination.all.all(kind => packs[Int(kind)] <= kind.room) }

pub type Mix { pub readonly amount: Amount, pub readonly packs: Tray }
  // The float always totals the set amount, in whole notes and rolls.
  claim total_of(@packs) == @amount * 100
  claim has_room_for(@packs)

pub Mix is Json

// The mix that has just these packs, if they make one.
pub fn Mix.from_packs(packs: Tray) -> Mix? {
  claim every mix: Mix {
    if mix.packs == packs { result == mix }
  }

  amount = try Amount.of(total_of(packs) / 100)
  if total_of(packs) != amount * 100 or not has_room_for(packs) { return none }
  Mix { amount, packs }
}

pub fn Mix.packs_of(self, kind: Denomination) -> Packs {
  claim result <= kind.room

  @packs[Int(kind)]
}

pub fn Mix.worth_of(self, kind: Denomination) -> Int { @packs_of(kind) * kind.pack_worth() }

// The most that a compartment could open with, if all the others were empty.
pub fn Mix.most_of(self, kind: Denomination) -> Int {
  // It's where a slider ends, so it mustn't cut off a stop that works.
  claim every other: Mix {
    if other.amount == @amount { other.packs_of(kind) <= result }
  }

  min(kind.room, @amount * 100 / kind.pack_worth())
}

// What's in the drawer when the till opens.
pub fn Mix.cash(self) -> Cash {
  claim result.total() == @amount * 100
  claim every kind: Denomination { result.count(kind) == @packs_of(kind) * kind.pack_size }

  var cash = Cash {}
  for kind in Denomination.all { cash.add(kind, @packs_of(kind) * kind.pack_size) }
  cash
}

// The mix is of this amount, and has just what's liked in the locked compartments.
pub spec fn Mix.meets(self, amount: Int, liked: Tray, locked: [Denomination]) -> Bool {
  @amount == amount and every kind in locked { @packs_of(kind) == liked[Int(kind)] }
}

// At the smallest denomination where the two trays differ, `one` is nearer to what's liked.
pub spec fn is_closer(one: Tray, other: Tray, liked: Tray) -> Bool {
  any at in 0..12 {
    is_nearer(one[at], other[at], liked[at])
      and every smaller in 0..at { one[smaller] == other[smaller] }
  }
}

// Finds a mix of this amount that's close to `liked`, and has just that in the locked compartments.
// The small money stays as near as it can, so it's the large notes that take up the difference.
fn fit(amount: Amount, liked: Tray, locked: [Denomination]) -> Mix? {
  claim if result is some(mix) {
    mix.amount == amount and every kind in locked { mix.packs_of(kind) == liked[Int(kind)] }
  }

  // It refuses only if no mix would do, and otherwise finds the closest that does.
  claim every other: Mix {
    if other.meets(amount, liked, locked) {
      result is some(mix) and not is_closer(other.packs, mix.packs, liked)
    }
  }

  // With nothing locked, every amount can be divided.
  claim if locked.is_empty() { result is not none } by {
    prove plainest(amount).meets(amount, liked, locked)
  }

  var kept: Tray = [0; 12]
  for at, kind in Denomination.all {
    if locked.has(kind) { kept[at] = liked[at] }
  }

  // If any mix would do, neither of the next two lines refuses.
  prove is_locked_part(kept, liked, locked)
  prove every other: Mix {
    if other.meets(amount, liked, locked) { has_room_for(kept) and total_of(kept) <= amount * 100 }
  } by {
    holds_locked_part(other, kept, liked, locked)
  }

  if not has_room_for(kept) { return none }
  free = try Size.of(amount * 100 - total_of(kept))

  // The search favors its last pile, so the smallest coin goes last.
  piles = Denomination.all.reversed().map(kind => Pile {
    worth: kind.pack_worth(),
    size: if locked.has(kind) { 0 } else { kind.room },
    liked: liked[Int(kind)],
  })

  // Nor does the search, since that mix is one of its choices.
  prove are_free_piles(piles, liked, locked)
  prove every other: Mix {
    if other.meets(amount, liked, locked) { search.can_reach(piles, 12, free) }
  } by {
    mix_is_a_choice(other, piles, kept, liked, locked)
    search.every_choice_is_reached(piles, choice_of(other, locked), 12)
  }

  taken = try search.pick(piles, free)
  var packs = kept
  for at in 0..12 { packs[at] += taken[11 - at] }

  // Each compartment has what was kept and what its pile gave, which settles the rest.
  prove every at in 0..12 { packs[at] == kept[at] + taken[11 - at] }
  proof choice_is_a_mix(packs, piles, taken, kept, liked, locked)
  prove every other: Mix {
    if other.meets(amount, liked, locked) { not is_closer(other.packs, packs, liked) }
  } by {
    nearest_is_closest(packs, other, piles, taken, kept, liked, locked)
  }

  Mix { amount, packs }
}

// Divides an amount so that each compartment gets about its percentage. They go from 5c to R$ 50.
pub fn Mix.by_shares(amount: Amount, percents: [Int; 10]) -> Mix {
  claim result.amount == amount

  var liked: Tray = [0; 12]
  for at, kind in compartments {
    liked[at] = min(kind.room, amount * percents[at] / kind.pack_worth())
  }

  fit(amount, liked, []) else panic("the tray has room for every amount")
}

// `scaled` is the whole number that's nearest to packs × to ÷ from, with a half going up, or else
// it's all that there's room for.
pub spec fn is_scaled(scaled: Int, packs: Int, from: Int, to: Int, room: Int) -> Bool {
  excess = scaled * from - packs * to
  scaled <= room and 2 * excess <= from and (scaled == room or 2 * excess > -from)
}

// The centavos in the compartments that aren't locked.
pub spec fn Mix.unlocked_worth(self, locked: [Denomination]) -> Int {
  Denomination.all.sum(kind => if locked.has(kind) {
    0
  } else {
    @packs[Int(kind)] * kind.pack_worth()
  })
}

// Multiplies the packs by `to` and divides by `from`, in a compartment that has this much room.
fn scale(packs: Packs, from: Int, to: Int, room: Packs) -> Packs {
  proved require 0 < from <= 200_000 and 0 <= to <= 200_000
  claim is_scaled(result, packs, from, to, room)
  claim if to == from and packs <= room { result == packs }

  min(room, (2 * packs * to + from) / (2 * from))
}

// The packs that would keep the unlocked compartments' proportions at a new amount. They're
// rounded, so they needn't add up to it.
pub fn Mix.scaled_to(self, amount: Amount, locked: [Denomination]) -> Tray {
  spec before = @unlocked_worth(locked)
  spec after = before + (amount - @amount) * 100
  claim every kind: Denomination {
    if locked.has(kind) or before == 0 or after < 0 {
      result[Int(kind)] == @packs_of(kind)
    } else {
      is_scaled(result[Int(kind)], @packs_of(kind), before, after, kind.room)
    }
  }

  claim if amount == @amount { result == @packs }

  held = Denomination.all.sum(kind => if locked.has(kind) { @worth_of(kind) } else { 0 })
  (from, to) = (@amount * 100 - held, amount * 100 - held)
  prove from == before and to == after

  // There are no proportions to keep, or there's no money to keep them with.
  if from == 0 or to < 0 { return @packs }

  var scaled = @packs
  for at, kind in Denomination.all {
    if not locked.has(kind) { scaled[at] = scale(@packs[at], from, to, kind.room) }
  }

  scaled
}

// Scales the mix. Returns none if the unlocked compartments can't make up the new amount.
pub fn Mix.with_amount(self, amount: Amount, locked: [Denomination]) -> Mix? {
  claim never panics except ["deep recursion"]
  claim terminates
  claim if result is some(mix) {
    mix.amount == amount and every kind in locked { mix.packs_of(kind) == @packs_of(kind) }
  }

  // It refuses only if no mix would do, and otherwise has the small money as near to scaled as it
  // can.
  claim every other: Mix {
    if other.meets(amount, @packs, locked) {
      result is some(mix) and not is_closer(other.packs, mix.packs, @scaled_to(amount, locked))
    }
  }

  claim if locked.is_empty() { result is not none }

  // If the scaled packs add up, the mix has just those.
  claim every other: Mix {
    if other.amount == amount and other.packs == @scaled_to(amount, locked) { result == other }
  }

  // Going back to a mix's own amount loses nothing of it.
  claim if amount == @amount { result == self }

  fit(amount, @scaled_to(amount, locked), locked)
}

// Returns none if the unlocked compartments can't take up the difference.
pub fn Mix.with_packs(self, kind: Denomination, packs: Packs, locked: [Denomination]) -> Mix? {
  claim if result is some(mix) {
    mix.packs_of(kind) == packs and @is_kept_by(mix, kind, locked)
  }

  claim every other: Mix {
    if other.packs_of(kind) == packs and @is_kept_by(other, kind, locked) {
      result is some(mix) and not is_closer(other.packs, mix.packs, @packs)
    }
  }

  var liked = @packs
  liked[Int(kind)] = packs
  fit(@amount, liked, locked + [kind])
}

// The other mix has the same amount, and the same in each locked compartment but the one that
// moved.
pub spec fn Mix.is_kept_by(self, other: Mix, moved: Denomination, locked: [Denomination]) -> Bool {
  other.amount == @amount
    and every kind in locked { kind == moved or other.packs_of(kind) == @packs_of(kind) }
}

// The stop is on the side of `from` that the slider was moved to.
pub spec fn is_toward(stop: Int, from: Int, to: Int) -> Bool {
  if to > from { stop > from } else if to < from { stop < from } else { stop == from }
}

// Moves a compartment's slider, which is at `from`, to the stop nearest `to` where the float adds
// up. It only tries stops in that direction, so an arrow key steps over one that won't do.
pub fn Mix.slide(self, kind: Denomination, from: Packs, to: Packs, locked: [Denomination]) -> Mix? {
  claim never panics except ["deep recursion"]
  claim terminates
  claim if result is some(mix) { @is_kept_by(mix, kind, locked) }

  // A slider never moves the wrong way.
  claim if result is some(mix) { is_toward(mix.packs_of(kind), from, to) }

  // It refuses only if no stop that way would do, and otherwise ends on the nearest that does.
  claim every other: Mix {
    if @is_kept_by(other, kind, locked) and is_toward(other.packs_of(kind), from, to) {
      result is some(mix) and not is_nearer(other.packs_of(kind), mix.packs_of(kind), to)
    }
  }

  // Of the mixes with that stop, it takes the one that disturbs the small money least.
  claim every other: Mix {
    if result is some(mix)
        and @is_kept_by(other, kind, locked)
        and other.packs_of(kind) == mix.packs_of(kind) {
      not is_closer(other.packs, mix.packs, @packs)
    }
  }

  stops = stops_toward(from, to, kind.room)
  for stop in stops {
    if @with_packs(kind, stop, locked) is some(mix) { return mix }
  }

  none
}

// The stops that a slider may end on, nearest first.
fn stops_toward(from: Packs, to: Packs, last: Packs) -> List<Packs> {
  claim every stop in result { is_toward(stop, from, to) }
  claim every stop in 0..last + 1 {
    if is_toward(stop, from, to) { result.has(stop) }
  }

  claim every later in 0..result.size {
    every earlier in 0..later { not is_nearer(result[later], result[earlier], to) }
  }

  var stops = List<Packs>()
  for stop in 0..last + 1 {
    if stop == to or (stop - from) * (to - from) > 0 { stops.push(stop) }
  }

  stops.sorted_by(stop => ((stop - to).abs(), stop))
}

// Moves this much money from one compartment to another. Returns none unless it's in whole packs,
// and is there to take, and fits.
pub fn Mix.with_swap(self, from: Denomination, to: Denomination, worth: Int) -> Mix? {
  claim if result is some(mix) {
    mix.amount == @amount and every kind: Denomination {
      kind == from or kind == to or mix.packs_of(kind) == @packs_of(kind)
    }
  }

  spec taken = worth / from.pack_worth()
  spec given = worth / to.pack_worth()
  claim if from != to
      and worth >= 0
      and worth % from.pack_worth() == 0
      and worth % to.pack_worth() == 0 {
    (result is none) == (taken > @packs_of(from) or @packs_of(to) + given > to.room)
  }

  claim if from != to and result is some(mix) {
    mix.packs_of(from) == @packs_of(from) - taken and mix.packs_of(to) == @packs_of(to) + given
  }

  var packs = @packs
  packs[Int(from)] = try Packs.of(@packs_of(from) - worth / from.pack_worth())
  packs[Int(to)] = try Packs.of(@packs_of(to) + worth / to.pack_worth())
  if total_of(packs) != @amount * 100 or not has_room_for(packs) { return none }
  Mix { amount: @amount, packs }
}

pub table Preset | label: Str      | percents: [Int; 10] {
  bank           | "From the bank" | [1, 1, 3, 5, 10, 7, 10, 20, 20, 23]
  even           | "Even split"    | [10, 10, 10, 10, 10, 10, 10, 10, 10, 10]
  coins          | "Coins first"   | [4, 8, 20, 28, 40, 0, 0, 0, 0, 0]
}

pub fn Preset.mix(self, amount: Amount) -> Mix { Mix.by_shares(amount, @percents) }

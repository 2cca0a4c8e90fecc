// A mix is one way to divide the float among notes and rolls of coins.
import json { Json }
import ./money { Cash, Denomination }
import ./search { Pile, is_nearer }

part mix/fitting, mix/presets, mix/scaling, mix/sliding, mix/swapping, proofs/mix

// The float, in whole reais. The tray has room for any amount in this range.
pub type Amount = Int where 1 <= it <= 2_000

pub type Packs = Int where 0 <= it <= 60

pub const compartments = Denomination.all.filter(kind => kind.room > 0)

// How many packs there are of each denomination.
pub type Tray = [Packs; 12]

fn total_of(packs: Tray) -> Int {
  Denomination.all.sum(kind => packs[Int(kind)] * kind.pack_worth())
}

fn has_room_for(packs: Tray) -> Bool { Denomination.all.all(kind => packs[Int(kind)] <= kind.room) }

pub type Mix { pub readonly amount: Amount, pub readonly packs: Tray }
  // The float always totals the set amount, in whole notes and rolls.
  claim total_of(@packs) == @amount * 100
  claim has_room_for(@packs)

pub Mix is Json

// The mix that has just these packs, if they make one.
pub fn Mix.from_packs(packs: Tray) -> Mix? {
  claim every mix: Mix {
    if mix.packs == packs { result == mix }
  }

  amount = try Amount.of(total_of(packs) / 100)
  if total_of(packs) != amount * 100 or not has_room_for(packs) { return none }
  Mix { amount, packs }
}

pub fn Mix.packs_of(self, kind: Denomination) -> Packs {
  claim result <= kind.room

  @packs[Int(kind)]
}

pub fn Mix.worth_of(self, kind: Denomination) -> Int { @packs_of(kind) * kind.pack_worth() }

// The most that a compartment could open with, if all the others were empty.
pub fn Mix.most_of(self, kind: Denomination) -> Int {
  // It's where a slider ends, so it mustn't cut off a stop that works.
  claim every other: Mix {
    if other.amount == @amount { other.packs_of(kind) <= result }
  }

  min(kind.room, @amount * 100 / kind.pack_worth())
}

// What's in the drawer when the till opens.
pub fn Mix.cash(self) -> Cash {
  claim result.total() == @amount * 100
  claim every kind: Denomination { result.count(kind) == @packs_of(kind) * kind.pack_size }

  var cash = Cash {}
  for kind in Denomination.all { cash.add(kind, @packs_of(kind) * kind.pack_size) }
  cash
}

// Scales a mix to a new float.
part of mix

// `scaled` is the whole number that's nearest to packs × to ÷ from, with a half going up, or else
// it's all that there's room for.
pub spec fn is_scaled(scaled: Int, packs: Int, from: Int, to: Int, room: Int) -> Bool {
  excess = scaled * from - packs * to
  scaled <= room and 2 * excess <= from and (scaled == room or 2 * excess > -from)
}

// The centavos in the compartments that aren't locked.
pub spec fn Mix.unlocked_worth(self, locked: [Denomination]) -> Int {
  Denomination.all.sum(kind => if locked.has(kind) {
    0
  } else {
    @packs[Int(kind)] * kind.pack_worth()
  })
}

// Multiplies the packs by `to` and divides by `from`, in a compartment that has this much room.
fn scale(packs: Packs, from: Int, to: Int, room: Packs) -> Packs {
  proved require 0 < from <= 200_000 and 0 <= to <= 200_000
  claim is_scaled(result, packs, from, to, room)
  claim if to == from and packs <= room { result == packs }

  min(room, (2 * packs * to + from) / (2 * from))
}

// The packs that would keep the unlocked compartments' proportions at a new amount. They're
// rounded, so they needn't add up to it.
pub fn Mix.scaled_to(self, amount: Amount, locked: [Denomination]) -> Tray {
  spec before = @unlocked_worth(locked)
  spec after = before + (amount - @amount) * 100
  claim every kind: Denomination {
    if locked.has(kind) or before == 0 or after < 0 {
      result[Int(kind)] == @packs_of(kind)
    } else {
      is_scaled(result[Int(kind)], @packs_of(kind), before, after, kind.room)
    }
  }

  claim if amount == @amount { result == @packs }

  held = Denomination.all.sum(kind => if locked.has(kind) { @worth_of(kind) } else { 0 })
  (from, to) = (@amount * 100 - held, amount * 100 - held)
  prove from == before and to == after

  // There are no proportions to keep, or there's no money to keep them with.
  if from == 0 or to < 0 { return @packs }

  var scaled = @packs
  for at, kind in Denomination.all {
    if not locked.has(kind) { scaled[at] = scale(@packs[at], from, to, kind.room) }
  }

  scaled
}

// Scales the mix. Returns none if the unlocked compartments can't make up the new amount.
pub fn Mix.with_amount(self, amount: Amount, locked: [Denomination]) -> Mix? {
  claim never panics except ["deep recursion"]
  claim terminates
  claim if result is some(mix) {
    mix.amount == amount and every kind in locked { mix.packs_of(kind) == @packs_of(kind) }
  }

  // It refuses only if no mix would do, and otherwise has the small money as near to scaled as it
  // can.
  claim every other: Mix {
    if other.meets(amount, @packs, locked) {
      result is some(mix) and not is_closer(other.packs, mix.packs, @scaled_to(amount, locked))
    }
  }

  claim if locked.is_empty() { result is not none }

  // If the scaled packs add up, the mix has just those.
  claim every other: Mix {
    if other.amount == amount and other.packs == @scaled_to(amount, locked) { result == other }
  }

  // Going back to a mix's own amount loses nothing of it.
  claim if amount == @amount { result == self }

  fit(amount, @scaled_to(amount, locked), locked)
}

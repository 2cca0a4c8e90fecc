// The ready-made mixes, for any float.
part of mix

// Divides an amount so that each compartment gets about its percentage. They go from 5c to R$ 50.
pub fn Mix.by_shares(amount: Amount, percents: [Int; 10]) -> Mix {
  claim result.amount == amount

  var liked: Tray = [0; 12]
  for at, kind in compartments {
    liked[at] = min(kind.room, amount * percents[at] / kind.pack_worth())
  }

  fit(amount, liked, []) else panic("the tray has room for every amount")
}

pub table Preset | label: Str      | percents: [Int; 10] {
  bank           | "From the bank" | [1, 1, 3, 5, 10, 7, 10, 20, 20, 23]
  even           | "Even split"    | [10, 10, 10, 10, 10, 10, 10, 10, 10, 10]
  coins          | "Coins first"   | [4, 8, 20, 28, 40, 0, 0, 0, 0, 0]
}

pub fn Preset.mix(self, amount: Amount) -> Mix { Mix.by_shares(amount, @percents) }

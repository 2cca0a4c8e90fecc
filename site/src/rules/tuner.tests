import ./mix { Preset }
import ./money { Cash }

fn tuned(start: Mix, locked: [Denomination], day: List<Purchase>) -> Mix {
  var tuner = Tuner(start, locked, OneWeek { purchases: [day] })
  while not tuner.is_done() { tuner.step() }
  tuner.best
}

const one_twenty = Mix.by_shares(20, [0, 0, 0, 0, 0, 0, 0, 0, 100, 0])

const needs_a_ten: List<Purchase> = [
  Purchase { minute: 500, price: 4_000, paid: Cash.of([:note_50]) },
]

test "it breaks a note that's too large to be change" {
  expect tuned(one_twenty, [], needs_a_ten).packs_of(:note_10) == 2
}

test "it works around a lock" {
  expect tuned(one_twenty, [:note_10], needs_a_ten).packs_of(:note_5) == 4
  expect tuned(one_twenty, [:note_20], needs_a_ten) == one_twenty
}

test "it leaves alone a mix that can't be beaten" {
  expect tuned(Preset.bank.mix(200), [], needs_a_ten) == Preset.bank.mix(200)
}

test "there's a swap from each compartment to each other one" {
  for from in compartments {
    for to in compartments {
      expect swaps.any(swap => swap.from == from and swap.to == to) == (from != to)
    }
  }

  for swap in swaps {
    expect swap.worth % swap.from.pack_worth() == 0 and swap.worth % swap.to.pack_worth() == 0
  }
}

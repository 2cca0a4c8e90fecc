expect make_change(Cash {}, 0) == Cash {}
expect make_change(Cash {}, 5) is none

test "change is the largest pieces when they're there" {
  expect make_change(Cash { counts: [9; 12] }, 785)
    == Cash.of([:note_5, :note_2, :coin_50, :coin_25, :coin_10])
}

test "change is found where the largest piece leads nowhere" {
  expect make_change(Cash.of([:note_5, :note_2, :note_2, :note_2]), 600)
    == Cash.of([:note_2, :note_2, :note_2])
  expect make_change(Cash.of([:coin_25, :coin_10, :coin_10, :coin_10]), 30)
    == Cash.of([:coin_10, :coin_10, :coin_10])
  expect make_change(Cash.of([:note_50, :note_20, :note_20, :note_20]), 6_000)
    == Cash.of([:note_20, :note_20, :note_20])
}

test "a full drawer with no 5c or 25c can't pay an amount that ends in 5" {
  drawer = Cash { counts: [0, 240, 0, 240, 240, 60, 60, 60, 60, 60, 60, 60] }
  expect make_change(drawer, 19_995) is none
}

// The slow way: list every amount that the drawer can pay, adding one piece at a time.
fn payable_amounts(pieces: [Denomination]) -> Set<Int> {
  var amounts = Set.of([0])
  for piece in pieces {
    for amount in copy amounts { amounts.add(amount + piece.centavos) }
  }

  amounts
}

test "change is refused just when no pieces add up to it" (pieces: [Denomination; 9]) {
  drawer = Cash.of(pieces)
  payable = payable_amounts(pieces)
  for amount in payable {
    expect make_change(drawer, amount)?.total() == amount
    expect (make_change(drawer, amount + 5) is not none) == payable.has(amount + 5)
  }
}

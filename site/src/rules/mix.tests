import json

const start = Mix { amount: 300, packs: [3, 1, 1, 1, 1, 10, 6, 5, 3, 2, 0, 0] }

expect Preset.bank.mix(200).packs == [2, 1, 1, 1, 1, 8, 3, 4, 2, 1, 0, 0]
expect start.cash().counts == [60, 20, 20, 20, 20, 10, 6, 5, 3, 2, 0, 0]
expect (start.most_of(:note_50), start.most_of(:coin_5)) == (6, 12)

expect start.with_packs(:coin_5, 13, []) is none

test "every amount that's allowed can be divided" {
  for amount in 1..=2_000 {
    expect Preset.bank.mix(amount).cash().total() == amount * 100
  }
}

test "more of one thing is paid for by the largest notes" {
  expect start.slide(:coin_50, 1, 6, [])?.packs == [3, 1, 1, 6, 1, 10, 6, 5, 3, 1, 0, 0]
}

test "what's freed goes to the largest notes" {
  expect start.slide(:note_10, 5, 0, [])?.packs == [3, 1, 1, 1, 1, 10, 6, 0, 3, 3, 0, 0]
}

test "a locked compartment is passed over" {
  expect start.slide(:coin_100, 1, 3, [:note_50])?.packs == [3, 1, 1, 1, 3, 10, 6, 5, 1, 2, 0, 0]
}

fn all_but(free: [Denomination]) -> List<Denomination> {
  compartments.filter(kind => not free.has(kind))
}

test "a slider steps over a stop where the float can't add up" {
  locked = all_but([:note_10, :note_20])
  expect start.slide(:note_10, 5, 6, locked)?.packs_of(:note_10) == 7
  expect start.slide(:note_10, 5, 4, locked)?.packs_of(:note_10) == 3
}

test "of two stops that are as near, a slider takes the lower" {
  locked = all_but([:note_10, :note_20])
  expect start.slide(:note_10, 5, 8, locked)?.packs_of(:note_10) == 7
  expect start.slide(:note_10, 5, 2, locked)?.packs_of(:note_10) == 1
}

test "a slider stops where the unlocked money runs out" {
  expect start.slide(:note_10, 5, 30, all_but([:note_10, :note_20]))?.packs_of(:note_10) == 11
  expect start.slide(:note_10, 5, 30, all_but([:note_10])) is none
}

test "a new amount scales the mix, and is refused if it's less than what's locked" {
  expect start.with_amount(600, [])?.packs == [6, 2, 2, 2, 2, 20, 12, 10, 6, 4, 0, 0]
  expect start.with_amount(100, [:note_50])?.packs == [0, 0, 0, 0, 0, 0, 0, 0, 0, 2, 0, 0]
  expect start.with_amount(99, [:note_50]) is none
}

test "when the scaled counts come to too much or too little, the notes take up the difference" {
  bank = Preset.bank.mix(200)
  expect bank.scaled_to(300, []) == [3, 2, 2, 2, 2, 12, 5, 6, 3, 2, 0, 0]  // R$ 346
  expect bank.with_amount(300, [])?.packs == [3, 2, 2, 2, 2, 14, 5, 6, 3, 1, 0, 0]
  expect bank.scaled_to(250, []) == [3, 1, 1, 1, 1, 10, 4, 5, 3, 1, 0, 0]  // R$ 240
  expect bank.with_amount(250, [])?.packs == [3, 1, 1, 1, 1, 10, 4, 5, 1, 2, 0, 0]
}

test "what a full compartment has no room for goes to the large notes" {
  coins = Preset.coins.mix(200)
  expect coins.scaled_to(800, []) == [12, 12, 12, 12, 12, 12, 0, 0, 0, 0, 0, 0]  // R$ 480
  expect coins.with_amount(800, [])?.packs == [12, 12, 12, 12, 12, 12, 0, 0, 1, 6, 0, 0]
}

test "a lock that was stored twice has its money taken off once" {
  expect start.with_amount(500, [:note_50, :note_50])?.packs
    == [6, 2, 2, 2, 2, 20, 12, 10, 6, 2, 0, 0]
}

test "a swap is rounded down to whole packs, and is refused if the two sides then differ" {
  expect start.with_swap(:note_10, :coin_50, 1_500)?.packs == [3, 1, 1, 2, 1, 10, 6, 4, 3, 2, 0, 0]
  expect start.with_swap(:note_10, :note_5, 1_500) is none
}

test "a stored mix that doesn't add up isn't loaded" {
  expect json.try_decode<Mix>(json.encode(start)) == start
  expect json.try_decode<Mix>(json.encode(start).replace("300", "301")) is none
}

test "a stored mix that doesn't fit the tray isn't loaded" {
  expect json.try_decode<Mix>(`{"amount":12,"packs":[12,0,0,0,0,0,0,0,0,0,0,0]}`) is not none
  expect json.try_decode<Mix>(`{"amount":13,"packs":[13,0,0,0,0,0,0,0,0,0,0,0]}`) is none
}

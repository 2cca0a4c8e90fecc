expect price_text(5) == "R$ 0,05"
expect price_text(123_450) == "R$ 1.234,50"
expect reais_text(30_000) == "R$ 300"

expect Cash.of(Denomination.all).total() == 38_890
expect Cash.of([:coin_5, :note_2, :coin_5]).kinds() == [:note_2, :coin_5]

test "the rolls are worth 1, 2, 5, 10 and 20 reais" {
  coins = Denomination.all.filter(kind => kind.is_coin())
  expect coins.map(kind => kind.pack_worth()) == [100, 200, 500, 1_000, 2_000]
}

test "a compartment takes 12 rolls or 60 notes, and the two largest notes have none" {
  expect Denomination.all.map(kind => kind.room) == [12, 12, 12, 12, 12, 60, 60, 60, 60, 60, 0, 0]
}

test "the usual pieces are the largest that fit" {
  expect usual_pieces(0) == Cash {}
  expect usual_pieces(10_000, largest: :note_50) == Cash.of([:note_50, :note_50])
  expect usual_pieces(4_330) == Cash.of([:note_20, :note_20, :note_2, :coin_100, :coin_25, :coin_5])
}

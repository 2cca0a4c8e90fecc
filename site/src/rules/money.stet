// Brazil's notes and coins, and heaps of them. Every amount here is in centavos.

// A float is made of packs, and a pack is one note or one roll of coins. `room` is how many packs
// the tray's compartment takes at opening. The two largest notes have no compartment.
pub table Denomination | centavos: Int | pack_size: Int | room: Int | label: Str {
  coin_5               | 5             | 20             | 12        | "5c"
  coin_10              | 10            | 20             | 12        | "10c"
  coin_25              | 25            | 20             | 12        | "25c"
  coin_50              | 50            | 20             | 12        | "50c"
  coin_100             | 100           | 20             | 12        | "R$ 1"
  note_2               | 200           | 1              | 60        | "R$ 2"
  note_5               | 500           | 1              | 60        | "R$ 5"
  note_10              | 1_000         | 1              | 60        | "R$ 10"
  note_20              | 2_000         | 1              | 60        | "R$ 20"
  note_50              | 5_000         | 1              | 60        | "R$ 50"
  note_100             | 10_000        | 1              | 0         | "R$ 100"
  note_200             | 20_000        | 1              | 0         | "R$ 200"
}

pub fn Denomination.is_coin(self) -> Bool { @centavos <= 100 }

pub fn Denomination.pack_worth(self) -> Int { @centavos * @pack_size }

// The limit is far beyond any till. It's there so that a total can't overflow.
pub type Count = Int where 0 <= it <= 1_000_000_000

// A number of each note and coin, such as a drawer's contents or a customer's change.
pub data Cash { counts: [Count; 12] = [0; 12] }

pub fn Cash.of(pieces: [Denomination]) -> Cash {
  var cash = Cash {}
  for piece in pieces { cash.add(piece, 1) }
  cash
}

pub fn Cash.count(self, kind: Denomination) -> Count { @counts[Int(kind)] }

pub fn Cash.add(edit self, kind: Denomination, count: Size) { @counts[Int(kind)] += count }

pub fn Cash.total(self) -> Int { Denomination.all.sum(kind => @count(kind) * kind.centavos) }

pub fn Cash.piece_count(self) -> Int { @counts.sum() }

// The denominations that there's at least one of, largest first.
pub fn Cash.kinds(self) -> List<Denomination> {
  Denomination.all.filter(kind => @count(kind) > 0).reversed()
}

pub fn Cash.holds(self, part: Cash) -> Bool {
  claim result == every kind: Denomination { part.count(kind) <= @count(kind) }

  Denomination.all.all(kind => part.count(kind) <= @count(kind))
}

pub fn Cash.plus(self, other: Cash) -> Cash {
  claim every kind: Denomination { result.count(kind) == @count(kind) + other.count(kind) }
  claim result.total() == @total() + other.total()

  var sum = self
  for at, count in other.counts { sum.counts[at] += count }
  sum
}

pub fn Cash.minus(self, part: Cash) -> Cash {
  proved require @holds(part)
  claim every kind: Denomination { result.count(kind) == @count(kind) - part.count(kind) }
  claim result.total() == @total() - part.total()

  var rest = self
  for at, count in part.counts { rest.counts[at] -= count }
  rest
}

// Whether `one` has more than `other` of the largest denomination in which they differ.
pub spec fn has_larger_pieces(one: Cash, other: Cash) -> Bool {
  any at in 0..12 {
    one.counts[at] > other.counts[at]
      and every larger in at + 1..12 { one.counts[larger] == other.counts[larger] }
  }
}

// No other heap of the same total has more of the largest pieces.
pub spec fn Cash.is_usual(self) -> Bool {
  every other: Cash {
    if other.total() == @total() { not has_larger_pieces(other, self) }
  }
}

// The way to count out an amount when nothing is short: the largest pieces first.
pub fn usual_pieces(amount: Size, largest: Denomination = :note_200) -> Cash {
  claim if amount % 5 == 0 { result.total() == amount }
  claim if largest == :note_200 { result.is_usual() }

  var cash = Cash {}, left = amount
  for kind in reverse Denomination.all {
    if kind.centavos > largest.centavos { continue }
    cash.add(kind, left / kind.centavos)
    left %= kind.centavos
  }

  cash
}

// Writes an amount as Brazilians do, such as "R$ 1.234,50".
pub fn price_text(centavos: Int) -> Text { "{reais_text(centavos)},{(centavos % 100).zero_pad(2)}" }

// The same without the centavos, for an amount that's in whole reais.
pub fn reais_text(centavos: Int) -> Text { "R$ {(centavos / 100).with_commas().replace(",", ".")}" }

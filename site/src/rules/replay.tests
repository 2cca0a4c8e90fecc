import ./customers { Day }
import ./mix { Amount, Preset }
import ./plain_till { PlainSale, plain_day }

fn buy(minute: Int, price: Size, paid: [Denomination]) -> Purchase {
  Purchase { minute, price, paid: Cash.of(paid) }
}

expect Replay(Cash {}, []).call_count() == 0

test "one customer's notes are the next one's change" {
  day = Replay(Cash {}, [buy(500, 500, [:note_5]), buy(510, 500, [:note_10])])
  expect day.call_count() == 0
  expect [499, 500, 509, 510].map(minute => day.served_by(minute)) == [0, 1, 1, 2]
  expect day.drawer_at(499) == Cash {}
  expect day.drawer_at(509) == Cash.of([:note_5])
  expect day.drawer_at(510) == Cash.of([:note_10])
}

test "awkward change isn't a call" {
  sale = serve(Cash.of([:note_5, :note_2, :note_2, :note_2]), buy(500, 400, [:note_10]))
  expect not sale.is_call and sale.is_makeshift()
  expect sale.after == Cash.of([:note_5, :note_10])
}

test "a call brings a roll or a bundle of what's short or has run out" {
  sale = serve(Cash.of([:coin_25, :note_5, :note_50]), buy(500, 295, [:note_10]))
  expect sale.is_call and not sale.is_makeshift()
  expect sale.from_safe.counts == [20, 20, 0, 20, 20, 5, 0, 0, 0, 0, 0, 0]
  expect sale.change == Cash.of([:note_5, :note_2, :coin_5])
}

test "the safe sends more than a bundle if the sale needs it" {
  sale = serve(Cash {}, buy(500, 5, [Denomination.note_100; 13]))
  expect sale.from_safe.count(:note_200) == 6 and sale.after.count(:note_200) == 0
}

test "the till balances at closing" (week: Int, day: Day, preset: Preset, amount: Amount) {
  replay = Replay(preset.mix(amount).cash(), customers.purchases(week, day))
  taken_in = replay.sales.sum(sale => sale.purchase.price + sale.from_safe.total())
  expect replay.drawer_at(customers.closing).total() == amount * 100 + taken_in
}

fn listed(cash: Cash) -> List<Int> { cash.counts.map(count => Int(count)) }

fn expect_plain_answers(opening: Cash, purchases: [Purchase]) {
  sales = Replay(opening, purchases).sales
  plain = plain_day(listed(opening), purchases)
  expect sales.size == plain.size
  for at, sale in sales {
    expect plain[at] == PlainSale {
      is_call: sale.is_call,
      from_safe: listed(sale.from_safe),
      change: listed(sale.change),
      after: listed(sale.after),
    }
  }
}

test "a made-up day goes as it does at the plain till" (
  week: Int,
  day: Day,
  preset: Preset,
  amount: Amount,
) {
  expect_plain_answers(preset.mix(amount).cash(), customers.purchases(week, day))
}

// With so few of each piece, most change is awkward or needs a call.
type Few = Int where 0 <= it <= 3

test "sales from a thin drawer go as they do at the plain till" (
  counts: [Few; 12],
  payments: [(Denomination, u16); 4],
) {
  var opening = Cash {}
  for at, count in counts { opening.counts[at] = count }
  purchases = payments.map(((piece, spent)) => buy(500, 5 * Int(spent) % piece.centavos, [piece]))
  expect_plain_answers(opening, purchases)
}

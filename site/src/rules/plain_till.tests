// A slow, plain till, written from README.md, that says what the real one should do. It shares no
// code or table with the real one, so that one slip can't change both.
import ./customers { Purchase }

// Each list of counts below is in this order.
const centavos = [5, 10, 25, 50, 100, 200, 500, 1_000, 2_000, 5_000, 10_000, 20_000]

pub data PlainSale { is_call: Bool, from_safe: List<Int>, change: List<Int>, after: List<Int> }

// Of the combinations that make up the amount, the one with the most of the largest pieces.
pub fn plain_change(drawer: [Int], owed: Int) -> List<Int>? {
  // `payable[at]` has every amount that the pieces smaller than `centavos[at]` can pay.
  var payable: List<Set<Int>> = [Set.of([0])]
  for at, worth in centavos {
    var amounts = Set<Int>()
    for amount in 0..=owed by 5 {
      for count in 0..=min(drawer[at], amount / worth) {
        if payable[at].has(amount - count * worth) {
          amounts.add(amount)
          break
        }
      }
    }

    payable.push(amounts)
  }

  if not payable[12].has(owed) { return none }

  var change: List<Int> = drawer, left = owed
  for at in reverse 0..12 {
    while not payable[at].has(left - change[at] * centavos[at]) { change[at] -= 1 }
    left -= change[at] * centavos[at]
  }

  change
}

pub fn plain_day(opening: [Int], purchases: [Purchase]) -> List<PlainSale> {
  var drawer: List<Int> = opening, sales = List<PlainSale>()
  for purchase in purchases {
    var owed = -purchase.price
    for at, count in purchase.paid.counts {
      drawer[at] += count
      owed += count * centavos[at]
    }

    unaided = plain_change(drawer, owed)
    from_safe = if unaided is none { delivery(drawer, owed) } else { List.filled(12, 0) }
    for at in 0..12 { drawer[at] += from_safe[at] }

    change = unaided else plain_change(drawer, owed) else panic("the safe sends enough")
    for at in 0..12 { drawer[at] -= change[at] }
    sales.push(PlainSale { is_call: unaided is none, from_safe, change, after: drawer })
  }

  sales
}

fn delivery(drawer: [Int], owed: Int) -> List<Int> {
  wanted = plain_change(List.filled(12, owed), owed) else panic("prices are in steps of 5c")
  var sent = List.filled(12, 0)
  for at, worth in centavos {
    if drawer[at] < wanted[at] or (drawer[at] == 0 and worth <= 500) {
      sent[at] = max(if worth <= 100 { 20 } else { 5 }, wanted[at] - drawer[at])
    }
  }

  sent
}

pub fn plain_calls(sales: [PlainSale]) -> Int { sales.count(sale => sale.is_call) }

pub fn plain_fistfuls(sales: [PlainSale]) -> Int { sales.count(sale => sale.change.sum() > 10) }

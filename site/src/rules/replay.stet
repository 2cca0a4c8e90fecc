// Replays a day's purchases against a drawer.
import ./change { can_pay, is_best_change, make_change }
import ./customers { Purchase }
import ./mix { Mix }
import ./money { Cash, Denomination, usual_pieces }

// The safe sends coins by the roll, and notes in bundles of this many.
const bundle_size = 5

pub type Sale {
  pub readonly purchase: Purchase,
  pub readonly before: Cash,
  pub readonly is_call: Bool,
  pub readonly from_safe: Cash,
  pub readonly change: Cash,
  pub readonly after: Cash,
}
  // Change is exact.
  claim @change.total() == @purchase.paid.total() - @purchase.price
  // Change uses only what the drawer holds. No count is negative, and no piece appears or vanishes.
  claim every kind: Denomination {
    @after.count(kind) + @change.count(kind)
      == @before.count(kind) + @purchase.paid.count(kind) + @from_safe.count(kind)
  }
  // The operator calls just when no combination would work, counting what was handed over.
  claim @is_call == not can_pay(@before.plus(@purchase.paid), @change.total())
  // Money never comes from the safe without a call.
  claim @is_call or @from_safe.total() == 0
  // Of the combinations that work, the operator gives the one with the most of the largest pieces.
  claim @is_call or is_best_change(@change, @before.plus(@purchase.paid))
  // After a call, the customer gets the usual pieces, and the safe has sent just what's due.
  claim if @is_call { @change.is_usual() }
  claim every kind: Denomination {
    if @is_call {
      @from_safe.count(kind) == due_from_safe(
        kind,
        @before.count(kind) + @purchase.paid.count(kind),
        @change.count(kind),
      )
    }
  }
  // The till is never stopped for nothing.
  claim if @is_call {
    any kind: Denomination { @from_safe.count(kind) > 0 }
  }

// A roll, or five notes, of whatever the sale is short of, and of anything up to R$ 5 that has run
// out. If that wouldn't cover the sale, it's just enough to.
spec fn due_from_safe(kind: Denomination, held: Int, needed: Int) -> Int {
  is_small = kind is not (:note_10 | :note_20 | :note_50 | :note_100 | :note_200)
  if held >= needed and (held > 0 or not is_small) { return 0 }
  batch = if kind is :coin_5 | :coin_10 | :coin_25 | :coin_50 | :coin_100 { 20 } else { 5 }
  if held + batch >= needed { batch } else { needed - held }
}

fn serve(before: Cash, purchase: Purchase) -> Sale {
  claim result.before == before and result.purchase == purchase

  drawer = before.plus(purchase.paid)
  if make_change(drawer, purchase.owed()) is some(change) {
    return Sale {
      purchase,
      before,
      is_call: false,
      from_safe: Cash {},
      change,
      after: drawer.minus(change),
    }
  }

  usual = usual_pieces(purchase.owed())
  from_safe = top_up(drawer, usual)
  after = drawer.plus(from_safe).minus(usual)
  Sale { purchase, before, is_call: true, from_safe, change: usual, after }
}

// A roll or a bundle of each thing that this sale is short of. The operator also asks for any small
// money that has run out, or the next customer would stop the till again.
fn top_up(drawer: Cash, needed: Cash) -> Cash {
  claim every kind: Denomination {
    drawer.count(kind) + result.count(kind) >= needed.count(kind)
  }

  claim every kind: Denomination {
    result.count(kind) == due_from_safe(kind, drawer.count(kind), needed.count(kind))
  }

  var sent = Cash {}
  for at, kind in Denomination.all {
    missing = needed.count(kind) - drawer.count(kind)
    batch = if kind.is_coin() { kind.pack_size } else { bundle_size }
    has_run_out = kind.centavos <= 500 and drawer.count(kind) == 0
    if missing > 0 or has_run_out { sent.counts[at] = max(missing, batch) }
  }

  sent
}

// Whether the operator lacked the usual pieces, and got by with others.
pub fn Sale.is_makeshift(self) -> Bool { @change != usual_pieces(@purchase.owed()) }

pub type Replay { pub readonly opening: Cash, pub readonly sales: List<Sale> }
  // Each customer meets the drawer that the last one left.
  claim every at in 0..@sales.size {
    @sales[at].before == if at == 0 { @opening } else { @sales[at - 1].after }
  }

// Every purchase is served once, and in its turn.
pub spec fn Replay.is_of(self, purchases: [Purchase]) -> Bool {
  @sales.size == purchases.size
    and every at in 0..purchases.size { @sales[at].purchase == purchases[at] }
}

pub fn Replay.new(opening: Cash, purchases: [Purchase]) -> Replay {
  claim result.opening == opening and result.is_of(purchases)

  var sales = List<Sale>()
  for purchase in purchases {
    sales.push(serve(sales.last()?.after else opening, purchase))
  }

  Replay { opening, sales }
}

// The till opens with the same mix every morning.
pub fn replay_week(mix: Mix, week: [List<Purchase>]) -> List<Replay> {
  claim result.size == week.size
  claim every day in 0..week.size {
    result[day].opening == mix.cash() and result[day].is_of(week[day])
  }

  week.map(purchases => Replay(mix.cash(), purchases))
}

pub fn Replay.call_count(self) -> Int {
  // A day is only called clear if the drawer could pay every customer.
  claim (result == 0) == every sale in @sales {
    can_pay(sale.before.plus(sale.purchase.paid), sale.change.total())
  }

  @sales.count(sale => sale.is_call)
}

pub fn Replay.call_minutes(self) -> List<Int> {
  @sales.filter(sale => sale.is_call).map(sale => sale.purchase.minute)
}

// How many customers have been served by the end of this minute.
pub fn Replay.served_by(self, minute: Int) -> Int {
  @sales.count(sale => sale.purchase.minute <= minute)
}

pub fn Replay.drawer_at(self, minute: Int) -> Cash {
  @sales.last_where(sale => sale.purchase.minute <= minute)?.after else @opening
}

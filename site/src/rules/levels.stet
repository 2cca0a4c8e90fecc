// How much of a denomination the drawer holds through the day.
import ./customers { closing, opening }
import ./money { Denomination }
import ./replay { Replay }

// The drawer has `count` pieces from the minute `from` until the minute `to`.
pub data Stretch { from: Int, to: Int, count: Int }

pub fn levels(replay: Replay, kind: Denomination) -> List<Stretch> {
  var ended = List<Stretch>()
  var current = Stretch { from: opening, to: closing, count: replay.opening.count(kind) }
  for sale in replay.sales {
    count = sale.after.count(kind)
    if count == current.count { continue }
    ended.push(Stretch { ..current, to: sale.purchase.minute })
    current = Stretch { from: sale.purchase.minute, to: closing, count }
  }

  ended + [current]
}

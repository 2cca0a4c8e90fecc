import ./customers { Day }
import ./mix { Amount, Preset }
import ./money { Cash }

expect levels(Replay(Cash {}, []), :coin_5) == [Stretch { from: opening, to: closing, count: 0 }]

test "the stretches give the drawer's count for every minute" (
  day: Day,
  amount: Amount,
  kind: Denomination,
) {
  replay = Replay(Preset.bank.mix(amount).cash(), customers.purchases(1, day))
  var minute = opening
  for stretch in levels(replay, kind) {
    expect stretch.from == minute
    while minute < stretch.to {
      expect replay.drawer_at(minute).count(kind) == stretch.count
      minute += 1
    }
  }

  expect minute == closing
}

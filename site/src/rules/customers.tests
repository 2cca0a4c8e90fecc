import codec
import sha256 { Sha256 }

expect clock_text(opening + 5) == "07:05"

test "a day is the same each time, and differs from week to week" {
  expect purchases(1, :friday) == purchases(1, :friday)
  expect purchases(1, :friday) != purchases(2, :friday)
}

fn receipt(purchase: Purchase) -> Text {
  pieces = purchase.paid.kinds().map(kind => "{purchase.paid.count(kind)}x{kind.centavos}")
  "at {purchase.minute}, {purchase.price} paid with {pieces.join(" ")}"
}

// A saved mix is scored afresh at each visit, so other customers would change everyone's ranking.
// These answers were recorded from the first version. If they differ, mend the generator.
test "the 52 weeks never change" {
  expect purchases(1, :friday)[..3].map(receipt) == [
    "at 449, 2120 paid with 1x10000",
    "at 495, 5320 paid with 1x10000 2x10",
    "at 503, 1620 paid with 1x10000",
  ]

  var hash = Sha256()
  for week in 1..=52 {
    for day in week_of_purchases(week) { hash.add("{day.map(receipt).join("; ")}\n") }
  }

  expect codec.hex(hash.digest())
    == "a7b17aa92db8cd049797c7e44000cabc24a22c8d108e5edbc59225d0ecb7098b"
}

test "customers come one at a time, while the shop is open" (week: Int, day: Day) {
  minutes = purchases(week, day).map(purchase => purchase.minute)
  expect minutes.size == day.customers
  expect minutes.all(minute => opening < minute < closing)
  for at in 1..minutes.size { expect minutes[at - 1] < minutes[at] }
}

test "nobody hands over a note that they'd just get back" (week: Int, day: Day) {
  for purchase in purchases(week, day) {
    expect purchase.paid.kinds().all(kind => kind.is_coin() or kind.centavos > purchase.owed())
  }
}

expect clock_text(opening + 5) == "07:05"

test "a day is the same each time, and differs from week to week" {
  expect purchases(1, :friday) == purchases(1, :friday)
  expect purchases(1, :friday) != purchases(2, :friday)
}

test "customers come one at a time, while the shop is open" (week: Int, day: Day) {
  minutes = purchases(week, day).map(purchase => purchase.minute)
  expect minutes.size == day.customers
  expect minutes.all(minute => opening < minute < closing)
  for at in 1..minutes.size { expect minutes[at - 1] < minutes[at] }
}

test "nobody hands over a note that they'd just get back" (week: Int, day: Day) {
  for purchase in purchases(week, day) {
    expect purchase.paid.kinds().all(kind => kind.is_coin() or kind.centavos > purchase.owed())
  }
}

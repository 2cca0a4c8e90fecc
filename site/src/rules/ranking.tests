import json
import ./mix { Preset }
import ./money { Cash }
import ./plain_till { plain_calls, plain_day, plain_fistfuls }

expect rank([], []).is_empty()

test "a fistful is more than ten pieces" {
  only_5c = Mix.by_shares(2, [100, 0, 0, 0, 0, 0, 0, 0, 0, 0])
  paid = Cash.of([:note_2])
  day: List<Purchase> = [
    Purchase { minute: 500, price: 150, paid },
    Purchase { minute: 501, price: 145, paid },
  ]
  expect Score.of(only_5c, [day]) == Score { daily_calls: [0], fistfuls: 1 }
}

test "fewer calls win, and then fewer fistfuls" {
  quiet = Score { daily_calls: [1, 0], fistfuls: 90 }
  expect quiet.beats(Score { daily_calls: [0, 2], fistfuls: 0 })
  expect quiet.beats(Score { daily_calls: [0, 1], fistfuls: 91 })
  expect not quiet.beats(quiet)
}

fn named(name: Str, preset: Preset) -> SavedMix { SavedMix { name, mix: preset.mix(200) } }

test "mixes that tie share a place, and keep their order" {
  mixes = [named("bank", :bank), named("b", :coins), named("a", :coins)]
  standings = rank(mixes, customers.week_of_purchases(1))
  places = standings.map(it => "{place_of(it.score, standings)} {it.saved.name}")
  expect places == ["1 b", "1 a", "3 bank"]
}

test "of two mixes with the same calls, the one with fewer fistfuls is listed first" {
  day: List<Purchase> = [Purchase { minute: 500, price: 5_000, paid: Cash.of([:note_100]) }]
  standings = rank([named("coins", :coins), named("bank", :bank)], [day])
  expect standings.map(it => it.saved.name) == ["bank", "coins"]
}

fn bank_with_50c_rolls(rolls: Int) -> Mix {
  Preset.bank.mix(200).slide(:coin_50, 1, rolls, []) else panic("the rolls fit")
}

// These are the mixes and the weeks that the page tests show.
test "the plain till gives the page tests' scores" {
  bank = Preset.bank.mix(200)
  searched = json.decode<Mix>(`{"amount":200,"packs":[5,3,1,6,0,27,2,2,2,0,0,0]}`)
  (mix, week, calls, fistfuls) = each(
    (bank, 1, 19, 24),
    (bank, 2, 13, 21),
    (bank_with_50c_rolls(3), 1, 13, 25),
    (bank_with_50c_rolls(5), 1, 12, 27),
    (bank_with_50c_rolls(6), 1, 11, 28),
    (searched, 1, 7, 21),
    (Preset.even.mix(200), 1, 13, 68),
    (Preset.even.mix(200), 2, 11, 82),
    (Preset.coins.mix(200), 1, 7, 32),
  )

  purchases = customers.week_of_purchases(week)
  days = purchases.map(day => plain_day(mix.cash().counts.map(count => Int(count)), day))
  plain = Score {
    daily_calls: days.map(day => plain_calls(day)),
    fistfuls: days.sum(day => plain_fistfuls(day)),
  }

  expect Score.of(mix, purchases) == plain
  expect (plain.daily_calls.sum(), plain.fistfuls) == (calls, fistfuls)
}

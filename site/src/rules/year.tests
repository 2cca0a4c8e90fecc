import ./mix { Preset, compartments }
import ./plain_till { plain_calls, plain_day, plain_fistfuls }

test "the bank's mix has 818 calls, and its worst day is the earliest of several" {
  year = Year.of(Preset.bank.mix(200))
  expect (year.score().calls(), year.score().fistfuls, year.clear_days()) == (818, 1_063, 31)
  expect Day.all.map(day => year.calls_on_every(day)) == [63, 71, 112, 58, 218, 242, 54]
  expect [year.calls_in(1), year.calls_in(13), year.calls_in(52)] == [19, 9, 16]
  expect year.worst_day() == WorstDay { week: 1, day: :friday, calls: 7 }
  expect year.score().daily_calls.count(calls => calls == 7) > 1
}

test "a year with no calls has no worst day" {
  year = Year.of(Preset.bank.mix(2_000))
  expect (year.score().calls(), year.score().fistfuls, year.clear_days()) == (0, 2, 364)
  expect year.worst_day() is none
}

test "the ranking leaves out a mix whose year isn't known, and keeps ties in the order saved" {
  all_but_fifties = compartments.filter(kind => kind != :note_50)
  mixes = [350, 250, 150, 300].map(reais => SavedMix {
    name: "{reais}",
    mix: Preset.bank.mix(200).with_amount(reais, all_but_fifties) else panic("fifties will do"),
  })

  known = [3, 1, 0].map(at => Year.of(mixes[at].mix))
  expect rank_by_year(mixes, known).map(it => it.saved.name) == ["350", "300", "250"]
  expect rank_by_year(mixes, []).is_empty() and rank_by_year([], known).is_empty()
}

test "a year goes as its 364 days do at the plain till" {
  set_time_limit(4m)
  mix = Preset.coins.mix(200)
  year = Year.of(mix)
  var days = List<WorstDay>(), fistfuls = 0
  for week in 1..=52 {
    for day in Day.all {
      sales = plain_day(mix.cash().counts.map(count => Int(count)), customers.purchases(week, day))
      expect year.calls_on(week, day) == plain_calls(sales)
      days.push(WorstDay { week, day, calls: plain_calls(sales) })
      fistfuls += plain_fistfuls(sales)
    }

    expect year.calls_in(week) == days.filter(it => it.week == week).sum(it => it.calls)
  }

  for day in Day.all {
    expect year.calls_on_every(day) == days.filter(it => it.day == day).sum(it => it.calls)
  }

  expect year.score().calls() == days.sum(it => it.calls) and year.score().fistfuls == fistfuls
  expect year.clear_days() == days.count(it => it.calls == 0)
  expect year.worst_day() == days.sorted_by(it => -it.calls).first()
}

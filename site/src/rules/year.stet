// How a mix does over all 52 weeks.
import ./customers { Day, WeekNumber, week_of_purchases }
import ./heavy { weekly_scores }
import ./mix { Mix }
import ./ranking { SavedMix, Score, Standing, best_first, is_in_order, ties_follow }

// A year carries its mix, so that its figures can't be taken for another's.
pub type Year { pub readonly mix: Mix, pub readonly weeks: List<Score> }
  // It's what you'd get by going through the weeks one by one.
  claim @weeks.size == 52
  claim every at in 0..52 { @weeks[at] == Score.of(@mix, week_of_purchases(at + 1)) }
  claim every week in @weeks { week.daily_calls.size == 7 }

pub fn Year.of(mix: Mix) -> Year {
  claim result.mix == mix

  Year { mix, weeks: weekly_scores(mix.packs) }
}

// Looks a mix up among the years that have been worked out.
pub fn year_of(mix: Mix, known: [Year]) -> Year? {
  claim if result is some(year) { year.mix == mix and known.has(year) }
  claim (result is none) == every year in known { year.mix != mix }

  known.first_where(year => year.mix == mix)
}

// The score has the calls and the fistfuls of the year's 52 weeks.
pub spec fn Year.adds_up_to(self, score: Score) -> Bool {
  score.daily_calls.sum() == @weeks.sum(week => week.daily_calls.sum())
    and score.fistfuls == @weeks.sum(week => week.fistfuls)
}

pub fn Year.score(self) -> Score {
  claim @adds_up_to(result)

  Score.total(@weeks)
}

pub fn Year.calls_in(self, week: WeekNumber) -> Int {
  claim result == Score.of(@mix, week_of_purchases(week)).daily_calls.sum()

  @weeks[week - 1].calls()
}

pub fn Year.calls_on(self, week: WeekNumber, day: Day) -> Int {
  claim result == Score.of(@mix, week_of_purchases(week)).daily_calls[Int(day)]

  @weeks[week - 1].daily_calls[Int(day)]
}

pub fn Year.calls_on_every(self, day: Day) -> Int {
  claim result == @weeks.sum(week => week.daily_calls[Int(day)])

  @weeks.sum(week => week.daily_calls[Int(day)])
}

// How many days have no call.
pub fn Year.clear_days(self) -> Int {
  claim result == @weeks.sum(week => week.daily_calls.count(calls => calls == 0))

  @weeks.sum(week => week.daily_calls.count(calls => calls == 0))
}

// In how many weeks one mix has fewer calls than another, the same, and more.
pub data Lead { fewer: Int = 0, same: Int = 0, more: Int = 0 }

pub fn Year.lead_over(self, other: Year) -> Lead {
  spec gaps =
    range_list(0, 52).map(at => @weeks[at].daily_calls.sum() - other.weeks[at].daily_calls.sum())
  claim result.fewer == gaps.count(gap => gap < 0)
  claim result.same == gaps.count(gap => gap == 0)
  claim result.more == gaps.count(gap => gap > 0)

  // Every week is counted once.
  claim result.fewer + result.same + result.more == 52

  var lead = Lead {}
  for at in 0..52 {
    (own, others) = (@weeks[at].calls(), other.weeks[at].calls())
    if own < others {
      lead.fewer += 1
    } else if own == others {
      lead.same += 1
    } else {
      lead.more += 1
    }
  }

  lead
}

pub data WorstDay { week: WeekNumber, day: Day, calls: Int }

// Of the year's first `days` days, none has more calls than this one, and every earlier one has
// fewer. If there's no such day, they have no calls.
spec fn Year.is_worst_of(self, days: Int, found: WorstDay?) -> Bool {
  every at in 0..52 {
    every day in 0..7 {
      calls = @weeks[at].daily_calls[day]
      if at * 7 + day < days {
        match found {
          none => calls <= 0
          some(worst) if at * 7 + day < (worst.week - 1) * 7 + Int(worst.day) => calls < worst.calls
          some(worst) => calls <= worst.calls
        }
      }
    }
  }
}

pub fn Year.worst_day(self) -> WorstDay? {
  // It's the day with the most calls, and the earliest of those that tie.
  claim @is_worst_of(364, result)
  claim if result is some(worst) {
    worst.calls > 0 and worst.calls == @weeks[worst.week - 1].daily_calls[Int(worst.day)]
  }

  var worst: WorstDay? = none
  for at in 0..364 {
    // The worst so far is one of the days that have been passed.
    invariant @is_worst_of(at, worst)
    invariant if worst is some(found) { (found.week - 1) * 7 + Int(found.day) < at }

    (week, day) = (at / 7 + 1, Day.all[at % 7])
    calls = @weeks[week - 1].daily_calls[Int(day)]
    if calls > (worst?.calls else 0) { worst = WorstDay { week, day, calls } }
  }

  worst
}

// Ranks the mixes whose years have been worked out, best first.
pub fn rank_by_year(mixes: [SavedMix], known: [Year]) -> List<Standing> {
  // Each of them is there once, with the score of its own year.
  claim is_permutation(result.map(it => it.saved), mixes.filter(it => is_known(it.mix, known)))
  claim every standing in result { has_own_score(standing, known) }

  // No mix is listed below one that it beats over the year.
  claim is_in_order(result)

  // Of two that tie, the one that was saved first is listed first.
  claim ties_follow(result, mixes, standing => standing.saved)

  var standings = List<Standing>()
  for at, saved in mixes {
    invariant standings.map(it => it.saved) == mixes[..at].filter(it => is_known(it.mix, known))
    invariant every standing in standings {
      has_own_score(standing, known) and any from in 0..at { mixes[from] == standing.saved }
    }

    invariant every later in 0..standings.size {
      every earlier in 0..later {
        appears_before(mixes, standings[earlier].saved, standings[later].saved)
      }
    }

    if year_of(saved.mix, known) is some(year) {
      standings.push(Standing { saved, score: year.score() })
    }
  }

  best_first(standings)
}

spec fn is_known(mix: Mix, known: [Year]) -> Bool {
  any year in known { year.mix == mix }
}

spec fn has_own_score(standing: Standing, known: [Year]) -> Bool {
  any year in known {
    year.mix == standing.saved.mix and year.adds_up_to(standing.score)
  }
}

// Scores mixes against weeks of purchases, and ranks them.
import json { Json }
import ./customers { Purchase }
import ./mix { Mix }
import ./replay { replay_week }

// Change in more pieces than this is a fistful. It doesn't stop the till, but nobody likes it, and
// it's the price of a float that's all coins.
pub const handful = 10

pub data Score { daily_calls: List<Int>, fistfuls: Int }

pub fn Score.of(mix: Mix, week: [List<Purchase>]) -> Score {
  // A score counts the calls and the fistfuls in the very replays that the page shows.
  spec replays = replay_week(mix, week)
  claim result.daily_calls.size == week.size
  claim every day in 0..week.size {
    result.daily_calls[day] == replays[day].sales.count(sale => sale.is_call)
  }

  claim result.fistfuls
    == replays.sum(day => day.sales.count(sale => sale.change.counts.sum() > 10))

  days = replay_week(mix, week)
  Score {
    daily_calls: days.map(day => day.call_count()),
    fistfuls: days.sum(day => day.sales.count(sale => sale.change.piece_count() > handful)),
  }
}

// Several weeks' scores as one.
pub fn Score.total(scores: [Score]) -> Score {
  claim result.daily_calls.sum() == scores.sum(score => score.daily_calls.sum())
  claim result.fistfuls == scores.sum(score => score.fistfuls)

  var total = Score { daily_calls: [], fistfuls: 0 }
  for score in scores {
    total.daily_calls.extend(score.daily_calls)
    total.fistfuls += score.fistfuls
  }

  total
}

pub fn Score.calls(self) -> Int { @daily_calls.sum() }

// The fewest calls wins, and ties go to the fewest fistfuls.
pub spec fn is_better(score: Score, other: Score) -> Bool {
  score.daily_calls.sum() < other.daily_calls.sum()
    or (score.daily_calls.sum() == other.daily_calls.sum() and score.fistfuls < other.fistfuls)
}

pub spec fn is_tie(score: Score, other: Score) -> Bool {
  score.daily_calls.sum() == other.daily_calls.sum() and score.fistfuls == other.fistfuls
}

pub fn Score.beats(self, other: Score) -> Bool {
  claim result == is_better(self, other)

  (@calls(), @fistfuls) < (other.calls(), other.fistfuls)
}

pub data SavedMix { name: Text, mix: Mix }
pub SavedMix is Json

pub data Standing { saved: SavedMix, score: Score }

pub spec fn is_in_order(standings: [Standing]) -> Bool {
  every later in 0..standings.size {
    every earlier in 0..later {
      not is_better(standings[later].score, standings[earlier].score)
    }
  }
}

// Standings that tie are in the order that they have in `given`. `entry_of` gives each one's entry
// there.
pub spec fn ties_follow<T: Equal>(
  standings: [Standing],
  given: [T],
  entry_of: fn(Standing) -> T,
) -> Bool {
  every later in 0..standings.size {
    every earlier in 0..later {
      if is_tie(standings[earlier].score, standings[later].score) {
        appears_before(given, entry_of(standings[earlier]), entry_of(standings[later]))
      }
    }
  }
}

// Best first. Mixes that tie stay in the order that they were saved in.
pub fn rank(mixes: [SavedMix], week: [List<Purchase>]) -> List<Standing> {
  // Every mix is there once, and is scored on the same purchases as the others.
  claim is_permutation(result, mixes.map(saved => Standing {
    saved,
    score: Score.of(saved.mix, week),
  }))

  // No mix is listed below one that it beats.
  claim is_in_order(result)

  // Of two that tie, the one that was saved first is listed first.
  claim ties_follow(result, mixes, standing => standing.saved)

  best_first(mixes.map(saved => Standing { saved, score: Score.of(saved.mix, week) }))
}

pub fn best_first(standings: [Standing]) -> List<Standing> {
  claim is_permutation(result, standings) and is_in_order(result)
  claim ties_follow(result, standings, standing => standing)

  standings.sorted_by(standing => (standing.score.calls(), standing.score.fistfuls))
}

// Scores that tie share a place.
pub fn place_of(score: Score, standings: [Standing]) -> Int {
  claim result == 1 + standings.count(standing => is_better(standing.score, score))

  // In a ranking, a score's place is the number of the first row that doesn't beat it. So the
  // places go 1, 1, 3, and a mix that isn't saved yet is promised the place that it would get.
  claim if is_in_order(standings) {
    every at, standing in standings { is_better(standing.score, score) == (at + 1 < result) }
  }

  1 + standings.count(standing => standing.score.beats(score))
}

// Of two mixes in a ranking, the better has the better place, and they share one only if they tie.
pub proof fn places_are_fair(standings: [Standing], one: Int, other: Int) {
  require 0 <= one < standings.size, 0 <= other < standings.size, is_in_order(standings)

  spec score = standings[one].score
  spec other_score = standings[other].score
  claim is_better(score, other_score)
    == (place_of(score, standings) < place_of(other_score, standings))
  claim is_tie(score, other_score)
    == (place_of(score, standings) == place_of(other_score, standings))
}

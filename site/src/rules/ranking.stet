// Scores mixes against a week of purchases, and ranks them.
import json { Json }
import ./customers { Purchase }
import ./mix { Mix }
import ./replay { replay_week }

// Change in more pieces than this is a fistful. It doesn't stop the till, but nobody likes it, and
// it's the price of a float that's all coins.
pub const handful = 10

pub data Score { daily_calls: List<Int>, fistfuls: Int }

pub fn Score.of(mix: Mix, week: [List<Purchase>]) -> Score {
  days = replay_week(mix, week)
  Score {
    daily_calls: days.map(day => day.call_count()),
    fistfuls: days.sum(day => day.sales.count(sale => sale.change.piece_count() > handful)),
  }
}

pub fn Score.calls(self) -> Int { @daily_calls.sum() }

pub fn Score.beats(self, other: Score) -> Bool {
  // Fistfuls only ever settle a tie.
  claim if @calls() != other.calls() { result == (@calls() < other.calls()) }

  (@calls(), @fistfuls) < (other.calls(), other.fistfuls)
}

pub data SavedMix { name: Text, mix: Mix }
pub SavedMix is Json

pub data Standing { saved: SavedMix, score: Score }

// Best first. Mixes that tie stay in the order that they were saved in.
pub fn rank(mixes: [SavedMix], week: [List<Purchase>]) -> List<Standing> {
  // Every mix is there once, and is scored on the same purchases as the others.
  claim is_permutation(result, mixes.map(saved => Standing {
    saved,
    score: Score.of(saved.mix, week),
  }))

  claim every at in 1..result.size { result[at - 1].score.calls() <= result[at].score.calls() }

  standings = mixes.map(saved => Standing { saved, score: Score.of(saved.mix, week) })
  standings.sorted_by(standing => (standing.score.calls(), standing.score.fistfuls))
}

// Scores that tie share a place.
pub fn place_of(score: Score, standings: [Standing]) -> Int {
  1 + standings.count(standing => standing.score.beats(score))
}

// Looks for a better mix by swapping money between two compartments at a time, and keeping each
// swap that helps. It ends when none does, so what it finds needn't be the best of all.
import ./customers { Purchase }
import ./mix { Mix, compartments }
import ./money { Denomination }
import ./ranking { Score }

// Large swaps come first, since they get furthest.
const swap_worths = [10_000, 5_000, 4_000, 2_000, 1_000, 500, 200]

data Swap { from: Denomination, to: Denomination, worth: Int }

fn all_swaps() -> List<Swap> {
  var found = List<Swap>()
  for worth in swap_worths {
    kinds = compartments.filter(kind => worth % kind.pack_worth() == 0)
    for from in reverse kinds {
      for to in reverse kinds {
        if from != to { found.push(Swap { from, to, worth }) }
      }
    }
  }

  found
}

const swaps = all_swaps()

// The work comes in steps, so that the page can draw between them.
pub type Tuner {
  pub readonly best: Mix,
  pub readonly score: Score,
  locked: List<Denomination>,
  week: List<List<Purchase>>,
  tried: Size = 0,
  misses_in_a_row: Size = 0,
}

pub fn Tuner.new(start: Mix, locked: [Denomination], week: [List<Purchase>]) -> Tuner {
  Tuner { best: start, score: Score.of(start, week), locked, week }
}

pub fn Tuner.is_done(self) -> Bool { @misses_in_a_row >= swaps.size }

// Tries one swap.
pub fn Tuner.step(edit self) {
  claim @best.amount == old @best.amount
  claim every kind in @locked { @best.packs_of(kind) == old @best.packs_of(kind) }

  swap = swaps[@tried % swaps.size]
  @tried += 1
  @misses_in_a_row += 1
  if @locked.has(swap.from) or @locked.has(swap.to) { return }

  candidate = @best.with_swap(swap.from, swap.to, swap.worth) else return
  score = Score.of(candidate, @week)
  if score.beats(@score) { (@best, @score, @misses_in_a_row) = (candidate, score, 0) }
}

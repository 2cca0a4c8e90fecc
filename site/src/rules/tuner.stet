// Looks for a better mix by swapping money between two compartments at a time, and keeping each
// swap that helps. It ends when none does, so what it finds needn't be the best of all.
import ./customers { Purchase }
import ./mix { Mix, compartments }
import ./money { Denomination }
import ./ranking { Score, is_better }
import ./year { Year }

// Large swaps come first, since they get furthest.
const swap_worths = [10_000, 5_000, 4_000, 2_000, 1_000, 500, 200]

data Swap { from: Denomination, to: Denomination, worth: Int }

fn all_swaps() -> List<Swap> {
  var found = List<Swap>()
  for worth in swap_worths {
    kinds = compartments.filter(kind => worth % kind.pack_worth() == 0)
    for from in reverse kinds {
      for to in reverse kinds {
        if from != to { found.push(Swap { from, to, worth }) }
      }
    }
  }

  found
}

const swaps = all_swaps()

// There's a swap of each size, between any two compartments where it's whole notes or rolls. The
// sizes are written out again, so that one can't go missing from `swap_worths` unnoticed.
claim every reais in [100, 50, 40, 20, 10, 5, 2] {
  every from in compartments {
    every to in compartments {
      worth = reais * 100
      is_whole = worth % from.pack_worth() == 0 and worth % to.pack_worth() == 0
      swaps.has(Swap { from, to, worth }) == (from != to and is_whole)
    }
  }
}

// What a search judges its mixes by. It's a trait, and not a variant, so that the week's search
// doesn't need the year's Wasm.
pub trait Judge { score(self, mix: Mix) -> Score }

pub data OneWeek { purchases: List<List<Purchase>> }

pub OneWeek is Judge {
  fn score(self, mix: Mix) -> Score {
    claim result == Score.of(mix, @purchases)

    Score.of(mix, @purchases)
  }
}

pub data WholeYear {}

pub WholeYear is Judge {
  fn score(self, mix: Mix) -> Score {
    claim any year: Year { year.mix == mix and year.adds_up_to(result) }

    Year.of(mix).score()
  }
}

// The work comes in steps, so that the page can draw between them.
pub type Tuner<J: Judge> {
  pub readonly best: Mix,
  pub readonly score: Score,
  locked: List<Denomination>,
  judge: J,
  tried: Size = 0,
  misses_in_a_row: Size = 0,
}
  // The score is always that of the best mix.
  claim @score == @judge.score(@best)
  // The swaps that have been tried since the last one that helped don't help this mix.
  claim @misses_in_a_row <= @tried
  claim every turn in @tried - @misses_in_a_row..@tried {
    not helps(swaps[turn % swaps.size], @best, @locked, @judge)
  }

spec fn helps<J: Judge>(swap: Swap, mix: Mix, locked: [Denomination], judge: J) -> Bool {
  not locked.has(swap.from)
    and not locked.has(swap.to)
    and mix.with_swap(swap.from, swap.to, swap.worth) is some(swapped)
    and is_better(judge.score(swapped), judge.score(mix))
}

pub fn Tuner.new(start: Mix, locked: [Denomination], take judge: J) -> Tuner<J> {
  claim result.best == start and result.locked == locked and identical(result.judge, judge)

  Tuner { best: start, score: judge.score(start), locked, judge }
}

pub fn Tuner.is_done(self) -> Bool {
  // It only ends when no swap helps.
  claim if result {
    every swap in swaps { not helps(swap, @best, @locked, @judge) }
  }

  // Each swap had its turn among the last `swaps.size`.
  prove every at in 0..swaps.size {
    if @misses_in_a_row >= swaps.size { not helps(swaps[at], @best, @locked, @judge) }
  } by {
    prove not helps(swaps[last_turn_of(at, @tried) % swaps.size], @best, @locked, @judge)
  }

  @misses_in_a_row >= swaps.size
}

spec fn last_turn_of(at: Int, tried: Int) -> Int {
  require 0 <= at < swaps.size <= tried
  claim tried - swaps.size <= result < tried and result % swaps.size == at

  tried - 1 - (tried - 1 - at) % swaps.size
}

// Tries one swap.
pub fn Tuner.step(edit self) {
  claim @best.amount == old @best.amount
  claim every kind in @locked { @best.packs_of(kind) == old @best.packs_of(kind) }
  claim @locked == old @locked and identical(@judge, old @judge)

  // It either finds a mix that's strictly better, or keeps its mix and comes a step nearer its end.
  claim is_better(@score, old @score)
    or (@best == old @best and @misses_in_a_row == old @misses_in_a_row + 1)

  // It never leaves a mix that's worse than the one it had.
  claim not is_better(@judge.score(old @best), @judge.score(@best))

  swap = swaps[@tried % swaps.size]
  @tried += 1
  @misses_in_a_row += 1
  if @locked.has(swap.from) or @locked.has(swap.to) { return }

  candidate = @best.with_swap(swap.from, swap.to, swap.worth) else return
  score = @judge.score(candidate)
  if score.beats(@score) { (@best, @score, @misses_in_a_row) = (candidate, score, 0) }
}

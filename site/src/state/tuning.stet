// Runs the tuner a little at a time, and moves the sliders as it finds better mixes.
import widgets/toasts
import ../rules/ranking { Score }
import ../rules/tuner { OneWeek, Tuner }
import ./shop
import ./till

const swaps_a_frame = 4

pub action improve() {
  skip if running

  // A press whose release was never heard mustn't hold up the search.
  till.release_all()

  var tuner = Tuner(till.mix, till.locked, OneWeek { purchases: shop.purchases })
  (start, first_score, locked, week) = (till.mix, tuner.score, till.locked, shop.week_number)
  while not tuner.is_done() {
    _ = await Window.next_frame()

    // Whatever the person does meanwhile wins.
    if till.mix != tuner.best or till.locked != locked or shop.week_number != week { return }

    // It waits while a slider is held, so that Undo can give back the drawer from before the drag.
    if till.is_held { continue }

    for _ in 0..swaps_a_frame { tuner.step() }
    if tuner.best != till.mix { till.adjust(tuner.best, is_new_step: till.mix == start) }
  }

  toasts.show(outcome(first_score, tuner.score), duration: 8s)
}

fn outcome(before: Score, after: Score) -> Text {
  if after.calls() < before.calls() {
    "The week's calls fell from {before.calls()} to {after.calls()}. Will it hold up in another week?"
  } else if after.beats(before) {
    "The calls are the same, but fistfuls of change fell from {before.fistfuls} to {after.fistfuls}."
  } else {
    "None of the swaps that were tried did better."
  }
}

// Runs the tuner a little at a time, and moves the sliders as it finds better mixes.
import worker
import widgets/toasts
import ../rules/mix { Mix }
import ../rules/money { Denomination }
import ../rules/ranking { Score }
import ../rules/tuner { OneWeek, Tuner, WholeYear }
import ./judging { Span }
import ./refusals
import ./shop
import ./sliders
import ./till

const swaps_a_frame = 4

pub action improve() {
  skip if running

  // A press whose release was never heard mustn't hold up the search.
  sliders.forget_grabs()
  if judging.is_by_year { await improve_the_year() } else { await improve_the_week() }
}

task stop_when_the_switch_moves {
  restart on judging.span

  improve.stop()
}

fn improve_the_week() {
  var tuner = Tuner(till.mix, till.locked, OneWeek { purchases: shop.purchases })
  (start, first_score, locked, week) = (till.mix, tuner.score, till.locked, shop.week_number)
  earlier_refusals = refusals.count
  while not tuner.is_done() {
    _ = await Window.next_frame()
    if is_overruled(tuner.best, locked) or shop.week_number != week { return }

    // It waits while a slider is held, so that Undo can give back the drawer from before the drag.
    if sliders.is_held { continue }

    for _ in 0..swaps_a_frame { tuner.step() }
    put_in_drawer(tuner.best, start, earlier_refusals)
  }

  toasts.show(outcome(:week, first_score, tuner.score), duration: 8s)
}

// One swap takes several frames to judge, so each is tried in a worker.
fn improve_the_year() {
  (start, locked, earlier_refusals) = (till.mix, till.locked, refusals.count)
  var tuner = await worker.run(() => Tuner(start, locked, WholeYear {})) else return give_up()
  first_score = tuner.score
  while not tuner.is_done() {
    before = tuner
    tuner = await worker.run(() => stepped(before)) else return give_up()

    // A slider may have been grabbed, or the drawer changed, while the worker was busy.
    await until not sliders.is_held or is_overruled(before.best, locked)
    if is_overruled(before.best, locked) { return }
    put_in_drawer(tuner.best, start, earlier_refusals)
  }

  toasts.show(outcome(:year, first_score, tuner.score), duration: 8s)
}

fn stepped(take tuner: Tuner<WholeYear>) -> Tuner<WholeYear> {
  tuner.step()
  tuner
}

// Whatever the person does meanwhile wins.
fn is_overruled(left: Mix, locked: [Denomination]) -> Bool {
  till.mix != left or till.locked != locked
}

// A whole search is one step to undo.
fn put_in_drawer(best: Mix, start: Mix, earlier_refusals: Int) {
  if best == till.mix { return }
  till.adjust(best, :search, is_new_step: till.mix == start)

  // What's refused while a search runs stays, or it would be gone before it could be read.
  if refusals.count == earlier_refusals { refusals.clear() }
}

fn give_up() {
  toasts.show("The search needs a file that didn't load. Try again.", duration: 8s)
}

fn outcome(span: Span, before: Score, after: Score) -> Text {
  if after.calls() < before.calls() {
    doubt = if span == :week { " Will it hold up in another week?" } else { "" }
    "The {span.name}'s calls fell from {before.calls()} to {after.calls()}.{doubt}"
  } else if after.beats(before) {
    calls = if span == :week { "The calls" } else { "The year's calls" }
    "{calls} are the same, but fistfuls of change fell from {before.fistfuls} to {after.fistfuls}."
  } else {
    "None of the swaps that were tried did better."
  }
}

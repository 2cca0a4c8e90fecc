// Runs the tuner a little at a time, and moves the sliders as it finds better mixes.
import worker
import widgets/toasts
import ../rules/customers { WeekNumber }
import ../rules/mix { Mix }
import ../rules/money { Denomination }
import ../rules/ranking { Score }
import ../rules/tuner { Judge, OneWeek, Tuner, WholeYear }
import ./judging { Span }
import ./refusals
import ./shop
import ./sliders
import ./till

const swaps_a_frame = 4

// How things stood when a search began.
data Outset { span: Span, week: WeekNumber, mix: Mix, locked: List<Denomination>, refusals: Int }

pub action improve() {
  skip if running

  // A press whose release was never heard mustn't hold up the search.
  sliders.forget_grabs()
  outset = Outset {
    span: judging.span,
    week: shop.week_number,
    mix: till.mix,
    locked: till.locked,
    refusals: refusals.count,
  }

  match outset.span {
    :week => {
      first = Tuner(outset.mix, outset.locked, OneWeek { purchases: shop.purchases })
      await search(outset, first, swap_in_a_frame)
    }
    :year => {
      first =
        await worker.run(() => Tuner(outset.mix, outset.locked, WholeYear {})) else return give_up()
      await search(outset, first, swap_in_a_worker)
    }
  }
}

task stop_when_the_switch_moves {
  restart on judging.span

  improve.stop()
}

// A week is quick to judge, so its search needs no worker and no Wasm.
fn swap_in_a_frame(take tuner: Tuner<OneWeek>) -> Tuner<OneWeek>? {
  _ = await Window.next_frame()

  // A mix that was found now would land as the slider is let go, ahead of a key that moves it.
  if sliders.is_held { return tuner }
  for _ in 0..swaps_a_frame { tuner.step() }
  tuner
}

// Over a year, one swap would take several frames to judge.
fn swap_in_a_worker(take tuner: Tuner<WholeYear>) -> Tuner<WholeYear>? {
  await worker.run(() => stepped(tuner))
}

fn stepped(take tuner: Tuner<WholeYear>) -> Tuner<WholeYear> {
  tuner.step()
  tuner
}

// `try_swaps` takes the tuner a little further, or gives none if a worker couldn't be loaded.
fn search<J: Judge + Copy>(
  outset: Outset,
  take tuner: Tuner<J>,
  try_swaps: fn(take Tuner<J>) -> Tuner<J>?,
) {
  first_score = copy tuner.score
  while not tuner.is_done() {
    left = tuner.best
    tuner = await try_swaps(tuner) else return give_up()

    // It waits while a slider is held, so that Undo can give back the drawer from before the drag.
    await until not sliders.is_held or is_overruled(outset, left)
    if is_overruled(outset, left) { return }
    if tuner.best != left { put_in_drawer(outset, tuner.best) }
  }

  toasts.show(outcome(outset.span, first_score, tuner.score), duration: 8s)
}

// Whatever the person does meanwhile wins. `left` is the mix that the search left in the drawer.
fn is_overruled(outset: Outset, left: Mix) -> Bool {
  till.mix != left
    or till.locked != outset.locked
    or (outset.span == :week and shop.week_number != outset.week)
}

fn put_in_drawer(outset: Outset, best: Mix) {
  // A whole search is one step to undo.
  till.adjust(best, :search, is_new_step: till.mix == outset.mix)

  // What's refused while a search runs stays, or it would be gone before it could be read.
  if refusals.count == outset.refusals { refusals.clear() }
}

fn give_up() {
  toasts.show("The search needs a file that didn't load. Try again.", duration: 8s)
}

fn outcome(span: Span, before: Score, after: Score) -> Text {
  if after.calls() < before.calls() {
    doubt = if span == :week { " Will it hold up in another week?" } else { "" }
    "The {span.name}'s calls fell from {before.calls()} to {after.calls()}.{doubt}"
  } else if after.beats(before) {
    calls = if span == :week { "The calls" } else { "The year's calls" }
    "{calls} are the same, but fistfuls of change fell from {before.fistfuls} to {after.fistfuls}."
  } else {
    "None of the swaps that were tried did better."
  }
}

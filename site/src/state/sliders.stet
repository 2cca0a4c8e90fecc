// The sliders' moves, whether by the mouse, a finger or the keys.
import ../rules/mix { Packs }
import ../rules/money { Denomination }
import ./refusals
import ./till { Slides }

// The stop at which each slider that's being dragged was grabbed. A drag counts from there, or a
// slider held between two stops would jump back and forth.
var grabbed_at = Map<Denomination, Packs>()

pub live is_held = not @grabbed_at.is_empty()

pub fn can_move(kind: Denomination) -> Bool {
  not till.locked.has(kind) and till.mix.most_of(kind) > 0
}

pub fn grab(kind: Denomination) {
  release(kind)
  @grabbed_at[kind] = till.mix.packs_of(kind)
}

pub fn release(kind: Denomination) {
  forget_grab(kind)
  end_step_unless_held()
}

pub fn forget_grab(kind: Denomination) { @grabbed_at.swap_remove(kind) }

pub fn forget_grabs() { @grabbed_at.clear() }

// A drag's step lasts until it's released. Its first move can come before another slider's blur.
pub fn end_step_unless_held() {
  if till.last_cause is :slides(slides) and not @grabbed_at.has(slides.kind) { till.end_step() }
}

pub fn slide(kind: Denomination, to: Packs) {
  from = @grabbed_at.get(kind) else till.mix.packs_of(kind)
  if try_slide(kind, from, to) { return }

  // A quick drag can jump back past where it began, which is then the nearest stop that works.
  if till.mix.packs_of(kind) != from { _ = try_slide(kind, from, from) }
  refusals.refuse("The unlocked compartments can't make up the difference.", slider: kind)
}

fn try_slide(kind: Denomination, from: Packs, to: Packs) -> Bool {
  slides = slides_of(kind)
  slid = slides.first.slide(kind, from, to, till.locked) else return false

  // A step is in the history for just as long as the drawer is away from where the step began.
  is_recorded = till.mix != slides.step_start
  if slid == slides.step_start and is_recorded {
    till.undo(cause: :slides(slides))
  } else {
    till.adjust(slid, :slides(slides), is_new_step: not is_recorded)
  }

  true
}

// Each move of one slider is worked out from the mix that it started with, even in a later drag. So
// sliding back puts everything back, and odd notes don't pile up on the way.
fn slides_of(kind: Denomination) -> Slides {
  if till.last_cause is :slides(slides) and slides.kind == kind { return slides }
  Slides { kind, first: till.mix, step_start: till.mix }
}

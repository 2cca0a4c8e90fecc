// The mix that's in the drawer, which is kept in the browser.
import json { Json }
import storage
import extra/undo { History }
import ../rules/amount { read_amount }
import ../rules/mix { Mix, Packs, Preset }
import ../rules/money { Denomination }
import ./refusals

pub const usual_amount = 200

data Setup { mix: Mix, locked: List<Denomination> = [] }
Setup is Json

live setup = storage.slot(
  "till",
  Setup { mix: Preset.bank.mix(usual_amount) },
  on.outside_change: forget_history(),
)

// The mix from before some moves of one slider.
data Start { kind: Denomination, mix: Mix }

// Each move of one slider is worked out from the mix that it started with, even in a later drag. So
// sliding back puts everything back, and odd notes don't pile up on the way.
var slide_start: Start? = none

// Where the drag or the run of keys that's under way began. It's one step to undo.
var step_start: Start? = none

// The stop at which each slider that's being dragged was grabbed. A drag counts from there, or a
// slider held between two stops would jump back and forth.
var grabbed_at = Map<Denomination, Packs>()

// Each of several floats in a row is worked out from the mix before the first, so that rounding
// doesn't wear that mix away.
var amount_start: Mix? = none

var history = History<Setup>.new()

pub live mix = @setup.value.mix
pub live locked = @setup.value.locked
pub live is_unreadable = @setup.is_unreadable
pub live can_undo = @history.can_undo()
pub live is_held = not @grabbed_at.is_empty()

pub fn grab(kind: Denomination) {
  release(kind)
  @grabbed_at[kind] = @mix.packs_of(kind)
}

pub fn release(kind: Denomination) {
  forget_grab(kind)
  end_step()
}

pub fn forget_grab(kind: Denomination) { @grabbed_at.swap_remove(kind) }

pub fn forget_grabs() { @grabbed_at.clear() }

// A drag's step lasts until it's released. Its first move can come before another slider's blur.
pub fn end_step() {
  if @step_start is some(step) and not @grabbed_at.has(step.kind) { @step_start = none }
}

pub fn slide(kind: Denomination, to: Packs) {
  from = @grabbed_at.get(kind) else @mix.packs_of(kind)
  if try_slide(kind, from, to) { return }

  // A quick drag can jump back past where it began, which is then the nearest stop that works.
  if @mix.packs_of(kind) != from { _ = try_slide(kind, from, from) }
  refusals.refuse("The unlocked compartments can't make up the difference.", slider: kind)
}

fn try_slide(kind: Denomination, from: Packs, to: Packs) -> Bool {
  (start, step) = (continued(@slide_start, kind), continued(@step_start, kind))
  slid = start.mix.slide(kind, from, to, @locked) else return false

  // A step is in the history for just as long as the drawer is away from where the step began.
  is_recorded = @mix != step.mix
  if slid == step.mix and is_recorded { undo() } else { adjust(slid, is_new_step: not is_recorded) }
  (@slide_start, @step_start) = (start, step)
  true
}

// Keeps a start that's this slider's, and otherwise starts from the drawer as it is.
fn continued(begun: Start?, kind: Denomination) -> Start {
  if begun is some(start) and start.kind == kind { start } else { Start { kind, mix: @mix } }
}

pub fn set_amount(typed: Str) {
  amount = read_amount(typed) else {
    refusals.refuse("Enter whole reais, from 1 to 2000.")
    return
  }

  start = @amount_start else @mix
  resized = start.with_amount(amount, @locked) else {
    refusals.refuse("R$ {amount} can't be made with those compartments locked.")
    return
  }

  adjust(resized)
  @amount_start = start
}

pub fn toggle_lock(kind: Denomination) {
  others = @locked.filter(other => other != kind)
  change_to(Setup { mix: @mix, locked: if @locked.has(kind) { others } else { others + [kind] } })
}

// It leaves the refusal to the search, which knows whether that came while it ran.
pub fn take_from_search(found: Mix, is_new_step: Bool) {
  set(Setup { mix: found, locked: @locked }, is_new_step)
}

// Takes a mix that was worked out with the locks in mind, and so keeps them.
fn adjust(adjusted: Mix, is_new_step: Bool = true) {
  change_to(Setup { mix: adjusted, locked: @locked }, is_new_step)
}

// Replaces the whole mix, so the locks go too.
pub fn load(loaded: Mix) { change_to(Setup { mix: loaded }) }

pub fn undo() {
  var earlier = copy @setup.value
  if @history.undo(edit earlier) { change_to(earlier, is_new_step: false) }
}

// Undo mustn't erase what another tab has done, and a refusal was about the drawer that's gone.
fn forget_history() {
  (@slide_start, @step_start, @amount_start) = (none, none, none)
  refusals.clear()
  @history.clear()
}

fn change_to(next: Setup, is_new_step: Bool = true) {
  refusals.clear()
  set(next, is_new_step)
}

fn set(next: Setup, is_new_step: Bool) {
  if is_new_step and next != @setup.value { @history.record(@setup.value) }
  if next != @setup.value { @amount_start = none }
  (@slide_start, @step_start) = (none, none)
  @setup.set(next)
}

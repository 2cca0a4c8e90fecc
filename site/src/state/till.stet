// The mix that's in the drawer, which is kept in the browser, and Undo. `change_to` says what each
// change ends.
import json { Json }
import storage
import extra/undo { History }
import ../rules/mix { Mix, Preset }
import ../rules/money { Denomination }
import ./refusals

pub const usual_amount = 200

data Setup { mix: Mix, locked: List<Denomination> = [] }
Setup is Json

live setup = storage.slot(
  "till",
  Setup { mix: Preset.bank.mix(usual_amount) },
  on.outside_change: start_afresh(),
)

// Moves of one slider, which began at the mix `first`. The drag or the run of keys that's under way
// began at `step_start`.
pub data Slides { kind: Denomination, first: Mix, step_start: Mix }

// What set the drawer. A slider and a row of floats each carry the mix that they began with.
pub type Cause = slides(Slides) | floats(first: Mix) | search | other

pub var last_cause = Cause.other

var history = History<Setup>.new()

pub live mix = @setup.value.mix
pub live locked = @setup.value.locked
pub live is_unreadable = @setup.is_unreadable
pub live can_undo = @history.can_undo()

// Takes a mix that was worked out with the locks in mind, and so keeps them.
pub fn adjust(adjusted: Mix, cause: Cause, is_new_step: Bool = true) {
  change_to(Setup { mix: adjusted, locked: @locked }, cause, is_new_step)
}

// Replaces the whole mix, so the locks go too.
pub fn load(loaded: Mix) { change_to(Setup { mix: loaded }, :other) }

pub fn toggle_lock(kind: Denomination) {
  others = @locked.filter(other => other != kind)
  toggled = if @locked.has(kind) { others } else { others + [kind] }
  change_to(Setup { mix: @mix, locked: toggled }, :other)
}

pub fn undo(cause: Cause = :other) {
  var earlier = copy @setup.value
  if @history.undo(edit earlier) { change_to(earlier, cause, is_new_step: false) }
}

// The slider's next move will be a new step.
pub fn end_step() {
  if @last_cause is :slides(slides) { @last_cause = :slides(Slides { ..slides, step_start: @mix }) }
}

fn change_to(next: Setup, cause: Cause, is_new_step: Bool = true) {
  is_changed = next != @setup.value
  if is_new_step and is_changed { @history.record(@setup.value) }

  // Each cause ends the one before, except that only a real change ends a row of floats.
  if is_changed or @last_cause is not :floats(_) { @last_cause = cause }

  // The search clears a refusal itself, unless that came while it ran.
  if cause != :search { refusals.clear() }
  @setup.set(next)
}

// Another tab has set the drawer. Undo mustn't erase that, and all the rest was about the drawer
// that's gone.
fn start_afresh() {
  @history.clear()
  @last_cause = :other
  refusals.clear()
}

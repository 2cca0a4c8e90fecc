// The mix that's in the drawer, which is kept in the browser.
import json { Json }
import storage
import extra/undo { History }
import ../rules/amount { read_amount }
import ../rules/mix { Mix, Packs, Preset }
import ../rules/money { Denomination }

pub const usual_amount = 200

data Setup { mix: Mix, locked: List<Denomination> = [] }
Setup is Json

live setup = storage.slot(
  "till",
  Setup { mix: Preset.bank.mix(usual_amount) },
  on.outside_change: forget_history(),
)

// Each move of one slider is worked out from the mix that it started with. So sliding back puts
// everything back, and odd notes don't pile up on the way.
data SlideStart { kind: Denomination, mix: Mix }
var slide_start: SlideStart? = none

var history = History<Setup>.new()

// Why the last thing that was asked for couldn't be done, if it couldn't.
pub var refusal = ""

pub live mix = @setup.value.mix
pub live locked = @setup.value.locked
pub live is_unreadable = @setup.is_unreadable
pub live can_undo = @history.can_undo()

pub fn slide(kind: Denomination, from: Packs, to: Packs) {
  if try_slide(kind, from, to) { return }

  // A quick drag can jump back past where it began, which is then the nearest stop that works.
  if @mix.packs_of(kind) != from { _ = try_slide(kind, from, from) }
  @refusal = "The unlocked compartments can't make up the difference."
}

fn try_slide(kind: Denomination, from: Packs, to: Packs) -> Bool {
  begun: Mix? = if @slide_start?.kind == kind { @slide_start?.mix } else { none }
  start = begun else @mix
  slid = start.slide(kind, from, to, @locked) else return false

  // A slide has one step in the history for just as long as it's away from its start.
  if slid == start and @mix != start { undo() } else { adjust(slid, is_new_step: @mix == start) }
  @slide_start = SlideStart { kind, mix: start }
  true
}

pub fn set_amount(typed: Str) {
  amount = read_amount(typed) else {
    @refusal = "Enter whole reais, from 1 to 2000."
    return
  }

  resized = @mix.with_amount(amount, @locked) else {
    @refusal = "R$ {amount} can't be made with those compartments locked."
    return
  }

  adjust(resized)
}

pub fn toggle_lock(kind: Denomination) {
  others = @locked.filter(other => other != kind)
  change_to(Setup { mix: @mix, locked: if @locked.has(kind) { others } else { others + [kind] } })
}

// Takes a mix that was worked out with the locks in mind, and so keeps them.
pub fn adjust(adjusted: Mix, is_new_step: Bool = true) {
  change_to(Setup { mix: adjusted, locked: @locked }, is_new_step)
}

// Replaces the whole mix, so the locks go too.
pub fn load(loaded: Mix) { change_to(Setup { mix: loaded }) }

pub fn undo() {
  var earlier = copy @setup.value
  if @history.undo(edit earlier) { change_to(earlier, is_new_step: false) }
}

// Undo mustn't erase what another tab has done, and a refusal was about the drawer that's gone.
fn forget_history() {
  @slide_start = none
  @refusal = ""
  @history.clear()
}

fn change_to(next: Setup, is_new_step: Bool = true) {
  if is_new_step and next != @setup.value { @history.record(@setup.value) }
  @slide_start = none
  @refusal = ""
  @setup.set(next)
}

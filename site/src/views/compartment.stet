import icons { Icon }
import ../rules/money { Denomination, reais_text }
import ../state/till
import ./piece { Piece }
import ./slider { Slider }

// The parts of a compartment that other views measure, by their classes.
pub type Part = well | handle | piece

pub fn selector_of(kind: Denomination, part: Part) -> Text {
  ".compartment.money-{kind.name} .{part.name}"
}

// Draws one compartment of the tray.
pub view Compartment(kind: Denomination) {
  live packs = till.mix.packs_of(kind)
  live most = till.mix.most_of(kind)
  live is_locked = till.locked.has(kind)
  live unit: Text = if kind.is_coin() { "roll" } else { "note" }
  live packs_text = @packs.with_noun(@unit, "{@unit}s")

  <div class="compartment money-{kind.name}" class.rolls={kind.is_coin()} class.locked={@is_locked}>
    <div class="well" style.--packs="{@packs}" style.--most="{max(@most, 1)}">
      <div class="pile"></div>
      <div class="handle" aria-hidden="true"><Piece kind={kind}/></div>
      <Slider
        kind={kind}
        class="slider"
        aria-label="{kind.label} {@unit}s"
        aria-valuetext={@packs_text}
      />
    </div>
    <span class="packs">{@packs_text}</span>
    <span class="worth">{reais_text(till.mix.worth_of(kind))}</span>
    <button
      class="plain lock"
      aria-label="Lock {kind.label}"
      aria-pressed={@is_locked}
      data-tip="Hold this while you slide the others"
      on.click={till.toggle_lock(kind)}
    >
      <Icon name={if @is_locked { icons.lock } else { icons.lock_open }}/>
    </button>
  </div>
}

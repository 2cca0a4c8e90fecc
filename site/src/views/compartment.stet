import icons { Icon }
import ../rules/mix { Packs }
import ../rules/money { Denomination, reais_text }
import ../state/till
import ./piece { Piece }

const sliding_keys: List<Text> = [
  "ArrowUp", "ArrowDown", "ArrowLeft", "ArrowRight", "PageUp", "PageDown", "Home", "End",
]

// One compartment of the tray. Its stack is drawn under a real slider, which takes the pointer and
// keys.
pub view Compartment(kind: Denomination) {
  live packs = till.mix.packs_of(kind)
  live most = till.mix.most_of(kind)
  live is_locked = till.locked.has(kind)
  live unit: Text = if kind.is_coin() { "roll" } else { "note" }
  live packs_text = @packs.with_noun(@unit, "{@unit}s")

  // A drag counts from where it began, or a slider held between two stops would jump back and
  // forth. The slider doesn't hear every release, so a key that moves it ends the drag too.
  var grabbed_at: Packs? = none

  <div class="compartment money-{kind.name}" class.rolls={kind.is_coin()} class.locked={@is_locked}>
    <div class="well" style.--packs="{@packs}" style.--most="{max(@most, 1)}">
      <div class="pile"></div>
      <div class="handle" aria-hidden="true"><Piece kind={kind}/></div>
      <input
        type="range"
        min="0"
        max={@most}
        value={@packs}
        disabled={@is_locked or @most == 0}
        aria-label="{kind.label} {@unit}s"
        aria-valuetext={@packs_text}
        on.pointerdown={@grabbed_at = @packs}
        on.pointerup={@grabbed_at = none}
        on.pointercancel={@grabbed_at = none}
        on.keydown={if sliding_keys.has(event.key) { @grabbed_at = none }}
        on.input={till.slide(kind, @grabbed_at else @packs, value)}
      />
    </div>
    <span class="packs">{@packs_text}</span>
    <span class="worth">{reais_text(till.mix.worth_of(kind))}</span>
    <button
      class="plain lock"
      aria-label="Lock {kind.label}"
      aria-pressed={@is_locked}
      data-tip="Hold this while you slide the others"
      on.click={till.toggle_lock(kind)}
    >
      <Icon name={if @is_locked { icons.lock } else { icons.lock_open }}/>
    </button>
  </div>
}

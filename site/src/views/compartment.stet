import icons { Icon }
import ../rules/money { Denomination, reais_text }
import ../state/till
import ./piece { Piece }

const sliding_keys: List<Text> = [
  "ArrowUp", "ArrowDown", "ArrowLeft", "ArrowRight", "PageUp", "PageDown", "Home", "End",
]

// One compartment of the tray. Its stack is drawn under a real slider, which takes the pointer and
// keys.
pub view Compartment(kind: Denomination) {
  live packs = till.mix.packs_of(kind)
  live most = till.mix.most_of(kind)
  live is_locked = till.locked.has(kind)
  live is_disabled = @is_locked or @most == 0
  live unit: Text = if kind.is_coin() { "roll" } else { "note" }
  live packs_text = @packs.with_noun(@unit, "{@unit}s")

  <div class="compartment money-{kind.name}" class.rolls={kind.is_coin()} class.locked={@is_locked}>
    <div class="well" style.--packs="{@packs}" style.--most="{max(@most, 1)}">
      <div class="pile"></div>
      <div class="handle" aria-hidden="true"><Piece kind={kind}/></div>
      <input
        type="range"
        min="0"
        max={@most}
        value={@packs}
        disabled={@is_disabled}
        aria-label="{kind.label} {@unit}s"
        aria-valuetext={@packs_text}
        on.pointerdown={if event.button == 0 and not @is_disabled { till.grab(kind) }}
        on.pointerup={till.release(kind)}
        on.pointercancel={till.release(kind)}
        // The slider doesn't hear every release, so a key mustn't count from an old grab.
        on.keydown={if sliding_keys.has(event.key) { till.forget_grab(kind) }}
        on.blur={till.end_step()}
        on.input={till.slide(kind, value)}
      />
    </div>
    <span class="packs">{@packs_text}</span>
    <span class="worth">{reais_text(till.mix.worth_of(kind))}</span>
    <button
      class="plain lock"
      aria-label="Lock {kind.label}"
      aria-pressed={@is_locked}
      data-tip="Hold this while you slide the others"
      on.click={till.toggle_lock(kind)}
    >
      <Icon name={if @is_locked { icons.lock } else { icons.lock_open }}/>
    </button>
  </div>
}

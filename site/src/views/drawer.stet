import icons { Icon }
import ../rules/mix { Preset, compartments }
import ../rules/money { Denomination, reais_text }
import ../state/floats
import ../state/judging
import ../state/refusals
import ../state/shop
import ../state/till
import ../state/tuning
import ./compartment { Compartment }
import ./reason { Reason }

pub view Drawer() {
  <section class="drawer dark" aria-label="The opening drawer">
    <div class="display">
      <label>
        "Float in reais"
        // The value is text, since Stet wouldn't read a number as Brazilian money.
        <input inputmode="numeric" value="{till.mix.amount}" on.change={floats.enter(value)}/>
      </label>
      <CallCounter label="{shop.day.short_label()} calls" calls={shop.today.call_count()}/>
      <CallCounter label="Week's calls" calls={shop.week.sum(day => day.call_count())}/>
    </div>
    <TrayRow title="Notes" kinds={compartments.filter(kind => not kind.is_coin())}/>
    <TrayRow title="Rolls of 20 coins" kinds={compartments.filter(kind => kind.is_coin())}/>
    <p class="hint" role="status">
      if tuning.improve.running and judging.is_by_year {
        <span class="spinner" aria-hidden="true"></span>
        "Looking for a mix that's better over the whole year…"
      } else if till.is_unreadable {
        <strong>"The drawer that was kept in this browser couldn't be read."</strong>
      } else {
        "Drag a note or a coin. The others move to keep the total."
      }
    </p>
    <Keys/>
    if refusals.shown is some(refusal) { <Reason refusal={refusal}/> }
  </section>
}

view Keys() {
  <div class="keys">
    for preset in Preset.all {
      <button class="small" on.click={till.load(preset.mix(till.mix.amount))}>
        {preset.label}
      </button>
    }
    <div class="actions">
      <button disabled={not till.can_undo} on.click={till.undo()}>
        <Icon name={icons.undo_2}/>"Undo"
      </button>
      <button
        class="improve"
        aria-describedby="goes-by"
        on.click={if tuning.improve.running { tuning.improve.stop() } else { tuning.improve() }}
      >
        if tuning.improve.running {
          <Icon name={icons.square}/> "Stop looking"
        } else {
          <Icon name={icons.sparkles}/> "Find a better mix"
        }
      </button>
      <small id="goes-by">"Goes by " <strong>"the {judging.span.name}"</strong></small>
    </div>
  </div>
}

view CallCounter(label: Str, calls: Int) {
  <label>{label} <output class.ringing={calls > 0}>"{calls}"</output></label>
}

view TrayRow(title: Str, kinds: List<Denomination>) {
  <h2>
    {title} <span class="subtotal">{reais_text(kinds.sum(kind => till.mix.worth_of(kind)))}</span>
  </h2>
  <div class="tray">
    for kind in kinds { <Compartment kind={kind}/> }
  </div>
}

// The sale that's under the playhead, piece by piece.
import icons { Icon }
import ../rules/customers { clock_text }
import ../rules/money { Cash, price_text, reais_text }
import ../rules/replay { Sale }
import ../state/playhead
import ../state/shop
import ./piece { Piece }

pub view Counter() {
  live served = shop.today.served_by(playhead.minute)
  live latest = shop.today.sales.get(@served - 1)

  <section class="counter" class.stopped={@latest?.is_call else false} aria-label="At the counter">
    <header>
      <button class="primary small play" on.click={playhead.play_or_pause()}>
        if playhead.is_playing {
          <Icon name={icons.pause}/> "Pause"
        } else {
          <Icon name={icons.play}/> "Play the day"
        }
      </button>
      <StepButton label="Previous customer" to={@served - 2}>
        <Icon name={icons.chevron_left}/>
      </StepButton>
      <StepButton label="Next customer" to={@served}><Icon name={icons.chevron_right}/></StepButton>
      <h3>
        if @latest is some(sale) {
          "{clock_text(sale.purchase.minute)} · Customer {@served} spends {price_text(sale.purchase.price)}"
        } else {
          "Waiting for the first customer"
        }
      </h3>
    </header>
    if @latest is some(sale) {
      <div class="heaps">
        <Heap
          title="Hands over {price_text(sale.purchase.paid.total())}"
          cash={sale.purchase.paid}
        />
        <Heap title="Gets back {price_text(sale.change.total())}" cash={sale.change}/>
      </div>
      <p class="remark">{remark(sale)}</p>
      if sale.is_call {
        <div class="delivery"><Heap title="The safe sends" cash={sale.from_safe}/></div>
      }
    } else {
      <Heap
        title="The drawer opens with {reais_text(shop.today.opening.total())}"
        cash={shop.today.opening}
      />
    }
  </section>
}

// Goes to the sale with this index.
view StepButton(label: Str, to: Int, children: view()) {
  live target = shop.today.sales.get(to)?.purchase.minute

  <button
    class="icon small"
    aria-label={label}
    data-tip={label}
    disabled={@target is none}
    on.click={if @target is some(minute) { playhead.move_to(minute) }}
  >
    children()
  </button>
}

view Heap(title: Str, cash: Cash) {
  <div class="heap">
    <h4>{title}</h4>
    <ul>
      for kind in cash.kinds() {
        <li>
          <Piece kind={kind}/> if cash.count(kind) > 1 { "×{cash.count(kind)}" }
        </li>
      }
    </ul>
  </div>
}

fn remark(sale: Sale) -> Text {
  if sale.is_call {
    return "The till stops: nothing in the drawer adds up to {price_text(sale.purchase.owed())}."
  }

  if sale.purchase.owed() == 0 { return "The exact money. Obrigada!" }
  pieces = sale.change.piece_count().with_noun("piece", "pieces")
  if sale.is_makeshift() {
    return "The usual change isn't there, so the operator makes do with {pieces}."
  }

  "The usual change, in {pieces}."
}

import icons { Icon }
import ../rules/customers { clock_text, closing, opening }
import ../rules/levels { Stretch, levels }
import ../rules/money { Denomination }
import ../state/playhead
import ../state/shop
import ./piece { Piece }

const day_length = closing - opening

// A lane for each denomination, with the calls and the playhead drawn across them all.
pub view Chart() {
  live drawer = shop.today.drawer_at(playhead.minute)

  <figure>
    <div class="headings">
      <span class="clock">{clock_text(playhead.minute)}</span><span>"peak"</span>
    </div>
    <div class="lanes">
      for kind in Denomination.all { <Lane kind={kind} count={@drawer.count(kind)}/> }
      <Timeline/>
    </div>
    <div class="hours" aria-hidden="true">
      for minute in opening..=closing by 120 {
        <span style.left="{percent_of_day(minute)}%">"{minute / 60}h"</span>
      }
    </div>
    <figcaption>
      <span>"Pieces in the drawer, each lane to its own scale."</span>
      <span><span class="swatch"></span>"None left"</span>
      <span><Icon name={icons.bell}/>"Call for change"</span>
    </figcaption>
  </figure>
}

view Lane(kind: Denomination, count: Int) {
  live stretches = levels(shop.today, kind)
  live peak = @stretches.map(stretch => stretch.count).max() else 0

  // The two largest notes aren't part of any float, so having none isn't a shortage.
  live shortages = @stretches.filter(stretch => stretch.count == 0 and kind.room > 0)

  <div class="lane money-{kind.name}">
    <Piece kind={kind}/>
    <div class="plot">
      for at, stretch in @shortages key at {
        <span
          class="shortage"
          style.left="{percent_of_day(stretch.from)}%"
          style.right="{100.0 - percent_of_day(stretch.to)}%"
        ></span>
      }
      // The drawing's units are minutes and pieces. The style sheet turns it the right way up.
      <svg
        viewBox="{opening} 0 {day_length} {max(@peak, 1)}"
        preserveAspectRatio="none"
        role="img"
        aria-label={describe(kind, @stretches)}
      >
        <path d={outline(@stretches)}/>
      </svg>
    </div>
    <span class="count" class.gone={count == 0 and kind.room > 0}>"{count}"</span>
    <span class="peak">"{@peak}"</span>
  </div>
}

view Timeline() {
  <div class="timeline">
    <input
      type="range"
      aria-label="Time of day"
      aria-valuetext={clock_text(playhead.minute)}
      min={opening}
      max={closing}
      value={playhead.minute}
      on.input={playhead.move_to(value)}
    />
    if playhead.is_playing {
      <span class="future" style.left="{percent_of_day(playhead.minute)}%"></span>
    }
    <span class="playhead" style.left="{percent_of_day(playhead.minute)}%"></span>
    for minute in shop.today.call_minutes() {
      <div
        class="call"
        class.ringing={playhead.is_playing and minute == playhead.minute}
        style.left="{percent_of_day(minute)}%"
      >
        <button
          class="plain"
          aria-label="Call at {clock_text(minute)}"
          on.click={playhead.move_to(minute)}
        >
          <Icon name={icons.bell}/>
        </button>
      </div>
    }
  </div>
}

fn percent_of_day(minute: Int) -> F64 { F64(minute - opening) * 100.0 / F64(day_length) }

fn outline(stretches: [Stretch]) -> Text {
  steps = stretches.map(stretch => "V{stretch.count} H{stretch.to}")
  "M{opening} 0 {steps.join(" ")} V0"
}

fn describe(kind: Denomination, stretches: [Stretch]) -> Text {
  empty =
    stretches.first_where(stretch => stretch.count == 0) else return "{kind.label} lasts all day"
  if empty.from == opening { return "{kind.label} starts empty" }
  "{kind.label} first runs out at {clock_text(empty.from)}"
}

// The time of day that's being looked at, and playing the day through.
import ../rules/customers { closing, opening }
import ./shop

const time_for_a_minute = 30ms
const time_for_a_call = 2s

var chosen: Int? = none

live call_minutes = shop.today.call_minutes()

// Until a time is chosen, the playhead stays on the day's first call.
pub live minute = @chosen else @call_minutes.first() else closing
pub live is_playing = play.running

pub fn move_to(minute: Int) {
  play.stop()
  @chosen = minute
}

pub fn play_or_pause() {
  if play.running { play.stop() } else { play() }
}

action play() {
  skip if running

  start = if @chosen is some(paused) and paused < closing { paused + 1 } else { opening }
  for now in start..=closing {
    @chosen = now
    await sleep(if @call_minutes.has(now) { time_for_a_call } else { time_for_a_minute })
  }
}

task start_each_day_afresh {
  restart on shop.day, shop.week_number

  play.stop()
  @chosen = none
}

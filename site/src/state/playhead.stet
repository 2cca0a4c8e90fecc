// The time of day that's being looked at.
import ../rules/customers { closing }
import ./shop

var chosen: Int? = none

// Until a time is chosen, the playhead stays on the day's first call.
pub live minute = @chosen else shop.today.calls().first()?.purchase.minute else closing

pub fn move_to(minute: Int) { @chosen = minute }

task start_each_day_afresh {
  restart on shop.day, shop.week_number

  @chosen = none
}

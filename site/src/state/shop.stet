// Which customers are being replayed, and how the drawer's mix does against them.
import json { Json }
import storage
import ../rules/customers { Day, WeekNumber }
import ../rules/replay { replay_week }
import ./till

data Calendar { week: WeekNumber = 1, day: Day = :wednesday }
Calendar is Json

live calendar = storage.slot("calendar", Calendar {})

pub live week_number = @calendar.value.week
pub live day = @calendar.value.day
pub live purchases = customers.week_of_purchases(@week_number)
pub live week = replay_week(till.mix, @purchases)
pub live today = @week[Int(@day)]

pub fn show(week: WeekNumber, day: Day) { @calendar.set(Calendar { week, day }) }

pub fn show_day(day: Day) { show(@week_number, day) }

pub fn show_week(week: WeekNumber) { show(week, @day) }

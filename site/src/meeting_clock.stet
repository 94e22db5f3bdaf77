import locale
import time { Date, TimeOfDay }
import ../../share/calendar { board_zone }

// The minute that it is now where the board meets, if `date` is today there.
pub fn time_now_on(date: Date) -> TimeOfDay? {
  now = Clock.now()
  local = now + try locale.utc_offset(now, zone: board_zone)
  if time.date(local) != date { return none }
  TimeOfDay { ..time.time_of_day(local), second: 0, ms: 0 }
}

import locale
import time { Date, TimeOfDay }
import ../../share/calendar { board_zone }
import ../../src/minutes { Minutes }

// The minute that it is now where the board meets, if `date` is today there.
pub fn time_now_on(date: Date) -> TimeOfDay? {
  now = Clock.now()
  local = now + try locale.utc_offset(now, zone: board_zone)
  if time.date(local) != date { return none }
  TimeOfDay { ..time.time_of_day(local), second: 0, ms: 0 }
}

// For a new note. When minutes are written up afterwards, it carries on from the last entry.
pub fn suggested_time(meeting: Minutes) -> TimeOfDay? {
  if time_now_on(meeting.heading.date) is some(now) { now } else { meeting.entries.last()?.at }
}

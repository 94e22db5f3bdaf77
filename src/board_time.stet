import time { Date }
import tzdata
import zone { LocalTime }
import ../share/calendar { board_zone }

// What the clock and the calendar show where the board meets, which in summer isn't UTC.
pub fn local(now: Moment) -> LocalTime {
  tzdata.load(board_zone)?.to_local(now) else panic("the board's time zone is unknown")
}

pub fn today(now: Moment) -> Date { local(now).date }

expect today(time.parse("2027-06-30T23:30:00Z") else never) == Date { year: 2027, month: 7, day: 1 }

import time { Date }
import tzdata
import ../share/calendar { board_zone }

// The date where the board meets, which near midnight isn't always the date in UTC.
pub fn today(now: Moment) -> Date {
  tzdata.load(board_zone)?.to_local(now).date else panic("the board's time zone is unknown")
}

expect today(time.parse("2027-06-30T23:30:00Z") else never) == Date { year: 2027, month: 7, day: 1 }

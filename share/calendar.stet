// Dates and times as the minute book writes them, on the page and in the server's messages.
import time { Date, TimeOfDay }

// This decides when a day begins, for a trustee's term and for a meeting.
pub const board_zone = "Europe/London"

pub fn day_text(day: Date) -> Text { "{day.day} {time.month_names[day.month - 1]} {day.year}" }

pub fn clock_text(at: TimeOfDay) -> Text { "{at.hour.zero_pad(2)}:{at.minute.zero_pad(2)}" }

expect day_text(Date { year: 2027, month: 12, day: 3 }) == "3 December 2027"
expect clock_text(TimeOfDay { hour: 9, minute: 5, second: 0, ms: 0 }) == "09:05"

// When a motion applies. Anyone may see this, even for closed business, so the review day is kept
// apart from it.
import time { Date }

pub data Timing { first_day: Date? = none, last_day: Date? = none, is_one_off: Bool = false }

// A blank first day means the meeting's date.
pub fn Timing.start(self, meeting_date: Date) -> Date { @first_day else meeting_date }

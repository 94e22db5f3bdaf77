// The days that a motion may have.
import time { Date }
import ../share/calendar { clock_text, day_text }
import ../share/proceedings { Motion }
import ../share/timing { Timing }
import ./book { Meeting }

// Why the days of one of its motions are refused, or none if they're all allowed.
pub fn first_fault(meeting: Meeting) -> Text? {
  claim (result is none) == every entry in meeting.entries {
    if entry.event is :motion(motion) { are_allowed(motion, meeting.heading.date) }
  }

  for entry in meeting.entries {
    if entry.event is :motion(motion) and fault_of(motion, meeting.heading.date) is some(fault) {
      return "The motion at {clock_text(entry.at)} {fault}."
    }
  }

  none
}

// This never names the review day, which may be hidden from whoever is changing the minutes.
fn fault_of(motion: Motion, date: Date) -> Text? {
  Timing { first_day, last_day, is_one_off } = motion.timing
  has_later_day = last_day is not none or motion.review_day is not none
  if motion.ends?.how == :cancels and (has_later_day or is_one_off) {
    return "is a cancellation, so it can have only a first day, and can't be a one-off"
  }

  if is_one_off and (has_later_day or first_day is not none) {
    return "is a one-off, so it can't have a first day, a last day or a review day"
  }

  start = motion.timing.start(date)
  if start < date {
    return "can't have its first day, {day_text(start)}, before the meeting's date, {day_text(date)}"
  }

  start_name: Str = if first_day is none { "the meeting's date" } else { "its first day" }
  if last_day is some(last) and last < start {
    return "can't have its last day, {day_text(last)}, before {start_name}, {day_text(start)}"
  }

  review = try motion.review_day
  if review < start {
    return "can't have its review day before {start_name}, {day_text(start)}"
  }

  if last_day is some(last) and last < review {
    return "can't have its review day after its last day, {day_text(last)}"
  }

  none
}

spec fn are_allowed(motion: Motion, date: Date) -> Bool {
  Timing { first_day, last_day, is_one_off } = motion.timing
  first = first_day else date
  review = motion.review_day else first
  last = last_day else review
  has_only_first_day = last_day is none and motion.review_day is none
  date <= first <= review <= last
    and (not is_one_off or (has_only_first_day and first_day is none))
    and (motion.ends?.how != :cancels or (has_only_first_day and not is_one_off))
}

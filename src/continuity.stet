// Proofs of the harm that a decision's days must never do. Nothing calls them.
//
// register.stet proves that the lists, and the days that they show, go by `is_in_force`.
import time { Date }
import ./standing {
  Decisions, ends, is_called_off, is_in_force, names, origin_of, start, target_of,
}

// The first condition covers every decision that the register lists as of that day.
pub proof fn one_at_a_time(saved: Decisions, as_of: Date, day: Date, first: Int, second: Int) {
  require is_made_by(saved, first, as_of), is_made_by(saved, second, as_of)
  require is_in_force(saved, as_of, first, day), is_in_force(saved, as_of, second, day)
  claim first == second or origin_of(saved, first) != origin_of(saved, second)
}

pub proof fn only_on_its_own_days(saved: Decisions, as_of: Date, day: Date, number: Int) {
  require is_in_force(saved, as_of, number, day)
  claim saved.row(number) is some(decision)
    and decision.date <= day
    and (decision.timing.first_day else day) <= day <= (decision.timing.last_day else day)
    and not decision.timing.is_one_off
    and decision.ends?.how != :cancels
}

// What was in force on a day is the same once later meetings' minutes are approved, and whichever
// later day the register is read as of.
pub proof fn the_past_holds_still(
  saved: Decisions,
  as_of: Date,
  grown: Decisions,
  grown_as_of: Date,
  day: Date,
  number: Int,
) {
  require day <= as_of, day <= grown_as_of, only_adds_later_meetings(saved, grown, day)
  claim is_in_force(saved, as_of, number, day) == is_in_force(grown, grown_as_of, number, day)

  prove every n, _ in saved.contents() { origin_of(saved, n) == origin_of(grown, n) } by {
    histories_hold_still(saved, grown, day, n)
  }

  // Whatever had begun by that day was in the old book, and is called off in both or in neither.
  prove every n, decision in grown.contents() {
    if start(decision) <= day {
      saved.row(n) == decision
        and decision.date <= day
        and is_called_off(saved, as_of, decision) == is_called_off(grown, grown_as_of, decision)
    }
  }

  prove every n, later in grown.contents() {
    if start(later) <= day and grown.row(number) is some(decision) and start(decision) <= day {
      ends(saved, as_of, n, number) == ends(grown, grown_as_of, n, number)
    }
  }
}

proof fn histories_hold_still(saved: Decisions, grown: Decisions, day: Date, number: Int) {
  require only_adds_later_meetings(saved, grown, day), saved.row(number) is not none
  decreases max(number, 0)
  claim origin_of(saved, number) == origin_of(grown, number)

  if target_of(saved, number) is some(earlier) {
    prove names(grown, number, earlier) and target_of(grown, number) == earlier
    if 0 < earlier < number { histories_hold_still(saved, grown, day, earlier) }
  } else {
    prove if target_of(grown, number) is some(newer) {
      not names(saved, number, newer) and number < newer
    }
  }
}

// Each new decision has a higher number than the old ones, and was made after `day`.
spec fn only_adds_later_meetings(saved: Decisions, grown: Decisions, day: Date) -> Bool {
  (every number, decision in saved.contents() { grown.row(number) == decision })
    and every number, decision in grown.contents() {
      saved.row(number) is not none
        or (day < decision.date and every old_number, _ in saved.contents() { old_number < number })
    }
}

spec fn is_made_by(saved: Decisions, number: Int, as_of: Date) -> Bool {
  saved.row(number) is some(decision) and decision.date <= as_of
}

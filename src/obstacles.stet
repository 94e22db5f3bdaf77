// What has to be put right before a meeting's minutes can be approved.
import calls
import zone { LocalTime }
import ../share/calendar { clock_text, day_text }
import ./book { Meeting }
import ./state { State }
import ./succession

pub fn find(db: State, id: Str, meeting: Meeting, clock: LocalTime) -> List<Text> {
  claim if meeting.stage is :approved { result.is_empty() }

  if meeting.stage is :approved { return [] }
  var found = List<Text>()
  if too_soon(meeting, clock) is some(reason) { found.push(reason) }
  if meeting.attendees().is_empty() { found.push("Nobody has been recorded as arriving.") }
  for moved in meeting.motions() {
    if moved.outcome is :uncounted {
      found.push("The votes on the motion at {clock_text(moved.at)} haven't been entered.")
    }
  }

  found + succession.obstacles(db, id, meeting)
}

fn too_soon(meeting: Meeting, clock: LocalTime) -> Text? {
  claim if result is none { has_happened(meeting, clock) }

  date = meeting.heading.date
  if meeting.entries.max_by(entry => entry.at) is some(last)
      and (date, last.at) > (clock.date, clock.time) {
    return "These minutes have to wait until {clock_text(last.at)} on {day_text(date)}, the time of their last entry."
  }

  if date > clock.date { "The meeting hasn't taken place yet." } else { none }
}

spec fn has_happened(meeting: Meeting, clock: LocalTime) -> Bool {
  every entry in meeting.entries { (meeting.heading.date, entry.at) <= (clock.date, clock.time) }
}

pub fn check_none(db: State, id: Str, meeting: Meeting, clock: LocalTime) {
  claim if succeeds and meeting.stage is not :approved { has_happened(meeting, clock) }
  claim if succeeds
      and meeting.stage is not :approved
      and identical(db.meetings.row(id), some(meeting)) {
    succession.has_settled_targets(db, meeting)
  }

  if find(db, id, meeting, clock).first() is some(obstacle) { fail calls.invalid(obstacle) }
}

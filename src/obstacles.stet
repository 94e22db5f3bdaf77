// What has to be put right before a meeting's minutes can be approved.
import calls
import time { Date }
import ../share/calendar { clock_text }
import ./book { Meeting }
import ./state { State }
import ./succession

pub fn find(db: State, id: Str, meeting: Meeting, today: Date) -> List<Text> {
  if meeting.stage is :approved { return [] }
  var found = List<Text>()
  if meeting.heading.date > today { found.push("The meeting hasn't taken place yet.") }
  if meeting.attendees().is_empty() { found.push("Nobody has been recorded as arriving.") }
  for moved in meeting.motions() {
    if moved.outcome is :uncounted {
      found.push("The votes on the motion at {clock_text(moved.at)} haven't been entered.")
    }
  }

  found + succession.obstacles(db, id, meeting)
}

pub fn check_none(db: State, id: Str, meeting: Meeting, today: Date) {
  claim if succeeds
      and meeting.stage is not :approved
      and identical(db.meetings.row(id), some(meeting)) {
    succession.has_settled_targets(db, meeting)
  }

  if find(db, id, meeting, today).first() is some(obstacle) { fail calls.invalid(obstacle) }
}

// Every change to a meeting's minutes begins with `draft` and ends with `save`.
import calls
import server/backend { Tx }
import ./book { Meeting }
import ./state { State }
import ../share/calendar { clock_text, day_text }
import ../share/proceedings

// Checking the minutes takes time that grows with the square of their length. No real meeting comes
// near this.
const max_entries = 500

pub fn draft(db: State, id: Str) -> Meeting {
  db.meetings.get(id) else fail calls.not_found("That meeting isn't in the book.")
}

pub fn save(edit db: State, _tx: Tx, id: Str, take meeting: Meeting) {
  check_terms(db, meeting)
  check_movements(db, meeting)
  meeting.revision += 1
  db.meetings.put(id, meeting)
}

pub fn check_room_for(meeting: Meeting, new_entries: Int) {
  if new_entries > max_entries - meeting.entries.size {
    fail calls.invalid("One meeting's minutes can't have more than {max_entries} entries.")
  }
}

fn check_terms(db: State, meeting: Meeting) {
  date = meeting.heading.date
  outsider = meeting.trustees_named().first_where(id => not db.was_trustee(id, date)) else return
  fail calls.invalid("{name_of(db, outsider)} wasn't a trustee on {day_text(date)}.")
}

fn check_movements(db: State, meeting: Meeting) {
  entry = proceedings.first_impossible(meeting.entries) else return
  (name, at) = (name_of(db, entry.event.trustee_id() else ""), clock_text(entry.at))
  if entry.event is :arrival(_) {
    fail calls.invalid("{name} would already be in the room at {at}, so can't arrive then.")
  }

  fail calls.invalid("{name} wouldn't be in the room at {at}, so can't leave then.")
}

fn name_of(db: State, trustee_id: Str) -> Text {
  db.trustees.get(trustee_id)?.term.name else "That person"
}

// Every change to a meeting's minutes begins with `draft` and ends with `save`.
import calls
import server/backend { Tx }
import ./book { Meeting }
import ./state { State }

pub fn draft(db: State, id: Str) -> Meeting {
  db.meetings.get(id) else fail calls.not_found("That meeting isn't in the book.")
}

pub fn save(edit db: State, _tx: Tx, id: Str, take meeting: Meeting) {
  meeting.revision += 1
  db.meetings.put(id, meeting)
}

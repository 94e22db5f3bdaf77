// Every change to a meeting's minutes begins with `draft` and ends with `save`.
import calls
import server/backend { Tx }
import server/private_rows { Private }
import ../share/calendar { clock_text, day_text }
import ../share/proceedings { Entry }
import ./access
import ./book { Audience, Meeting, Wording }
import ./days
import ./state { State }

// Checking the minutes takes time that grows with the square of their length. No real meeting comes
// near this.
const max_entries = 500

pub fn draft(db: State, id: Str) -> Meeting {
  meeting = db.meetings.get(id) else fail calls.not_found("That meeting isn't in the book.")
  match meeting.stage {
    :draft => meeting
    :submitted =>
      fail calls.invalid("These minutes are waiting for approval. Withdraw them to make a change.")
    :approved => fail calls.invalid("These minutes have been approved, so they can't be changed.")
  }
}

pub fn save(edit db: State, tx: Tx, id: Str, take meeting: Meeting) {
  check_attendance(db, meeting)
  access.check_may_save(db, tx.user_id, id, meeting)
  if proceedings.miscounted(meeting.entries).first() is some(position) {
    fail calls.invalid(miscount_text(meeting.entries, position))
  }

  if days.first_fault(meeting) is some(fault) { fail calls.invalid(fault) }
  meeting.add_author(tx.user_id)
  meeting.revision += 1
  db.meetings.put(id, meeting)
}

pub fn put_wording(edit db: State, id: Str, entry_id: Str, audience: Audience, wording: Wording) {
  db.wordings.put((id, entry_id), Private(audience.name, wording))
}

pub fn remove_entry(edit db: State, tx: Tx, id: Str, take meeting: Meeting, entry_id: Str) {
  meeting.entries.retain(entry => entry.id != entry_id)
  save(edit db, tx, id, meeting)
  db.wordings.remove((id, entry_id))
}

pub fn check_room_for(meeting: Meeting, new_entries: Int) {
  if new_entries > max_entries - meeting.entries.size {
    fail calls.invalid("One meeting's minutes can't have more than {max_entries} entries.")
  }
}

pub fn check_attendance(db: State, meeting: Meeting) {
  check_terms(db, meeting)
  check_movements(db, meeting)
}

fn check_terms(db: State, meeting: Meeting) {
  date = meeting.heading.date
  outsider = meeting.trustees_named().first_where(id => not db.was_trustee(id, date)) else return
  fail calls.invalid("{name_of(db, outsider)} wasn't a trustee on {day_text(date)}.")
}

fn check_movements(db: State, meeting: Meeting) {
  entry = proceedings.first_impossible(meeting.entries) else return
  (name, at) = (name_of(db, entry.event.trustee_id() else ""), clock_text(entry.at))
  if entry.event is :arrival(_) {
    fail calls.invalid("{name} would already be in the room at {at}, so can't arrive then.")
  }

  fail calls.invalid("{name} wouldn't be in the room at {at}, so can't leave then.")
}

fn miscount_text(entries: [Entry], position: Int) -> Text {
  Entry { at, event: :motion(motion), .. } = entries[position] else panic("only a motion has votes")
  voters = proceedings.voters(entries[..position], motion.stood_aside).size
    .with_noun("trustee", "trustees")
  counted = motion.votes?.total() else 0
  "The votes and abstentions come to {counted}, but {voters} could vote at {clock_text(at)}."
}

fn name_of(db: State, trustee_id: Str) -> Text {
  db.trustees.get(trustee_id)?.term.name else "That person"
}

// Whether a change saved this wording for this audience, and left every other wording as it was.
pub spec fn saves_only(
  before: State,
  after: State,
  key: (Text, Text),
  audience: Audience,
  wording: Wording,
) -> Bool {
  after.wordings.row(key) == Private(if audience is :board { "board" } else { "public" }, wording)
    and after.wordings.differs_only_at(before.wordings, key)
}

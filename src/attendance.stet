// Arrivals and departures.
import calls { Edit }
import time { TimeOfDay }
import server/backend { Staff, Tx }
import ../share/calendar { clock_text }
import ../share/proceedings { Entry, Event }
import ../share/stays { Stay }
import ./access
import ./book { Meeting }
import ./drafting
import ./state { State }

pub type Direction = arrived | left

// Whether the secretary has agreed to enter again any vote that a change makes wrong. They agree
// for the revision that they saw, so a vote that has been recorded since isn't cleared unasked.
pub type Recount = not_agreed | agreed(Int)

pub data Attendance { stays: List<Stay> }

export mutation record(
  _: Staff,
  edit db: State,
  edit tx: Tx,
  id: Text,
  trustee_ids: List<Text>,
  direction: Direction,
  at: TimeOfDay,
  recount: Recount,
) {
  var meeting = drafting.draft(db, id)
  drafting.check_room_for(meeting, trustee_ids.size)
  for trustee_id in trustee_ids {
    event: Event = if direction is :arrived { :arrival(trustee_id) } else { :departure(trustee_id) }
    proceedings.place(edit meeting.entries, Entry { id: tx.new_id(), at, event })
  }

  save(edit db, tx, id, meeting, recount)
}

// Replaces all of one trustee's times at once, so that adding a forgotten break leaves the rest of
// the meeting as it was.
export mutation correct(
  _: Staff,
  edit db: State,
  edit tx: Tx,
  id: Text,
  trustee_id: Text,
  recount: Recount,
  change: Edit<Attendance>,
) -> Attendance {
  var meeting = drafting.draft(db, id)
  recorded = stays.of(meeting.entries, trustee_id)
  corrected = change.over(Attendance { stays: recorded }).stays
  added = movements(trustee_id, corrected).size - movements(trustee_id, recorded).size
  drafting.check_room_for(meeting, added)
  if corrected.any(stay => (stay.left else stay.arrived) < stay.arrived) {
    fail calls.invalid("They can't leave before they arrive.")
  }

  replace_movements(edit meeting.entries, edit tx, trustee_id, corrected)
  save(edit db, tx, id, meeting, recount)
  Attendance { stays: stays.of(meeting.entries, trustee_id) }
}

fn save(edit db: State, tx: Tx, id: Str, take meeting: Meeting, recount: Recount) {
  // Nobody is asked to clear votes for a change that would then be refused.
  drafting.check_attendance(db, meeting)
  access.check_may_save(db, tx.user_id, id, meeting)

  positions = proceedings.miscounted(meeting.entries)
  if not positions.is_empty() and recount != :agreed(meeting.revision) {
    times = positions.map(position => clock_text(meeting.entries[position].at)).join(", ")
    fail calls.invalid("That changes who could vote at {times}.").with_code("needs_recount")
  }

  for position in positions {
    if edit meeting.entries[position].event is :motion(motion) { motion.votes = none }
  }

  drafting.save(edit db, tx, id, meeting)
}

// A movement that's already in the minutes keeps its entry, since putting it in again could move it
// past a vote in that same minute. A new one goes last in its minute, along with any that follow
// it.
fn replace_movements(edit entries: List<Entry>, edit tx: Tx, trustee_id: Text, corrected: [Stay]) {
  var missing = movements(trustee_id, corrected), kept_ids = Set<Text>()
  for entry in entries {
    next = missing.find_where(it => it.0 == entry.at) else continue
    if missing[next].1 != entry.event { continue }
    _ = missing.remove(next)
    _ = kept_ids.add(entry.id)
  }

  entries.retain(entry => entry.event.trustee_id() != trustee_id or kept_ids.has(entry.id))
  for (at, event) in missing {
    proceedings.place(edit entries, Entry { id: tx.new_id(), at, event })
  }
}

type Movement = (TimeOfDay, Event)

fn movements(trustee_id: Text, all_stays: [Stay]) -> List<Movement> {
  var moves = List<Movement>()
  for stay in all_stays.sorted_by(it => it.arrived) {
    moves.push((stay.arrived, :arrival(trustee_id)))
    if stay.left is some(at) { moves.push((at, :departure(trustee_id))) }
  }

  moves
}

// What the tests for leaks have an outsider try.
import calls { Edit, Seen }
import server/scenarios { TestClient }
import ../../share/proceedings { clock }
import ../../share/stays
import ../approval
import ../attendance { Attendance }
import ../minutes { Minutes }
import ../motions
import ../notes { Note }
import ./board { Sitting }

// The leak tests can't make up these requests, so each outsider sends ones that would work for the
// secretary. The meeting has to have an open motion first.
pub fn try_to_write(meeting: Sitting, outsiders: [TestClient]) {
  (id, sam) = (copy meeting.id, meeting.board.sam)
  note = Note { at: clock("18:05"), title: "Apologies", text: "From Ed." }
  note_id = sam.send(Server.notes.add(id, note))
  Minutes { entries, motions: moved, .. } = meeting.minutes()
  (motion_id, proposal, cy) = (
    copy moved[0].id,
    moved[0].proposal else panic("Sam reads it"),
    copy meeting.board.ids_of("Cy")[0],
  )
  times = Attendance { stays: stays.of(entries, cy) }
  for outsider in outsiders {
    replies = [
      outsider.post_call(meeting.movement("19:00", "Cy", :left)),
      outsider.post_call(Server.attendance.correct(id, cy, :not_agreed, Edit.of(times, times))),
      outsider.post_call(Server.motions.add(id, proposal)),
      outsider.post_call(Server.motions.update(id, motion_id, Edit.of(proposal, proposal))),
      outsider.post_call(Server.motions.remove(id, motion_id, Seen.of(proposal))),
      outsider.post_call(meeting.bringing_back(motion_id, meeting)),
      outsider.post_call(Server.notes.add(id, note)),
      outsider.post_call(Server.notes.update(id, note_id, Edit.of(note, note))),
      outsider.post_call(Server.notes.remove(id, note_id, Seen.of(note))),
      outsider.post_call(Server.approval.withdraw(id, meeting.seen())),
    ]

    expect replies.all(reply => reply.status() is 401 | 403)
  }
}

// Notes of business that had no vote, such as a report or apologies. Only the board reads them.
import calls { Edit, Seen }
import time { TimeOfDay }
import server/backend { Staff, Tx }
import ../share/proceedings { Entry }
import ./access { Insider }
import ./book { Meeting, Prose, Title, Wording }
import ./drafting
import ./state { State }

pub data Note { at: TimeOfDay, title: Title, text: Prose }

export mutation add(_: Staff, edit db: State, edit tx: Tx, id: Text, note: Note) -> Text {
  claim if succeeds { is_saved_for_the_board(old db, db, (id, result), note) }

  meeting = drafting.draft(db, id)
  drafting.check_room_for(meeting, 1)
  note_id = tx.new_id()
  save(edit db, tx, id, meeting, note_id, note)
  note_id
}

export mutation update(
  staff: Staff,
  edit db: State,
  edit tx: Tx,
  id: Text,
  note_id: Text,
  change: Edit<Note>,
) -> Note {
  claim if succeeds { is_saved_for_the_board(old db, db, (id, note_id), result) }

  meeting = drafting.draft(db, id)
  note = change.over(saved_note(db, access.secretary(staff), id, meeting, note_id))
  save(edit db, tx, id, meeting, note_id, note)
  note
}

export mutation remove(
  staff: Staff,
  edit db: State,
  edit tx: Tx,
  id: Text,
  note_id: Text,
  seen: Seen<Note>,
) {
  meeting = drafting.draft(db, id)
  seen.check_unchanged(saved_note(db, access.secretary(staff), id, meeting, note_id))
  drafting.remove_entry(edit db, tx, id, meeting, note_id)
}

pub fn note_of(db: State, reader: Insider, id: Str, entry: Entry) -> Note {
  wording = access.wording(db, reader, id, entry.id) else panic("every note has a wording")
  Note { at: entry.at, title: wording.title, text: wording.text }
}

fn saved_note(db: State, reader: Insider, id: Str, meeting: Meeting, note_id: Str) -> Note {
  entry = meeting.entries.first_where(it => it.id == note_id and it.event is :note)
    else fail calls.not_found("That note has been removed from the minutes.")
  note_of(db, reader, id, entry)
}

fn save(edit db: State, tx: Tx, id: Str, take meeting: Meeting, note_id: Str, note: Note) {
  Note { at, title, text } = note
  proceedings.place(edit meeting.entries, Entry { id: note_id, at, event: :note })
  drafting.save(edit db, tx, id, meeting)
  drafting.put_wording(edit db, id, note_id, :board, Wording { title, text })
}

spec fn is_saved_for_the_board(before: State, after: State, key: (Text, Text), note: Note) -> Bool {
  drafting.saves_only(before, after, key, :board, Wording { title: note.title, text: note.text })
}

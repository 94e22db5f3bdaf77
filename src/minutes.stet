// One meeting's minutes, as the board and its secretary read them.
import server/backend { Now, User }
import ../share/proceedings { Entry }
import ../share/voting { Outcome }
import ./access { Insider }
import ./board_time
import ./book { Heading, Meeting, Moved, Seat, Stage, Step }
import ./motions { Proposal }
import ./notes { Note }
import ./obstacles
import ./roll
import ./state { State }
import ./succession { Target }

// `voters` has the ids of those who could vote, and `target` is what it replaces or cancels.
pub data MinutedMotion {
  key id: Text,
  proposal: Proposal,
  voters: Set<Text>,
  outcome: Outcome,
  target: Target?,
  decision_number: Int?,
}

pub data MinutedNote { key id: Text, note: Note }

pub data Minutes {
  id: Text,
  revision: Int,
  heading: Heading,
  board: List<Seat>,
  entries: List<Entry>,
  motions: List<MinutedMotion>,
  notes: List<MinutedNote>,
  stage: Stage,
  history: List<Step>,
  obstacles: List<Text>,
  may_record: Bool,
  may_edit: Bool,
}

export query get(user: User, db: State, now: Now, id: Text) -> Minutes {
  claim succeeds == (not access.is_outsider(db, user, now) and db.meetings.row(id) is not none)
  claim if succeeds and db.is_approved(id) { is_fair_copy(db, id, result) }

  reader = access.insider(db, user, now)
  meeting = access.meeting(db, reader, id)
  is_draft = meeting.stage is :draft
  Minutes {
    id,
    revision: meeting.revision,
    heading: meeting.heading,
    board: if is_draft { roll.board_on(db, meeting.heading.date) } else { meeting.board },
    entries: meeting.entries,
    motions: motions_of(db, reader, id, meeting),
    notes: notes_of(db, reader, id, meeting),
    stage: meeting.stage,
    history: meeting.history,
    obstacles: obstacles.find(db, id, meeting, board_time.local(now)),
    may_record: reader.may_record(),
    may_edit: reader.may_record() and is_draft,
  }
}

fn motions_of(db: State, reader: Insider, id: Text, meeting: Meeting) -> List<MinutedMotion> {
  claim if meeting.stage is :approved { are_its_motions(db, id, meeting, result) }

  pending = succession.pending_targets(db, reader, meeting)
  meeting.motions().map(moved => MinutedMotion {
    id: moved.id,
    proposal: motions.proposal_of(db, reader, id, moved),
    voters: moved.voters,
    outcome: moved.outcome,
    target: target_of(db, reader, pending, moved),
    decision_number: if moved.outcome is :carried { db.decision_number(moved.id) } else { none },
  })
}

fn target_of(db: State, reader: Insider, pending: [Target], moved: Moved) -> Target? {
  claim if pending.is_empty() { is_its_target(db, moved, result) }

  target_id = try moved.motion.ends?.motion_id
  succession.entered_target(db, reader, target_id)
    else pending.first_where(it => it.motion_id == target_id)
}

fn notes_of(db: State, reader: Insider, id: Text, meeting: Meeting) -> List<MinutedNote> {
  claim are_its_notes(db, id, meeting, result)

  entries = meeting.entries.filter(entry => entry.event is :note)
  entries.map(entry => MinutedNote { id: entry.id, note: notes.note_of(db, reader, id, entry) })
}

// ## What approved minutes have to show
// These settle every field that isn't about the reader, from rows that can no longer change.

pub spec fn is_fair_copy(db: State, id: Text, shown: Minutes) -> Bool {
  meeting = db.meetings.row(id) else return false
  Meeting { revision, heading, board, entries, stage, history, .. } = meeting
  identical(
    (
      shown.id,
      shown.revision,
      shown.heading,
      shown.board,
      shown.entries,
      shown.stage,
      shown.history,
    ),
    (id, revision, heading, board, entries, stage, history),
  )
    and shown.obstacles.is_empty()
    and not shown.may_edit
    and are_its_motions(db, id, meeting, shown.motions)
    and are_its_notes(db, id, meeting, shown.notes)
}

pub spec fn are_its_motions(db: State, id: Text, meeting: Meeting, shown: [MinutedMotion]) -> Bool {
  shown.size == meeting.motions().size
    and every i, moved in meeting.motions() { is_its_motion(db, id, moved, shown[i]) }
}

pub spec fn is_its_motion(db: State, id: Text, moved: Moved, shown: MinutedMotion) -> Bool {
  identical((shown.id, shown.voters, shown.outcome), (moved.id, moved.voters, moved.outcome))
    and motions.is_as_saved(db, id, moved, shown.proposal)
    and is_its_target(db, moved, shown.target)
    and (shown.decision_number is none)
      == (moved.outcome is not :carried or not db.has_entered(moved.id))
    and (shown.decision_number is none or every number: Int {
      (shown.decision_number == number) == (db.decisions.row(number)?.motion_id == moved.id)
    })
}

spec fn is_its_target(db: State, moved: Moved, shown: Target?) -> Bool {
  ending = moved.motion.ends else return shown is none
  succession.is_as_entered(db, ending.motion_id, shown)
}

spec fn are_its_notes(db: State, id: Text, meeting: Meeting, shown: [MinutedNote]) -> Bool {
  entries = meeting.entries.filter(entry => entry.event is :note)
  shown.size == entries.size and every i, entry in entries {
    access.saved_words(db, id, entry.id) is some(words)
      and shown[i] == MinutedNote {
        id: entry.id,
        note: Note { at: entry.at, title: words.title, text: words.text },
      }
  }
}

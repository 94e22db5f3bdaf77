// One meeting's minutes, as the board and its secretary read them.
import server/backend { Now, User }
import ../share/proceedings { Entry }
import ../share/voting { Outcome }
import ./access { Insider }
import ./board_time
import ./book { Heading, Meeting, Moved, Seat, Stage, Step }
import ./motions { Proposal }
import ./notes { Note }
import ./obstacles
import ./roll
import ./state { State }
import ./succession { Target }

// `voters` has the ids of those who could vote, and `target` is what it replaces or cancels.
pub data MinutedMotion {
  key id: Text,
  proposal: Proposal,
  voters: Set<Text>,
  outcome: Outcome,
  target: Target?,
  decision_number: Int?,
}

pub data MinutedNote { key id: Text, note: Note }

pub data Minutes {
  id: Text,
  revision: Int,
  heading: Heading,
  board: List<Seat>,
  entries: List<Entry>,
  motions: List<MinutedMotion>,
  notes: List<MinutedNote>,
  stage: Stage,
  history: List<Step>,
  obstacles: List<Text>,
  may_record: Bool,
  may_edit: Bool,
  review_refusal: Text?,
}

export query get(user: User, db: State, now: Now, id: Text) -> Minutes {
  // This also holds of minutes that an earlier release approved, which permanence.stet leaves out.
  claim if succeeds and result.stage is :approved {
    every motion in result.motions { motion.target is none or motion.target?.number is not none }
  }

  reader = access.insider(db, user, now)
  meeting = access.meeting(db, reader, id)
  is_draft = meeting.stage is :draft
  Minutes {
    id,
    revision: meeting.revision,
    heading: meeting.heading,
    board: if is_draft { roll.board_on(db, meeting.heading.date) } else { meeting.board },
    entries: meeting.entries,
    motions: motions_of(db, reader, id, meeting),
    notes: notes_of(db, reader, id, meeting),
    stage: meeting.stage,
    history: meeting.history,
    obstacles: obstacles.find(db, id, meeting, board_time.today(now)),
    may_record: reader.may_record(),
    may_edit: reader.may_record() and is_draft,
    review_refusal: access.review_refusal(db, reader, meeting, now).map(reason => Text(reason)),
  }
}

fn motions_of(db: State, reader: Insider, id: Str, meeting: Meeting) -> List<MinutedMotion> {
  pending = succession.pending_targets(db, reader, meeting)
  meeting.motions().map(moved => MinutedMotion {
    id: moved.id,
    proposal: motions.proposal_of(db, reader, id, moved),
    voters: moved.voters,
    outcome: moved.outcome,
    target: target_of(db, reader, pending, moved),
    decision_number: if moved.outcome is :carried { db.decision_number(moved.id) } else { none },
  })
}

fn target_of(db: State, reader: Insider, pending: [Target], moved: Moved) -> Target? {
  target_id = try moved.motion.ends?.motion_id
  succession.entered_target(db, reader, target_id)
    else pending.first_where(it => it.motion_id == target_id)
}

fn notes_of(db: State, reader: Insider, id: Str, meeting: Meeting) -> List<MinutedNote> {
  entries = meeting.entries.filter(entry => entry.event is :note)
  entries.map(entry => MinutedNote { id: entry.id, note: notes.note_of(db, reader, id, entry) })
}

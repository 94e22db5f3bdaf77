// One meeting's minutes, as the board and its secretary read them.
import server/backend { Now, User }
import ../share/proceedings { Entry }
import ./access { Insider }
import ./book { Heading, Meeting, Seat }
import ./roll
import ./state { State }
import ./motions { Proposal }
import ../share/voting { Outcome }
import ./notes { Note }

// `voters` has the ids of those who could vote.
pub data MinutedMotion { key id: Text, proposal: Proposal, voters: Set<Text>, outcome: Outcome }

pub data MinutedNote { key id: Text, note: Note }

pub data Minutes {
  id: Text,
  revision: Int,
  heading: Heading,
  board: List<Seat>,
  entries: List<Entry>,
  motions: List<MinutedMotion>,
  notes: List<MinutedNote>,
  may_edit: Bool,
}

export query get(user: User, db: State, now: Now, id: Text) -> Minutes {
  reader = access.insider(db, user, now)
  meeting = access.meeting(db, reader, id)
  Minutes {
    id,
    revision: meeting.revision,
    heading: meeting.heading,
    board: roll.board_on(db, meeting.heading.date),
    entries: meeting.entries,
    motions: motions_of(db, reader, id, meeting),
    notes: notes_of(db, reader, id, meeting),
    may_edit: reader.may_record(),
  }
}

fn motions_of(db: State, reader: Insider, id: Str, meeting: Meeting) -> List<MinutedMotion> {
  var minuted = List<MinutedMotion>()
  for position, entry in meeting.entries {
    :motion(motion) = entry.event else continue
    earlier = meeting.entries[..position]
    minuted.push(MinutedMotion {
      id: entry.id,
      proposal: motions.proposal_of(db, reader, id, entry, motion),
      voters: proceedings.voters(earlier, motion.stood_aside),
      outcome: motion.outcome(earlier, meeting.heading.quorum),
    })
  }

  minuted
}

fn notes_of(db: State, reader: Insider, id: Str, meeting: Meeting) -> List<MinutedNote> {
  entries = meeting.entries.filter(entry => entry.event is :note)
  entries.map(entry => MinutedNote { id: entry.id, note: notes.note_of(db, reader, id, entry) })
}

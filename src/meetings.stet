// The list of meetings, and their headings.
import calls { Edit, Seen }
import fields
import server/backend { Now, Staff, Tx, User }
import ./access
import ./book { Heading, Meeting, Stage }
import ./drafting
import ./state { State }

pub data Summary {
  key id: Text,
  heading: Heading,
  attended: Int,
  motions: Int,
  carried: Int,
  stage: Stage,
}

pub Summary is fields.Fields

// The latest meeting comes first.
pub data Contents { meetings: List<Summary>, may_record: Bool, has_trustees: Bool }

export query list(user: User, db: State, now: Now) -> Contents {
  reader = access.insider(db, user, now)
  summaries = access.meetings(db, reader).map(((id, meeting)) => {
    moved = meeting.motions()
    Summary {
      id,
      heading: meeting.heading,
      attended: meeting.attendees().size,
      motions: moved.size,
      carried: moved.count(motion => motion.outcome is :carried),
      stage: meeting.stage,
    }
  })

  Contents {
    meetings: summaries.sorted_by(summary => summary.heading.date).reversed(),
    may_record: reader.may_record(),
    has_trustees: not access.roll(db, reader).is_empty(),
  }
}

export mutation add(_: Staff, edit db: State, edit tx: Tx, heading: Heading) -> Text {
  id = tx.new_id()
  db.meetings.insert(id, Meeting { heading, authors: [tx.user_id] })
  id
}

export mutation update(
  _: Staff,
  edit db: State,
  edit tx: Tx,
  id: Text,
  change: Edit<Heading>,
) -> Heading {
  meeting = drafting.draft(db, id)
  heading = change.over(meeting.heading)
  drafting.save(edit db, tx, id, Meeting { ..meeting, heading })
  heading
}

export mutation remove(_: Staff, edit db: State, id: Text, revision: Seen<Int>) {
  meeting = drafting.draft(db, id)
  revision.check_unchanged(meeting.revision)
  for entry in meeting.entries { db.wordings.remove((id, entry.id)) }
  db.meetings.remove(id)
}

// The list of meetings, their headings, and the quorum that a new one takes.
import calls { Edit, Seen }
import fields
import time { Date }
import server/backend { Now, Staff, Tx, User }
import ../share/voting { Quorum }
import ./access
import ./book { Heading, Meeting, Place, Stage, Title }
import ./drafting
import ./state { State }

pub data Summary {
  key id: Text,
  heading: Heading,
  attended: Int,
  motions: Int,
  carried: Int,
  stage: Stage,
}

pub Summary is fields.Fields

// The latest meeting comes first.
pub data Contents { meetings: List<Summary>, quorum: Quorum?, may_record: Bool, has_trustees: Bool }

export query list(user: User, db: State, now: Now) -> Contents {
  reader = access.insider(db, user, now)
  summaries = access.meetings(db, reader).map(((id, meeting)) => {
    moved = meeting.motions()
    Summary {
      id,
      heading: meeting.heading,
      attended: meeting.attendees().size,
      motions: moved.size,
      carried: moved.count(motion => motion.outcome is :carried),
      stage: meeting.stage,
    }
  })

  Contents {
    meetings: summaries.sorted_by(summary => summary.heading.date).reversed(),
    quorum: db.quorum,
    may_record: reader.may_record(),
    has_trustees: not access.roll(db, reader).is_empty(),
  }
}

export mutation set_quorum(
  _: Staff,
  edit db: State,
  edit tx: Tx,
  change: Edit<Quorum?>,
) -> Quorum? {
  access.check_admin(tx.role, "set the board's quorum")
  db.quorum = change.over(db.quorum) else fail calls.invalid("Enter the quorum.")
  db.quorum
}

// The part of a heading that the secretary chooses.
pub data Occasion { title: Title, date: Date, place: Place }

export mutation add(_: Staff, edit db: State, edit tx: Tx, occasion: Occasion) -> Text {
  quorum = db.quorum
    else fail calls.invalid("An admin has to set the board's quorum before a meeting can be added.")
  heading = Heading { title: occasion.title, date: occasion.date, place: occasion.place, quorum }
  id = tx.new_id()
  db.meetings.insert(id, Meeting { heading, authors: [tx.user_id] })
  id
}

export mutation update(
  staff: Staff,
  edit db: State,
  edit tx: Tx,
  id: Text,
  change: Edit<Heading>,
) -> Heading {
  meeting = drafting.draft(db, id)
  heading = change.over(meeting.heading)
  if heading.quorum != meeting.heading.quorum {
    access.check_admin(tx.role, "change a meeting's quorum")
  }

  if heading.date > meeting.heading.date {
    access.check_may_postpone(db, access.secretary(staff), id, meeting)
  }

  drafting.save(edit db, tx, id, Meeting { ..meeting, heading })
  heading
}

export mutation remove(_: Staff, edit db: State, edit tx: Tx, id: Text, revision: Seen<Int>) {
  // Nobody deletes a motion that's hidden from them, unless nobody else is in a better position.
  claim if succeeds and access.has_conflict(old db, tx.user_id, id) {
    every account in tx.members.list().items {
      account.disabled
        or not access.may_record(account.role)
        or access.has_conflict(old db, account.id, id)
    }
  }

  meeting = drafting.draft(db, id)
  access.check_may_delete(db, tx, id, meeting)
  revision.check_unchanged(meeting.revision)
  for entry in meeting.entries { db.wordings.remove((id, entry.id)) }
  db.meetings.remove(id)
}

// One meeting's minutes, as the board and its secretary read them.
import server/backend { Now, User }
import ../share/proceedings { Entry }
import ./access
import ./book { Heading, Seat }
import ./roll
import ./state { State }

pub data Minutes {
  id: Text,
  revision: Int,
  heading: Heading,
  board: List<Seat>,
  entries: List<Entry>,
  may_edit: Bool,
}

export query get(user: User, db: State, now: Now, id: Text) -> Minutes {
  reader = access.insider(db, user, now)
  meeting = access.meeting(db, reader, id)
  Minutes {
    id,
    revision: meeting.revision,
    heading: meeting.heading,
    board: roll.board_on(db, meeting.heading.date),
    entries: meeting.entries,
    may_edit: reader.may_record(),
  }
}

// The register of decisions, which anyone may read.
import calls
import time { Date }
import server/backend { Now, User }
import ../share/voting { Votes }
import ./access { Insider }
import ./book { Decision }
import ./state { State }

pub data Resolution { title: Text, text: Text, votes: Votes }

// A visitor gets no `meeting_id`, and no `resolution` for closed business.
pub data Listing {
  key number: Int,
  date: Date,
  is_closed: Bool,
  resolution: Resolution?,
  meeting_id: Text?,
}

// The newest decision comes first.
export query list(user: User?, db: State, now: Now) -> List<Listing> by anyone {
  reader = access.register_reader(db, user, now)
  decisions = access.decisions(db).sorted_by(((_, decision)) => decision.date).reversed()
  decisions.map(((number, decision)) => listing(db, reader, number, decision))
}

export query get(user: User?, db: State, now: Now, number: Int) -> Listing by anyone {
  decision = access.decision(db, number) else fail calls.not_found("There's no such decision.")
  listing(db, access.register_reader(db, user, now), number, decision)
}

fn listing(db: State, reader: Insider?, number: Int, decision: Decision) -> Listing {
  Decision { meeting_id, motion_id, date, votes } = decision
  wording = access.wording(db, reader, meeting_id, motion_id)
  Listing {
    number,
    date,
    is_closed: access.is_closed(db, meeting_id, motion_id),
    resolution: wording.map(it => Resolution { title: it.title, text: it.text, votes }),
    meeting_id: if reader is none { none } else { meeting_id },
  }
}

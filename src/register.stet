// The register of decisions, which anyone may read.
import calls
import time { Date }
import server/backend { Now, User }
import ../share/proceedings { Effect }
import ../share/voting { Votes }
import ./access { Insider }
import ./book { Decision }
import ./state { State }

pub data Resolution { title: Text, text: Text, votes: Votes }

// Another decision, which this one ended or was ended by.
pub data Link { how: Effect, number: Int, date: Date }

// A visitor gets no `meeting_id`, and no `resolution` for closed business.
pub data Listing {
  key number: Int,
  date: Date,
  is_closed: Bool,
  resolution: Resolution?,
  meeting_id: Text?,
  ends: Link?,
  ended_by: Link?,
  is_in_force: Bool,
}

// The newest decision comes first.
export query list(user: User?, db: State, now: Now) -> List<Listing> by anyone {
  reader = access.register_reader(db, user, now)
  decisions = access.decisions(db).sorted_by(((_, decision)) => decision.date).reversed()
  decisions.map(((number, decision)) => listing(db, reader, number, decision))
}

// A decision, with all that led up to it and all that followed from it. The oldest comes first.
export query lineage(user: User?, db: State, now: Now, number: Int) -> List<Listing> by anyone {
  reader = access.register_reader(db, user, now)
  chain = chain_through(db, number)
  if chain.is_empty() { fail calls.not_found("There's no such decision.") }
  chain.map(((each_number, decision)) => listing(db, reader, each_number, decision))
}

// These loops end because a decision only ever ends one that has a lower number.
fn chain_through(db: State, number: Int) -> List<(Int, Decision)> {
  var next: Int? = number, chain = List<(Int, Decision)>()
  while next is some(at)
      and access.decision(db, at) is some(decision)
      and predecessor(db, decision) is some(link) {
    next = link.number
  }

  while next is some(at) and access.decision(db, at) is some(decision) {
    chain.push((at, decision))
    next = successor(db, decision)?.number
  }

  chain
}

fn listing(db: State, reader: Insider?, number: Int, decision: Decision) -> Listing {
  Decision { meeting_id, motion_id, date, votes, ends } = decision
  ended_by = successor(db, decision)
  wording = access.wording(db, reader, meeting_id, motion_id)
  Listing {
    number,
    date,
    is_closed: access.is_closed(db, meeting_id, motion_id),
    resolution: wording.map(it => Resolution { title: it.title, text: it.text, votes }),
    meeting_id: if reader is none { none } else { meeting_id },
    ends: predecessor(db, decision),
    ended_by,
    // A cancellation has done all that it does as soon as it's made.
    is_in_force: ended_by is none and ends?.how != :cancels,
  }
}

fn predecessor(db: State, decision: Decision) -> Link? {
  ending = try decision.ends
  (number, earlier) = try db.decisions.find(it => it.motion, ending.motion_id)
  Link { how: ending.how, number, date: earlier.date }
}

fn successor(db: State, decision: Decision) -> Link? {
  (number, later) = try db.decisions.find(it => it.ended_motion, decision.motion_id)
  Link { how: try later.ends?.how, number, date: later.date }
}

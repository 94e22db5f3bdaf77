// The register of decisions, which anyone may read.
import calls
import time { Date }
import server/backend { Now, User }
import server/store
import ../share/proceedings { Effect }
import ../share/voting { Votes }
import ./access { Insider }
import ./book { Decision }
import ./state { DecisionIndexes, State }

pub data Resolution { title: Text, text: Text, votes: Votes }

// Another decision, which this one ended or was ended by.
pub data Link { how: Effect, number: Int, date: Date }

pub data Withdrawn { at: Moment, name: Text, reason: Text }

// A visitor gets no `meeting_id`, and no `resolution` for closed business. To them, a decision is
// also closed once its wording has been withdrawn. A trustee who stood aside from a closed decision
// gets what a visitor does.
pub data Listing {
  key number: Int,
  date: Date,
  is_closed: Bool,
  resolution: Resolution?,
  meeting_id: Text?,
  ends: Link?,
  ended_by: Link?,
  is_in_force: Bool,
  withdrawn: Withdrawn?,
  may_withdraw: Bool,
}

// The newest decision comes first.
export query list(user: User?, db: State, now: Now) -> List<Listing> by anyone {
  claim succeeds and has_each_decision_once(db.decisions, result.map(it => it.number))
  claim succeeds and every shown in result { agrees_with(db.decisions, shown) }
  claim succeeds
    and every shown in result { shows_its_due(db, access.insider_id(db, user, now), shown) }
  claim succeeds and every i in 1..result.size {
    (result[i].date, result[i].number) < (result[i - 1].date, result[i - 1].number)
  }

  listings(db, access.register_reader(db, user, now), newest_first(db.decisions))
}

// A decision, with all that led up to it and all that followed from it. The oldest comes first.
export query lineage(user: User?, db: State, now: Now, number: Int) -> List<Listing> by anyone {
  claim succeeds == (db.decisions.row(number) is not none)
  claim if succeeds {
    is_whole_chain(db.decisions, number, result.map(it => it.number))
  }

  claim if succeeds {
    every shown in result {
      agrees_with(db.decisions, shown)
        and shows_its_due(db, access.insider_id(db, user, now), shown)
    }
  }

  decision = db.decisions.get(number) else fail calls.not_found("There's no such decision.")
  listings(
    db,
    access.register_reader(db, user, now),
    chain_through(db.decisions, (number, decision)),
  )
}

// Which decisions are listed, and how they're linked, depends on this table and no other.
pub type Decisions = store.Table<Int, Decision, store.InMemory, DecisionIndexes>
type Numbered = (Int, Decision)

fn newest_first(saved: Decisions) -> List<Numbered> {
  claim are_saved(saved, result) and has_each_decision_once(saved, result.map(it => it.0))
  claim every i in 1..result.size {
    (result[i].1.date, result[i].0) < (result[i - 1].1.date, result[i - 1].0)
  }

  rows = saved.all().to_list().sorted_by(((_, decision)) => decision.date).reversed()
  prove every number, _ in saved.contents() {
    any row in rows { row.0 == number }
  }

  rows
}

// These loops end because a decision only ever ends one that has a lower number.
fn chain_through(saved: Decisions, start: Numbered) -> List<Numbered> {
  proved require saved.row(start.0) == start.1
  claim are_saved(saved, result) and is_whole_chain(saved, start.0, result.map(it => it.0))

  var chain: List<Numbered> = [start]
  while predecessor(saved, chain[0].1) is some(earlier) {
    invariant are_saved(saved, chain) and are_linked(chain) and chain.has(start)

    chain.insert(0, earlier)
  }

  while successor(saved, chain[chain.size - 1].1) is some(later) {
    invariant are_saved(saved, chain) and are_linked(chain) and chain.has(start)
    invariant not ends_any(saved, chain[0].1)

    chain.push(later)
  }

  chain
}

fn listings(db: State, reader: Insider?, rows: [Numbered]) -> List<Listing> {
  proved require are_saved(db.decisions, rows)
  claim result.map(it => it.number) == rows.map(it => it.0)
  claim every i, shown in result {
    shown.date == rows[i].1.date
      and agrees_with(db.decisions, shown)
      and shows_its_due(db, reader?.id, shown)
  }

  rows.map(((number, decision)) => listing(db, reader, number, decision))
}

fn listing(db: State, reader: Insider?, number: Int, decision: Decision) -> Listing {
  claim result.number == number and result.date == decision.date
  claim if db.decisions.row(number) == decision {
    agrees_with(db.decisions, result) and shows_its_due(db, reader?.id, result)
  }

  Decision { meeting_id, motion_id, date, votes, ends, .. } = decision
  ended_by = link_to_successor(db.decisions, decision)
  wording = access.wording(db, reader, meeting_id, motion_id)
  is_for_board = reader is some(known) and not access.is_hidden(db, known, meeting_id, motion_id)
  is_closed = access.is_closed(db, meeting_id, motion_id)
  withdrawn = db.withdrawals.get((meeting_id, motion_id))
    .map(it => Withdrawn { at: it.at, name: it.name, reason: it.reason })
  is_public = not is_closed and withdrawn is none
  Listing {
    number,
    date,
    is_closed: if is_for_board { is_closed } else { not is_public },
    resolution: wording.map(it => Resolution { title: it.title, text: it.text, votes }),
    meeting_id: if is_for_board { meeting_id } else { none },
    ends: link_to_predecessor(db.decisions, decision),
    ended_by,
    // A cancellation has done all that it does as soon as it's made.
    is_in_force: ended_by is none and ends?.how != :cancels,
    withdrawn: if is_for_board { withdrawn } else { none },
    may_withdraw: is_for_board and is_public,
  }
}

fn predecessor(saved: Decisions, decision: Decision) -> Numbered? {
  saved.find(it => it.motion, try decision.ends?.motion_id)
}

fn successor(saved: Decisions, decision: Decision) -> Numbered? {
  saved.find(it => it.ended_motion, decision.motion_id)
}

fn link_to_predecessor(saved: Decisions, decision: Decision) -> Link? {
  (number, earlier) = try predecessor(saved, decision)
  Link { how: try decision.ends?.how, number, date: earlier.date }
}

fn link_to_successor(saved: Decisions, decision: Decision) -> Link? {
  (number, later) = try successor(saved, decision)
  Link { how: try later.ends?.how, number, date: later.date }
}

// ## What the register has to say
// These read the saved decisions themselves, and not the indexes that the code goes by.

spec fn has_each_decision_once(saved: Decisions, numbers: [Int]) -> Bool {
  numbers.size == saved.entries().size
    and every number, _ in saved.contents() { numbers.has(number) }
}

pub spec fn agrees_with(saved: Decisions, shown: Listing) -> Bool {
  decision = saved.row(shown.number) else return false
  shown.date == decision.date
    and shown.is_in_force == (not is_ended(saved, decision) and decision.ends?.how != :cancels)
    and names_what_it_ended(saved, decision, shown.ends)
    and names_what_ended_it(saved, decision, shown.ended_by)
}

// An outsider gets the words and votes of open business, and none of closed or withdrawn. The board
// gets them all, but whoever stood aside from a closed decision is an outsider to it.
pub spec fn shows_its_due(db: State, reader_id: Text?, shown: Listing) -> Bool {
  // A new field won't compile until it's listed here, so decide then whether outsiders may see it.
  Listing {
    number,
    is_closed,
    resolution,
    meeting_id,
    withdrawn,
    may_withdraw,
    date: _,
    ends: _,
    ended_by: _,
    is_in_force: _,
  } = shown

  decision = db.decisions.row(number) else return false
  words = access.saved_words(db, decision.meeting_id, decision.motion_id)
  is_outsider = match reader_id {
    none => true
    some(id) => access.must_hide(db, id, decision.meeting_id, decision.motion_id)
  }

  is_withheld = words is none or (is_outsider and is_closed)
  is_published = access.is_published(db, decision.meeting_id, decision.motion_id)
  withdrawal = if is_outsider {
    none
  } else {
    db.withdrawals.row((decision.meeting_id, decision.motion_id))
  }

  is_closed
      == (access.is_saved_closed(db, decision.meeting_id, decision.motion_id)
        or (is_outsider and not is_published))
    and (withdrawn?.at, withdrawn?.name, withdrawn?.reason)
      == (withdrawal?.at, withdrawal?.name, withdrawal?.reason)
    and may_withdraw == (is_published and not is_outsider)
    and meeting_id == (if is_outsider { none } else { some(decision.meeting_id) })
    and match resolution {
      none => is_withheld
      some(Resolution { title, text, votes }) => not is_withheld
        and title == words?.title
        and text == words?.text
        and votes == decision.votes
    }
}

spec fn names_what_it_ended(saved: Decisions, decision: Decision, shown: Link?) -> Bool {
  link = shown else return not ends_any(saved, decision)
  earlier = saved.row(link.number) else return false
  link.date == earlier.date and link.how == decision.ends?.how and every n: Int {
    (n == link.number) == (saved.row(n) is some(other) and puts_an_end_to(decision, other))
  }
}

spec fn names_what_ended_it(saved: Decisions, decision: Decision, shown: Link?) -> Bool {
  link = shown else return not is_ended(saved, decision)
  later = saved.row(link.number) else return false
  link.date == later.date and link.how == later.ends?.how and every n: Int {
    (n == link.number) == (saved.row(n) is some(other) and puts_an_end_to(other, decision))
  }
}

// The first ended nothing, each of the others ended the one before it, and nothing ended the last.
spec fn is_whole_chain(saved: Decisions, number: Int, numbers: [Int]) -> Bool {
  numbers.has(number)
    and saved.row(numbers[0]) is some(first)
    and saved.row(numbers[numbers.size - 1]) is some(last)
    and not ends_any(saved, first)
    and not is_ended(saved, last)
    and every i in 1..numbers.size {
      saved.row(numbers[i]) is some(later)
        and saved.row(numbers[i - 1]) is some(earlier)
        and puts_an_end_to(later, earlier)
    }
}

spec fn is_ended(saved: Decisions, decision: Decision) -> Bool {
  any n: Int {
    saved.row(n) is some(later) and puts_an_end_to(later, decision)
  }
}

spec fn ends_any(saved: Decisions, decision: Decision) -> Bool {
  any n: Int {
    saved.row(n) is some(earlier) and puts_an_end_to(decision, earlier)
  }
}

spec fn puts_an_end_to(later: Decision, earlier: Decision) -> Bool {
  later.ends is some(ending) and ending.motion_id == earlier.motion_id
}

spec fn are_saved(saved: Decisions, rows: [Numbered]) -> Bool {
  every row in rows { saved.row(row.0) == row.1 }
}

spec fn are_linked(rows: [Numbered]) -> Bool {
  every i in 1..rows.size { puts_an_end_to(rows[i].1, rows[i - 1].1) }
}

// The register of decisions, which anyone may read.
import calls
import time { Date }
import server/backend { Now, User }
import ../share/timing { Timing }
import ../share/voting { Votes }
import ./access { Insider }
import ./board_time
import ./book { Decision }
import ./standing { Decisions, Link, Numbered, Status, names, origin_of }
import ./state { State }

pub data Resolution { title: Text, text: Text, votes: Votes }

// A Withdrawal, for the page. That's a stored row, so it isn't sent as it is, and a field that's
// added to it later reaches nobody unless it's added here too.
pub data Withdrawn { at: Moment, name: Text, reason: Text }

// A visitor gets no `meeting_id` or `review_day`, and no `resolution` for closed business. To them,
// a decision is also closed once its wording has been withdrawn. Anyone from whom a closed
// decision is hidden gets what a visitor does.
pub data Listing {
  key number: Int,
  date: Date,
  is_closed: Bool,
  resolution: Resolution?,
  meeting_id: Text?,
  ends: Link?,
  timing: Timing,
  status: Status,
  review_day: Date?,
  withdrawn: Withdrawn?,
  may_withdraw: Bool,
}

// The newest decision comes first.
pub data Register { as_of: Date, today: Date, listings: List<Listing> }

// The register as of `day`, or else today. Who may read what always goes by today.
export query list(user: User?, db: State, now: Now, day: Date? = none) -> Register by anyone {
  spec as_of = day else board_time.today(now)
  claim succeeds and (result.as_of, result.today) == (as_of, board_time.today(now))
  claim succeeds
    and has_each_decision_once(db.decisions, as_of, result.listings.map(it => it.number))
  claim succeeds and every shown in result.listings { agrees_with(db.decisions, as_of, shown) }
  claim succeeds and every shown in result.listings {
    shows_its_due(db, access.insider_id(db, user, now), shown)
  }

  claim succeeds and every i in 1..result.listings.size {
    (result.listings[i].date, result.listings[i].number)
      < (result.listings[i - 1].date, result.listings[i - 1].number)
  }

  today = board_time.today(now)
  (reader, chosen) = (access.register_reader(db, user, now), day else today)
  Register {
    as_of: chosen,
    today,
    listings: listings(db, reader, chosen, newest_first(db.decisions, chosen)),
  }
}

// A decision, with all that led up to it and all that followed from it. The oldest comes first.
export query lineage(user: User?, db: State, now: Now, number: Int) -> List<Listing> by anyone {
  claim succeeds == (db.decisions.row(number) is not none)
  claim if succeeds {
    is_whole_history(db.decisions, number, result.map(it => it.number))
  }

  claim if succeeds {
    every shown in result {
      agrees_with(db.decisions, board_time.today(now), shown)
        and shows_its_due(db, access.insider_id(db, user, now), shown)
    }
  }

  if not db.decisions.has(number) { fail calls.not_found("There's no such decision.") }
  reader = access.register_reader(db, user, now)
  listings(db, reader, board_time.today(now), history_of(db.decisions, number))
}

// Which decisions are listed, and how they're linked, depends on their table and no other.
fn newest_first(saved: Decisions, as_of: Date) -> List<Numbered> {
  claim are_saved(saved, result) and has_each_decision_once(saved, as_of, result.map(it => it.0))
  claim every i in 1..result.size {
    (result[i].1.date, result[i].0) < (result[i - 1].1.date, result[i - 1].0)
  }

  made = standing.rows_where(saved, row => row.1.date <= as_of)
  spec unsorted = made
  rows = made.sorted_by(((_, decision)) => decision.date).reversed()
  prove every row in rows { saved.row(row.0) == row.1 and row.1.date <= as_of }
  prove every row in unsorted {
    any other in rows { other.0 == row.0 }
  }

  prove every number, decision in saved.contents() {
    if decision.date <= as_of {
      any row in rows { row.0 == number }
    }
  }

  rows
}

fn history_of(saved: Decisions, number: Int) -> List<Numbered> {
  proved require saved.row(number) is not none
  claim are_saved(saved, result) and is_whole_history(saved, number, result.map(it => it.0))

  origins = standing.origins(saved)
  rows = standing.rows_where(saved, row => origins.get(row.0) == origins.get(number))
  prove every n, _ in saved.contents() {
    if origin_of(saved, n) == origin_of(saved, number) {
      any row in rows { row.0 == n }
    }
  }

  prove every row in rows { origin_of(saved, row.0) == origin_of(saved, number) }
  proof shares_an_origin(saved, number, rows.map(it => it.0))
  rows
}

proof fn shares_an_origin(saved: Decisions, number: Int, numbers: [Int]) {
  require saved.row(number) is not none
  require every n in numbers {
    saved.row(n) is not none and origin_of(saved, n) == origin_of(saved, number)
  }

  require every n, _ in saved.contents() {
    if origin_of(saved, n) == origin_of(saved, number) { numbers.has(n) }
  }

  require every i in 0..numbers.size {
    every j in 0..i { numbers[j] < numbers[i] }
  }

  require every n, _ in saved.contents() { standing.shares_history_with_target(saved, n) }
  claim is_whole_history(saved, number, numbers)

  prove every n in numbers { numbers[0] <= n and origin_of(saved, n) <= numbers[0] }
  prove every n in numbers {
    n == numbers[0]
      or (standing.target_of(saved, n) is some(earlier) and earlier < n and numbers.has(earlier))
  }
}

fn listings(db: State, reader: Insider?, as_of: Date, rows: [Numbered]) -> List<Listing> {
  proved require are_saved(db.decisions, rows)
  claim result.map(it => it.number) == rows.map(it => it.0)
  claim result.map(it => it.status) == standing.statuses(db.decisions, as_of, rows)
  claim every i, shown in result {
    shown.date == rows[i].1.date
      and agrees_with(db.decisions, as_of, shown)
      and shows_its_due(db, reader?.id, shown)
  }

  statuses = standing.statuses(db.decisions, as_of, rows)
  List.filled_by(rows.size, i => listing(db, reader, rows[i].0, rows[i].1, statuses[i]))
}

fn listing(
  db: State,
  reader: Insider?,
  number: Int,
  decision: Decision,
  status: Status,
) -> Listing {
  claim result.number == number and result.date == decision.date and result.status == status
  claim if db.decisions.row(number) == decision {
    is_as_entered(db.decisions, result) and shows_its_due(db, reader?.id, result)
  }

  Decision { meeting_id, motion_id, date, votes, timing, .. } = decision
  wording = access.wording(db, reader, meeting_id, motion_id)
  is_for_board = reader is some(known) and not access.is_hidden(db, known.id, meeting_id, motion_id)
  is_closed = access.is_closed(db, meeting_id, motion_id)
  withdrawn = db.withdrawals.get((meeting_id, motion_id))
    .map(it => Withdrawn { at: it.at, name: it.name, reason: it.reason })
  is_public = not is_closed and withdrawn is none
  Listing {
    number,
    date,
    is_closed: if is_for_board { is_closed } else { not is_public },
    resolution: wording.map(it => Resolution { title: it.title, text: it.text, votes }),
    meeting_id: if is_for_board { meeting_id } else { none },
    ends: link_to_predecessor(db.decisions, decision),
    timing,
    status,
    review_day: if reader is some(known) {
      access.review_day(db, known, meeting_id, motion_id)
    } else {
      none
    },
    withdrawn: if is_for_board { withdrawn } else { none },
    may_withdraw: is_for_board and is_public,
  }
}

fn link_to_predecessor(saved: Decisions, decision: Decision) -> Link? {
  (number, earlier) = try standing.predecessor(saved, decision)
  Link(try decision.ends?.how, number, earlier)
}

// ## What the register has to say
// These read the saved decisions themselves, and not the indexes that the code goes by.

spec fn has_each_decision_once(saved: Decisions, as_of: Date, numbers: [Int]) -> Bool {
  numbers.size == saved.entries().count(row => row.1.date <= as_of)
    and every number, decision in saved.contents() {
      numbers.has(number) == (decision.date <= as_of)
    }
}

pub spec fn agrees_with(saved: Decisions, as_of: Date, shown: Listing) -> Bool {
  is_as_entered(saved, shown) and standing.is_true_status(saved, as_of, shown.number, shown.status)
}

pub spec fn is_as_entered(saved: Decisions, shown: Listing) -> Bool {
  decision = saved.row(shown.number) else return false
  (shown.date, shown.timing) == (decision.date, decision.timing)
    and names_what_it_ended(saved, decision, shown.ends)
}

// An outsider gets the words and votes of open business, and none of closed or withdrawn. The board
// gets them all, but anyone from whom a decision is hidden is an outsider to it.
pub spec fn shows_its_due(db: State, reader_id: Text?, shown: Listing) -> Bool {
  // A new field won't compile until it's listed here, so decide then whether outsiders may see it.
  Listing {
    number,
    is_closed,
    resolution,
    meeting_id,
    review_day,
    withdrawn,
    may_withdraw,
    date: _,
    ends: _,
    timing: _,
    status: _,
  } = shown

  decision = db.decisions.row(number) else return false
  words = access.saved_words(db, decision.meeting_id, decision.motion_id)
  is_outsider = match reader_id {
    none => true
    some(id) => access.must_hide(db, id, decision.meeting_id, decision.motion_id)
  }

  is_withheld = words is none or (is_outsider and is_closed)
  is_published = access.is_published(db, decision.meeting_id, decision.motion_id)
  withdrawal = if is_outsider {
    none
  } else {
    db.withdrawals.row((decision.meeting_id, decision.motion_id))
  }

  is_closed
      == (access.is_saved_closed(db, decision.meeting_id, decision.motion_id)
        or (is_outsider and not is_published))
    and (withdrawn?.at, withdrawn?.name, withdrawn?.reason)
      == (withdrawal?.at, withdrawal?.name, withdrawal?.reason)
    and may_withdraw == (is_published and not is_outsider)
    and meeting_id == (if is_outsider { none } else { some(decision.meeting_id) })
    and review_day
      == (if is_outsider {
        none
      } else {
        access.saved_review_day(db, decision.meeting_id, decision.motion_id)
      })
    and match resolution {
      none => is_withheld
      some(Resolution { title, text, votes }) => not is_withheld
        and title == words?.title
        and text == words?.text
        and votes == decision.votes
    }
}

spec fn names_what_it_ended(saved: Decisions, decision: Decision, shown: Link?) -> Bool {
  link = shown else return not ends_any(saved, decision)
  earlier = saved.row(link.number) else return false
  (link.date, link.first_day) == (earlier.date, standing.start(earlier))
    and link.how == decision.ends?.how
    and every n: Int {
      (n == link.number) == (saved.row(n) is some(other) and puts_an_end_to(decision, other))
    }
}

// It has whatever one of them ends or is ended by. Each but the first ends one that's above it.
spec fn is_whole_history(saved: Decisions, number: Int, numbers: [Int]) -> Bool {
  numbers.has(number)
    and (every other in numbers { origin_of(saved, other) == origin_of(saved, number) })
    and (every i in 1..numbers.size { numbers[i - 1] < numbers[i] })
    and (every later: Int {
      every earlier: Int {
        if names(saved, later, earlier) { numbers.has(later) == numbers.has(earlier) }
      }
    })
    and every later in numbers {
      later == numbers[0]
        or any earlier in numbers { earlier < later and names(saved, later, earlier) }
    }
}

spec fn ends_any(saved: Decisions, decision: Decision) -> Bool {
  any n: Int {
    saved.row(n) is some(earlier) and puts_an_end_to(decision, earlier)
  }
}

spec fn puts_an_end_to(later: Decision, earlier: Decision) -> Bool {
  later.ends is some(ending) and ending.motion_id == earlier.motion_id
}

spec fn are_saved(saved: Decisions, rows: [Numbered]) -> Bool {
  every row in rows { saved.row(row.0) == row.1 }
}

// The roll of trustees, which says who was on the board on any day. holders.stet says which of its
// terms are one person's.
import calls { Edit, Seen }
import fields
import text_search
import time { Date }
import server/backend { Now, Staff, Tx, User }
import ../share/calendar { day_text }
import ../share/terms { Term }
import ./access
import ./account
import ./board_time
import ./book { Seat }
import ./holders { Trustee }
import ./state { State }

pub data Details { term: Term, account_id: Text? }
pub type Service = serving | incoming | former
pub data Listed { key id: Text, details: Details, service: Service, account_name: Text? }
pub data Roll { trustees: List<Listed>, may_edit: Bool }

pub Listed is fields.Fields

export query list(user: User, db: State, now: Now) -> Roll {
  reader = access.insider(db, user, now)
  today = board_time.today(now)
  trustees = access.roll(db, reader).map(((id, trustee)) => Listed {
    id,
    details: Details(trustee),
    service: if trustee.term.covers(today) {
      :serving
    } else if today < trustee.term.first_day {
      :incoming
    } else {
      :former
    },
    account_name: trustee.account_id.map(account_id => account.name_of(db, account_id)),
  })

  Roll { trustees, may_edit: reader.may_record() }
}

export mutation add(_: Staff, edit db: State, edit tx: Tx, details: Details) -> Text {
  id = tx.new_id()
  save(edit db, tx, id, details)
  id
}

export mutation update(
  _: Staff,
  edit db: State,
  edit tx: Tx,
  id: Text,
  change: Edit<Details>,
) -> Details {
  details = change.over(Details(saved_trustee(db, id)))
  save(edit db, tx, id, details)
  details
}

// This is for a name that was added by mistake. Someone who leaves gets a last day instead.
export mutation remove(_: Staff, edit db: State, edit tx: Tx, id: Text, seen: Seen<Details>) {
  claim if succeeds { uncovers_nothing(old db, db) }

  trustee = saved_trustee(db, id)
  seen.check_unchanged(Details(trustee))
  if trustee.account_id is not none {
    access.check_admin(tx.role, "remove a trustee whose account is linked")
  }

  if dates_in_minutes(db, id).first() is some(date) { fail needed_on(trustee.term, date) }

  // Without this term, nothing would say whom a copy of closed business is kept from.
  for meeting in db.meetings.all().values() {
    if meeting.entries.any(entry => entry.event.conflicted().has(id)) {
      fail calls.invalid(
        "A motion of {day_text(meeting.heading.date)} is kept from {trustee.term.name}, so they have to stay on the roll."
      )
    }
  }

  holders.remove(edit db, id, trustee)
  proof rows_keep_their_ties(old db, db)
}

// Everyone whose term includes this day, in order of name.
pub fn board_on(db: State, date: Date) -> List<Seat> {
  serving = db.trustees.all().to_list().filter(((_, trustee)) => trustee.term.covers(date))
  seats = serving.map(((id, trustee)) => Seat { id, name: trustee.term.name })
  seats.sorted_by(seat => text_search.fold(seat.name))
}

fn Details.new(trustee: Trustee) -> Details {
  Details { term: trustee.term, account_id: trustee.account_id }
}

fn saved_trustee(db: State, id: Str) -> Trustee {
  db.trustees.get(id) else fail calls.not_found("That trustee is no longer on the roll.")
}

fn save(edit db: State, tx: Tx, id: Str, details: Details) {
  claim if succeeds
      and (details.account_id is none
        or details.account_id == (old db).trustees.row(id)?.account_id) {
    uncovers_nothing(old db, db)
  }

  claim if succeeds and holders.is_one_with_namesakes(old db, id) {
    holders.is_one_with_namesakes(db, id)
  }

  Details { term, account_id } = details
  saved = db.trustees.get(id)
  if account_id != saved?.account_id { access.check_admin(tx.role, "link or unlink an account") }
  check_term(db, id, term)
  if account_id is some(linked_id) { check_account(db, tx, id, linked_id) }
  holders.put(edit db, id, term, account_id)
  proof if details.account_id is none or details.account_id == saved?.account_id {
    rows_keep_their_ties(old db, db)
  }
}

fn check_term(db: State, id: Str, term: Term) {
  if not term.covers(term.first_day) {
    fail calls.invalid("Their last day can't be before their first.", field: "term.last_day")
  }

  if dates_in_minutes(db, id).first_where(date => not term.covers(date)) is some(date) {
    fail needed_on(term, date)
  }

  // Someone who was on the roll twice could be counted twice towards a quorum.
  for (other_id, other) in holders.namesakes(db, [term.name]) {
    if other_id != id and other.term.overlaps(term) {
      fail calls.invalid(
        "{other.term.name} is already on the roll for those dates.",
        field: "term.name",
      )
    }
  }
}

fn dates_in_minutes(db: State, id: Str) -> List<Date> {
  naming_them = db.meetings.all().values().filter(meeting => meeting.trustees_named().has(id))
  naming_them.map(meeting => meeting.heading.date)
}

fn needed_on(term: Term, date: Date) -> calls.CallError {
  calls.invalid(
    "{term.name} is in the minutes of {day_text(date)}, so their term has to include that day."
  )
}

fn check_account(db: State, tx: Tx, id: Str, account_id: Str) {
  if tx.members.get(account_id) is none { fail calls.invalid("That account no longer exists.") }
  if db.trustees.find(it => it.account, account_id) is some((other_id, other)) and other_id != id {
    fail calls.invalid("That account is already linked to {other.term.name}.")
  }
}

// ## What a change has to leave hidden

// Whether every motion that was hidden from an account still is.
spec fn uncovers_nothing(before: State, after: State) -> Bool {
  every account_id: Text {
    every key: (Text, Text) {
      if access.must_hide(before, account_id, key.0, key.1) {
        access.must_hide(after, account_id, key.0, key.1)
      }
    }
  }
}

proof fn rows_keep_their_ties(before: State, after: State) {
  require identical((before.meetings, before.wordings), (after.meetings, after.wordings))
  require every account_id: Text {
    every person_id: Text {
      if holders.is_their_account(before.trustees, before.removed_trustees, account_id, person_id) {
        holders.is_their_account(after.trustees, after.removed_trustees, account_id, person_id)
      }
    }
  }

  require every id: Text {
    if before.trustees.row(id) is some(was) {
      if after.trustees.row(id) is some(now) {
        every person_id in was.people() { now.people().has(person_id) }
      } else {
        not is_conflicted(before, id)
      }
    }
  }

  claim uncovers_nothing(before, after)

  prove every account_id: Text {
    every id: Text {
      if holders.is_their_term(before, account_id, id) and is_conflicted(before, id) {
        holders.is_their_term(after, account_id, id)
      }
    }
  }
}

spec fn is_conflicted(db: State, trustee_id: Text) -> Bool {
  any meeting_id: Text {
    db.meetings.row(meeting_id) is some(meeting) and any entry in meeting.entries {
      entry.event is :motion(motion) and (motion.stood_aside + motion.kept_from).has(trustee_id)
    }
  }
}

// The secretary submits the minutes, and a trustee approves them or sends them back. Each step
// takes the revision that the person read, so nobody signs off a change that they haven't seen.
import calls { Seen }
import time { Date }
import server/backend { Now, Staff, Tx, User }
import server/saved_state
import ./access
import ./account
import ./board_time
import ./book { Decision, Meeting, Prose, Step, StepKind }
import ./drafting
import ./obstacles
import ./roll
import ./state { database, State }
import ./succession

// Why this user may not approve these minutes, or none if they may. That depends on other people's
// accounts, which a query that takes `db` can't read. So secrecy.stet can't hand it a book, and it
// makes the same promise of whichever one it reads: an outsider gets one refusal, and nothing else.
export query refusal(user: User, now: Now, id: Text) -> Text? {
  claim saved_state.Database<State>.state called
  claim every saved_state.Database<State>.state(_) returned book {
    if access.is_outsider(book, user, now) {
      fails calls.CallError(e) and identical(e, access.not_for_outsiders())
    }
  }

  (db, accounts) = (database.state(), database.members())
  reader = access.insider(db, user, now)
  meeting = access.meeting(db, reader, id)
  access.review_refusal(db, accounts, reader, id, meeting, now).map(reason => Text(reason))
}

pub data Waiting { key id: Text, date: Date }

// The submitted minutes that this user may approve, with the latest first.
export query waiting(user: User, now: Now) -> List<Waiting> {
  claim saved_state.Database<State>.state called
  claim every saved_state.Database<State>.state(_) returned book {
    if access.is_outsider(book, user, now) {
      fails calls.CallError(e) and identical(e, access.not_for_outsiders())
    }
  }

  (db, accounts) = (database.state(), database.members())
  reader = access.insider(db, user, now)
  theirs = access.meetings(db, reader).filter(((id, meeting)) => {
    meeting.stage is :submitted
      and access.review_refusal(db, accounts, reader, id, meeting, now) is none
  })

  theirs
    .map(((id, meeting)) => Waiting { id, date: meeting.heading.date })
    .sorted_by(it => it.date)
    .reversed()
}

export mutation submit(_: Staff, edit db: State, edit tx: Tx, id: Text, revision: Seen<Int>) {
  var meeting = drafting.draft(db, id)
  revision.check_unchanged(meeting.revision, message: changed_message)
  obstacles.check_none(db, id, meeting, board_time.local(tx.now))
  meeting.board = roll.board_on(db, meeting.heading.date)
  meeting.add_author(tx.user_id)
  save_step(edit db, tx, id, meeting, :submitted)
}

export mutation withdraw(staff: Staff, edit db: State, edit tx: Tx, id: Text, revision: Seen<Int>) {
  meeting = access.meeting(db, access.secretary(staff), id)
  check_waiting(meeting, revision)
  save_step(edit db, tx, id, meeting, :withdrawn)
}

export mutation send_back(
  user: User,
  edit db: State,
  edit tx: Tx,
  id: Text,
  revision: Seen<Int>,
  reason: Prose,
) {
  meeting = access.meeting_to_review(db, user, tx, id)
  check_waiting(meeting, revision)
  save_step(edit db, tx, id, meeting, :sent_back(reason))
}

export mutation approve(user: User, edit db: State, edit tx: Tx, id: Text, revision: Seen<Int>) {
  claim if succeeds {
    db.is_approved(id) and (old db).meetings.row(id)?.revision == revision.value
  }

  claim if succeeds {
    db.meetings.row(id)?.history.last() is some(step)
      and step.kind is :approved
      and step.name == (db.names.row(tx.user_id) else "")
  }

  meeting = access.meeting_to_review(db, user, tx, id)
  check_waiting(meeting, revision)
  obstacles.check_none(db, id, meeting, board_time.local(tx.now))
  spec submitted = meeting
  save_step(edit db, tx, id, meeting, :approved)
  prove db.meetings.row(id) is some(saved) and identical(saved.motions(), submitted.motions())
  prove db.meetings.row(id) is some(saved) and succession.has_settled_targets(db, saved)
  enter_decisions(edit db, id)
}

fn enter_decisions(edit db: State, meeting_id: Str) {
  claim if (old db).meetings.row(meeting_id) is some(meeting)
      and succession.has_settled_targets(old db, meeting) {
    every moved in meeting.motions() {
      if moved.motion.ends is some(ending) { db.has_entered(ending.motion_id) }
    }
  }

  meeting = db.meetings.get(meeting_id) else panic("it has just been saved")
  motions = meeting.motions()
  for done, moved in motions {
    invariant every number: Int {
      if (old db).decisions.row(number) is some(decision) { db.decisions.row(number) == decision }
    }

    invariant every earlier in motions[..done] {
      earlier.outcome is not :carried or db.has_entered(earlier.id)
    }

    if moved.outcome is not :carried { continue }
    votes = moved.motion.votes else panic("a motion is carried by its votes")
    decision = Decision {
      meeting_id,
      motion_id: moved.id,
      date: meeting.heading.date,
      votes,
      ends: moved.motion.ends,
      timing: moved.motion.timing,
    }

    db.decisions.insert(db.decisions.size() + 1, decision)
  }
}

const changed_message = "These minutes have changed since you read them. Please look again."

fn check_waiting(meeting: Meeting, revision: Seen<Int>) {
  match meeting.stage {
    :draft =>
      fail calls.invalid("These minutes are with the secretary, and aren't waiting for approval.")
    :approved => fail calls.invalid("These minutes have already been approved.")
    :submitted => revision.check_unchanged(meeting.revision, message: changed_message)
  }
}

fn save_step(edit db: State, tx: Tx, id: Str, take meeting: Meeting, kind: StepKind) {
  meeting.stage = match kind {
    :submitted => :submitted
    :withdrawn | :sent_back(_) => :draft
    :approved => :approved
  }

  meeting.history.push(Step { at: tx.now, name: account.name_of(db, tx.user_id), kind })
  meeting.revision += 1
  db.meetings.put(id, meeting)
}

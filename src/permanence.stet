// Proofs that approved minutes read the same for ever. Nothing calls them.
import server/backend { Now, User }
import ./access { is_outsider }
import ./book { Moved }
import ./minutes { MinutedMotion, Minutes }
import ./state { State }

// state.stet proves that each change keeps the record, so any number of them do.
pub proof fn changes_add_up(first: State, second: State, third: State) {
  require second.keeps_record_of(first), third.keeps_record_of(second)
  claim third.keeps_record_of(first)
}

// Two people from whom the same motions are hidden, or none are, read the same approved
// minutes, with any changes to the book in between. Their replies differ only in what they say of
// the reader.
pub fn minutes_read_the_same(
  id: Text,
  db: State,
  user: User,
  now: Now,
  later_db: State,
  later_user: User,
  later: Now,
) -> ProofOnly<Bool> {
  proved require later_db.keeps_record_of(db) and db.is_approved(id)
  proved require are_all_approved(db)
  proved require not is_outsider(db, user, now) and not is_outsider(later_db, later_user, later)
  proved require hide_the_same(db, user.id, later_db, later_user.id)
  claim succeeds and result

  // Both of these are rules in state.stet.
  meeting = db.meetings.get(id) else return proof_only(true)
  if not (db.has_decisions_of(meeting) and db.has_targets_of(meeting)) { return proof_only(true) }

  first = minutes.get(user, db, now, id)
  second = minutes.get(later_user, later_db, later, id)
  prove identical(first.notes, second.notes)
  prove every i, entry in meeting.entries {
    access.must_hide(db, user.id, id, entry.id)
        == access.must_hide(later_db, later_user.id, id, entry.id)
      and first.entries[i] == second.entries[i]
  }

  prove every i, moved in meeting.motions() { identical(first.motions[i], second.motions[i]) } by {
    motion_reads_the_same(
      db,
      user.id,
      later_db,
      later_user.id,
      id,
      moved,
      first.motions[i],
      second.motions[i],
    )
  }

  prove identical(first.motions, second.motions)
  Minutes { may_record, hidden_copy_ids, .. } = second
  proof_only(identical(second, Minutes { ..first, may_record, hidden_copy_ids }))
}

proof fn motion_reads_the_same(
  db: State,
  reader_id: Text,
  later_db: State,
  later_reader_id: Text,
  id: Text,
  moved: Moved,
  first: MinutedMotion,
  second: MinutedMotion,
) {
  require later_db.keeps_record_of(db), db.is_approved(id), are_all_approved(db)
  require hide_the_same(db, reader_id, later_db, later_reader_id)
  require moved.outcome is not :carried or db.has_entered(moved.id)
  require if moved.motion.ends is some(ending) { db.has_entered(ending.motion_id) }
  require minutes.is_its_motion(db, reader_id, id, moved, first),
    minutes.is_its_motion(later_db, later_reader_id, id, moved, second)
  claim identical(first, second)

  prove first.proposal == second.proposal
  prove first.decision_number == second.decision_number
  prove first.target == second.target
}

spec fn hide_the_same(db: State, reader_id: Text, later_db: State, later_reader_id: Text) -> Bool {
  every key: (Text, Text) {
    if db.is_approved(key.0) {
      access.must_hide(db, reader_id, key.0, key.1)
        == access.must_hide(later_db, later_reader_id, key.0, key.1)
    }
  }
}

// Each decision comes from approved minutes, which is an invariant in state.stet.
spec fn are_all_approved(db: State) -> Bool {
  every number: Int {
    if db.decisions.row(number) is some(decision) { db.is_approved(decision.meeting_id) }
  }
}

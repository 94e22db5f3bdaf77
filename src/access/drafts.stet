// What a secretary or an admin may do to a draft that has a motion hidden from them.
part of access

// Whether saving these minutes would alter the vote on a motion that's hidden from this account.
pub fn alters_hidden(db: State, account_id: Text, id: Str, changed: Meeting) -> Bool {
  claim result
    == (db.meetings.row(id) is some(saved)
      and any motion_id in saved.altered_by(changed) { must_hide(db, account_id, id, motion_id) })

  altered = db.meetings.read(id, saved => saved.altered_by(changed)) else []
  altered.any(motion_id => is_hidden(db, account_id, id, motion_id))
}

pub fn check_may_save(db: State, account_id: Text, id: Str, changed: Meeting) {
  if alters_hidden(db, account_id, id, changed) {
    fail calls.forbidden(
      "That changes who could vote on a motion that's hidden from you, or its outcome, so another secretary or an admin has to do it."
    )
  }
}

// If every secretary and admin has a motion hidden from them, deleting the draft may be the only
// way to correct it.
pub fn check_may_delete(db: State, tx: Tx, id: Str, minutes: Meeting) {
  conflicted = conflicted_accounts(db, id, minutes)
  if not conflicted.has(tx.user_id) { return }
  staff = tx.members.list().items.filter(it => may_record(it.role) and not it.disabled)
  if staff.any(account => not conflicted.has(account.id)) {
    fail calls.forbidden(
      "These minutes have a motion that's hidden from you, so another secretary or an admin has to delete them."
    )
  }
}

// If a motion has no first day, its meeting can be moved as far as its review day. So someone from
// whom that day is hidden could find it by trying dates.
pub fn check_may_postpone(db: State, reader: Insider, id: Str, minutes: Meeting) {
  claim succeeds == every entry in minutes.entries {
    if entry.event is :motion(motion) and must_hide(db, reader.id, id, entry.id) {
      motion.review_day is none or motion.timing.first_day is not none
    }
  }

  for entry in minutes.entries {
    :motion(motion) = entry.event else continue
    if motion.review_day is none or motion.timing.first_day is not none { continue }
    if is_hidden(db, reader.id, id, entry.id) {
      fail left_to_another(db, reader, motion, :postpone)
    }
  }
}

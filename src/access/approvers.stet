// Who may approve minutes, or send them back.
part of access

pub fn meeting_to_review(db: State, user: User, tx: Tx, id: Str) -> Meeting {
  minutes = meeting(db, insider(db, user, tx.now), id)

  // This is the same person as `user`, but the rules' proofs only know them by `tx`.
  reviewer = Insider { id: tx.user_id, rank: tx.role }
  if review_refusal(db, tx.members, reviewer, id, minutes, tx.now) is some(reason) {
    fail calls.forbidden(reason)
  }

  minutes
}

// Why this person may not approve these minutes or send them back, or none if they may.
pub fn review_refusal(
  db: State,
  accounts: Members,
  reader: Insider,
  id: Str,
  minutes: Meeting,
  now: Moment,
) -> Str? {
  // Someone who can't read all of them only reviews them if that's true of everyone who is able to.
  claim if result is none
      and identical(db.meetings.row(id), some(minutes))
      and has_conflict(db, reader.id, id) {
    every trustee_id: Text {
      if db.trustees.row(trustee_id)?.account_id is some(account_id)
          and is_able(db, accounts, account_id, minutes, now) {
        has_conflict(db, account_id, id)
      }
    }
  }

  if disqualification(db, reader.id, reader.rank, minutes, now) is some(reason) { return reason }

  able = able_accounts(db, accounts, minutes, now)
  conflicted = conflicted_accounts(db, id, minutes)
  free = able.filter(account_id => not conflicted.has(account_id))
  if conflicted.has(reader.id) and not free.is_empty() {
    closed = minutes.motions().filter(it => is_closed(db, id, it.id)).map(it => copy it.motion)
    return refusal(:approve, why_hidden(db, reader, closed))
  }

  // Who was there goes by today's names on purpose, though conflicts go by all whom a term was ever
  // taken for. A change of name mustn't uncover anything, but nor should a slip in one make someone
  // a witness for good. If none of those who are left was there, any of them will do.
  attendees = holders.accounts_by_name(db, minutes.attendees().keys())
  witnesses =
    (if free.is_empty() { able } else { free }).filter(account_id => attendees.has(account_id))
  if witnesses.is_empty() or witnesses.has(reader.id) { return none }
  "You weren't at this meeting, so a trustee who was there has to approve its minutes."
}

fn able_accounts(db: State, accounts: Members, minutes: Meeting, now: Moment) -> List<Text> {
  claim every trustee_id: Text {
    if db.trustees.row(trustee_id)?.account_id is some(account_id)
        and is_able(db, accounts, account_id, minutes, now) {
      result.has(account_id)
    }
  }

  linked = db.trustees.all().values().filter_map(trustee => copy trustee.account_id)
  linked.filter(account_id => is_able(db, accounts, account_id, minutes, now))
}

fn is_able(db: State, accounts: Members, account_id: Text, minutes: Meeting, now: Moment) -> Bool {
  account = accounts.get(account_id) else return false
  not account.disabled and disqualification(db, account_id, account.role, minutes, now) is none
}

// What stops an account from approving these minutes, even if its owner was at the meeting.
fn disqualification(db: State, account_id: Text, rank: Int, minutes: Meeting, now: Moment) -> Str? {
  if may_record(rank) or not is_serving(db, account_id, now) {
    return "Only a trustee can approve minutes."
  }

  if minutes.authors.has(account_id) {
    return "You helped to write these minutes, so another trustee has to approve them."
  }

  none
}

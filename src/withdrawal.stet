// Taking an open decision's wording out of public view, for good.
import calls
import server/backend { Tx, User }
import ./access
import ./account
import ./book { Decision, Prose, Withdrawal }
import ./state { State }

// This takes no `Seen`, since a decision's words never change.
export mutation add(_: User, edit db: State, edit tx: Tx, number: Int, reason: Prose) {
  claim if succeeds {
    db.decisions.row(number) is some(decision)
      and db.withdrawals.row((decision.meeting_id, decision.motion_id))
        == Withdrawal { at: tx.now, name: db.names.row(tx.user_id) else "", reason }
  }

  Decision { meeting_id, motion_id, .. } = access.decision_to_withdraw(db, tx, number)
  if access.is_closed(db, meeting_id, motion_id) {
    fail calls.invalid("That's closed business, so its wording was never published.")
  }

  if access.is_withdrawn(db, meeting_id, motion_id) {
    fail calls.invalid("That decision's wording has already been withdrawn.")
  }

  name = account.name_of(db, tx.user_id)
  db.withdrawals.insert((meeting_id, motion_id), Withdrawal { at: tx.now, name, reason })
}

// Proofs that an outsider learns nothing but the public register. Nothing calls them.
//
// Each of the register's queries is asked twice: by a visitor, and by any outsider of any other
// book that has the same decisions and the same published words. So its reply can't depend on
// closed or withdrawn wording, which of those it is, notes, drafts, review days, motions that
// failed, who came, the roll or anyone's name.
import time { Date }
import server/backend { Now, User }
import server/private_rows { Private }
import ./access { is_outsider }
import ./book { Decision, Wording }
import ./meetings
import ./minutes
import ./register { Listing }
import ./reviews
import ./roll
import ./state { State }

pub fn list_keeps_secret(
  db: State,
  other: State,
  user: User?,
  now: Now,
  day: Date?,
) -> ProofOnly<Bool> fails nothing {
  proved require publish_the_same(db, other) and is_outsider(other, user, now)
  claim result

  first = answer(() => register.list(none, db, now, day))
  second = answer(() => register.list(user, other, now, day))
  if first is :replied(shown) and second is :replied(other_shown) {
    proof lists_agree(db, other, shown.listings, other_shown.listings)
  }

  proof_only(identical(first, second))
}

pub fn lineage_keeps_secret(
  db: State,
  other: State,
  user: User?,
  now: Now,
  number: Int,
) -> ProofOnly<Bool> fails nothing {
  proved require publish_the_same(db, other) and is_outsider(other, user, now)
  claim result

  first = answer(() => register.lineage(none, db, now, number))
  second = answer(() => register.lineage(user, other, now, number))
  if first is :replied(shown) and second is :replied(other_shown) {
    proof lists_agree(db, other, shown, other_shown)
  }

  proof_only(identical(first, second))
}

// The other queries that a trustee may use give an outsider one refusal, whatever is in the book.
pub fn book_stays_shut(db: State, other: State, user: User, now: Now, id: Text) -> ProofOnly<Bool>
    fails nothing {
  proved require is_outsider(db, user, now) and is_outsider(other, user, now)
  claim result

  (meeting, other_meeting) =
    (answer(() => minutes.get(user, db, now, id)), answer(() => minutes.get(user, other, now, id)))
  (list, other_list) =
    (answer(() => meetings.list(user, db, now)), answer(() => meetings.list(user, other, now)))
  (board, other_board) =
    (answer(() => roll.list(user, db, now)), answer(() => roll.list(user, other, now)))
  (due, other_due) =
    (answer(() => reviews.due(user, db, now)), answer(() => reviews.due(user, other, now)))
  proof_only(
    is_same_refusal(meeting, other_meeting)
      and is_same_refusal(list, other_list)
      and is_same_refusal(board, other_board)
      and is_same_refusal(due, other_due)
  )
}

spec fn publish_the_same(db: State, other: State) -> Bool {
  identical(db.decisions, other.decisions) and every number: Int {
    if db.decisions.row(number) is some(decision) {
      identical(published(db, decision), published(other, decision))
    }
  }
}

spec fn published(db: State, decision: Decision) -> Private<Wording>? {
  key = (decision.meeting_id, decision.motion_id)
  stored = db.wordings.row(key)
  if stored?.owner == "public" and db.withdrawals.row(key) is none { stored } else { none }
}

// The claims in register.stet leave an outsider's listing no freedom, once its number and its
// status are known. Those come from the decisions alone.
proof fn listings_agree(db: State, other: State, first: Listing, second: Listing) {
  require publish_the_same(db, other), first.number == second.number, first.status == second.status
  require is_for_outsiders(db, first), is_for_outsiders(other, second)
  claim first == second

  prove first.resolution == second.resolution
  prove first.ends?.number == second.ends?.number
}

proof fn lists_agree(db: State, other: State, first: [Listing], second: [Listing]) {
  require publish_the_same(db, other)
  require first.map(it => it.number) == second.map(it => it.number)
  require first.map(it => it.status) == second.map(it => it.status)
  require first.all(it => is_for_outsiders(db, it)), second.all(it => is_for_outsiders(other, it))
  claim first == second

  prove every i, listing in first { listing == second[i] } by {
    listings_agree(db, other, listing, second[i])
  }
}

spec fn is_for_outsiders(db: State, shown: Listing) -> Bool {
  register.is_as_entered(db.decisions, shown) and register.shows_its_due(db, none, shown)
}

// A refusal could give a secret away too.
type Answer<T, E> = replied(T) | refused(E)

fn answer<T, E>(ask: fn() -> T fails E) -> Answer<T, E> {
  :replied(ask() catch refusal { return :refused(refusal) })
}

spec fn is_same_refusal<T, E>(first: Answer<T, E>, second: Answer<T, E>) -> Bool {
  first is :refused(_) and identical(first, second)
}

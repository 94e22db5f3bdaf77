// Who may see and do what. Queries ask these functions who is reading, and don't test the user
// themselves. A mutation that's for the secretary takes `Staff`, which refuses everyone else.
//
// This file admits people to the book, and each of its parts answers one more question.
import calls
import time { Date }
import server/backend { Staff, Tx, User }
import server/members { Members }
import server/private_rows { Private }
import ../share/proceedings { Motion }
import ./board_time
import ./book { Audience, Decision, Meeting, Wording, merged }
import ./holders { Trustee }
import ./roles { Role }
import ./state { State }

part access/hiding, access/wordings, access/approvers, access/drafts

// ## Roles

pub fn may_record(rank: Int) -> Bool { rank >= Role.secretary.rank() }

pub fn is_admin(rank: Int) -> Bool { rank >= Role.admin.rank() }

// Inside a change, pass `tx.role`, since the rules' proofs only know the caller by that.
pub fn check_admin(rank: Int, task: Str) {
  if not is_admin(rank) { fail calls.forbidden("Only an admin can {task}.") }
}

// ## Admitting a reader

// Someone who may read the minute book. Only this module can make one, and closed wording
// can't be read without it.
pub check Insider { pub readonly id: Text, rank: Int }

pub fn Insider.may_record(self) -> Bool { may_record(@rank) }

// A trustee's access ends with their term, even if nobody remembers to disable their account.
pub fn find_insider(db: State, user: User, now: Moment) -> Insider? {
  claim (result is none) == is_outsider(db, user, now)

  if not (may_record(user.role) or is_serving(db, user.id, now)) { return none }
  Insider { id: user.id, rank: user.role }
}

fn is_serving(db: State, account_id: Str, now: Moment) -> Bool {
  db.is_serving(account_id, board_time.today(now))
}

pub fn insider(db: State, user: User, now: Moment) -> Insider {
  find_insider(db, user, now) else fail not_for_outsiders()
}

pub fn not_for_outsiders() -> calls.CallError {
  calls.forbidden(
    "The minute book is for serving trustees. If you are one, ask an admin to link your account to the roll."
  )
}

pub fn secretary(staff: Staff) -> Insider { Insider { id: staff.id, rank: staff.role } }

// Anyone may read the register. Someone whose term has ended reads it as a visitor does.
pub fn register_reader(db: State, user: User?, now: Moment) -> Insider? {
  find_insider(db, try user, now)
}

// ## What an insider may have

// Everyone who is or has been a trustee, by id.
pub fn roll(db: State, _reader: Insider) -> List<(Text, Trustee)> { db.trustees.all().to_list() }

pub fn meetings(db: State, _reader: Insider) -> List<(Text, Meeting)> {
  db.meetings.all().to_list()
}

pub fn meeting(db: State, _reader: Insider, id: Str) -> Meeting {
  db.meetings.get(id) else fail calls.not_found("That meeting isn't in the book.")
}

// Any insider may withdraw wording. This goes by `tx`, as the rules do.
pub fn decision_to_withdraw(db: State, tx: Tx, number: Int) -> Decision {
  if not (may_record(tx.role) or is_serving(db, tx.user_id, tx.now)) { fail not_for_outsiders() }
  db.decisions.get(number) else fail calls.not_found("There's no such decision.")
}

// ## Who has to be kept out

// A visitor, or a trustee's account that isn't linked to a term which is running.
pub spec fn is_outsider(db: State, user: User?, now: Moment) -> Bool {
  signed_in = user else return true
  signed_in.role < Role.secretary.rank()
    and not db.is_in_office(signed_in.id, board_time.today(now))
}

pub spec fn insider_id(db: State, user: User?, now: Moment) -> Text? {
  if is_outsider(db, user, now) { none } else { user?.id }
}

// Who may see and do what. Queries ask these functions who is reading, and don't test the user
// themselves. A mutation that's for the secretary takes `Staff`, which refuses everyone else.
import calls
import time { Date }
import server/backend { Staff, Tx, User }
import server/members { Members }
import server/private_rows { Private }
import ../share/proceedings { Motion }
import ./board_time
import ./book { Audience, Decision, Meeting, Wording, merged }
import ./holders { Trustee }
import ./roles { Role }
import ./state { State }

// Someone who may read the minute book. Only this module can make one, and closed wording
// can't be read without it.
pub check Insider { pub readonly id: Text, rank: Int }

pub fn may_record(rank: Int) -> Bool { rank >= Role.secretary.rank() }

pub fn is_admin(rank: Int) -> Bool { rank >= Role.admin.rank() }

// Inside a change, pass `tx.role`, since the rules' proofs only know the caller by that.
pub fn check_admin(rank: Int, task: Str) {
  if not is_admin(rank) { fail calls.forbidden("Only an admin can {task}.") }
}

pub fn Insider.may_record(self) -> Bool { may_record(@rank) }

// A trustee's access ends with their term, even if nobody remembers to disable their account.
pub fn find_insider(db: State, user: User, now: Moment) -> Insider? {
  claim (result is none) == is_outsider(db, user, now)

  if not (may_record(user.role) or is_serving(db, user.id, now)) { return none }
  Insider { id: user.id, rank: user.role }
}

// A visitor, or a trustee's account that isn't linked to a term which is running.
pub spec fn is_outsider(db: State, user: User?, now: Moment) -> Bool {
  signed_in = user else return true
  signed_in.role < Role.secretary.rank()
    and not db.is_in_office(signed_in.id, board_time.today(now))
}

fn is_serving(db: State, account_id: Str, now: Moment) -> Bool {
  db.is_serving(account_id, board_time.today(now))
}

pub fn insider(db: State, user: User, now: Moment) -> Insider {
  find_insider(db, user, now) else fail not_for_outsiders()
}

pub fn not_for_outsiders() -> calls.CallError {
  calls.forbidden(
    "The minute book is for serving trustees. If you are one, ask an admin to link your account to the roll."
  )
}

pub fn secretary(staff: Staff) -> Insider { Insider { id: staff.id, rank: staff.role } }

// Everyone who is or has been a trustee, by id.
pub fn roll(db: State, _reader: Insider) -> List<(Text, Trustee)> { db.trustees.all().to_list() }

pub fn meetings(db: State, _reader: Insider) -> List<(Text, Meeting)> {
  db.meetings.all().to_list()
}

pub fn meeting(db: State, _reader: Insider, id: Str) -> Meeting {
  db.meetings.get(id) else fail calls.not_found("That meeting isn't in the book.")
}

// Why this person may not approve these minutes or send them back, or none if they may.
pub fn review_refusal(
  db: State,
  accounts: Members,
  reader: Insider,
  id: Str,
  minutes: Meeting,
  now: Moment,
) -> Str? {
  // Someone who can't read all of them only reviews them if that's true of everyone who is able to.
  claim if result is none
      and identical(db.meetings.row(id), some(minutes))
      and has_conflict(db, reader.id, id) {
    every trustee_id: Text {
      if db.trustees.row(trustee_id)?.account_id is some(account_id)
          and is_able(db, accounts, account_id, minutes, now) {
        has_conflict(db, account_id, id)
      }
    }
  }

  if disqualification(db, reader.id, reader.rank, minutes, now) is some(reason) { return reason }

  able = able_accounts(db, accounts, minutes, now)
  conflicted = conflicted_accounts(db, id, minutes)
  free = able.filter(account_id => not conflicted.has(account_id))
  if conflicted.has(reader.id) and not free.is_empty() {
    closed = minutes.motions().filter(it => is_closed(db, id, it.id)).map(it => copy it.motion)
    return refusal(:approve, why_hidden(db, reader, closed))
  }

  // Who was there goes by today's names on purpose, though conflicts go by all whom a term was ever
  // taken for. A change of name mustn't uncover anything, but nor should a slip in one make someone
  // a witness for good. If none of those who are left was there, any of them will do.
  attendees = holders.accounts_by_name(db, minutes.attendees().keys())
  witnesses =
    (if free.is_empty() { able } else { free }).filter(account_id => attendees.has(account_id))
  if witnesses.is_empty() or witnesses.has(reader.id) { return none }
  "You weren't at this meeting, so a trustee who was there has to approve its minutes."
}

fn able_accounts(db: State, accounts: Members, minutes: Meeting, now: Moment) -> List<Text> {
  claim every trustee_id: Text {
    if db.trustees.row(trustee_id)?.account_id is some(account_id)
        and is_able(db, accounts, account_id, minutes, now) {
      result.has(account_id)
    }
  }

  linked = db.trustees.all().values().filter_map(trustee => copy trustee.account_id)
  linked.filter(account_id => is_able(db, accounts, account_id, minutes, now))
}

fn is_able(db: State, accounts: Members, account_id: Text, minutes: Meeting, now: Moment) -> Bool {
  account = accounts.get(account_id) else return false
  not account.disabled and disqualification(db, account_id, account.role, minutes, now) is none
}

// The accounts that any of this meeting's motions is hidden from.
fn conflicted_accounts(db: State, id: Str, minutes: Meeting) -> List<Text> {
  claim if identical(db.meetings.row(id), some(minutes)) {
    every account_id: Text { result.has(account_id) == has_conflict(db, account_id, id) }
  }

  closed = minutes.entries.filter(entry => is_closed(db, id, entry.id))
  holders.accounts_of(db, closed.flat_map(entry => entry.event.conflicted()))
}

// What stops an account from approving these minutes, even if its owner was at the meeting.
fn disqualification(db: State, account_id: Text, rank: Int, minutes: Meeting, now: Moment) -> Str? {
  if may_record(rank) or not is_serving(db, account_id, now) {
    return "Only a trustee can approve minutes."
  }

  if minutes.authors.has(account_id) {
    return "You helped to write these minutes, so another trustee has to approve them."
  }

  none
}

pub fn meeting_to_review(db: State, user: User, tx: Tx, id: Str) -> Meeting {
  minutes = meeting(db, insider(db, user, tx.now), id)

  // This is the same person as `user`, but the rules' proofs only know them by `tx`.
  reviewer = Insider { id: tx.user_id, rank: tx.role }
  if review_refusal(db, tx.members, reviewer, id, minutes, tx.now) is some(reason) {
    fail calls.forbidden(reason)
  }

  minutes
}

// Any insider may withdraw wording. This goes by `tx`, as the rules do.
pub fn decision_to_withdraw(db: State, tx: Tx, number: Int) -> Decision {
  if not (may_record(tx.role) or is_serving(db, tx.user_id, tx.now)) { fail not_for_outsiders() }
  db.decisions.get(number) else fail calls.not_found("There's no such decision.")
}

// Anyone may read the register. Someone whose term has ended reads it as a visitor does.
pub fn register_reader(db: State, user: User?, now: Moment) -> Insider? {
  find_insider(db, try user, now)
}

// This is the only way to look inside a saved wording, as main.stet claims. An outsider passes none
// as the reader.
pub fn wording(db: State, reader: Insider?, meeting_id: Str, entry_id: Str) -> Wording? {
  claim result
    == if may_read(db, reader?.id, meeting_id, entry_id) {
      saved_words(db, meeting_id, entry_id)
    } else {
      none
    }

  if reader is none and is_withdrawn(db, meeting_id, entry_id) { return none }
  stored = try db.wordings.get((meeting_id, entry_id))
  is_for_board = reader is some(known) and not is_hidden(db, known, meeting_id, entry_id)
  audience: Str = if is_for_board { stored.owner } else { Audience.public.name }
  stored.read(private_rows.read_as(audience))
}

// Gives none if it's hidden from this reader.
pub fn motion_wording(db: State, reader: Insider, meeting_id: Str, motion_id: Str) -> Wording? {
  claim (result is none) == must_hide(db, reader.id, meeting_id, motion_id)
  claim result is none or result == saved_words(db, meeting_id, motion_id)

  words = wording(db, reader, meeting_id, motion_id)
  if words is none and not is_hidden(db, reader, meeting_id, motion_id) {
    panic("every motion has a wording")
  }

  words
}

// Closed business is hidden from whoever stood aside from it, and a closed copy also from those
// whom it's kept from. That holds even for a secretary or an admin.
pub fn is_hidden(db: State, reader: Insider, meeting_id: Str, motion_id: Str) -> Bool {
  claim result == must_hide(db, reader.id, meeting_id, motion_id)

  is_hidden_from(db, reader.id, meeting_id, motion_id)
}

fn is_hidden_from(db: State, account_id: Text, meeting_id: Str, motion_id: Str) -> Bool {
  claim result == must_hide(db, account_id, meeting_id, motion_id)

  is_closed(db, meeting_id, motion_id)
    and db.meetings.read(meeting_id, meeting => {
      meeting.entries.any(
        entry => entry.id == motion_id
          and holders.accounts_of(db, entry.event.conflicted()).has(account_id)
      )
    }) == true
}

// The terms of those whom a motion is hidden from, which is nobody if it's open. A copy of it has
// to be kept from them.
pub fn hidden_from(db: State, meeting_id: Str, motion_id: Str) -> List<Text> {
  claim result == saved_hidden_from(db, meeting_id, motion_id)
  claim every account_id: Text {
    must_hide(db, account_id, meeting_id, motion_id)
      == any trustee_id in result { holders.is_their_term(db, account_id, trustee_id) }
  }

  if not is_closed(db, meeting_id, motion_id) { return [] }
  db.meetings.read(meeting_id, meeting => {
    meeting.entries.filter(entry => entry.id == motion_id).flat_map(it => it.event.conflicted())
  }) else []
}

// The same, for a motion whose meeting isn't known.
pub fn hidden_from_anywhere(db: State, motion_id: Text) -> List<Text> {
  claim every meeting_id: Text { covers(db, meeting_id, motion_id, result) }

  meeting_ids = db.meetings.all().keys()
  var found = List<Text>()
  for done, id in meeting_ids {
    invariant every earlier in meeting_ids[..done] { covers(db, earlier, motion_id, found) }

    found = merged(found, hidden_from(db, id, motion_id))
  }

  found
}

// A copy can be hidden from someone who didn't stand aside from it, and who mustn't be told that
// they did.
pub type Reason = stood_aside | kept_from

// Takes closed motions, of which at least one is hidden from this reader.
pub fn why_hidden(db: State, reader: Insider, motions: [Motion]) -> Reason {
  stood_aside = holders.accounts_of(db, motions.flat_map(motion => copy motion.stood_aside))
  if stood_aside.has(reader.id) { :stood_aside } else { :kept_from }
}

pub type Task = approve | change | bring_back | postpone

table refusal(task: Task, reason: Reason) -> Str {
  :approve    | :stood_aside => "You stood aside from closed business in these minutes, so another trustee has to approve them."
  :approve    | :kept_from   => "Closed business in these minutes is kept from you, so another trustee has to approve them."
  :change     | :stood_aside => "You stood aside from that motion, so another secretary or an admin has to change it."
  :change     | :kept_from   => "That motion is kept from you, so another secretary or an admin has to change it."
  :bring_back | :stood_aside => "You stood aside from that motion, so another secretary or an admin has to bring it back."
  :bring_back | :kept_from   => "That motion is kept from you, so another secretary or an admin has to bring it back."
  :postpone   | :stood_aside => "You stood aside from a motion whose days limit this meeting's date, so another secretary or an admin has to move it later."
  :postpone   | :kept_from   => "A motion that's kept from you limits this meeting's date, so another secretary or an admin has to move it later."
}

// For a secretary or an admin from whom this motion is hidden.
pub fn left_to_another(db: State, reader: Insider, motion: Motion, task: Task) -> calls.CallError {
  calls.forbidden(refusal(task, why_hidden(db, reader, [motion])))
}

// Gives none if it's hidden from this reader.
pub fn review_day(db: State, reader: Insider, meeting_id: Str, motion_id: Str) -> Date? {
  claim result
    == if must_hide(db, reader.id, meeting_id, motion_id) {
      none
    } else {
      saved_review_day(db, meeting_id, motion_id)
    }

  day = try try db.meetings.read(meeting_id, meeting => {
    meeting.entries.first_where(entry => entry.id == motion_id)?.event.review_day()
  })

  if is_hidden(db, reader, meeting_id, motion_id) { none } else { day }
}

// Whether saving these minutes would alter the vote on a motion that's hidden from this account.
pub fn alters_hidden(db: State, account_id: Text, id: Str, changed: Meeting) -> Bool {
  claim result
    == (db.meetings.row(id) is some(saved)
      and any motion_id in saved.altered_by(changed) { must_hide(db, account_id, id, motion_id) })

  altered = db.meetings.read(id, saved => saved.altered_by(changed)) else []
  altered.any(motion_id => is_hidden_from(db, account_id, id, motion_id))
}

pub fn check_may_save(db: State, account_id: Text, id: Str, changed: Meeting) {
  if alters_hidden(db, account_id, id, changed) {
    fail calls.forbidden(
      "That changes who could vote on a motion that's hidden from you, or its outcome, so another secretary or an admin has to do it."
    )
  }
}

// If every secretary and admin has a motion hidden from them, deleting the draft may be the only
// way to correct it.
pub fn check_may_delete(db: State, tx: Tx, id: Str, minutes: Meeting) {
  conflicted = conflicted_accounts(db, id, minutes)
  if not conflicted.has(tx.user_id) { return }
  staff = tx.members.list().items.filter(it => may_record(it.role) and not it.disabled)
  if staff.any(account => not conflicted.has(account.id)) {
    fail calls.forbidden(
      "These minutes have a motion that's hidden from you, so another secretary or an admin has to delete them."
    )
  }
}

// If a motion has no first day, its meeting can be moved as far as its review day. So someone from
// whom that day is hidden could find it by trying dates.
pub fn check_may_postpone(db: State, reader: Insider, id: Str, minutes: Meeting) {
  claim succeeds == every entry in minutes.entries {
    if entry.event is :motion(motion) and must_hide(db, reader.id, id, entry.id) {
      motion.review_day is none or motion.timing.first_day is not none
    }
  }

  for entry in minutes.entries {
    :motion(motion) = entry.event else continue
    if motion.review_day is none or motion.timing.first_day is not none { continue }
    if is_hidden(db, reader, id, entry.id) { fail left_to_another(db, reader, motion, :postpone) }
  }
}

pub fn is_closed(db: State, meeting_id: Str, entry_id: Str) -> Bool {
  db.wordings.get((meeting_id, entry_id))?.owner != Audience.public.name
}

pub fn is_withdrawn(db: State, meeting_id: Str, motion_id: Str) -> Bool {
  db.withdrawals.has((meeting_id, motion_id))
}

// Whether some decision had this very title and text, and has had them withdrawn.
pub fn repeats_withdrawn(db: State, reader: Insider, words: Wording) -> Bool {
  db.withdrawals.all().keys().any(key => wording(db, reader, key.0, key.1) == words)
}

// `reader_id` is none for an outsider.
pub spec fn may_read(db: State, reader_id: Text?, meeting_id: Text, entry_id: Text) -> Bool {
  account_id = reader_id else return is_published(db, meeting_id, entry_id)
  not must_hide(db, account_id, meeting_id, entry_id)
}

pub spec fn is_published(db: State, meeting_id: Text, entry_id: Text) -> Bool {
  not is_saved_closed(db, meeting_id, entry_id)
    and db.withdrawals.row((meeting_id, entry_id)) is none
}

pub spec fn insider_id(db: State, user: User?, now: Moment) -> Text? {
  if is_outsider(db, user, now) { none } else { user?.id }
}

// What's inside a saved wording, for claims alone.
pub spec fn saved_words(db: State, meeting_id: Text, entry_id: Text) -> Wording? {
  stored = db.wordings.row((meeting_id, entry_id)) else return none
  stored.read(private_rows.read_as(stored.owner))
}

pub spec fn saved_review_day(db: State, meeting_id: Text, motion_id: Text) -> Date? {
  meeting = db.meetings.row(meeting_id) else return none
  entry = meeting.entries.first_where(it => it.id == motion_id) else return none
  if entry.event is :motion(motion) { motion.review_day } else { none }
}

pub spec fn saved_hidden_from(db: State, meeting_id: Text, motion_id: Text) -> [Text] {
  meeting = db.meetings.row(meeting_id) else return []
  if not is_saved_closed(db, meeting_id, motion_id) { return [] }
  meeting.entries.filter(entry => entry.id == motion_id).flat_map(it => it.event.conflicted())
}

pub spec fn is_saved_closed(db: State, meeting_id: Text, entry_id: Text) -> Bool {
  db.wordings.row((meeting_id, entry_id))?.owner != "public"
}

// Whether this is a closed motion that the account's owner stood aside from, or that's kept from
// them, in any of their terms.
pub spec fn must_hide(db: State, account_id: Text, meeting_id: Text, motion_id: Text) -> Bool {
  meeting = db.meetings.row(meeting_id) else return false
  is_saved_closed(db, meeting_id, motion_id) and any entry in meeting.entries {
    entry.id == motion_id
      and entry.event is :motion(motion)
      and any trustee_id in motion.stood_aside + motion.kept_from {
        holders.is_their_term(db, account_id, trustee_id)
      }
  }
}

// Whether every account that this motion is hidden from has one of these terms.
pub spec fn covers(db: State, meeting_id: Text, motion_id: Text, trustee_ids: List<Text>) -> Bool {
  every account_id: Text {
    if must_hide(db, account_id, meeting_id, motion_id) {
      any trustee_id in trustee_ids { holders.is_their_term(db, account_id, trustee_id) }
    }
  }
}

pub spec fn has_conflict(db: State, account_id: Text, meeting_id: Text) -> Bool {
  any motion_id: Text { must_hide(db, account_id, meeting_id, motion_id) }
}

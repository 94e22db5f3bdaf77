// Whom a motion is hidden from, and what they're told.
part of access

// Closed business is hidden from whoever stood aside from it, and a closed copy also from those
// whom it's kept from. That holds even for a secretary or an admin.
pub fn is_hidden(db: State, account_id: Text, meeting_id: Str, motion_id: Str) -> Bool {
  claim result == must_hide(db, account_id, meeting_id, motion_id)

  is_closed(db, meeting_id, motion_id)
    and db.meetings.read(meeting_id, meeting => {
      meeting.entries.any(
        entry => entry.id == motion_id
          and holders.accounts_of(db, entry.event.conflicted()).has(account_id)
      )
    }) == true
}

// The terms of those whom a motion is hidden from, which is nobody if it's open. A copy of it has
// to be kept from them.
pub fn hidden_from(db: State, meeting_id: Str, motion_id: Str) -> List<Text> {
  claim result == saved_hidden_from(db, meeting_id, motion_id)
  claim every account_id: Text {
    must_hide(db, account_id, meeting_id, motion_id)
      == any trustee_id in result { holders.is_their_term(db, account_id, trustee_id) }
  }

  if not is_closed(db, meeting_id, motion_id) { return [] }
  db.meetings.read(meeting_id, meeting => {
    meeting.entries.filter(entry => entry.id == motion_id).flat_map(it => it.event.conflicted())
  }) else []
}

// The same, for a motion whose meeting isn't known.
pub fn hidden_from_anywhere(db: State, motion_id: Text) -> List<Text> {
  claim every meeting_id: Text { covers(db, meeting_id, motion_id, result) }

  meeting_ids = db.meetings.all().keys()
  var found = List<Text>()
  for done, id in meeting_ids {
    invariant every earlier in meeting_ids[..done] { covers(db, earlier, motion_id, found) }

    found = merged(found, hidden_from(db, id, motion_id))
  }

  found
}

// The accounts that any of this meeting's motions is hidden from.
fn conflicted_accounts(db: State, id: Str, minutes: Meeting) -> List<Text> {
  claim if identical(db.meetings.row(id), some(minutes)) {
    every account_id: Text { result.has(account_id) == has_conflict(db, account_id, id) }
  }

  closed = minutes.entries.filter(entry => is_closed(db, id, entry.id))
  holders.accounts_of(db, closed.flat_map(entry => entry.event.conflicted()))
}

// ## What they're told

// A copy can be hidden from someone who didn't stand aside from it, and who mustn't be told that
// they did.
pub type Reason = stood_aside | kept_from

// Takes closed motions, of which at least one is hidden from this reader.
pub fn why_hidden(db: State, reader: Insider, motions: [Motion]) -> Reason {
  stood_aside = holders.accounts_of(db, motions.flat_map(motion => copy motion.stood_aside))
  if stood_aside.has(reader.id) { :stood_aside } else { :kept_from }
}

pub type Task = approve | change | bring_back | postpone

table refusal(task: Task, reason: Reason) -> Str {
  :approve    | :stood_aside => "You stood aside from closed business in these minutes, so another trustee has to approve them."
  :approve    | :kept_from   => "Closed business in these minutes is kept from you, so another trustee has to approve them."
  :change     | :stood_aside => "You stood aside from that motion, so another secretary or an admin has to change it."
  :change     | :kept_from   => "That motion is kept from you, so another secretary or an admin has to change it."
  :bring_back | :stood_aside => "You stood aside from that motion, so another secretary or an admin has to bring it back."
  :bring_back | :kept_from   => "That motion is kept from you, so another secretary or an admin has to bring it back."
  :postpone   | :stood_aside => "You stood aside from a motion whose days limit this meeting's date, so another secretary or an admin has to move it later."
  :postpone   | :kept_from   => "A motion that's kept from you limits this meeting's date, so another secretary or an admin has to move it later."
}

// For a secretary or an admin from whom this motion is hidden.
pub fn left_to_another(db: State, reader: Insider, motion: Motion, task: Task) -> calls.CallError {
  calls.forbidden(refusal(task, why_hidden(db, reader, [motion])))
}

// ## What has to be hidden

// Whether this is a closed motion that the account's owner stood aside from, or that's kept from
// them, in any of their terms.
pub spec fn must_hide(db: State, account_id: Text, meeting_id: Text, motion_id: Text) -> Bool {
  meeting = db.meetings.row(meeting_id) else return false
  is_saved_closed(db, meeting_id, motion_id) and any entry in meeting.entries {
    entry.id == motion_id
      and entry.event is :motion(motion)
      and any trustee_id in motion.stood_aside + motion.kept_from {
        holders.is_their_term(db, account_id, trustee_id)
      }
  }
}

pub spec fn has_conflict(db: State, account_id: Text, meeting_id: Text) -> Bool {
  any motion_id: Text { must_hide(db, account_id, meeting_id, motion_id) }
}

pub spec fn saved_hidden_from(db: State, meeting_id: Text, motion_id: Text) -> [Text] {
  meeting = db.meetings.row(meeting_id) else return []
  if not is_saved_closed(db, meeting_id, motion_id) { return [] }
  meeting.entries.filter(entry => entry.id == motion_id).flat_map(it => it.event.conflicted())
}

// Whether every account that this motion is hidden from has one of these terms.
pub spec fn covers(db: State, meeting_id: Text, motion_id: Text, trustee_ids: List<Text>) -> Bool {
  every account_id: Text {
    if must_hide(db, account_id, meeting_id, motion_id) {
      any trustee_id in trustee_ids { holders.is_their_term(db, account_id, trustee_id) }
    }
  }
}

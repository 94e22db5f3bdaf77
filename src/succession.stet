// Which earlier decision a motion may replace or cancel. Minutes are often approved weeks later, so
// a motion may refer to one that was carried but hasn't reached the register yet.
import calls
import json { Json }
import time { Date }
import server/backend { Staff }
import ../share/calendar { clock_text, day_text }
import ./access { Insider }
import ./book { Decision, Meeting, Moved, Prose, Title, Wording }
import ./state { State }

// A motion, and where it is in the book.
type Placed { meeting_id: Text, date: Date, is_approved: Bool, moved: Moved }

fn Placed.new(meeting_id: Str, meeting: Meeting, moved: Moved) -> Placed {
  Placed { meeting_id, date: meeting.heading.date, is_approved: meeting.stage is :approved, moved }
}

fn Placed.precedes(self, other: Placed) -> Bool {
  if @meeting_id == other.meeting_id { return @moved.position < other.moved.position }
  (@date, @moved.at) < (other.date, other.moved.at)
}

fn Placed.target_id(self) -> Text? { @moved.motion.ends?.motion_id }

fn Placed.is_cancellation(self) -> Bool { @moved.motion.ends?.how == :cancels }

fn Placed.first_day(self) -> Date { @moved.motion.timing.start(@date) }

// Takes a motion that this one ends.
fn Placed.calls_off(self, target: Placed) -> Bool {
  @is_cancellation()
    and target.moved.motion.ends?.how == :replaces
    and @first_day() < target.first_day()
}

// Whether this had called off the rival by the time that the motion was made.
fn Placed.clears_way(self, rival: Placed, motion: Placed) -> Bool {
  @calls_off(rival) and @precedes(motion)
}

fn has_failed(moved: Moved) -> Bool { moved.outcome is :lost | :no_quorum }

// Every carried motion in the book, whether or not its minutes have been approved.
fn all_carried(db: State) -> List<Placed> {
  claim every placed in result {
    db.meetings.row(placed.meeting_id) is some(meeting) and carries(meeting, placed.moved.id)
  }

  db.meetings.all().to_list().flat_map(((id, meeting)) => {
    carried = meeting.motions().filter(moved => moved.outcome is :carried)
    carried.map(moved => Placed(id, meeting, moved))
  })
}

// The carried motions that end another, under that one's id.
type Endings { by_target: Map<Text, List<Placed>> = Map() }

fn Endings.new(carried: [Placed]) -> Endings {
  var endings = Endings {}
  for placed in carried {
    if placed.target_id() is some(id) { endings.by_target.get_or_insert(id, []).push(placed) }
  }

  endings
}

fn Endings.of(self, target: Placed) -> [Placed] {
  if @by_target.get(target.moved.id) is some(found) { found } else { [] }
}

// ## Checking a motion

type Fault =
  | not_carried
  | only_cancels
  | not_earlier
  | already_ended(Date)
  | unapproved(Date)
  | call_off_unapproved(Date)

fn find_fault(db: State, carried: [Placed], endings: Endings, motion: Placed) -> Fault? {
  claim if result is none and motion.moved.motion.ends is some(ending) {
    db.has_entered(ending.motion_id) or any target in carried {
      target.meeting_id == motion.meeting_id and target.moved.id == ending.motion_id
    }
  }

  target_id = try motion.target_id()
  target = carried.first_where(it => it.moved.id == target_id) else return :not_carried
  if not target.precedes(motion) { return :not_earlier }
  if not has_failed(motion.moved) and find_conflict(endings, target, motion) is some(fault) {
    return fault
  }

  // Even a motion that failed is shown with its target's title, so that has to be settled first.
  if db.decision_number(target_id) is not none or target.meeting_id == motion.meeting_id {
    return none
  }

  :unapproved(target.date)
}

// Why the target can't be ended, which only matters to a motion that might end it.
fn find_conflict(endings: Endings, target: Placed, motion: Placed) -> Fault? {
  if target.is_cancellation() { return :only_cancels }
  var waiting: Fault? = none
  for rival in endings.of(target) {
    if rival.moved.id == motion.moved.id or not (rival.is_approved or rival.precedes(motion)) {
      continue
    }

    others = endings.of(rival)
    call_off =
      others.first_where(it => it.clears_way(rival, motion)) else return :already_ended(rival.date)
    is_settled = others.any(it => {
      it.clears_way(rival, motion) and (it.is_approved or it.meeting_id == motion.meeting_id)
    })

    if not is_settled { waiting = :call_off_unapproved(call_off.date) }
  }

  waiting
}

fn explain(fault: Fault, moved: Moved) -> Text {
  target: Text = match fault {
    :not_carried => "a motion that wasn't carried, or has been removed"
    :only_cancels => "a cancellation, which can't itself be replaced or cancelled"
    :not_earlier => "a decision that hadn't been made by then"
    :already_ended(date) => "a decision that was replaced or cancelled on {day_text(date)}"
    :unapproved(date) => "a decision of {day_text(date)}, whose minutes have to be approved first"
    :call_off_unapproved(date) => "a decision whose replacement was called off on {day_text(date)}, in minutes that have to be approved first"
  }

  "The motion at {clock_text(moved.at)} refers to {target}."
}

// Refuses a motion that could take effect, but refers to something that it can't end.
pub fn check_target(db: State, id: Str, meeting: Meeting, motion_id: Str) {
  moved = meeting.motions().first_where(it => it.id == motion_id) else return
  if moved.motion.ends is none or has_failed(moved) { return }
  carried = all_carried(db)
  fault = find_fault(db, carried, Endings(carried), Placed(id, meeting, moved)) else return
  if fault is not (:unapproved(_) | :call_off_unapproved(_)) {
    fail calls.invalid(explain(fault, moved))
  }
}

// Other minutes can change after a motion is recorded, so it's checked again before approval.
pub fn obstacles(db: State, id: Str, meeting: Meeting) -> List<Text> {
  claim if result.is_empty() and identical(db.meetings.row(id), some(meeting)) {
    has_settled_targets(db, meeting)
  }

  ending = meeting.motions().filter(it => it.motion.ends is not none)
  if ending.is_empty() { return [] }
  carried = all_carried(db)
  endings = Endings(carried)
  ending.filter_map(
    moved => explain(try find_fault(db, carried, endings, Placed(id, meeting, moved)), moved)
  )
}

// Whether approving these minutes would leave every decision that they refer to in the register.
pub spec fn has_settled_targets(db: State, meeting: Meeting) -> Bool {
  every moved in meeting.motions() {
    if moved.motion.ends is some(ending) {
      db.has_entered(ending.motion_id) or carries(meeting, ending.motion_id)
    }
  }
}

spec fn carries(meeting: Meeting, motion_id: Str) -> Bool {
  any moved in meeting.motions() { moved.id == motion_id and moved.outcome is :carried }
}

// ## Choosing a decision

// A Wording, for the page. The compiler refuses to send a stored row, and keeping that so means
// that no reply carries a Wording by accident, or a field that's added to one later.
pub data Words { title: Title, text: Prose }

fn Words.new(wording: Wording) -> Words { Words { title: wording.title, text: wording.text } }

// `number` is none until its minutes have been approved, and `wording` is none if it's hidden from
// the reader. `hidden_from` has the terms of everyone whom it's hidden from.
pub data Target {
  motion_id: Text,
  number: Int?,
  date: Date,
  wording: Words?,
  copy_starts_closed: Bool,  // Whether "Start from its wording" ticks closed business.
  hidden_from: List<Text>,
}

// A page that an earlier release served may still be open, so the names that are sent stay.
pub Target is Json {
  copy_starts_closed as "is_closed"
  hidden_from as "kept_from"
}

// This leaves out whether the wording has been withdrawn. Approved minutes show their motions'
// targets, and a later withdrawal mustn't change them (permanence.stet).
fn describe(
  db: State,
  reader: Insider,
  meeting_id: Text,
  motion_id: Text,
  date: Date,
  number: Int?,
) -> Target {
  claim has_its_wording(db, reader.id, meeting_id, result)

  Target {
    motion_id,
    number,
    date,
    wording: access.motion_wording(db, reader, meeting_id, motion_id).map(it => Words(it)),
    copy_starts_closed: access.is_closed(db, meeting_id, motion_id),
    hidden_from: access.hidden_from(db, meeting_id, motion_id),
  }
}

// What a motion at this meeting could replace or cancel, with the newest first.
export query targets(staff: Staff, db: State, id: Text) -> List<Target> {
  claim if succeeds {
    every target in result { is_fit_for(db, staff.id, target) }
  }

  reader = access.secretary(staff)
  (date, carried) = (access.meeting(db, reader, id).heading.date, all_carried(db))
  endings = Endings(carried)
  standing = carried.filter(
    it => it.date <= date and not it.is_cancellation() and not is_ended_for(endings, it, date)
  )
  standing.sorted_by(it => it.date).reversed().map(it => offer(db, reader, it))
}

// The form's list isn't part of any minutes, so it can go by withdrawals. A motion that starts from
// withdrawn wording mustn't publish it again.
fn offer(db: State, reader: Insider, placed: Placed) -> Target {
  claim has_its_wording(db, reader.id, placed.meeting_id, result)

  Placed { meeting_id, date, moved, .. } = placed
  var target = describe(db, reader, meeting_id, moved.id, date, db.decision_number(moved.id))
  if access.is_withdrawn(db, meeting_id, moved.id) { target.copy_starts_closed = true }
  target
}

// An unapproved motion of that day or a later one may yet lose to one that came before it.
fn is_ended_for(endings: Endings, target: Placed, date: Date) -> Bool {
  endings.of(target).any(rival => {
    (rival.is_approved or rival.date < date)
      and not endings.of(rival).any(it => it.calls_off(rival) and it.date <= date)
  })
}

// The decision that a motion became, if it's in the register.
pub fn entered_target(db: State, reader: Insider, motion_id: Text) -> Target? {
  claim is_as_entered(db, reader.id, motion_id, result)

  (number, Decision { meeting_id, date, .. }) = try db.decisions.find(it => it.motion, motion_id)
  describe(db, reader, meeting_id, motion_id, date, number)
}

// The carried motions that this meeting's motions refer to, and that aren't in the register yet.
// They may still change, so approved minutes never show one.
pub fn pending_targets(db: State, reader: Insider, meeting: Meeting) -> List<Target> {
  claim if meeting.stage is :approved { result.is_empty() }
  claim every target in result { is_fit_for(db, reader.id, target) }

  if meeting.stage is :approved { return [] }
  ids = meeting.motions()
    .filter_map(moved => moved.motion.ends?.motion_id)
    .filter(id => db.decision_number(id) is none)
  if ids.is_empty() { return [] }
  pending = all_carried(db).filter(it => ids.has(it.moved.id))
  pending.map(it => describe(db, reader, it.meeting_id, it.moved.id, it.date, none))
}

// ## What a target has to say

pub spec fn is_as_entered(db: State, reader_id: Text, motion_id: Text, shown: Target?) -> Bool {
  target = shown else return not db.has_entered(motion_id)
  number = target.number else return false
  Decision { meeting_id, date, .. } = db.decisions.row(number) else return false
  (target.motion_id, target.date) == (motion_id, date)
    and has_its_wording(db, reader_id, meeting_id, target)
    and target.copy_starts_closed == access.is_saved_closed(db, meeting_id, motion_id)
    and target.hidden_from == access.saved_hidden_from(db, meeting_id, motion_id)
    and every other: Int {
      (other == number) == (db.decisions.row(other)?.motion_id == motion_id)
    }
}

spec fn has_its_wording(db: State, reader_id: Text, meeting_id: Text, target: Target) -> Bool {
  is_hidden = access.must_hide(db, reader_id, meeting_id, target.motion_id)
  Words { title, text } = target.wording else return is_hidden
  not is_hidden and access.saved_words(db, meeting_id, target.motion_id) == Wording { title, text }
}

// Whether any words that are shown for it are those of a motion that this reader may read.
pub spec fn is_fit_for(db: State, reader_id: Text, target: Target) -> Bool {
  any meeting_id: Text { has_its_wording(db, reader_id, meeting_id, target) }
}

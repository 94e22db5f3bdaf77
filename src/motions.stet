// Recording motions and their votes.
import calls { Edit, Seen }
import time { Date, TimeOfDay }
import server/backend { Staff, Tx }
import ../share/calendar { day_text }
import ../share/proceedings { Effect, Ending, Entry, Motion }
import ../share/timing { Timing }
import ../share/voting { Majority, Tally }
import ./access { Insider }
import ./book { Audience, Meeting, Moved, Prose, Title, Wording, merged }
import ./drafting
import ./holders
import ./state { State }
import ./succession

// A motion as the secretary enters it.
pub data Proposal {
  at: TimeOfDay,
  title: Title,
  text: Prose,
  is_closed: Bool,
  majority: Majority,
  stood_aside: List<Text>,
  tally: Tally,
  effect: Effect?,
  target_id: Text?,
  timing: Timing = Timing {},
  review_day: Date? = none,

  // The motions whose wording this form has copied. Once it's saved, only `Motion.kept_from` is
  // left.
  originals: List<Original> = [],
}

// `kept_from` is what this original adds to the copy's `Motion.kept_from`. The form notes it as the
// wording is copied, since a form can outlast the original. "Finish later" stores these fields by
// name in the browser, so renaming one would strand a motion that's half written.
pub data Original { motion_id: Text, kept_from: List<Text> }

export mutation add(_: Staff, edit db: State, edit tx: Tx, id: Text, proposal: Proposal) -> Text {
  claim if succeeds { is_saved_as_ticked(old db, db, (id, result), proposal) }
  claim if succeeds { hides_as_originals(old db, db, (id, result), proposal) }

  meeting = drafting.draft(db, id)
  drafting.check_room_for(meeting, 1)
  motion_id = tx.new_id()
  kept_from = with_originals(db, [], proposal.originals)
  save(edit db, tx, id, meeting, motion_id, proposal, kept_from)
  motion_id
}

export mutation update(
  staff: Staff,
  edit db: State,
  edit tx: Tx,
  id: Text,
  motion_id: Text,
  change: Edit<Proposal>,
) -> Proposal {
  // The second part means that a form which was opened before the box was ticked can't untick it.
  claim every seen: Proposal {
    if succeeds and change.over(seen) returns typed {
      is_saved_as_ticked(old db, db, (id, motion_id), typed)
        and seen.is_closed == access.is_saved_closed(old db, id, motion_id)
        and hides_as_originals(old db, db, (id, motion_id), typed)
    }
  }

  // No edit takes anyone off the list of those whom a copy is kept from.
  claim if succeeds { is_still_kept(old db, db, id, motion_id) }

  meeting = drafting.draft(db, id)
  proposal = change.over(saved_proposal(db, access.secretary(staff), id, meeting, motion_id))
  kept_from =
    with_originals(db, find_motion(meeting, motion_id).motion.kept_from, proposal.originals)
  save(edit db, tx, id, meeting, motion_id, proposal, kept_from)

  // A secretary who has just recorded that they stood aside gets back only what they typed.
  saved = find_motion(drafting.draft(db, id), motion_id)
  proposal_of(db, access.secretary(staff), id, saved) else proposal
}

export mutation remove(
  staff: Staff,
  edit db: State,
  edit tx: Tx,
  id: Text,
  motion_id: Text,
  seen: Seen<Proposal>,
) {
  meeting = drafting.draft(db, id)
  seen.check_unchanged(saved_proposal(db, access.secretary(staff), id, meeting, motion_id))
  drafting.remove_entry(edit db, tx, id, meeting, motion_id)
}

// Adds a motion that had no quorum to a later draft, and returns the new motion's id.
export mutation bring_back(
  staff: Staff,
  edit db: State,
  edit tx: Tx,
  id: Text,
  motion_id: Text,
  draft_id: Text,
  at: TimeOfDay,
) -> Text {
  claim if succeeds {
    is_brought_back(old db, db, (id, motion_id), (draft_id, result), at)
  }

  // The minutes that it came from are as they were, and so is the register.
  claim if succeeds {
    id != draft_id
      and db.meetings.differs_only_at((old db).meetings, draft_id)
      and db.wordings.differs_only_at((old db).wordings, (draft_id, result))
      and identical(db.decisions, (old db).decisions)
  }

  // Nobody gets its words who may not read the old one's.
  claim if succeeds { not access.must_hide(old db, staff.id, id, motion_id) }
  claim every account_id: Text {
    if succeeds and access.must_hide(old db, account_id, id, motion_id) {
      access.must_hide(db, account_id, draft_id, result)
    }
  }

  reader = access.secretary(staff)
  earlier = access.meeting(db, reader, id)
  moved = find_motion(earlier, motion_id)
  original = proposal_of(db, reader, id, moved)
    else fail access.left_to_another(db, reader, moved.motion, :bring_back)

  if moved.outcome is not :no_quorum {
    fail calls.invalid("Only a motion that had no quorum can be brought back.")
  }

  meeting = drafting.draft(db, draft_id)
  if meeting.heading.date <= earlier.heading.date {
    fail calls.invalid("Choose a meeting that's after {day_text(earlier.heading.date)}.")
  }

  drafting.check_room_for(meeting, 1)
  var proposal = afresh(original, meeting.heading.date, at)

  // The copy mustn't give anyone words that they can't read now.
  kept_from = access.hidden_from(db, id, motion_id)
  words = Wording { title: original.title, text: original.text }
  if access.repeats_withdrawn(db, reader, words) { proposal.is_closed = true }

  new_id = tx.new_id()
  save(edit db, tx, draft_id, meeting, new_id, proposal, kept_from)
  new_id
}

// Adds whomever these motions are hidden from, or were when their wording was copied.
fn with_originals(db: State, kept_from: [Text], originals: [Original]) -> List<Text> {
  claim every trustee_id in kept_from { result.has(trustee_id) }
  claim covers_originals(db, originals, result)

  as_copied = originals.flat_map(it => it.kept_from.filter(id => db.trustees.has(id)))
  var found = merged(kept_from, as_copied)
  for done, original in originals {
    invariant every trustee_id in kept_from { found.has(trustee_id) }
    invariant covers_originals(db, originals[..done], found)

    found = merged(found, access.hidden_from_anywhere(db, original.motion_id))
  }

  found
}

// What the secretary would type to put the same motion to a meeting of this date.
fn afresh(original: Proposal, date: Date, at: TimeOfDay) -> Proposal {
  var proposal = Proposal { ..original, at, stood_aside: [], tally: Tally(none) }
  if proposal.timing.start(date) < date { proposal.timing.first_day = none }
  proposal
}

// Gives none if it's hidden from this reader.
pub fn proposal_of(db: State, reader: Insider, id: Str, moved: Moved) -> Proposal? {
  claim (result is none) == access.must_hide(db, reader.id, id, moved.id)
  claim if result is some(shown) { is_as_saved(db, id, moved, shown) }

  wording = try access.motion_wording(db, reader, id, moved.id)
  Proposal {
    at: moved.at,
    title: wording.title,
    text: wording.text,
    is_closed: access.is_closed(db, id, moved.id),
    majority: moved.motion.majority,
    stood_aside: moved.motion.stood_aside,
    tally: Tally(moved.motion.votes),
    effect: moved.motion.ends?.how,
    target_id: moved.motion.ends?.motion_id,
    timing: moved.motion.timing,
    review_day: moved.motion.review_day,
  }
}

fn saved_proposal(
  db: State,
  reader: Insider,
  id: Str,
  meeting: Meeting,
  motion_id: Str,
) -> Proposal {
  moved = find_motion(meeting, motion_id)
  proposal_of(db, reader, id, moved)
    else fail access.left_to_another(db, reader, moved.motion, :change)
}

fn find_motion(meeting: Meeting, motion_id: Str) -> Moved {
  meeting.motions().first_where(it => it.id == motion_id)
    else fail calls.not_found("That motion has been removed from the minutes.")
}

fn save(
  edit db: State,
  tx: Tx,
  id: Str,
  take meeting: Meeting,
  motion_id: Str,
  proposal: Proposal,
  kept_from: List<Text>,
) {
  claim if succeeds {
    is_saved_as_ticked(old db, db, (id, motion_id), proposal)
      and db.meetings.differs_only_at((old db).meetings, id)
      and db.meetings.row(id) is some(saved)
      and (saved.heading, saved.stage) == ((old meeting).heading, (old meeting).stage)
      and any entry in saved.entries { is_its_entry(entry, motion_id, proposal, kept_from) }
  }

  claim every account_id: Text {
    if succeeds
        and proposal.is_closed
        and any trustee_id in kept_from { holders.is_their_term(old db, account_id, trustee_id) } {
      access.must_hide(db, account_id, id, motion_id)
    }
  }

  Proposal { at, title, text, is_closed, majority, stood_aside, tally, timing, review_day, .. } =
    proposal
  ends = ending_of(proposal)
  motion = Motion {
    majority,
    stood_aside,
    votes: tally.votes(),
    ends,
    timing,
    review_day,
    kept_from,
  }

  proceedings.place(edit meeting.entries, Entry { id: motion_id, at, event: :motion(motion) })
  drafting.save(edit db, tx, id, meeting)
  succession.check_target(db, id, meeting, motion_id)
  audience: Audience = if is_closed { :board } else { :public }
  drafting.put_wording(edit db, id, motion_id, audience, Wording { title, text })
}

fn ending_of(proposal: Proposal) -> Ending? {
  how = try proposal.effect
  motion_id = proposal.target_id
    else fail calls.invalid("Choose the decision that this {how.name}.", field: "target_id")
  Ending { how, motion_id }
}

spec fn is_saved_as_ticked(
  before: State,
  after: State,
  key: (Text, Text),
  proposal: Proposal,
) -> Bool {
  wording = Wording { title: proposal.title, text: proposal.text }
  drafting.saves_only(
    before,
    after,
    key,
    if proposal.is_closed { :board } else { :public },
    wording,
  )
}

// Whether a closed motion is hidden from every account that any of its originals was hidden from.
spec fn hides_as_originals(
  before: State,
  after: State,
  key: (Text, Text),
  proposal: Proposal,
) -> Bool {
  not proposal.is_closed or every original in proposal.originals {
    every meeting_id: Text {
      every account_id: Text {
        if access.must_hide(before, account_id, meeting_id, original.motion_id) {
          access.must_hide(after, account_id, key.0, key.1)
        }
      }
    }
  }
}

spec fn covers_originals(db: State, originals: [Original], kept_from: List<Text>) -> Bool {
  every original in originals {
    every meeting_id: Text { access.covers(db, meeting_id, original.motion_id, kept_from) }
  }
}

spec fn is_still_kept(before: State, after: State, id: Text, motion_id: Text) -> Bool {
  earlier = before.meetings.row(id) else return false
  later = after.meetings.row(id) else return false
  moved = earlier.motions().first_where(it => it.id == motion_id) else return false
  any entry in later.entries {
    entry.id == motion_id
      and entry.event is :motion(motion)
      and every trustee_id in moved.motion.kept_from { motion.kept_from.has(trustee_id) }
  }
}

spec fn is_its_entry(entry: Entry, motion_id: Str, proposal: Proposal, kept_from: [Text]) -> Bool {
  :motion(motion) = entry.event else return false
  (entry.id, entry.at) == (motion_id, proposal.at)
    and (motion.majority, motion.stood_aside) == (proposal.majority, proposal.stood_aside)
    and (motion.timing, motion.review_day) == (proposal.timing, proposal.review_day)
    and motion.votes == proposal.tally.votes()
    and motion.ends?.how == proposal.effect
    and (motion.ends is none or motion.ends?.motion_id == proposal.target_id)
    and motion.kept_from == kept_from
}

// Whether a motion that had no quorum now has an uncounted copy in a later draft. Each key is the
// ids of a meeting and a motion.
spec fn is_brought_back(
  before: State,
  after: State,
  from: (Text, Text),
  to: (Text, Text),
  at: TimeOfDay,
) -> Bool {
  earlier = before.meetings.row(from.0) else return false
  later = after.meetings.row(to.0) else return false
  moved = earlier.motions().first_where(it => it.id == from.1) else return false
  (was_closed, date) = (access.is_saved_closed(before, from.0, from.1), later.heading.date)
  has_passed = moved.motion.timing.first_day is some(first) and first < date
  moved.voters.size < earlier.heading.quorum
    and later.stage is :draft
    and earlier.heading.date < date
    and access.saved_words(after, to.0, to.1) == access.saved_words(before, from.0, from.1)
    and (access.is_saved_closed(after, to.0, to.1) or not was_closed)
    and any entry in later.entries {
      (entry.id, entry.at) == (to.1, at)
        and entry.event is :motion(motion)
        and motion.votes is none
        and motion.stood_aside.is_empty()
        and (motion.majority, motion.ends, motion.review_day)
          == (moved.motion.majority, moved.motion.ends, moved.motion.review_day)
        and motion.timing
          == if has_passed {
            Timing { ..moved.motion.timing, first_day: none }
          } else {
            moved.motion.timing
          }
    }
}

pub spec fn is_as_saved(db: State, id: Str, moved: Moved, shown: Proposal) -> Bool {
  Proposal {
    at,
    title,
    text,
    is_closed,
    majority,
    stood_aside,
    tally,
    effect,
    target_id,
    timing,
    review_day,
    originals,
  } = shown

  Motion { votes, ends, .. } = moved.motion
  access.saved_words(db, id, moved.id) == Wording { title, text }
    and is_closed == access.is_saved_closed(db, id, moved.id)
    and (at, majority, stood_aside) == (moved.at, moved.motion.majority, moved.motion.stood_aside)
    and (tally.in_favour, tally.against, tally.abstaining)
      == (votes?.in_favour, votes?.against, votes?.abstaining)
    and (effect, target_id) == (ends?.how, ends?.motion_id)
    and (timing, review_day) == (moved.motion.timing, moved.motion.review_day)
    and originals.is_empty()
}

// One meeting's minutes, as the board and its secretary read them.
import json { Json }
import server/backend { Now, User }
import ../share/proceedings { Entry, Motion }
import ../share/timing { Timing }
import ../share/voting { Outcome }
import ./access { Insider }
import ./board_time
import ./book { Heading, Meeting, Moved, Seat, Stage, Step }
import ./motions { Proposal }
import ./notes { Note }
import ./obstacles
import ./roll
import ./state { State }
import ./succession { Target }

// `voters` has the ids of those who could vote, and `target` is what it replaces or cancels. A
// reader from whom it's hidden gets no `proposal` or `target`.
pub data MinutedMotion {
  key id: Text,
  proposal: Proposal?,
  stood_aside: List<Text>,
  kept_from: List<Text>,
  timing: Timing,
  voters: Set<Text>,
  outcome: Outcome,
  target: Target?,
  decision_number: Int?,
}

pub data MinutedNote { key id: Text, note: Note }

pub data Minutes {
  id: Text,
  revision: Int,
  heading: Heading,
  board: List<Seat>,
  entries: List<Entry>,
  motions: List<MinutedMotion>,
  notes: List<MinutedNote>,
  stage: Stage,
  history: List<Step>,
  obstacles: List<Text>,
  may_record: Bool,
  may_edit: Bool,

  // The copies that are hidden from the reader, though they didn't stand aside from them.
  hidden_copy_ids: List<Text>,
}

// A page that an earlier release served may still be open, so the name that's sent stays.
pub Minutes is Json { hidden_copy_ids as "kept_from_reader" }

export query get(user: User, db: State, now: Now, id: Text) -> Minutes {
  claim succeeds == (not access.is_outsider(db, user, now) and db.meetings.row(id) is not none)
  claim if succeeds and db.is_approved(id) { is_fair_copy(db, user.id, id, result) }
  claim if succeeds { hides_their_conflicts(db, user.id, id, result) }

  reader = access.insider(db, user, now)
  meeting = access.meeting(db, reader, id)
  is_draft = meeting.stage is :draft
  Minutes {
    id,
    revision: meeting.revision,
    heading: meeting.heading,
    board: if is_draft { roll.board_on(db, meeting.heading.date) } else { meeting.board },
    entries: entries_of(db, reader, id, meeting),
    motions: motions_of(db, reader, id, meeting),
    notes: notes_of(db, reader, id, meeting),
    stage: meeting.stage,
    history: meeting.history,
    obstacles: obstacles.find(db, id, meeting, board_time.local(now)),
    may_record: reader.may_record(),
    may_edit: reader.may_record() and is_draft,
    hidden_copy_ids: hidden_copies(db, reader, id, meeting),
  }
}

fn hidden_copies(db: State, reader: Insider, id: Text, meeting: Meeting) -> List<Text> {
  claim every motion_id in result { access.must_hide(db, reader.id, id, motion_id) }

  copies = meeting.entries.filter(entry => {
    entry.event is :motion(motion)
      and not motion.kept_from.is_empty()
      and access.is_hidden(db, reader.id, id, entry.id)
      and access.why_hidden(db, reader, [motion]) is :kept_from
  })

  copies.map(entry => copy entry.id)
}

fn entries_of(db: State, reader: Insider, id: Text, meeting: Meeting) -> List<Entry> {
  claim are_its_entries(db, reader.id, id, meeting, result)
  claim every entry in result { hides_their_entry(db, reader.id, id, entry) }

  meeting.entries.map(entry => entry_for(db, reader, id, entry))
}

fn entry_for(db: State, reader: Insider, id: Text, entry: Entry) -> Entry {
  claim result == due_entry(db, reader.id, id, entry)

  if entry.event is :motion(motion) and access.is_hidden(db, reader.id, id, entry.id) {
    return Entry {
      ..entry,
      event: :motion(Motion { ..motion, votes: none, ends: none, review_day: none }),
    }
  }

  entry
}

fn motions_of(db: State, reader: Insider, id: Text, meeting: Meeting) -> List<MinutedMotion> {
  claim if meeting.stage is :approved { are_its_motions(db, reader.id, id, meeting, result) }
  claim every shown in result { hides_their_conflict(db, reader.id, id, shown) }

  pending = succession.pending_targets(db, reader, meeting)
  meeting.motions().map(moved => {
    proposal = motions.proposal_of(db, reader, id, moved)
    target = if proposal is none { none } else { target_of(db, reader, pending, moved) }
    MinutedMotion {
      id: moved.id,
      proposal,
      stood_aside: moved.motion.stood_aside,
      kept_from: moved.motion.kept_from,
      timing: moved.motion.timing,
      voters: moved.voters,
      outcome: moved.outcome,
      target,
      decision_number: if moved.outcome is :carried { db.decision_number(moved.id) } else { none },
    }
  })
}

fn target_of(db: State, reader: Insider, pending: [Target], moved: Moved) -> Target? {
  claim if pending.is_empty() { is_its_target(db, reader.id, moved, result) }
  claim if result is some(target) {
    pending.has(target) or succession.is_fit_for(db, reader.id, target)
  }

  target_id = try moved.motion.ends?.motion_id
  succession.entered_target(db, reader, target_id)
    else pending.first_where(it => it.motion_id == target_id)
}

fn notes_of(db: State, reader: Insider, id: Text, meeting: Meeting) -> List<MinutedNote> {
  claim are_its_notes(db, id, meeting, result)

  entries = meeting.entries.filter(entry => entry.event is :note)
  entries.map(entry => MinutedNote { id: entry.id, note: notes.note_of(db, reader, id, entry) })
}

// ## What minutes have to hide, at any stage

spec fn hides_their_conflicts(db: State, reader_id: Text, id: Text, shown: Minutes) -> Bool {
  (every motion in shown.motions { hides_their_conflict(db, reader_id, id, motion) })
    and (every entry in shown.entries { hides_their_entry(db, reader_id, id, entry) })
}

spec fn hides_their_entry(db: State, reader_id: Text, id: Text, shown: Entry) -> Bool {
  :motion(motion) = shown.event else return true
  (motion.votes is none and motion.review_day is none)
    or not access.must_hide(db, reader_id, id, shown.id)
}

spec fn hides_their_conflict(db: State, reader_id: Text, id: Text, shown: MinutedMotion) -> Bool {
  (shown.proposal is none) == access.must_hide(db, reader_id, id, shown.id)
    and if shown.target is some(target) { succession.is_fit_for(db, reader_id, target) }
}

// ## What approved minutes have to show
// These settle every field that isn't about the reader, from rows that can no longer change and
// from which motions are hidden from the reader.

pub spec fn is_fair_copy(db: State, reader_id: Text, id: Text, shown: Minutes) -> Bool {
  meeting = db.meetings.row(id) else return false
  Meeting { revision, heading, board, stage, history, .. } = meeting
  identical(
    (shown.id, shown.revision, shown.heading, shown.board, shown.stage, shown.history),
    (id, revision, heading, board, stage, history),
  )
    and are_its_entries(db, reader_id, id, meeting, shown.entries)
    and shown.obstacles.is_empty()
    and not shown.may_edit
    and (every motion_id in shown.hidden_copy_ids {
      access.must_hide(db, reader_id, id, motion_id)
    })
    and are_its_motions(db, reader_id, id, meeting, shown.motions)
    and are_its_notes(db, id, meeting, shown.notes)
}

spec fn are_its_entries(
  db: State,
  reader_id: Text,
  id: Text,
  meeting: Meeting,
  shown: [Entry],
) -> Bool {
  shown.size == meeting.entries.size
    and every i, entry in meeting.entries { shown[i] == due_entry(db, reader_id, id, entry) }
}

pub spec fn due_entry(db: State, reader_id: Text, id: Text, entry: Entry) -> Entry {
  :motion(Motion { majority, stood_aside, timing, kept_from, .. }) = entry.event else return entry
  if not access.must_hide(db, reader_id, id, entry.id) { return entry }
  Entry {
    id: entry.id,
    at: entry.at,
    event: :motion(Motion { majority, stood_aside, votes: none, timing, kept_from }),
  }
}

pub spec fn are_its_motions(
  db: State,
  reader_id: Text,
  id: Text,
  meeting: Meeting,
  shown: [MinutedMotion],
) -> Bool {
  shown.size == meeting.motions().size
    and every i, moved in meeting.motions() { is_its_motion(db, reader_id, id, moved, shown[i]) }
}

pub spec fn is_its_motion(
  db: State,
  reader_id: Text,
  id: Text,
  moved: Moved,
  shown: MinutedMotion,
) -> Bool {
  identical((shown.id, shown.voters, shown.outcome), (moved.id, moved.voters, moved.outcome))
    and (shown.stood_aside, shown.timing) == (moved.motion.stood_aside, moved.motion.timing)
    and shown.kept_from == moved.motion.kept_from
    and (shown.proposal is none) == access.must_hide(db, reader_id, id, moved.id)
    and match shown.proposal {
      none => shown.target is none
      some(proposal) => motions.is_as_saved(db, id, moved, proposal)
        and is_its_target(db, reader_id, moved, shown.target)
    }
    and (shown.decision_number is none)
      == (moved.outcome is not :carried or not db.has_entered(moved.id))
    and (shown.decision_number is none or every number: Int {
      (shown.decision_number == number) == (db.decisions.row(number)?.motion_id == moved.id)
    })
}

spec fn is_its_target(db: State, reader_id: Text, moved: Moved, shown: Target?) -> Bool {
  ending = moved.motion.ends else return shown is none
  succession.is_as_entered(db, reader_id, ending.motion_id, shown)
}

spec fn are_its_notes(db: State, id: Text, meeting: Meeting, shown: [MinutedNote]) -> Bool {
  entries = meeting.entries.filter(entry => entry.event is :note)
  shown.size == entries.size and every i, entry in entries {
    access.saved_words(db, id, entry.id) is some(words)
      and shown[i] == MinutedNote {
        id: entry.id,
        note: Note { at: entry.at, title: words.title, text: words.text },
      }
  }
}

// Who may read a motion's or a note's words, and a motion's review day.
part of access

// This is the only way to look inside a saved wording, as main.stet claims. An outsider passes none
// as the reader.
pub fn wording(db: State, reader: Insider?, meeting_id: Str, entry_id: Str) -> Wording? {
  claim result
    == if may_read(db, reader?.id, meeting_id, entry_id) {
      saved_words(db, meeting_id, entry_id)
    } else {
      none
    }

  if reader is none and is_withdrawn(db, meeting_id, entry_id) { return none }
  stored = try db.wordings.get((meeting_id, entry_id))
  is_for_board = reader is some(known) and not is_hidden(db, known.id, meeting_id, entry_id)
  audience: Str = if is_for_board { stored.owner } else { Audience.public.name }
  stored.read(private_rows.read_as(audience))
}

// Gives none if it's hidden from this reader.
pub fn motion_wording(db: State, reader: Insider, meeting_id: Str, motion_id: Str) -> Wording? {
  claim (result is none) == must_hide(db, reader.id, meeting_id, motion_id)
  claim result is none or result == saved_words(db, meeting_id, motion_id)

  words = wording(db, reader, meeting_id, motion_id)
  if words is none and not is_hidden(db, reader.id, meeting_id, motion_id) {
    panic("every motion has a wording")
  }

  words
}

// Gives none if it's hidden from this reader.
pub fn review_day(db: State, reader: Insider, meeting_id: Str, motion_id: Str) -> Date? {
  claim result
    == if must_hide(db, reader.id, meeting_id, motion_id) {
      none
    } else {
      saved_review_day(db, meeting_id, motion_id)
    }

  day = try try db.meetings.read(meeting_id, meeting => {
    meeting.entries.first_where(entry => entry.id == motion_id)?.event.review_day()
  })

  if is_hidden(db, reader.id, meeting_id, motion_id) { none } else { day }
}

pub fn is_closed(db: State, meeting_id: Str, entry_id: Str) -> Bool {
  db.wordings.get((meeting_id, entry_id))?.owner != Audience.public.name
}

pub fn is_withdrawn(db: State, meeting_id: Str, motion_id: Str) -> Bool {
  db.withdrawals.has((meeting_id, motion_id))
}

// Whether some decision had this very title and text, and has had them withdrawn.
pub fn repeats_withdrawn(db: State, reader: Insider, words: Wording) -> Bool {
  db.withdrawals.all().keys().any(key => wording(db, reader, key.0, key.1) == words)
}

// ## What a reader has to get

// `reader_id` is none for an outsider.
pub spec fn may_read(db: State, reader_id: Text?, meeting_id: Text, entry_id: Text) -> Bool {
  account_id = reader_id else return is_published(db, meeting_id, entry_id)
  not must_hide(db, account_id, meeting_id, entry_id)
}

pub spec fn is_published(db: State, meeting_id: Text, entry_id: Text) -> Bool {
  not is_saved_closed(db, meeting_id, entry_id)
    and db.withdrawals.row((meeting_id, entry_id)) is none
}

pub spec fn is_saved_closed(db: State, meeting_id: Text, entry_id: Text) -> Bool {
  db.wordings.row((meeting_id, entry_id))?.owner != "public"
}

// What's inside a saved wording, for claims alone.
pub spec fn saved_words(db: State, meeting_id: Text, entry_id: Text) -> Wording? {
  stored = db.wordings.row((meeting_id, entry_id)) else return none
  stored.read(private_rows.read_as(stored.owner))
}

pub spec fn saved_review_day(db: State, meeting_id: Text, motion_id: Text) -> Date? {
  meeting = db.meetings.row(meeting_id) else return none
  entry = meeting.entries.first_where(it => it.id == motion_id) else return none
  if entry.event is :motion(motion) { motion.review_day } else { none }
}

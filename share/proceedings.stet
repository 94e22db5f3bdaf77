// A meeting is a list of entries, in the order that they happened. Who could vote on a motion
// follows from the entries above it. The page and the server both work that out here.
import time { Date, TimeOfDay }
import ./timing { Timing }
import ./voting { Majority, Votes }

pub table Effect | verb: Str | present: Str | past: Str {
  replaces       | "replace" | "Replaces"   | "Replaced"
  cancels        | "cancel"  | "Cancels"    | "Cancelled"
}

// What a motion does to an earlier decision, which goes by the id of the motion that made it.
pub data Ending { how: Effect, motion_id: Text }

// A motion's wording isn't here, since it may be closed business. Trustees go by their ids.
pub data Motion {
  majority: Majority,
  stood_aside: List<Text>,
  votes: Votes?,
  ends: Ending? = none,
  timing: Timing = Timing {},
  review_day: Date? = none,

  // A copy is a motion that was brought back, or that started from another's wording. It's kept
  // from those whom its original was hidden from, and this has only them. It doesn't affect who can
  // vote, and their terms may have ended.
  kept_from: List<Text> = [],
}

pub type Event = arrival(Text) | departure(Text) | motion(Motion) | note

// Who arrived or left.
pub fn Event.trustee_id(self) -> Text? {
  match self {
    :arrival(id) | :departure(id) => copy id
    else => none
  }
}

// Those who stood aside from it, and those whom it's kept from. It's hidden from all of them while
// it's closed business (access.hidden_from).
pub fn Motion.conflicted(self) -> List<Text> { @stood_aside + @kept_from }

pub fn Event.conflicted(self) -> List<Text> {
  if self is :motion(motion) { motion.conflicted() } else { [] }
}

pub fn Event.review_day(self) -> Date? {
  if self is :motion(motion) { motion.review_day } else { none }
}

pub data Entry { key id: Text, at: TimeOfDay, event: Event }

// Who is in the room once these entries have happened.
pub fn in_room(entries: [Entry]) -> Set<Text> {
  claim every trustee_id: Text {
    result.has(trustee_id) == has_come_and_stayed(entries, trustee_id)
  }

  var present = Set<Text>()
  for entry in entries {
    match entry.event {
      :arrival(trustee_id) => _ = present.add(trustee_id)
      :departure(trustee_id) => _ = present.swap_remove(trustee_id)
      else => {}
    }
  }

  present
}

spec fn has_come_and_stayed(entries: [Entry], trustee_id: Text) -> Bool {
  last = entries.last() else return false
  match last.event {
    :arrival(id) if id == trustee_id => true
    :departure(id) if id == trustee_id => false
    else => has_come_and_stayed(entries[..entries.size - 1], trustee_id)
  }
}

// Who may vote on a motion that comes after the `earlier` entries.
pub fn voters(earlier: [Entry], stood_aside: [Text]) -> Set<Text> {
  claim every trustee_id: Text {
    result.has(trustee_id)
      == (has_come_and_stayed(earlier, trustee_id) and not stood_aside.has(trustee_id))
  }

  var eligible = in_room(earlier)
  for trustee_id in stood_aside { _ = eligible.swap_remove(trustee_id) }
  eligible
}

// The positions of the motions whose votes don't add up.
pub fn miscounted(entries: [Entry]) -> List<Int> {
  claim every position in 0..entries.size {
    result.has(position) == (not adds_up(entries, position))
  }

  var positions = List<Int>()
  for position, entry in entries {
    :motion(motion) = entry.event else continue
    votes = motion.votes else continue
    if votes.total() != voters(entries[..position], motion.stood_aside).size {
      positions.push(position)
    }
  }

  positions
}

spec fn adds_up(entries: [Entry], position: Int) -> Bool {
  if entries.get(position)?.event is some(:motion(motion)) and motion.votes is some(votes) {
    votes.in_favour + votes.against + votes.abstaining
      == voters(entries[..position], motion.stood_aside).size
  } else {
    true
  }
}

// The first entry in which someone arrives who is already there, or leaves who isn't.
pub fn first_impossible(entries: [Entry]) -> Entry? {
  claim (result is none) == every position in 0..entries.size { could_happen(entries, position) }

  for position, entry in entries {
    is_possible = match entry.event {
      :arrival(trustee_id) => not in_room(entries[..position]).has(trustee_id)
      :departure(trustee_id) => in_room(entries[..position]).has(trustee_id)
      else => true
    }

    if not is_possible { return copy entry }
  }

  none
}

spec fn could_happen(entries: [Entry], position: Int) -> Bool {
  entry = entries.get(position) else return true
  match entry.event {
    :arrival(id) => not has_come_and_stayed(entries[..position], id)
    :departure(id) => has_come_and_stayed(entries[..position], id)
    else => true
  }
}

// Whether the entries go by the clock, and no two have the same id.
pub fn are_in_order(entries: [Entry]) -> Bool {
  claim result == is_timeline(entries)

  for position, entry in entries {
    if entries[..position].any(earlier => earlier.at > entry.at or earlier.id == entry.id) {
      return false
    }
  }

  true
}

pub spec fn is_timeline(entries: [Entry]) -> Bool {
  every j in 0..entries.size {
    every i in 0..j {
      entries[i].at <= entries[j].at and entries[i].id != entries[j].id
    }
  }
}

// Where an entry with this id and time belongs among the others. Entries in the same minute keep
// the order that they were recorded in, so one whose time hasn't changed keeps its place.
fn position_for(entries: [Entry], id: Str, at: TimeOfDay) -> Int {
  claim if is_timeline(entries) {
    splits_at(entries.filter(entry => entry.id != id), result, at)
  }

  spec others = entries.filter(entry => entry.id != id)
  prove if is_timeline(entries) { is_timeline(others) }
  if entries.find_where(entry => entry.id == id and entry.at == at) is some(position) {
    prove if is_timeline(entries) {
      entries[..position].filter(entry => entry.id != id) == entries[..position]
    }

    return position
  }

  proof count_splits(others, at)
  entries.count(entry => entry.id != id and entry.at <= at)
}

// Whether an entry with this time could go at this position.
spec fn splits_at(entries: [Entry], position: Int, at: TimeOfDay) -> Bool {
  0 <= position <= entries.size and every i, entry in entries {
    if i < position { entry.at <= at } else { at <= entry.at }
  }
}

proof fn count_splits(entries: [Entry], at: TimeOfDay) {
  claim if is_timeline(entries) {
    splits_at(entries, entries.count(entry => entry.at <= at), at)
  }

  if entries.size > 0 { count_splits(entries[..entries.size - 1], at) }
}

// The entries that would come before one with this id and time.
pub fn earlier_than(entries: [Entry], id: Str, at: TimeOfDay) -> List<Entry> {
  var others = entries.filter(entry => entry.id != id)
  others.truncate(position_for(entries, id, at))
  others
}

// Adds an entry, or replaces the one that has its id.
pub fn place(edit entries: List<Entry>, take entry: Entry) {
  claim if is_timeline(old entries) { is_timeline(entries) }
  claim entries.has(old entry)
  claim entries.filter(it => it.id != (old entry).id)
    == (old entries).filter(it => it.id != (old entry).id)

  position = position_for(entries, entry.id, entry.at)
  entries.retain(other => other.id != entry.id)
  prove if is_timeline(old entries) { is_timeline(entries) }
  prove every other in entries { other.id != entry.id }
  prove if is_timeline(old entries) { splits_at(entries, position, entry.at) }
  entries.insert(position, entry)
}

// In minutes that are in order, who may vote goes by the clock. Only an arrival or a departure in
// the very minute of the vote is left to the order of the entries.
pub proof fn voters_go_by_the_clock(entries: [Entry], position: Int, trustee_id: Text) {
  require is_timeline(entries), 0 <= position < entries.size

  spec vote = entries[position].at
  spec is_counted = has_come_and_stayed(entries[..position], trustee_id)

  // Nobody is counted who hadn't come yet, or who had already gone.
  claim if is_counted {
    any came in entries {
      came.event == :arrival(trustee_id) and came.at <= vote and every left in entries {
        if left.event == :departure(trustee_id) { left.at <= came.at or vote <= left.at }
      }
    }
  }

  // Nobody is left out who came before the vote and stayed until after it.
  claim every came in entries {
    if came.event == :arrival(trustee_id) and came.at < vote and not is_counted {
      any left in entries {
        left.event == :departure(trustee_id) and came.at <= left.at and left.at <= vote
      }
    }
  }

  stays_until_leaving(entries[..position], trustee_id)
}

proof fn stays_until_leaving(entries: [Entry], trustee_id: Text) {
  claim has_come_and_stayed(entries, trustee_id) == any i in 0..entries.size {
    entries[i].event == :arrival(trustee_id)
      and every j in i..entries.size { entries[j].event != :departure(trustee_id) }
  }

  if entries.size > 0 { stays_until_leaving(entries[..entries.size - 1], trustee_id) }
}

// A meeting is a list of entries, in the order that they happened. Who could vote on a motion
// follows from the entries above it. The page and the server both work that out here.
import time { TimeOfDay }
import ./voting { Majority, Votes }

pub table Effect | verb: Str | present: Str | past: Str {
  replaces       | "replace" | "Replaces"   | "Replaced"
  cancels        | "cancel"  | "Cancels"    | "Cancelled"
}

// What a motion does to an earlier decision, which goes by the id of the motion that made it.
pub data Ending { how: Effect, motion_id: Text }

// A motion's wording isn't here, since it may be closed business. Trustees go by their ids.
pub data Motion { majority: Majority, stood_aside: List<Text>, votes: Votes?, ends: Ending? = none }

pub type Event = arrival(Text) | departure(Text) | motion(Motion) | note

// Who arrived or left.
pub fn Event.trustee_id(self) -> Text? {
  match self {
    :arrival(id) | :departure(id) => copy id
    else => none
  }
}

pub data Entry { key id: Text, at: TimeOfDay, event: Event }

// Who is in the room once these entries have happened.
pub fn in_room(entries: [Entry]) -> Set<Text> {
  claim every trustee_id: Text {
    result.has(trustee_id) == has_come_and_stayed(entries, trustee_id)
  }

  var present = Set<Text>()
  for entry in entries {
    match entry.event {
      :arrival(trustee_id) => _ = present.add(trustee_id)
      :departure(trustee_id) => _ = present.swap_remove(trustee_id)
      else => {}
    }
  }

  present
}

spec fn has_come_and_stayed(entries: [Entry], trustee_id: Text) -> Bool {
  last = entries.last() else return false
  match last.event {
    :arrival(id) if id == trustee_id => true
    :departure(id) if id == trustee_id => false
    else => has_come_and_stayed(entries[..entries.size - 1], trustee_id)
  }
}

// Who may vote on a motion that comes after the `earlier` entries.
pub fn voters(earlier: [Entry], stood_aside: [Text]) -> Set<Text> {
  claim every trustee_id: Text {
    result.has(trustee_id)
      == (has_come_and_stayed(earlier, trustee_id) and not stood_aside.has(trustee_id))
  }

  var eligible = in_room(earlier)
  for trustee_id in stood_aside { _ = eligible.swap_remove(trustee_id) }
  eligible
}

// The positions of the motions whose votes don't add up.
pub fn miscounted(entries: [Entry]) -> List<Int> {
  claim every position in 0..entries.size {
    result.has(position) == (not adds_up(entries, position))
  }

  var positions = List<Int>()
  for position, entry in entries {
    :motion(motion) = entry.event else continue
    votes = motion.votes else continue
    if votes.total() != voters(entries[..position], motion.stood_aside).size {
      positions.push(position)
    }
  }

  positions
}

spec fn adds_up(entries: [Entry], position: Int) -> Bool {
  if entries.get(position)?.event is some(:motion(motion)) and motion.votes is some(votes) {
    votes.in_favour + votes.against + votes.abstaining
      == voters(entries[..position], motion.stood_aside).size
  } else {
    true
  }
}

// The first entry in which someone arrives who is already there, or leaves who isn't.
pub fn first_impossible(entries: [Entry]) -> Entry? {
  for position, entry in entries {
    is_possible = match entry.event {
      :arrival(trustee_id) => not in_room(entries[..position]).has(trustee_id)
      :departure(trustee_id) => in_room(entries[..position]).has(trustee_id)
      else => true
    }

    if not is_possible { return copy entry }
  }

  none
}

// Where an entry with this id and time belongs among the others. Entries in the same minute keep
// the order that they were recorded in, so one whose time hasn't changed keeps its place.
fn position_for(entries: [Entry], id: Str, at: TimeOfDay) -> Int {
  entries.find_where(entry => entry.id == id and entry.at == at)
    else entries.count(entry => entry.id != id and entry.at <= at)
}

// The entries that would come before one with this id and time.
pub fn earlier_than(entries: [Entry], id: Str, at: TimeOfDay) -> List<Entry> {
  var others = entries.filter(entry => entry.id != id)
  others.truncate(position_for(entries, id, at))
  others
}

// Adds an entry, or replaces the one that has its id.
pub fn place(edit entries: List<Entry>, take entry: Entry) {
  position = position_for(entries, entry.id, entry.at)
  entries.retain(other => other.id != entry.id)
  entries.insert(position, entry)
}

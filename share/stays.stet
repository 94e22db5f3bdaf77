// One trustee's time in the room, read from a meeting's entries.
import time { TimeOfDay }
import ./proceedings { Entry }

// `id` is that of the arrival. `left` is none if they stayed to the end.
pub data Stay { key id: Text, arrived: TimeOfDay, left: TimeOfDay? }

pub fn of(entries: [Entry], trustee_id: Str) -> List<Stay> {
  var found = List<Stay>()
  for entry in entries {
    if entry.event.trustee_id() != trustee_id { continue }
    if entry.event is :arrival(_) {
      found.push(Stay { id: entry.id, arrived: entry.at, left: none })
    } else if found.pop() is some(stay) {
      found.push(Stay { ..stay, left: entry.at })
    }
  }

  found
}

pub fn clock(text: Str) -> TimeOfDay { TimeOfDay.parse(text) else panic("that isn't a time") }

// Records the events in this order. Each entry's id is its number, from 0.
fn recorded(events: [(Str, Event)]) -> List<Entry> {
  var entries = List<Entry>()
  for number, (at, event) in events {
    place(edit entries, Entry { id: "{number}", at: clock(at), event })
  }

  entries
}

fn unanimous(in_favour: voting.Count, stood_aside: List<Text> = []) -> Event {
  :motion(Motion {
    majority: :simple,
    stood_aside,
    votes: Votes { in_favour, against: 0, abstaining: 0 },
  })
}

test "entries go by time, and within a minute by when they were recorded" {
  var entries = recorded([
    ("19:00", unanimous(1)),
    ("19:00", :departure("ann")),
    ("18:00", :arrival("ann")),
  ])
  expect entries.map(entry => entry.id) == ["2", "0", "1"]
  expect miscounted(entries).is_empty()

  place(edit entries, Entry { id: "0", at: clock("19:00"), event: unanimous(2) })
  expect entries.map(entry => entry.id) == ["2", "0", "1"]
  expect miscounted(entries) == [1]
}

test "someone who stands aside and also leaves the room is only taken off once" {
  entries = recorded([
    ("18:00", :arrival("ann")),
    ("18:00", :arrival("bo")),
    ("18:30", :departure("bo")),
    ("18:35", unanimous(1, stood_aside: ["bo", "bo"])),
    ("18:40", :arrival("bo")),
    ("18:45", unanimous(2)),
  ])
  expect miscounted(entries).is_empty() and first_impossible(entries) is none
}

test "nobody arrives twice, or leaves before they've come" {
  expect first_impossible(recorded([("18:00", :arrival("bo")), ("18:05", :arrival("bo"))]))?.id
    == "1"
  expect first_impossible(recorded([("18:00", :arrival("bo")), ("17:00", :departure("bo"))]))?.id
    == "1"
}

test "a form's preview has the entries that will come before what it saves" (
  moves: List<(u8, u8)>,
) {
  var entries = List<Entry>()
  for (number, minute) in moves {
    entry = Entry { id: "{number % 6}", at: clock("18:0{minute % 4}"), event: unanimous(1) }
    preview = earlier_than(entries, entry.id, entry.at)
    place(edit entries, entry)
    expect entries[..preview.size] == preview and entries[preview.size] == entry
    expect entries == entries.sorted_by(it => it.at)
  }
}

import calls { Seen }
import tasks
import test_tabs { css }
import server/saved_state
import server/scenarios { kill, start, wait }
import ../share/proceedings { clock }
import ../share/voting { Tally }
import ./book { Heading }
import ./helpers/board { Board, Sitting, proposed, stays_between }
import ./helpers/seating { day, since_2020 }
import ./main { play }
import ./meetings
import ./motions { Proposal }
import ./notes { Note }
import ./roll

with scenarios

test "the secretary marks people in and out, and a trustee follows along" with test_tabs {
  play(() => {
    meeting = Board().meet("2027-02-01", quorum: 4)
    (tab, watching) = (meeting.open_as(meeting.board.sam), meeting.open_as(meeting.board.ann))
    tab.click("Mark in Bo")
    expect tab.has_text(css("body"), "Enter the time first.")
    tab.type("Arriving or leaving at", "18:00")
    tab.click("Mark in Bo")
    expect tab.is_visible("1 of 5, no quorum")
    tab.type("Arriving or leaving at", "18:05")
    tab.click("Mark the rest in")
    tab.type("Arriving or leaving at", "19:00")
    tab.click("Mark out Cy")
    expect tab.is_visible("4 of 5, a quorum")

    wait(5s)
    expect watching.texts(css(".proceedings > li > time")) == ["18:00", "18:05", "19:00"]
    expect watching.texts(css(".movement"))
      == ["Bo arrived.", "Ann, Cy, Di and Ed arrived.", "Cy left."]
    expect watching.texts(css(".room li small"))
      == ["18:05 onwards", "18:00 onwards", "18:05–19:00", "18:05 onwards", "18:05 onwards"]
    expect watching.count(css(".room button")) == 0
  })
}

test "on the day of the meeting, a blank time means now" with test_tabs {
  play(() => {
    meeting = Board().meet("2027-03-01")
    tab = meeting.open_as(meeting.board.sam)
    wait(7m)
    tab.click("Mark in Di")
    expect meeting.minutes().entries[0].at == clock("09:07")
  })
}

test "the secretary adds a break that they forgot" with test_tabs {
  play(() => {
    meeting = Board().meet("2027-02-01")
    meeting.arrive("18:00", "Ann")
    tab = meeting.open_as(meeting.board.sam)
    tab.click("Correct the times of Ann")
    tab.type("Departure 1", "17:00")
    tab.click("Save")
    expect tab.is_visible("They can't leave before they arrive.")
    tab.type("Departure 1", "18:20")
    tab.click("Add an arrival")
    tab.type("Arrival 2", "18:40")
    tab.click("Save")
    expect tab.texts(css(".room li small"))[..2] == ["18:00–18:20, 18:40 onwards", "Absent"]
  })
}

test "when two screens mark the same arrival, one is told that it's been done" {
  play(() => {
    meeting = Board().meet("2027-02-01")
    arrival = meeting.movement("18:00", "Ann", :arrived)
    replies = tasks.map_index(2, _ => meeting.board.sam.post_call(arrival))
    expect replies.count(reply => reply.contains("Ann would already be in the room at 18:00")) == 1
    expect meeting.minutes().entries.size == 1
  })
}

test "an arrival is saved once, even if it's sent again after a restart" {
  play(() => {
    meeting = Board().meet("2027-02-01")
    same_call = meeting.board.sam.with_header("idempotency-key", "first")
    same_call.send(meeting.movement("18:00", "Ann", :arrived))
    kill()
    start([])
    same_call.send(meeting.movement("18:00", "Ann", :arrived))
    expect meeting.minutes().entries.size == 1
  })
}

test "no change to a term or a date leaves someone at a meeting outside their term" {
  play(() => {
    board = Board()
    (meeting, cy) = (board.meet("2027-02-01"), copy board.ids_of("Cy")[0])
    meeting.arrive("18:00", "Cy")
    refusal = "Cy is in the minutes of 1 February 2027, so their term has to include that day."

    shorter = Edit.of(since_2020("Cy"), since_2020("Cy", day("2027-01-31")))
    expect board.sam.send(Server.roll.update(cy, shorter)) fails e and e.message == refusal
    expect board.sam.send(Server.roll.remove(cy, Seen.of(since_2020("Cy")))) fails e
      and e.message == refusal

    heading = meeting.minutes().heading
    earlier = Edit.of(heading, Heading { ..heading, date: day("2019-12-31") })
    expect board.sam.send(Server.meetings.update(meeting.id, earlier)) fails e
      and e.message == "Cy wasn't a trustee on 31 December 2019."
  })
}

test "a departure that upsets a vote clears it, but only if the secretary agrees" with test_tabs {
  play(() => {
    meeting = Board().sit_four("2027-02-01")
    _ = (meeting.move(proposed("18:10", "Maps", 4)), meeting.move(proposed("18:30", "Van", 4)))
    tab = meeting.open_as(meeting.board.sam)
    tab.type("Arriving or leaving at", "18:20")
    tab.click("Mark out Di")
    expect tab.is_visible("That changes who could vote at 18:30.")
    tab.click("Cancel")
    expect meeting.outcomes() == [:carried, :carried]

    if each(true, false) {
      tab.click("Mark out Di")
    } else {
      tab.click("Correct the times of Di")
      tab.type("Departure 1", "18:20")
      tab.click("Save")
    }

    tab.click("Clear those votes")
    expect meeting.outcomes() == [:carried, :uncounted] and tab.is_visible("18:00–18:20")
    expect tab.count(css("dialog")) == 0
  })
}

test "agreeing to a recount doesn't clear a vote that's been recorded since" {
  play(() => {
    meeting = Board().sit_four("2027-02-01")
    leaving = meeting.movement("18:20", "Di", :left, :agreed(meeting.minutes().revision))
    _ = meeting.move(proposed("18:30", "Van", 4))
    expect meeting.board.sam.send(leaving) fails e and e.code == "needs_recount"
  })
}

test "a correction doesn't move an arrival past a vote in the same minute" {
  play(() => {
    meeting = Board().meet("2027-02-01")
    meeting.arrive("18:00", "Ann Bo Cy")
    _ = meeting.move(proposed("18:00", "Maps", 3))
    cy = copy meeting.board.ids_of("Cy")[0]
    before = Attendance { stays: stays.of(meeting.minutes().entries, cy) }
    after = Attendance { stays: [Stay { ..before.stays[0], left: clock("19:00") }] }
    _ = meeting.board.sam.send(
      Server.attendance.correct(meeting.id, cy, :not_agreed, Edit.of(before, after))
    )
    expect meeting.outcomes() == [:carried]
  })
}

test "adding a return doesn't move the departure before it past a vote in that minute" {
  play(() => {
    meeting = Board().meet("2027-02-01")
    meeting.arrive("18:00", "Ann Bo Cy")
    meeting.leave("18:30", "Cy")
    _ = meeting.move(Proposal { ..proposed("18:30", "Cy's contract", 0), tally: Tally(none) })
    expect meeting.outcomes() == [:no_quorum]

    cy = copy meeting.board.ids_of("Cy")[0]
    before = Attendance { stays: stays.of(meeting.minutes().entries, cy) }
    after = Attendance {
      stays: before.stays + [Stay { id: "new", arrived: clock("18:30"), left: none }],
    }

    _ = meeting.board.sam.send(
      Server.attendance.correct(meeting.id, cy, :not_agreed, Edit.of(before, after))
    )
    expect meeting.outcomes() == [:no_quorum] and meeting.minutes().motions[0].voters.size == 2
  })
}

// These crowd everything into three minutes, so that most entries tie.
fn crowded_times(numbers: [u8]) -> List<TimeOfDay> {
  numbers.map(n => clock("18:0{n % 3}")).sorted()
}

test "a correction gives the times that were asked for, and leaves the rest in place" (
  recorded: List<(u8, Bool)>,
  asked_for: List<u8>,
) {
  var before = List<Entry>()
  for index, at in crowded_times(recorded.map(it => it.0)) {
    movement: Event = if proceedings.in_room(before).has("cy") {
      :departure("cy")
    } else {
      :arrival("cy")
    }

    before.push(Entry {
      id: "{index}",
      at,
      event: if recorded[index].1 { movement } else { :note },
    })
  }

  times = crowded_times(asked_for)
  var after = copy before, tx = saved_state.fake_tx("sam", Clock.now(), 1)
  replace_movements(edit after, edit tx, "cy", stays_between(times))

  (old_moves, new_moves) =
    (before.filter(it => it.event is not :note), after.filter(it => it.event is not :note))
  expect new_moves.map(it => it.at) == times and proceedings.first_impossible(after) is none
  expect after.filter(it => it.event is :note) == before.filter(it => it.event is :note)
  expect after.filter(it => before.has(it)) == before.filter(it => after.has(it))

  // Whatever a minute still begins with keeps its entry, and so its side of any vote.
  for at in times {
    (was, now) = (old_moves.filter(it => it.at == at), new_moves.filter(it => it.at == at))
    for i in 0..min(was.size, now.size) {
      if was[i].event != now[i].event { break }
      expect now[i] == was[i]
    }
  }
}

// ## The longest minutes

// Ann comes and goes once, and Cy makes up the rest.
fn meeting_of_length(entries: Int) -> Sitting {
  meeting = Board().meet("2027-02-01")
  meeting.arrive("18:00", "Ann")
  meeting.leave("19:00", "Ann")
  _ = meeting.board.sam.send(meeting.correction("Cy", List.filled(entries - 2, clock("18:00"))))
  meeting
}

test "a departure can be corrected when the minutes are full" {
  play(() => {
    meeting = meeting_of_length(500)
    _ = meeting.board.sam.send(meeting.correction("Ann", [clock("18:00"), clock("19:05")]))
    expect meeting.minutes().entries.last()?.at == clock("19:05")
  })
}

test "a change is refused for length exactly when it would leave over 500 entries" {
  set_time_limit(2m)
  play(() => {
    length = each(498..=500)
    meeting = meeting_of_length(length)
    (sam, at) = (meeting.board.sam, clock("18:00"))
    (added, reply) = match each(0..8) {
      0 => (2, sam.post_call(meeting.movement("18:00", "Bo Di", :arrived)))
      1 => (1, sam.post_call(Server.motions.add(meeting.id, proposed("17:00", "Maps", 0))))
      2 => (1, sam.post_call(Server.notes.add(meeting.id, Note { at, title: "A", text: "B" })))
      choice => (choice - 4, sam.post_call(meeting.correction("Ann", List.filled(choice - 2, at))))
    }

    fits = length + added <= 500
    expect (reply.status() == 200) == fits and reply.contains("more than 500 entries") != fits
    expect meeting.minutes().entries.size == if fits { length + added } else { length }
  })
}

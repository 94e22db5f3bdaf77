import tasks
import test_tabs { css }
import server/scenarios
import ./helpers/board { Board, clear_leader, proposed, start_times }
import ./main { play }

with scenarios

test "votes have to add up to those who were in the room and didn't stand aside" {
  play(() => {
    meeting = Board().sit_four("2027-02-01")
    meeting.arrive("19:00", "Ed")
    stood_aside = meeting.board.ids_of("Bo")

    expect meeting.move(Proposal { ..proposed("18:30", "Maps", 3, 1), stood_aside }) fails e
      and e.message == "The votes and abstentions come to 4, but 3 trustees could vote at 18:30."
    expect meeting.move(Proposal { ..proposed("18:30", "Maps", 2), stood_aside }) fails _
    expect meeting.minutes().motions.is_empty()

    _ = meeting.move(Proposal { ..proposed("18:30", "Maps", 2, 0, 1), stood_aside })
    expect meeting.outcomes() == [:carried]
  })
}

test "each motion needs a quorum of its own" {
  play(() => {
    meeting = Board().meet("2027-02-01")
    meeting.arrive("18:00", "Ann Bo Cy")
    _ = meeting.move(proposed("18:10", "Maps", 3))
    _ = meeting.move(Proposal {
      ..proposed("18:20", "Van", 2),
      stood_aside: meeting.board.ids_of("Bo"),
    })

    meeting.leave("18:30", "Cy")
    _ = meeting.move(proposed("18:30", "Tea", 2))
    expect meeting.outcomes() == [:carried, :no_quorum, :no_quorum]
  })
}

test "of a vote and an earlier departure that are sent together, only one is saved" {
  play(() => {
    meeting = Board().sit_four("2027-02-01")
    sam = meeting.board.sam
    starts = start_times(2)
    simulate(only: [], () => {
      replies = tasks.map_index(2, i => {
        scenarios.wait(starts[i])
        if i == 0 {
          sam.post_call(Server.motions.add(meeting.id, proposed("18:30", "Maps", 4)))
        } else {
          sam.post_call(meeting.movement("18:15", "Di", :left))
        }
      })

      expect replies.count(reply => reply.status() == 200) == 1
      expect replies.all(reply => reply.status() < 500)
      if clear_leader(starts) is some(i) { expect replies[i].status() == 200 }
      expect meeting.minutes().entries.size == 5
      expect meeting.minutes().motions.size == Int(replies[0].status() == 200)
    })
  })
}

test "a motion can't be edited or removed from a screen that's out of date" {
  play(() => {
    meeting = Board().meet("2027-02-01")
    meeting.arrive("18:00", "Ann Bo Cy")
    (sam, open) = (meeting.board.sam, proposed("18:10", "Pay", 3))
    id = meeting.move(open)
    _ = sam.send(Server.motions.update(meeting.id, id, Edit.of(open, Proposal {
      ..open,
      is_closed: true,
    })))

    late = Edit.of(open, proposed("18:10", "Salary", 3))
    expect sam.send(Server.motions.update(meeting.id, id, late)) fails e
      and e.code == "changed_elsewhere"
    expect sam.send(Server.motions.remove(meeting.id, id, Seen.of(open))) fails e
      and e.code == "changed_elsewhere"
    expect meeting.minutes().motions[0].proposal?.is_closed == true
  })
}

// ## Through the page

test "the form checks a vote as it's typed, and the minutes show it" with test_tabs {
  play(() => {
    meeting = Board().meet("2027-02-01")
    meeting.arrive("18:00", "Ann Bo Cy Di Ed")
    tab = meeting.open_as(meeting.board.sam)
    tab.click("Record a motion")
    tab.type("Title", "Plotter")
    tab.type("Wording", "That we buy a plotter.")
    tab.type("Time of the vote", "18:00")
    tab.type("Stood aside over a conflict of interest", "b")
    tab.click(css("[role=option]", text: "Bo"))
    expect tab.is_visible("4 may vote: Ann, Cy, Di and Ed.")

    tab.type("For", "3")
    expect tab.is_visible("The count comes to 3, and has to be 4.")
    tab.click("Save")
    expect tab.is_visible(
      "The votes and abstentions come to 3, but 4 trustees could vote at 18:00."
    )
    tab.type("Against", "1")
    expect tab.is_visible("The motion is carried.")
    tab.click("Save")

    expect tab.texts(css(".motion .badge")) == ["Carried"]
    expect tab.texts(css(".motion .votes")) == ["3 for, 1 against, 0 abstained"]
    expect tab.attribute(css(".in-favour"), "style")?.contains("3") == true
    expect tab.attribute(css(".against"), "style")?.contains("1") == true
    expect tab.texts(css(".motion dd"))
      == ["4: Ann, Cy, Di and Ed", "Bo", "Simple majority, quorum of 3"]
  })
}

test "a motion is tabled, then counted, and then removed" with test_tabs {
  play(() => {
    meeting = Board().meet("2027-02-01")
    meeting.arrive("18:00", "Ann Bo Cy Di Ed")
    _ = meeting.move(Proposal { ..proposed("18:10", "Merger", 0), tally: Tally(none) })
    tab = meeting.open_as(meeting.board.sam)
    expect tab.texts(css(".outcome")) == ["Not counted yet"]

    tab.click("Edit Merger")
    tab.type("Needs", "Two-thirds majority")
    tab.type("For", "3")
    tab.type("Against", "2")
    tab.click("Save")
    expect tab.texts(css(".outcome")) == ["Lost"]

    tab.click("Remove Merger")
    tab.click("Remove")
    expect tab.count(css(".motion")) == 0
  })
}

test "a motion is recorded once, whatever the network does" with test_tabs {
  play(() => {
    meeting = Board().meet("2027-02-01")
    meeting.arrive("18:00", "Ann Bo Cy")
    tab = meeting.open_as(meeting.board.sam)
    tab.click("Record a motion")
    tab.type("Title", "Plotter")
    tab.type("Wording", "That we buy a plotter.")
    tab.type("Time of the vote", "18:00")
    tab.click("All in favour")
    tab.set_network(each(:lost_request(1), :lost_reply(1), :repeat(5s)))
    tab.click("Save")
    scenarios.wait(45s)
    expect meeting.outcomes() == [:carried] and not tab.is_visible("A new motion")
  })
}

test "a half-written motion is still there after the secretary has marked someone out"
    with test_tabs {
  play(() => {
    meeting = Board().meet("2027-03-01")
    meeting.arrive("08:30", "Ann Bo Cy Di")
    tab = meeting.open_as(meeting.board.sam)
    tab.click("Record a motion")
    tab.type("Title", "Plotter")
    tab.type("Wording", "That we buy Di's plotter.")
    tab.click(
      "Closed business: keep the title and wording from visitors, and from anyone who stood aside"
    )
    tab.click("Finish later")
    scenarios.wait(3m)
    tab.click("Mark out Di")
    scenarios.wait(3m)

    tab.click("Record a motion")
    tab.click("Now")
    expect tab.value("Title") == "Plotter" and tab.is_visible("3 may vote: Ann, Bo and Cy.")
    tab.click("All in favour")
    tab.click("Save")
    expect meeting.minutes().motions[0].proposal?.is_closed == true
    tab.click("Record a motion")
    expect tab.value("Title") == ""
  })
}

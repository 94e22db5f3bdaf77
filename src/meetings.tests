import test_tabs { css, open_tab }
import server/scenarios
import ./account { sign_in_by_form }
import ./board { Board, proposed }
import ./main { play }

with scenarios

test "the secretary adds a meeting, corrects it and deletes it" with test_tabs {
  play(() => {
    tab = Board().sam.open_tab("/meetings")
    tab.click("New meeting")
    expect tab.value("Date of the meeting") == "2027-03-01"
    tab.type("Quorum", "0")
    tab.click("Open the minutes")
    expect tab.is_visible("A quorum is at least 1.")
    tab.type("Quorum", "3")
    tab.click("Open the minutes")
    expect tab.texts(css("h1")) == ["Board meeting"]

    tab.click("More")
    tab.click("Edit the details")
    tab.type("Title", "Annual meeting")
    tab.click("Save")
    expect tab.texts(css("h1")) == ["Annual meeting"]

    tab.click("More")
    tab.click("Delete the meeting")
    tab.click("Delete")
    expect tab.is_visible("No meetings have been recorded yet.")
  })
}

test "a new meeting starts with the place and quorum of the latest one" with test_tabs {
  play(() => {
    board = Board()
    _ = (board.meet("2027-02-01", quorum: 4), board.meet("2027-01-01", quorum: 2))
    tab = board.sam.open_tab("/meetings")
    tab.click("New meeting")
    expect tab.value("Quorum") == "4" and tab.value("Place") == "The map room"
  })
}

test "a trustee signs in to the list of meetings, but can't add one" with test_tabs {
  play(() => {
    board = Board()
    (january, _) = (board.meet("2027-01-04"), board.meet("2027-02-01"))
    tab = open_tab("/meetings")
    sign_in_by_form(tab, "Ann", "a-password")
    expect tab.texts(css("tbody time")) == ["1 February 2027", "4 January 2027"]
    expect not tab.is_visible("New meeting")
    expect board.ann.send(Server.meetings.add(january.minutes().heading)) fails e
      and e.kind is :forbidden
  })
}

test "the secretary can't lower the quorum to carry a motion" {
  play(() => {
    meeting = Board().meet("2027-02-01")
    meeting.arrive("18:00", "Ann Bo")
    _ = meeting.move(proposed("18:10", "Maps", 2))
    (sam, heading) = (meeting.board.sam, meeting.minutes().heading)
    lowering = Edit.of(heading, Heading { ..heading, quorum: 2 })
    expect sam.send(Server.meetings.update(meeting.id, lowering)) fails e and e.kind is :forbidden
    expect meeting.outcomes() == [:no_quorum]
  })
}

import test_tabs { css, open_tab }
import server/scenarios
import ./helpers/accounts { sign_in_by_form }
import ./helpers/board { Board, Sitting, occasion, proposed, set_quorum }
import ./main { play }

with scenarios

test "the secretary adds a meeting, corrects it and deletes it" with test_tabs {
  play(() => {
    board = Board()
    set_quorum(board.admin, 3)
    tab = board.sam.open_tab("/meetings")
    tab.click("New meeting")
    expect tab.value("Date of the meeting") == "2027-03-01"
    expect not tab.is_visible("Quorum")
    tab.click("Open the minutes")
    expect tab.texts(css("h1")) == ["Board meeting"]

    tab.click("More")
    tab.click("Edit the details")
    expect tab.is_visible("Its quorum is 3, which only an admin can change.")
    tab.type("Title", "Annual meeting")
    tab.click("Save")
    expect tab.texts(css("h1")) == ["Annual meeting"]

    tab.click("More")
    tab.click("Delete the meeting")
    tab.click("Delete")
    expect tab.is_visible("No meetings have been recorded yet.")
  })
}

test "a new meeting starts with the place of the latest one, and the board's quorum"
    with test_tabs {
  play(() => {
    board = Board()
    _ = (board.meet("2027-02-01", quorum: 4), board.meet("2027-01-01", quorum: 2))
    tab = board.sam.open_tab("/meetings")
    tab.click("New meeting")
    expect tab.value("Place") == "The map room"
    tab.click("Open the minutes")
    expect tab.is_visible("Quorum of 2")
  })
}

test "a trustee signs in to the list of meetings, but can't add one" with test_tabs {
  play(() => {
    board = Board()
    _ = (board.meet("2027-01-04"), board.meet("2027-02-01"))
    tab = open_tab("/meetings")
    sign_in_by_form(tab, "Ann", "a-password")
    expect tab.texts(css("tbody time")) == ["1 February 2027", "4 January 2027"]
    expect not tab.is_visible("New meeting")
    expect board.ann.send(Server.meetings.add(occasion("2027-03-01"))) fails e
      and e.kind is :forbidden
  })
}

test "the secretary can't lower the quorum to carry a motion" {
  play(() => {
    meeting = Board().meet("2027-02-01")
    meeting.arrive("18:00", "Ann Bo")
    _ = meeting.move(proposed("18:10", "Maps", 2))
    (sam, heading) = (meeting.board.sam, meeting.minutes().heading)
    lowering = Edit.of(heading, Heading { ..heading, quorum: 2 })
    expect sam.send(Server.meetings.update(meeting.id, lowering)) fails e and e.kind is :forbidden
    _ = sam.send(Server.meetings.update(meeting.id, Edit.of(heading, Heading {
      ..heading,
      place: "The shed",
    })))

    expect set_quorum(sam, 2) fails e and e.kind is :forbidden

    set_quorum(meeting.board.admin, 2)
    expect meeting.minutes().heading == Heading { ..heading, place: "The shed", quorum: 3 }
    expect meeting.outcomes() == [:no_quorum]
    next = Sitting { ..meeting, id: sam.send(Server.meetings.add(occasion("2027-03-01"))) }
    expect next.minutes().heading.quorum == 2
  })
}

test "no meeting can be added until an admin has set the board's quorum" with test_tabs {
  play(() => {
    board = Board()
    advice = "An admin has to set the board's quorum before a meeting can be added."
    expect board.sam.send(Server.meetings.add(occasion("2027-02-01"))) fails e
      and e.message == advice
    office = board.sam.open_tab("/meetings")
    expect office.is_visible(advice) and office.is_disabled("New meeting")
    expect not office.is_visible("Set the quorum")

    tab = board.admin.open_tab("/meetings")
    tab.click("Set the quorum")
    tab.type("Quorum", "0")
    tab.click("Save")
    expect tab.is_visible("A quorum is at least 1.")
    tab.type("Quorum", "3")
    tab.click("Save")
    expect board.admin.send(Server.meetings.set_quorum(Edit.of(some(3), none))) fails e
      and e.kind is :invalid

    scenarios.kill()
    scenarios.start([])
    office.reload()
    expect office.is_visible("The board's quorum is 3.") and not office.is_visible(advice)
    office.click("New meeting")
    office.click("Open the minutes")
    expect office.is_visible("Quorum of 3")
  })
}

test "an admin changes one draft's quorum, and leaves the board's" with test_tabs {
  play(() => {
    meeting = Board().sit("2027-02-01")
    _ = meeting.move(proposed("18:10", "Maps", 3))
    tab = meeting.open_as(meeting.board.admin)
    tab.click("More")
    tab.click("Edit the details")
    tab.type("Quorum", "4")
    tab.click("Save")
    expect tab.is_visible("Quorum of 4") and meeting.outcomes() == [:no_quorum]
    tab.click("Meetings")
    expect tab.is_visible("The board's quorum is 3.")
  })
}

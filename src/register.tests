import test_tabs { css, open_tab }
import server/scenarios { anonymous, wait }
import ./helpers/board { Board, proposed }
import ./helpers/seating { day, seated }
import ./main { play }
import ./minutes
import ./motions { Proposal }

with scenarios

test "a visitor sees only what was carried with a quorum, once it's approved" with test_tabs {
  play(() => {
    meeting = Board().sit("2027-02-01")
    _ = (
      meeting.move(proposed("18:10", "Maps", 2, 0, 1)),
      meeting.move(proposed("18:20", "Van", 1, 1, 1)),
    )
    meeting.leave("18:30", "Cy")
    _ = meeting.move(proposed("18:40", "Tea", 2))
    meeting.submit()
    tab = open_tab("/")
    expect tab.is_visible("No decisions have been published yet.")

    meeting.board.ann.send(meeting.approval())
    tab.reload()
    expect tab.texts(css(".listing h3")) == ["Maps"]
    tab.click("Maps")
    expect tab.address() == "/decisions/1" and tab.is_visible("That the board agrees: Maps.")
    expect tab.texts(css(".votes")) == ["2 for, 0 against, 1 abstained"]
    expect tab.is_visible("1 February 2027") and not tab.is_visible("Read the minutes")
    tab.visit("/decisions/2")
    expect tab.is_visible("There's no such decision.")
  })
}

test "the register goes by the date of the meeting, and can be searched" with test_tabs {
  play(() => {
    board = Board()
    for (date, title) in [("2027-02-01", "Café maps"), ("2026-11-02", "Van hire")] {
      meeting = board.sit(date)
      _ = meeting.move(proposed("18:10", title, 3))
      meeting.approve()
    }

    tab = open_tab("/")
    expect tab.texts(css("main h2, main h3")) == ["2027", "Café maps", "2026", "Van hire"]
    tab.type("Search the register", "maps cafe")
    expect tab.texts(css(".listing h3")) == ["Café maps"]
    tab.type("Search the register", "boats")
    expect tab.is_visible("Nothing here matches that search.")
  })
}

test "closed business is read by serving trustees, and not by visitors or former ones" {
  play(() => {
    meeting = Board().sit("2027-02-01")
    (flo, _) = seated("Flo", last_day: day("2027-03-01"))
    _ = meeting.move(Proposal { ..proposed("18:10", "Pay", 3), is_closed: true })
    meeting.approve()
    expect flo.send(Server.register.list()).listings[0].resolution?.title == "Pay"

    wait(24h)
    for outsider in [anonymous(), flo] {
      [only] = outsider.send(Server.register.list()).listings else panic("there's one decision")
      expect only.is_closed and only.resolution is none and only.meeting_id is none
      expect outsider.send(Server.minutes.get(meeting.id)) fails _
    }
  })
}

test "a decision is entered once, even if the server crashes during the approval" {
  play(() => {
    meeting = Board().sit("2027-02-01")
    _ = meeting.move(proposed("18:10", "Maps", 3))
    meeting.submit()
    (same_call, approval) =
      (meeting.board.ann.with_header("idempotency-key", "first"), meeting.approval())
    _ = simulate(() => same_call.post_call(approval))
    same_call.send(approval)
    expect anonymous().send(Server.register.list()).listings.size == 1
  })
}

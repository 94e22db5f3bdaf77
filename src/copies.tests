// Motions that start from an earlier one's wording.
import test_tabs { BrowserTab, css }
import server/scenarios { anonymous }
import ../share/voting { Tally }
import ./board { Board, Sitting, closed_box }
import ./main { play }
import ./motions { Proposal }
import ./register
import ./succession { start_replacing }

with scenarios, test_tabs

const kept_from_you = "This is kept from you, so its title, wording and votes aren't shown."

// Bo stands aside from decision 1.
fn with_complaint(is_closed: Bool = true) -> Board {
  january = Board().sit_in_january()
  _ = january.move(Proposal { ..january.board.complaint("Bo"), is_closed })
  january.approve()
  january.board
}

fn warnings(tab: BrowserTab) -> List<Text> { tab.texts(css("dialog .kept-from")) }

// Takes minutes whose only motion is a copy that Bo could vote on.
fn check_bo_is_told(meeting: Sitting) {
  tab = meeting.open_as(meeting.board.bo)
  expect tab.texts(css(".motion h3")) == ["Closed business"] and tab.count(css(".votes")) == 0
  expect tab.texts(css(".motion dd"))[0] == "3: Ann, Bo and Cy"
  expect tab.is_visible(kept_from_you)
  expect not tab.screen().contains("You stood aside") and not tab.screen().contains("Complaint")
}

test "a motion that starts from a complaint's wording is kept from its subject" {
  set_time_limit(2m)
  play(() => {
    board = with_complaint()
    Board { sam, ann, bo, .. } = board
    february = board.sit("2027-02-01")
    tab = february.open_as(sam)
    start_replacing(tab, "Decision 1: Complaint")
    warned = warnings(tab)
    tab.type("Wording", "That the board upholds: Complaint.")
    tab.click("Finish later")
    tab.reload()
    tab.click("Record a motion")
    expect warnings(tab) == warned
    tab.click("Save")
    expect february.outcomes() == [:carried] and february.titles_for(bo) == [none]
    expect warned.size == 1 and warned[0].contains("it'll be kept from Bo.")
    check_bo_is_told(february)
    february.submit()
    check_bo_is_told(february)
    ann.send(february.approval())
    check_bo_is_told(february)

    fifteenth = board.sit("2027-02-15")
    tab.visit("/meetings/{fifteenth.id}")
    start_replacing(tab, "Decision 2: Complaint")
    tab.type("Effect", "Makes a new decision")
    expect warnings(tab) == warned
    tab.click("Save")
    fifteenth.approve()
    check_bo_is_told(fifteenth)
    expect bo.send(Server.register.list()) == anonymous().send(Server.register.list())
    expect ann.send(Server.register.list()).listings.map(it => it.resolution?.text) == [
      some("That the board upholds: Complaint."),
      some("That the board upholds: Complaint."),
      some("That the board agrees: Complaint."),
    ]
  })
}

test "a motion that's typed, or that starts from open wording, is kept from nobody" {
  play(() => {
    is_typed = each(true, false)
    february = with_complaint(is_closed: is_typed).sit("2027-02-01")
    tab = february.open_as(february.board.sam)
    tab.click("Record a motion")
    tab.type("Effect", "Replaces an earlier decision")
    tab.type("Earlier decision", "Com")
    tab.click(css("[role=option]", text: "Decision 1: Complaint"))
    if is_typed {
      tab.type("Title", "Complaint")
      tab.type("Wording", "That the board agrees: Complaint.")
    } else {
      tab.click("Start from its wording")
    }

    tab.click(closed_box)
    tab.type("Time of the vote", "18:30")
    expect warnings(tab).is_empty()
    tab.click("Save")
    expect february.minutes().motions[0].proposal?.is_closed == true
    expect february.titles_for(february.board.bo) == [some("Complaint")]
  })
}

test "Bo is told that a motion which was brought back is kept from him" {
  play(() => {
    board = Board()
    (january, february) = (board.sit("2027-01-04"), board.sit("2027-02-01"))
    id = january.move(Proposal { ..board.complaint("Bo"), tally: Tally(none) })
    _ = board.sam.send(january.bringing_back(id, february))
    check_bo_is_told(february)
  })
}

import test_tabs { css, open_tab }
import server/scenarios
import ./board { Board, Sitting, proposed, replacing }
import ./main { play }

with scenarios

// Open decision 1 gives an address, and open decision 2 has replaced it.
fn published_by_mistake() -> Sitting {
  meeting = Board().sit("2027-02-01")
  id = meeting.move(proposed("18:10", "Post the maps to 4 Mill Lane", 2, 1))
  _ = meeting.move(replacing(id, proposed("18:20", "Post the maps to the office", 3)))
  meeting.approve()
  meeting
}

test "a trustee withdraws an address that was published by mistake" with test_tabs {
  play(() => {
    tab = published_by_mistake().board.ann.open_tab("/decisions/1")
    tab.click("Withdraw the wording")
    tab.type("Why is it being withdrawn?", "Home address")
    tab.click("Continue")
    tab.click("Withdraw")

    visitor = open_tab("/?show=past", browser: "visitor")
    expect visitor.texts(css(".listing h3")) == ["Closed business"]
  })
}

import tasks
import test_tabs { css, open_tab }
import server/scenarios { anonymous, kill, start, wait }
import server/two_worlds
import ./access
import ./helpers/board { Board, Sitting, clear_leader, proposed, replacing, start_times }
import ./helpers/outsiders { try_to_write }
import ./helpers/screens { start_replacing }
import ./helpers/seating { day, seated }
import ./main { play }
import ./motions { Proposal }
import ./register

with scenarios

// Open decision 1 gives an address, and open decision 2 has replaced it.
fn published_by_mistake() -> Sitting {
  meeting = Board().sit("2027-02-01")
  id = meeting.move(proposed("18:10", "Post the maps to 4 Mill Lane", 2, 1))
  _ = meeting.move(replacing(id, proposed("18:20", "Post the maps to the office", 3)))
  meeting.approve()
  meeting
}

test "a trustee withdraws an address that was published by mistake" with test_tabs {
  play(() => {
    meeting = published_by_mistake()
    (minutes, tab) = (meeting.minutes(), meeting.board.ann.open_tab("/decisions/1"))
    tab.click("Withdraw the wording")
    tab.type("Why is it being withdrawn?", " ")
    tab.click("Continue")
    expect tab.is_visible("Enter some words, in up to 10,000 characters.")
    tab.type("Why is it being withdrawn?", "Home address")
    tab.click("Continue")
    expect anonymous().send(Server.register.lineage(1))[0].resolution is not none
    tab.click("Withdraw")
    expect not tab.is_visible("Withdraw the wording") and tab.count(css("dialog")) == 0
    kill()
    start([])

    visitor = open_tab("/?show=past", browser: "visitor")
    expect visitor.texts(css(".listing h3")) == ["Closed business"]
    expect visitor.is_visible("Replaced by decision 2")
    visitor.type("Search the register", "Mill Lane")
    expect visitor.texts(css("[role=tab]"))
      == ["In force (0)", "Still to come (0)", "Past decisions (0)"]
    for number in [1, 2] {
      visitor.visit("/decisions/{number}")
      expect visitor.texts(css(".lineage a, .lineage strong"))
        == ["Closed business", "Post the maps to the office"]
      expect visitor.texts(css(".lineage .badge")) == ["Replaced", "In force"]
      expect not ["Mill", "Home", "Ann", "1 against", "ithdraw"].any(
        it => visitor.screen().contains(it)
      )
    }

    bos = meeting.board.bo.open_tab("/decisions/1")
    expect bos.texts(css("h1")) == ["Post the maps to 4 Mill Lane"]
    expect bos.texts(css(".votes")) == ["2 for, 1 against, 0 abstained"]
    expect bos.has_text(
      css(".withdrawal"),
      "Ann withdrew this wording from public view on 1 March 2027",
    )
    expect bos.has_text(css(".withdrawal"), "“Home address”")
      and bos.is_visible("Wording withdrawn")
    expect meeting.minutes() == minutes
  })
}

test "a withdrawal that's refused changes nothing" {
  play(() => {
    board = published_by_mistake().board
    later = board.sit("2027-02-08")
    _ = later.move(Proposal { ..proposed("18:10", "Pay", 3), is_closed: true })
    later.approve()
    (former, _) = seated("Flo", last_day: day("2027-02-15"))
    board.sam.send(Server.withdrawal.add(2, "Too soon"))
    before = board.bo.send(Server.register.list()).listings
    expect before.map(it => it.withdrawn?.name) == [none, some("Sam"), none]
    expect before.map(it => it.status.standing) == [:in_force, :in_force, :replaced]

    expect anonymous().send(Server.withdrawal.add(1, "Why not")) fails e and e.kind is :signed_out
    for number in 1..=4 {
      expect former.send(Server.withdrawal.add(number, "Why not")) fails e
        and e.message == access.not_for_outsiders().message
    }

    expect board.ann.post("/_calls/withdrawal/add", `{"number":1,"reason":" "}`).status() == 400
    expect board.ann.send(Server.withdrawal.add(2, "Again")) fails e
      and e.message.contains("already")
    expect board.ann.send(Server.withdrawal.add(3, "Closed")) fails e
      and e.message.contains("closed business")
    expect board.ann.send(Server.withdrawal.add(4, "Missing")) fails e and e.kind is :not_found
    expect board.bo.send(Server.register.list()).listings == before
  })
}

test "no route lets an outsider tell withdrawn wording from closed business" {
  set_time_limit(5m)
  two_worlds.run(play, worlds => {
    meeting = Board().sit("2027-02-01")
    Board { sam, ann, .. } = meeting.board
    (former, _) = seated("Flo", last_day: day("2027-02-15"))
    _ = worlds.secretly_either(
      owner: sam,
      outsiders: [anonymous(), former],
      () => {
        _ = meeting.move(proposed("18:10", "Mill Lane", 2, 1))
        meeting.approve()
        ann.post_call(Server.withdrawal.add(1, "Home address"))
      },
      () => {
        _ = meeting.move(Proposal { ..proposed("18:10", "Pay", 3), is_closed: true })
        meeting.approve()
        ann.post_call(Server.register.list())
      },
    )

    later = meeting.board.sit("2027-02-08")
    _ = later.move(proposed("18:10", "Maps", 3))
    try_to_write(later, [anonymous(), former])
  })
}

test "of two withdrawals that race, the first is the one that's kept" {
  play(() => {
    (board, starts) = (published_by_mistake().board, start_times(2))
    (clients, names) = ([copy board.ann, copy board.bo], ["Ann", "Bo"])
    simulate(only: [], () => {
      statuses = tasks.map_index(2, i => {
        wait(starts[i])
        clients[i].post_call(Server.withdrawal.add(1, "Home address")).status()
      })

      expect statuses.sorted() == [200, 400]
      winner = Int(statuses[1] == 200)
      expect (clear_leader(starts) else winner) == winner
      expect board.sam.send(Server.register.lineage(1))[0].withdrawn?.name == names[winner]
    })
  })
}

test "a motion that starts from withdrawn wording is closed" with test_tabs {
  play(() => {
    earlier = published_by_mistake()
    earlier.board.ann.send(Server.withdrawal.add(2, "The office is Sam's home"))
    meeting = earlier.board.sit("2027-02-08")
    _ = meeting.move(replacing(earlier.minutes().motions[1].id, proposed("18:10", "Lost", 0, 3)))
    office = meeting.open_as(meeting.board.sam)
    start_replacing(office, "Decision 2: Post the maps to the office")
    office.click("Save")
    expect meeting.minutes().motions[1].proposal?.is_closed == true
  })
}

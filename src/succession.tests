import calls { Edit, Seen }
import test_tabs { css, open_tab }
import server/scenarios { anonymous, wait }
import ./helpers/board { Board, cancelling, proposed, replacing }
import ./helpers/screens { start_replacing }
import ./main { play }
import ./motions { Proposal }
import ./register

with scenarios

fn in_force() -> List<Text> {
  standing =
    anonymous().send(Server.register.list()).listings.filter(it => it.status.standing is :in_force)
  standing.map(listing => listing.resolution?.title else "(closed)")
}

test "a replacement takes over on approval, and cancelling it revives nothing" {
  play(() => {
    board = Board()
    (january, february, march) =
      (board.sit("2027-01-04"), board.sit("2027-02-01"), board.sit("2027-03-01"))
    old_rate = january.move(proposed("18:10", "40p a mile", 3))
    january.approve()
    new_rate = february.move(replacing(old_rate, proposed("18:10", "45p a mile", 3)))
    expect in_force() == ["40p a mile"]
    february.approve()
    expect in_force() == ["45p a mile"]

    ending = march.move(cancelling(new_rate, proposed("18:10", "No mileage", 3)))
    expect march.move(cancelling(ending, proposed("18:20", "Undo", 3))) fails e
      and e.message.contains("a cancellation")
    wait(10h)
    march.approve()
    expect in_force().is_empty()
  })
}

test "a motion that's lost or has no quorum ends nothing" {
  play(() => {
    meeting = Board().sit("2027-02-01")
    rate = meeting.move(proposed("18:10", "40p a mile", 3))
    _ = meeting.move(replacing(rate, proposed("18:20", "90p a mile", 1, 2)))
    meeting.leave("18:30", "Cy")
    _ = meeting.move(cancelling(rate, proposed("18:40", "No mileage", 2)))
    meeting.approve()
    expect in_force() == ["40p a mile"]
  })
}

test "a board can change its mind within a meeting, but only about what came earlier" {
  play(() => {
    (meeting, first) = (Board().sit("2027-02-01"), proposed("18:10", "Blue", 3))
    blue = meeting.move(first)
    expect meeting.move(replacing(blue, proposed("18:05", "Red", 3))) fails e
      and e.message == "The motion at 18:05 refers to a decision that hadn't been made by then."
    itself = Edit.of(first, replacing(blue, proposed("18:50", "Blue", 3)))
    expect meeting.board.sam.send(Server.motions.update(meeting.id, blue, itself)) fails _

    _ = meeting.move(replacing(blue, proposed("18:10", "Red", 3)))
    expect meeting.move(replacing(blue, proposed("18:20", "Green", 3))) fails e
      and e.message.contains("replaced or cancelled on 1 February 2027")
    meeting.approve()
    expect in_force() == ["Red"]
  })
}

test "of two meetings on one day, only the later can end what the other decided" {
  play(() => {
    board = Board()
    (early, late) = (board.sit("2027-02-01"), board.sit("2027-02-01"))
    (blue, maps) =
      (early.move(proposed("18:10", "Blue", 3)), late.move(proposed("20:00", "Maps", 3)))
    expect early.move(cancelling(maps, proposed("18:20", "No maps", 3))) fails e
      and e.message.contains("hadn't been made by then")
    _ = late.move(replacing(blue, proposed("20:10", "Red", 3)))
    early.approve()
    late.approve()
    expect in_force() == ["Red", "Maps"]
  })
}

test "minutes wait for the ones that they build on, which may still change" {
  play(() => {
    board = Board()
    (january, february, first) =
      (board.sit("2027-01-04"), board.sit("2027-02-01"), proposed("18:10", "Blue", 3))
    blue = january.move(first)
    _ = february.move(replacing(blue, proposed("18:10", "Red", 3)))
    expect february.submit() fails e
      and e.message.contains("4 January 2027, whose minutes have to be approved")
    board.sam.send(Server.motions.remove(january.id, blue, Seen.of(first)))
    expect february.submit() fails e and e.message.contains("has been removed")
  })
}

test "a motion that failed also waits for the minutes that it refers to" with test_tabs {
  play(() => {
    board = Board()
    (january, february, van) =
      (board.sit("2027-01-04"), board.sit("2027-02-01"), proposed("18:10", "Buy a van", 3))
    van_id = january.move(van)
    failed = each(proposed("18:10", "Hire a van", 1, 2), Proposal {
      ..proposed("18:10", "Hire a van", 2),
      stood_aside: board.ids_of("Cy"),
    })

    _ = february.move(replacing(van_id, failed))
    expect february.submit() fails e
      and e.message.contains("4 January 2027, whose minutes have to be approved")
    tab = february.open_as(board.bo)
    expect tab.texts(css(".motion dd"))[0] == "Buy a van (4 January 2027, not yet approved)"

    january.approve()
    february.approve()
    retitling = Edit.of(van, proposed("18:10", "Sell the office", 3))
    expect board.sam.send(Server.motions.update(january.id, van_id, retitling)) fails e
      and e.kind is :invalid
    expect board.sam.send(Server.motions.remove(january.id, van_id, Seen.of(van))) fails e
      and e.kind is :invalid
    tab.reload()
    expect tab.texts(css(".motion dt"))[0] == "Would replace"
    expect tab.texts(css(".motion dd"))[0] == "Decision 1: Buy a van"
  })
}

test "a motion that was lost can't refer to one that's gone, or that came later" {
  play(() => {
    board = Board()
    (january, february, van) =
      (board.sit("2027-01-04"), board.sit("2027-02-01"), proposed("18:10", "Buy a van", 3))
    van_id = february.move(van)
    _ = january.move(replacing(van_id, proposed("18:10", "Hire a van", 1, 2)))
    expect january.submit() fails e and e.message.contains("hadn't been made by then")
    board.sam.send(Server.motions.remove(february.id, van_id, Seen.of(van)))
    expect january.submit() fails e and e.message.contains("has been removed")
  })
}

test "a motion that was lost may refer to a decision that another has ended" {
  play(() => {
    meeting = Board().sit("2027-02-01")
    blue = meeting.move(proposed("18:10", "Blue", 3))
    _ = meeting.move(replacing(blue, proposed("18:20", "Red", 3)))
    _ = meeting.move(replacing(blue, proposed("18:30", "Green", 1, 2)))
    meeting.approve()
    expect in_force() == ["Red"]
  })
}

test "when two sets of minutes replace one decision, the earlier meeting's stands" {
  play(() => {
    board = Board()
    (january, february, march) =
      (board.sit("2027-01-04"), board.sit("2027-02-01"), board.sit("2027-03-01"))
    blue = january.move(proposed("18:10", "Blue", 3))
    january.approve()
    _ = march.move(replacing(blue, proposed("18:10", "Green", 3)))
    wait(10h)
    march.submit()
    _ = february.move(replacing(blue, proposed("18:10", "Red", 3)))
    expect board.bo.send(march.approval()) fails e and e.message.contains("on 1 February 2027")
    february.approve()
    expect board.bo.send(march.approval()) fails e and e.message.contains("on 1 February 2027")
    expect in_force() == ["Red"]
  })
}

test "minutes that are written late can't end what approved ones already have" {
  play(() => {
    board = Board()
    (january, march) = (board.sit("2027-01-04"), board.sit("2027-03-01"))
    blue = january.move(proposed("18:10", "Blue", 3))
    _ = (january.move(proposed("18:20", "Maps", 3)), january.move(proposed("18:30", "Van", 0, 3)))
    january.approve()
    _ = march.move(replacing(blue, proposed("18:10", "Green", 3)))
    wait(10h)
    march.approve()

    february = board.sit("2027-02-01")
    offered = board.sam.send(Server.succession.targets(february.id))
    expect offered.map(target => target.wording?.title) == [some("Maps")]
    expect february.move(replacing(blue, proposed("18:10", "Red", 3))) fails e
      and e.message.contains("replaced or cancelled on 1 March 2027")
  })
}

// ## Through the page

test "the secretary replaces a decision, and a visitor follows what became of it" with test_tabs {
  play(() => {
    board = Board()
    (january, february) = (board.sit("2027-01-04"), board.sit("2027-02-01"))
    _ = january.move(Proposal { ..proposed("18:10", "Mileage", 3), text: "We pay 40p a mile." })

    _ = january.move(proposed("18:20", "Maps", 3))
    january.approve()

    office = february.open_as(board.sam)
    start_replacing(office, "Decision 1: Mileage")
    expect office.value("Wording") == "We pay 40p a mile."
    office.type("Wording", "We pay 45p a mile.")
    office.click("Save")
    office.click("Edit Mileage")
    expect office.value("Earlier decision") == "Decision 1: Mileage"
    office.type("Title", "New mileage")
    office.click("Save")
    expect office.texts(css(".motion dd"))[0] == "Decision 1: Mileage"
    february.approve()

    tab = open_tab("/", browser: "visitor")
    expect tab.texts(css("[role=tab]"))
      == ["In force (2)", "Still to come (0)", "Past decisions (1)"]
    expect tab.texts(css(".listing h3")) == ["New mileage", "Maps"]
    tab.click("Past decisions (1)")
    tab.click("Replaced by decision 3")
    expect tab.texts(css(".lineage .badge")) == ["Replaced", "In force"]
    expect tab.has_text(css("del"), "40p") and tab.has_text(css("ins"), "45p")
  })
}

test "minutes that are written late can replace what a later draft does too" with test_tabs {
  play(() => {
    board = Board()
    (january, february, march) =
      (board.sit("2027-01-04"), board.sit("2027-02-01"), board.sit("2027-03-01"))
    blue = january.move(proposed("18:10", "Blue", 3))
    january.approve()
    _ = march.move(replacing(blue, proposed("18:10", "Green", 3)))

    office = february.open_as(board.sam)
    start_replacing(office, "Decision 1: Blue")
    office.type("Title", "Red")
    office.click("Save")
    february.approve()
    expect in_force() == ["Red"]
  })
}

test "a motion that starts from closed wording is closed too" with test_tabs {
  play(() => {
    meeting = Board().sit("2027-02-01")
    _ = meeting.move(Proposal { ..proposed("18:10", "Pay", 3), is_closed: true })
    office = meeting.open_as(meeting.board.sam)
    start_replacing(office, "Pay (1 February 2027, not yet approved)")
    office.click("Save")
    expect meeting.minutes().motions[1].proposal?.is_closed == true
  })
}

import calls { Edit, Seen }
import server/scenarios { anonymous }
import ./board { Board, proposed, replacing, cancelling }
import ./main { play }
import ./register

with scenarios

fn in_force() -> List<Text> {
  standing = anonymous().send(Server.register.list()).filter(listing => listing.is_in_force)
  standing.map(listing => listing.resolution?.title else "(closed)")
}

test "a replacement takes over on approval, and cancelling it revives nothing" {
  play(() => {
    board = Board()
    (january, february, march) =
      (board.sit("2027-01-04"), board.sit("2027-02-01"), board.sit("2027-03-01"))
    old_rate = january.move(proposed("18:10", "40p a mile", 3))
    january.approve()
    new_rate = february.move(replacing(old_rate, proposed("18:10", "45p a mile", 3)))
    expect in_force() == ["40p a mile"]
    february.approve()
    expect in_force() == ["45p a mile"]

    ending = march.move(cancelling(new_rate, proposed("18:10", "No mileage", 3)))
    expect march.move(cancelling(ending, proposed("18:20", "Undo", 3))) fails e
      and e.message.contains("a cancellation")
    march.approve()
    expect in_force().is_empty()
  })
}

test "a motion that's lost or has no quorum ends nothing" {
  play(() => {
    meeting = Board().sit("2027-02-01")
    rate = meeting.move(proposed("18:10", "40p a mile", 3))
    _ = meeting.move(replacing(rate, proposed("18:20", "90p a mile", 1, 2)))
    meeting.leave("18:30", "Cy")
    _ = meeting.move(cancelling(rate, proposed("18:40", "No mileage", 2)))
    meeting.approve()
    expect in_force() == ["40p a mile"]
  })
}

test "a board can change its mind within a meeting, but only about what came earlier" {
  play(() => {
    (meeting, first) = (Board().sit("2027-02-01"), proposed("18:10", "Blue", 3))
    blue = meeting.move(first)
    expect meeting.move(replacing(blue, proposed("18:05", "Red", 3))) fails e
      and e.message == "The motion at 18:05 refers to a decision that hadn't been made by then."
    itself = Edit.of(first, replacing(blue, proposed("18:50", "Blue", 3)))
    expect meeting.board.sam.send(Server.motions.update(meeting.id, blue, itself)) fails _

    _ = meeting.move(replacing(blue, proposed("18:10", "Red", 3)))
    expect meeting.move(replacing(blue, proposed("18:20", "Green", 3))) fails e
      and e.message.contains("replaced or cancelled on 1 February 2027")
    meeting.approve()
    expect in_force() == ["Red"]
  })
}

test "minutes wait for the ones that they build on, which may still change" {
  play(() => {
    board = Board()
    (january, february, first) =
      (board.sit("2027-01-04"), board.sit("2027-02-01"), proposed("18:10", "Blue", 3))
    blue = january.move(first)
    _ = february.move(replacing(blue, proposed("18:10", "Red", 3)))
    expect february.submit() fails e
      and e.message.contains("4 January 2027, whose minutes have to be approved")
    board.sam.send(Server.motions.remove(january.id, blue, Seen.of(first)))
    expect february.submit() fails e and e.message.contains("has been removed")
  })
}

test "when two sets of minutes replace one decision, the earlier meeting's stands" {
  play(() => {
    board = Board()
    (january, february, march) =
      (board.sit("2027-01-04"), board.sit("2027-02-01"), board.sit("2027-03-01"))
    blue = january.move(proposed("18:10", "Blue", 3))
    january.approve()
    _ = march.move(replacing(blue, proposed("18:10", "Green", 3)))
    march.submit()
    _ = february.move(replacing(blue, proposed("18:10", "Red", 3)))
    expect board.bo.send(march.approval()) fails e and e.message.contains("on 1 February 2027")
    february.approve()
    expect board.bo.send(march.approval()) fails e and e.message.contains("on 1 February 2027")
    expect in_force() == ["Red"]
  })
}

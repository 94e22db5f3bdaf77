// Ending a decision again, once its replacement has been called off.
import calls { Edit }
import tasks
import test_tabs { css, open_tab }
import server/scenarios { anonymous, wait }
import ./helpers/board { cancelling, dated, proposed, replacing, start_times }
import ./helpers/mileage { Mileage }
import ./helpers/screens { in_force_on, start_replacing }
import ./main { play }
import ./motions { Proposal }
import ./register
import ./succession

with scenarios

fn fifty(mileage: Mileage) -> Proposal {
  replacing(mileage.forty, proposed("18:30", "Mileage is 50p", 3))
}

test "a later motion ends the old decision, and waits for the cancellation's minutes"
    with test_tabs {
  play(() => {
    mileage = Mileage()
    board = copy mileage.board
    (january, first, fifteenth) =
      (board.sit("2027-01-18"), board.sit("2027-02-01"), board.sit("2027-02-15"))
    expect fifteenth.move(fifty(mileage)) fails e and e.message.contains("on 9 November 2026")
    _ = first.move(mileage.cancellation())

    office = fifteenth.open_as(board.sam)
    start_replacing(office, "Decision 1: Mileage is 40p")
    office.type("Title", "Mileage is 50p")
    office.click("Save")
    first.submit()
    expect fifteenth.submit() fails e
      and e.message
        == "The motion at 18:30 refers to a decision whose replacement was called off on 1 February 2027, in minutes that have to be approved first."
    board.ann.send(first.approval())

    expect board.sam.send(Server.succession.targets(january.id)).is_empty()
    expect january.move(fifty(mileage)) fails e and e.message.contains("on 9 November 2026")
    fifteenth.approve()
    for number in 1..=4 {
      expect anonymous().send(Server.register.lineage(number)).map(it => it.number) == [1, 2, 3, 4]
    }

    expect open_tab("/decisions/1", browser: "visitor").texts(css(".lineage .badge"))
      == ["Replaced", "Called off", "A cancellation", "In force"]
    expect in_force_on("2027-02-14 2027-02-15 2027-04-06") == [[1], [4], [4]]
    expect board.sit("2027-02-22").move(fifty(mileage)) fails e
      and e.message.contains("on 15 February 2027")
  })
}

test "a cancellation from the replacement's own first day calls nothing off" {
  play(() => {
    mileage = Mileage()
    _ = mileage.board.decide("2027-02-01", mileage.cancellation("2027-04-06"))
    later = mileage.board.sit("2027-02-15")
    expect mileage.board.sam.send(Server.succession.targets(later.id)).is_empty()
    expect later.move(fifty(mileage)) fails e and e.message.contains("on 9 November 2026")
  })
}

test "one meeting calls a replacement off and ends the old decision, in that order" {
  play(() => {
    mileage = Mileage()
    (meeting, call_off) = (mileage.board.sit("2027-02-01"), mileage.cancellation("2027-04-01"))
    id = meeting.move(call_off)
    expect meeting.move(replacing(mileage.forty, proposed("18:09", "Too soon", 3))) fails e
      and e.kind is :invalid
    _ = meeting.move(fifty(mileage))

    // The minutes are checked again, in case the cancellation has changed since.
    too_late = mileage.cancellation("2027-04-06")
    _ = mileage.board.sam.send(Server.motions.update(meeting.id, id, Edit.of(call_off, too_late)))
    expect meeting.submit() fails e and e.message.contains("on 9 November 2026")
    _ = mileage.board.sam.send(Server.motions.update(meeting.id, id, Edit.of(too_late, call_off)))
    meeting.approve()
    expect in_force_on("2027-01-31 2027-02-01 2027-04-06") == [[1], [4], [4]]
  })
}

test "calling off two replacements in turn leaves the first decision standing" {
  play(() => {
    mileage = Mileage()
    meeting = mileage.board.sit("2027-02-01")
    raise = dated(proposed("18:01", "Mileage is 50p", 3), first: "2027-03-15")
    _ = meeting.move(
      cancelling(
        meeting.move(replacing(mileage.forty_five, raise)),
        proposed("18:02", "Not 50p", 3),
      )
    )
    meeting.approve()
    expect in_force_on("2027-03-15 2027-04-06") == [[1], [2]]

    _ = mileage.board.decide("2027-02-08", mileage.cancellation())
    expect in_force_on("2027-03-15 2027-04-06") == [[1], [1]]
    _ = mileage.board.decide(
      "2027-02-15",
      cancelling(mileage.forty, dated(proposed("18:10", "No mileage", 3), first: "2027-03-16")),
    )
    expect in_force_on("2027-03-15 2027-03-16 2027-04-06") == [[1], [], []]
  })
}

test "of two approvals that race to end it again, just one succeeds" {
  play(() => {
    mileage = Mileage()
    (board, starts) = (copy mileage.board, start_times(2))
    _ = board.decide("2027-02-01", mileage.cancellation())

    // Neither came first, since they're in the same minute.
    meetings = [board.sit("2027-02-15"), board.sit("2027-02-15")]
    for meeting in meetings {
      _ = meeting.move(fifty(mileage))
      meeting.submit()
    }

    (clients, approvals) = ([copy board.ann, copy board.bo], meetings.map(it => it.approval()))
    simulate(only: [], () => {
      statuses = tasks.map_index(2, i => {
        wait(starts[i])
        clients[i].post_call(approvals[i]).status()
      })

      expect statuses.sorted() == [200, 400]
      expect anonymous().send(Server.register.lineage(1)).size == 4
    })
  })
}

import calls { Edit }
import test_tabs { css }
import server/scenarios
import ./helpers/accounts { id_of }
import ./helpers/board { Board, cancelling, dated, one_off, proposed }
import ./helpers/seating { day }
import ./main { play }
import ./minutes
import ./motions { Proposal }
import ./people

with scenarios

test "days that are out of order, or don't suit the motion, are refused with the reason" {
  play(() => {
    meeting = Board().sit("2027-02-01")
    (sam, plain) = (copy meeting.board.sam, proposed("18:20", "Maps", 3))
    cancellation = cancelling(meeting.move(proposed("18:10", "Van", 3)), plain)
    id = meeting.move(plain)
    as_cancellation = "is a cancellation, so it can have only a first day, and can't be a one-off"
    as_one_off = "is a one-off, so it can't have a first day, a last day or a review day"
    refused: List<(Proposal, Text)> = [
      (
        dated(plain, first: "2027-01-31"),
        "can't have its first day, 31 January 2027, before the meeting's date, 1 February 2027",
      ),
      (
        dated(plain, last: "2027-01-31"),
        "can't have its last day, 31 January 2027, before the meeting's date, 1 February 2027",
      ),
      (
        dated(plain, first: "2027-03-01", last: "2027-02-28"),
        "can't have its last day, 28 February 2027, before its first day, 1 March 2027",
      ),
      (
        dated(plain, review: "2027-07-01", last: "2027-06-30"),
        "can't have its review day after its last day, 30 June 2027",
      ),
      (
        dated(proposed("18:20", "Lost", 0, 3), review: "2027-01-31"),
        "can't have its review day before the meeting's date, 1 February 2027",
      ),
      (
        dated(plain, first: "2027-03-01", review: "2027-02-28"),
        "can't have its review day before its first day, 1 March 2027",
      ),
      (dated(cancellation, last: "2027-06-30"), as_cancellation),
      (dated(cancellation, review: "2027-06-30"), as_cancellation),
      (one_off(cancellation), as_cancellation),
      (one_off(dated(plain, first: "2027-02-01")), as_one_off),
      (one_off(dated(plain, review: "2027-06-30")), as_one_off),
      (one_off(dated(plain, last: "2027-06-30")), as_one_off),
    ]

    before = meeting.minutes()
    for (proposal, reason) in refused {
      message = "The motion at 18:20 {reason}."
      expect meeting.move(proposal) fails e and e.message == message
      expect sam.send(Server.motions.update(meeting.id, id, Edit.of(plain, proposal))) fails e
        and e.message == message
    }

    expect meeting.minutes() == before

    one_day = dated(plain, first: "2027-02-01", review: "2027-02-01", last: "2027-02-01")
    for proposal in [one_day, one_off(plain), dated(cancellation, first: "2027-04-06")] {
      _ = meeting.move(proposal)
      expect meeting.minutes().motions.last()?.proposal == proposal
    }
  })
}

test "a meeting can be moved as far as its motion's earliest day, and no further" {
  play(() => {
    meeting = Board().sit("2027-02-01")
    (sam, plain) = (copy meeting.board.sam, proposed("18:10", "Maps", 3))
    _ = meeting.move(
      each(
        dated(plain, first: "2027-02-10"),
        dated(plain, review: "2027-02-10"),
        dated(plain, last: "2027-02-10"),
      )
    )

    expect sam.send(meeting.redating("2027-02-10")).date == day("2027-02-10")
    expect sam.send(meeting.redating("2027-02-11")) fails e
      and e.message.ends_with("before the meeting's date, 11 February 2027.")
    expect meeting.minutes().heading.date == day("2027-02-10")
  })
}

test "a secretary who stood aside can't find the review day by moving the meeting" {
  play(() => {
    meeting = Board().sit_four("2027-02-01")
    Board { admin, sam, bo, .. } = meeting.board
    admin.send(Server.people.set_role(id_of(admin, "Bo"), :secretary))
    closed = meeting.board.complaint("Bo", at: "18:10")

    // He may see a first day, and it comes before the review day.
    _ = (
      meeting.move(closed),
      meeting.move(dated(closed, first: "2027-02-20", review: "2027-03-15")),
    )
    _ = bo.send(meeting.redating("2027-02-02"))

    _ = meeting.move(dated(closed, review: "2027-02-10"))
    for date in ["2027-02-10", "2027-02-11"] {
      expect bo.send(meeting.redating(date)) fails e and e.message.starts_with("You stood aside")
    }

    _ = (bo.send(meeting.redating("2027-02-01")), sam.send(meeting.redating("2027-02-10")))
    shown = bo.post_call(Server.minutes.get(meeting.id))
    expect shown.contains("2027-02-20") and not shown.contains("2027-03-15")
  })
}

test "the secretary gives a motion its days, and the minutes show them" with test_tabs {
  play(() => {
    meeting = Board().sit("2027-02-01")
    tab = meeting.open_as(meeting.board.sam)
    tab.click("Record a motion")
    tab.type("Title", "Mileage")
    tab.type("Wording", "We pay 45p a mile.")
    tab.type("Time of the vote", "18:30")
    tab.click("All in favour")
    tab.type("First day", "2027-04-06")
    tab.type("Review day", "2027-07-01")
    tab.type("Last day", "2027-06-30")
    tab.click("Save")
    expect tab.is_visible(
      "The motion at 18:30 can't have its review day after its last day, 30 June 2027."
    )
    tab.type("Review day", "2027-06-01")
    tab.click("Save")
    expect tab.texts(css(".motion dt"))[..3] == ["First day", "Review day", "Last day"]
    expect tab.texts(css(".motion dd"))[..3] == ["6 April 2027", "1 June 2027", "30 June 2027"]

    tab.click("More")
    tab.click("Edit the details")
    tab.type("Date of the meeting", "2027-04-07")
    tab.click("Save")
    expect tab.has_text(css("dialog"), "can't have its first day, 6 April 2027, before")
    tab.click("Cancel")

    tab.click("Edit Mileage")
    tab.click("A one-off: it's never in force, and has none of these days")
    tab.click("Save")
    expect tab.has_text(css("dialog"), "is a one-off, so it can't have a first day")
    for label in ["First day", "Review day", "Last day"] { tab.type(label, "") }
    tab.click("Save")
    expect tab.texts(css(".motion dt"))[..2] == ["Kind", "Could vote"]
    expect tab.texts(css(".motion dd"))[0] == "A one-off"
  })
}

// Bringing a motion that had no quorum back to a later meeting.
import calls { Edit, Seen }
import tasks
import server/scenarios { anonymous, wait }
import ../share/proceedings { clock }
import ../share/voting { Tally }
import ./board {
  Board, Sitting, cancelling, clear_leader, dated, one_off, proposed, replacing, start_times,
}
import ./book { Stage }
import ./main { play }
import ./meetings
import ./motions { Proposal }
import ./register
import ./roll { day }
import ./approval

with scenarios

// Only two come, and the quorum is 3.
fn thin_january(board: Board) -> Sitting {
  meeting = board.meet("2027-01-04")
  meeting.arrive("18:00", "Ann Bo")
  meeting
}

fn four_attend(board: Board, date: Str = "2027-02-01") -> Sitting {
  meeting = board.meet(date)
  meeting.arrive("18:00", "Ann Bo Cy Di")
  meeting
}

fn bring_back(from: Sitting, motion_id: Text, to: Sitting) -> Text {
  from.board.sam.send(from.bringing_back(motion_id, to))
}

fn saved(meeting: Sitting, motion_id: Text) -> Proposal {
  meeting.minutes().motions.first_where(it => it.id == motion_id)?.proposal
    else panic("Sam reads it")
}

fn change(meeting: Sitting, motion_id: Text, edited: fn(Proposal) -> Proposal) {
  was = saved(meeting, motion_id)
  _ = meeting.board.sam.send(
    Server.motions.update(meeting.id, motion_id, Edit.of(was, edited(was)))
  )
}

fn carry(meeting: Sitting, motion_id: Text) {
  tally = Tally { in_favour: 3, against: 1, abstaining: 0 }
  change(meeting, motion_id, it => Proposal { ..it, tally })
}

fn uncounted(proposal: Proposal) -> Proposal {
  Proposal { ..proposal, at: clock("18:30"), tally: Tally(none) }
}

test "a motion starts afresh, and becomes a decision only by a new vote" {
  play(() => {
    board = Board()
    january = board.meet("2027-01-04")
    january.arrive("18:00", "Ann Bo Di")
    atlas = Proposal { ..proposed("18:10", "Print the footpath atlas", 2), majority: :two_thirds }
    old_id = january.move(Proposal { ..atlas, stood_aside: board.ids_of("Di") })
    stage = each(Stage.all)
    if stage is :submitted { january.submit() }
    if stage is :approved { january.approve() }
    (as_it_was, february) = (january.minutes(), four_attend(board))

    id = bring_back(january, old_id, february)
    expect saved(february, id) == uncounted(atlas) and february.outcomes() == [:uncounted]
    expect february.minutes().motions[0].voters.size == 4
    expect february.submit() fails e
      and e.message == "The votes on the motion at 18:30 haven't been entered."

    carry(february, id)
    expect february.outcomes() == [:carried]
    expect anonymous().send(Server.register.list()).listings.is_empty()
    february.approve()
    expect anonymous()
        .send(Server.register.list()).listings
        .map(it => (it.date, it.resolution?.title))
      == [(day("2027-02-01"), some(atlas.title))]
    expect january.minutes() == as_it_was
  })
}

test "it keeps its effect and its days, but for a first day that has passed" {
  play(() => {
    board = Board()
    forty = board.decide("2026-01-12", proposed("18:10", "Mileage is 40p", 3))
    january = thin_january(board)
    raise = replacing(forty, proposed("18:10", "Mileage is 45p", 2))
    with_days = dated(raise, first: "2027-02-01", review: "2027-10-01", last: "2027-12-31")
    proposals = [
      copy with_days,
      one_off(proposed("18:10", "Print 500 atlases", 2)),
      cancelling(forty, proposed("18:10", "No more mileage", 2)),
    ]

    ids = proposals.map(proposal => january.move(proposal))
    january.approve()
    (first, fifteenth) = (four_attend(board), four_attend(board, "2027-02-15"))
    for i, proposal in proposals {
      expect saved(first, bring_back(january, ids[i], first)) == uncounted(proposal)
    }

    expect saved(fifteenth, bring_back(january, ids[0], fifteenth))
      == uncounted(dated(raise, review: "2027-10-01", last: "2027-12-31"))
  })
}

test "what would be refused if it were typed is refused in the same words, and adds nothing" {
  play(() => {
    board = Board()
    forty = board.decide("2026-01-12", proposed("18:10", "Mileage is 40p", 3))
    (january, plain) = (thin_january(board), proposed("18:10", "Mileage is 45p", 2))
    (proposal, reason) = each(
      (
        dated(plain, last: "2027-01-31"),
        "can't have its last day, 31 January 2027, before the meeting's date, 1 February 2027",
      ),
      (
        dated(plain, review: "2027-01-31"),
        "can't have its review day before the meeting's date, 1 February 2027",
      ),
      (
        replacing(
          forty,
          dated(plain, first: "2027-02-01", review: "2027-10-01", last: "2027-12-31"),
        ),
        "refers to a decision that was replaced or cancelled on 18 January 2027",
      ),
    )

    id = january.move(proposal)
    january.approve()
    _ = board.decide("2027-01-18", replacing(forty, proposed("18:10", "Mileage is 50p", 3)))
    february = four_attend(board)
    as_it_was = february.minutes()
    expect bring_back(january, id, february) fails e
      and e.message == "The motion at 18:30 {reason}."
    expect february.move(uncounted(proposal)) fails e
      and e.message == "The motion at 18:30 {reason}."
    expect february.minutes() == as_it_was
  })
}

test "closed business comes back closed" {
  play(() => {
    board = Board()
    (january, february) = (thin_january(board), four_attend(board))
    offer = Proposal { ..proposed("18:10", "Accept the insurer's offer", 2), is_closed: true }
    old_id = january.move(offer)
    january.approve()
    carry(february, bring_back(january, old_id, february))
    february.approve()
    expect board.ann.send(Server.register.list()).listings[0].resolution?.text == offer.text
    expect anonymous().send(Server.register.list()).listings.map(it => it.resolution is none)
      == [true]
  })
}

test "only staff bring a motion back, only if it had no quorum, and only to a later draft" {
  play(() => {
    board = Board()
    january = thin_january(board)
    id = january.move(proposed("18:10", "Maps", 2))
    january.arrive("18:15", "Cy")
    quorate = [
      proposed("18:20", "Carried", 3),
      proposed("18:20", "Lost", 1, 2),
      uncounted(proposed("18:20", "Uncounted", 0)),
    ].map(proposal => january.move(proposal))

    (february, submitted, approved) =
      (four_attend(board), four_attend(board, "2027-02-08"), four_attend(board, "2027-02-15"))
    submitted.submit()
    approved.approve()
    too_early = [copy january, four_attend(board, "2027-01-04"), four_attend(board, "2027-01-03")]
    book = board.sam.send(Server.meetings.list())

    for other_id in quorate {
      expect bring_back(january, other_id, february) fails e
        and e.message == "Only a motion that had no quorum can be brought back."
    }

    for meeting in too_early {
      expect bring_back(january, id, meeting) fails e
        and e.message == "Choose a meeting that's after 4 January 2027."
    }

    expect bring_back(january, id, submitted) fails e and e.message.contains("waiting for approval")
    expect bring_back(january, id, approved) fails e and e.message.contains("have been approved")
    expect board.ann.post_call(january.bringing_back(id, february)).status() == 403
    expect anonymous().post_call(january.bringing_back(id, february)).status() == 401
    expect board.sam.send(Server.meetings.list()) == book

    _ = board.admin.send(january.bringing_back(id, four_attend(board, "2027-01-05")))
  })
}

test "changing or removing either motion leaves the other alone" {
  play(() => {
    board = Board()
    (january, february, maps) =
      (thin_january(board), four_attend(board), proposed("18:10", "Maps", 2))
    old_id = january.move(maps)
    as_it_was = january.minutes()
    first_id = bring_back(january, old_id, february)
    change(february, first_id, it => Proposal { ..it, text: "That we make fewer." })
    board.sam.send(Server.motions.remove(february.id, first_id, Seen.of(saved(february, first_id))))
    expect january.minutes() == as_it_was and february.outcomes().is_empty()

    id = bring_back(january, old_id, february)
    change(january, old_id, it => Proposal { ..it, text: "That we make more." })
    expect saved(february, id) == uncounted(maps)
    board.sam.send(Server.meetings.remove(january.id, january.seen()))
    expect saved(february, id) == uncounted(maps)
  })
}

test "a draft that's submitted as a motion is brought back to it takes only one of the two" {
  play(() => {
    board = Board()
    (january, february) = (thin_january(board), four_attend(board))
    (id, seen, starts) =
      (january.move(proposed("18:10", "Maps", 2)), february.seen(), start_times(2))
    simulate(only: [], () => {
      replies = tasks.map_index(2, i => {
        wait(starts[i])
        if i == 0 {
          board.admin.post_call(january.bringing_back(id, february))
        } else {
          board.sam.post_call(Server.approval.submit(february.id, seen))
        }
      })

      expect replies.count(reply => reply.status() == 200) == 1
      expect replies.all(reply => reply.status() < 500)
      if clear_leader(starts) is some(i) { expect replies[i].status() == 200 }
      minutes = february.minutes()
      expect (minutes.motions.size, minutes.stage)
        == if replies[0].status() == 200 { (1, Stage.draft) } else { (0, Stage.submitted) }
    })
  })
}

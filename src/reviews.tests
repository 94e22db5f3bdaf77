import test_tabs { css, open_tab }
import server/scenarios { TestClient, anonymous, wait }
import server/two_worlds
import ./helpers/board { Board, cancelling, dated, proposed, replacing }
import ./helpers/outsiders { try_to_write }
import ./helpers/screens { in_force_on, lines }
import ./helpers/seating { day, seated }
import ./main { play }
import ./minutes
import ./motions { Proposal }
import ./register
import ./withdrawal

with scenarios

fn due_for(reader: TestClient) -> List<(Int, Bool)> {
  reader.send(Server.reviews.due()).map(it => (it.number, it.is_overdue))
}

// Decisions 1 to 3 have review days of 1 May, 30 April and 1 February. Returns the last one's id.
fn three_to_review(board: Board) -> Text {
  meeting = board.sit("2026-05-04")
  _ = meeting.move(dated(proposed("18:10", "Reserves", 3), review: "2027-05-01"))
  _ = meeting.move(dated(proposed("18:20", "Expenses", 3), review: "2027-04-30"))
  id = meeting.move(dated(proposed("18:30", "Safeguarding", 3), review: "2027-02-01"))
  meeting.approve()
  id
}

test "the board sees what's overdue, and then what's due within 60 days" with test_tabs {
  play(() => {
    board = Board()
    tab = board.ann.open_tab("/")
    tab.click("Due for review")
    expect tab.is_visible("Nothing is due for review.")
    _ = three_to_review(board)
    tab.reload()
    expect tab.texts(css("tbody a")) == ["Safeguarding", "Expenses"]
    expect tab.texts(css("tbody time, tbody .badge"))
      == ["1 February 2027", "Overdue", "30 April 2027"]
    tab.click("Safeguarding")
    expect tab.texts(css(".standing .badge")) == ["In force"]
      and tab.is_visible("Review day: 1 February 2027")

    (former, _) = seated("Flo", last_day: day("2027-02-15"))
    for outsider in [anonymous(), former] {
      expect outsider.post_call(Server.reviews.due()).status() is 401 | 403
      sent = [
        outsider.post_call(Server.register.list()),
        outsider.post_call(Server.register.list(day("2027-01-15"))),
      ] + [1, 2, 3].map(number => outsider.post_call(Server.register.lineage(number)))
      for reply in sent {
        expect reply.status() == 200
          and not ["2027-05-01", "2027-04-30", "2027-02-01"].any(it => reply.contains(it))
      }
    }
  })
}

test "a decision leaves the list once its replacement is approved, unless that's called off" {
  play(() => {
    board = Board()
    (overdue, meeting) = (three_to_review(board), board.sit("2027-02-08"))
    ending = dated(proposed("18:10", "New policy", 3), first: "2027-06-01")
    is_replaced = each(true, false)
    id = meeting.move(
      if is_replaced { replacing(overdue, ending) } else { cancelling(overdue, ending) }
    )
    expect due_for(board.sam) == [(3, true), (2, false)]
    meeting.approve()
    expect due_for(board.sam) == [(2, false)] and in_force_on("2027-03-01") == [[3, 2, 1]]
    if not is_replaced { return }

    _ = board.decide("2027-02-15", cancelling(id, proposed("18:10", "No new policy", 3)))
    expect due_for(board.sam) == [(3, true), (2, false)]
  })
}

test "only what's in force is due, by day and then by number, and it's overdue the day after" {
  play(() => {
    board = Board()
    (later, earlier) = (board.sit("2027-02-01"), board.sit("2027-01-04"))
    plain = proposed("18:10", "Maps", 3)
    _ = later.move(dated(plain, review: "2027-03-01"))
    _ = later.move(dated(plain, first: "2027-03-02", review: "2027-03-02"))
    _ = later.move(dated(plain, review: "2027-02-28", last: "2027-03-01"))
    _ = earlier.move(dated(plain, review: "2027-03-01"))
    later.approve()
    earlier.approve()
    expect due_for(board.ann) == [(3, true), (1, false), (4, false)]
    wait(15h)
    expect due_for(board.ann) == [(1, true), (4, true), (2, false)]
  })
}

// ## Whom a review day is kept from

// Bo stands aside from it.
fn closed_replacement(board: Board, target_id: Text, review: Str) -> Proposal {
  replacing(
    target_id,
    dated(board.complaint("Bo"), first: "2027-02-15", review: review, last: "2027-12-31"),
  )
}

test "whoever stood aside sees a closed decision's first and last days, and no more"
    with test_tabs {
  play(() => {
    board = Board()
    open = board.decide("2026-01-12", proposed("18:10", "Mill Lane", 3))
    meeting = board.sit_four("2027-02-01")
    Board { ann, bo, .. } = board
    (former, _) = seated("Flo", last_day: day("2027-02-20"))
    _ = meeting.move(closed_replacement(board, open, "2027-03-15"))
    meeting.approve()
    expect due_for(ann) == [(2, false)] and due_for(bo).is_empty()
    for tab in [bo.open_tab("/"), open_tab("/", browser: "visitor")] {
      expect tab.texts(css(".listing h3")) == ["Closed business"]
      expect lines(tab)[0] == "Decision 2. In force. From 15 February 2027 through 31 December 2027"
    }

    minutes_tab = meeting.open_as(bo)
    expect minutes_tab.texts(css(".motion dt"))[..3] == ["First day", "Last day", "Could vote"]
    var sent = List.filled(1, bo.post_call(Server.minutes.get(meeting.id)))
    for reader in [copy bo, anonymous(), copy former] {
      sent.push(reader.post_call(Server.register.lineage(2)))
      for date in ["2027-02-01", "2027-02-15", "2027-03-16", "2028-01-01"] {
        sent.push(reader.post_call(Server.register.list(day(date))))
        expect reader.send(Server.register.list(day(date))).listings[0].resolution is none
      }
    }

    for reply in sent {
      expect reply.contains("2027-12-31")
        and not reply.contains("Complaint")
        and not reply.contains("2027-03-15")
    }

    // What's withdrawn today is kept from outsiders on every day, even one within their term.
    ann.send(Server.withdrawal.add(1, "Home address"))
    for tab in [
      former.open_tab("/?day=2027-02-14"),
      open_tab("/?day=2027-02-14", browser: "visitor"),
    ] {
      expect tab.texts(css(".listing h3")) == ["Closed business"]
        and not tab.screen().contains("Mill")
      expect lines(tab)[0] == "Decision 1. In force. From 12 January 2026 through 14 February 2027"
    }
  })
}

// This plays a scene twice, with a review day that's due and one that isn't, and fails if any route
// then sends Bo or an outsider something different.
test "no route gives away a review day" {
  set_time_limit(5m)
  two_worlds.run(play, worlds => {
    board = Board()
    open = board.decide("2026-01-12", proposed("18:10", "Mill Lane", 3))
    meeting = board.sit_four("2027-02-01")
    Board { sam, bo, .. } = board
    (former, _) = seated("Flo", last_day: day("2027-02-20"))
    _ = meeting.move(proposed("18:10", "Maps", 4))
    _ = worlds.secretly_either(
      owner: sam,
      outsiders: [bo, anonymous(), former],
      () => sam.post_call(
        Server.motions.add(meeting.id, closed_replacement(board, open, "2027-02-16"))
      ),
      () => sam.post_call(
        Server.motions.add(meeting.id, closed_replacement(board, open, "2027-11-15"))
      ),
    )

    try_to_write(meeting, [bo, anonymous(), former])
    meeting.approve()
  })
}

// Bringing a motion that had no quorum back to a later meeting.
import calls { Edit, Seen }
import tasks
import test_tabs { BrowserTab, css }
import server/scenarios { anonymous, wait }
import server/two_worlds
import ../share/proceedings { clock }
import ../share/stays
import ../share/voting { Tally }
import ./approval
import ./attendance { Attendance }
import ./book { Stage, Title }
import ./helpers/accounts { id_of }
import ./helpers/board {
  Board, Sitting, cancelling, clear_leader, dated, may_review, one_off, proposed, replacing,
  start_times,
}
import ./helpers/outsiders { try_to_write }
import ./helpers/seating { day, re_elect, since_2020 }
import ./main { play }
import ./meetings
import ./minutes { Minutes }
import ./motions { Proposal }
import ./notes
import ./people
import ./register
import ./roll
import ./withdrawal

with scenarios

// Only two come, and the quorum is 3.
fn thin_january(board: Board) -> Sitting {
  meeting = board.meet("2027-01-04")
  meeting.arrive("18:00", "Ann Bo")
  meeting
}

fn bring_back(from: Sitting, motion_id: Text, to: Sitting) -> Text {
  from.board.sam.send(from.bringing_back(motion_id, to))
}

fn carry(meeting: Sitting, motion_id: Text) {
  tally = Tally { in_favour: 3, against: 1, abstaining: 0 }
  meeting.change(motion_id, it => Proposal { ..it, tally })
}

fn uncounted(proposal: Proposal) -> Proposal {
  Proposal { ..proposal, at: clock("18:30"), tally: Tally(none) }
}

test "a motion starts afresh, and becomes a decision only by a new vote" {
  play(() => {
    board = Board()
    january = board.meet("2027-01-04")
    january.arrive("18:00", "Ann Bo Di")
    atlas = Proposal { ..proposed("18:10", "Print the footpath atlas", 2), majority: :two_thirds }
    old_id = january.move(Proposal { ..atlas, stood_aside: board.ids_of("Di") })
    stage = each(Stage.all)
    if stage is :submitted { january.submit() }
    if stage is :approved { january.approve() }
    (as_it_was, february) = (january.minutes(), board.sit_four("2027-02-01"))

    id = bring_back(january, old_id, february)
    expect february.saved(id) == uncounted(atlas) and february.outcomes() == [:uncounted]
    expect february.minutes().motions[0].voters.size == 4
    expect february.submit() fails e
      and e.message == "The votes on the motion at 18:30 haven't been entered."

    carry(february, id)
    expect february.outcomes() == [:carried]
    expect anonymous().send(Server.register.list()).listings.is_empty()
    february.approve()
    expect anonymous()
        .send(Server.register.list()).listings
        .map(it => (it.date, it.resolution?.title))
      == [(day("2027-02-01"), some(atlas.title))]
    expect january.minutes() == as_it_was
  })
}

test "it keeps its effect and its days, but for a first day that has passed" {
  play(() => {
    board = Board()
    forty = board.decide("2026-01-12", proposed("18:10", "Mileage is 40p", 3))
    january = thin_january(board)
    raise = replacing(forty, proposed("18:10", "Mileage is 45p", 2))
    with_days = dated(raise, first: "2027-02-01", review: "2027-10-01", last: "2027-12-31")
    proposals = [
      copy with_days,
      one_off(proposed("18:10", "Print 500 atlases", 2)),
      cancelling(forty, proposed("18:10", "No more mileage", 2)),
    ]

    ids = proposals.map(proposal => january.move(proposal))
    january.approve()
    (first, fifteenth) = (board.sit_four("2027-02-01"), board.sit_four("2027-02-15"))
    for i, proposal in proposals {
      expect first.saved(bring_back(january, ids[i], first)) == uncounted(proposal)
    }

    expect fifteenth.saved(bring_back(january, ids[0], fifteenth))
      == uncounted(dated(raise, review: "2027-10-01", last: "2027-12-31"))
  })
}

test "what would be refused if it were typed is refused in the same words, and adds nothing" {
  play(() => {
    board = Board()
    forty = board.decide("2026-01-12", proposed("18:10", "Mileage is 40p", 3))
    (january, plain) = (thin_january(board), proposed("18:10", "Mileage is 45p", 2))
    (proposal, reason) = each(
      (
        dated(plain, last: "2027-01-31"),
        "can't have its last day, 31 January 2027, before the meeting's date, 1 February 2027",
      ),
      (
        dated(plain, review: "2027-01-31"),
        "can't have its review day before the meeting's date, 1 February 2027",
      ),
      (
        replacing(
          forty,
          dated(plain, first: "2027-02-01", review: "2027-10-01", last: "2027-12-31"),
        ),
        "refers to a decision that was replaced or cancelled on 18 January 2027",
      ),
    )

    id = january.move(proposal)
    january.approve()
    _ = board.decide("2027-01-18", replacing(forty, proposed("18:10", "Mileage is 50p", 3)))
    february = board.sit_four("2027-02-01")
    as_it_was = february.minutes()
    expect bring_back(january, id, february) fails e
      and e.message == "The motion at 18:30 {reason}."
    expect february.move(uncounted(proposal)) fails e
      and e.message == "The motion at 18:30 {reason}."
    expect february.minutes() == as_it_was
  })
}

test "closed business comes back closed" {
  play(() => {
    board = Board()
    (january, february) = (thin_january(board), board.sit_four("2027-02-01"))
    offer = Proposal { ..proposed("18:10", "Accept the insurer's offer", 2), is_closed: true }
    old_id = january.move(offer)
    january.approve()
    carry(february, bring_back(january, old_id, february))
    february.approve()
    expect board.ann.send(Server.register.list()).listings[0].resolution?.text == offer.text
    expect anonymous().send(Server.register.list()).listings.map(it => it.resolution is none)
      == [true]
  })
}

test "only staff bring a motion back, only if it had no quorum, and only to a later draft" {
  play(() => {
    board = Board()
    january = thin_january(board)
    id = january.move(proposed("18:10", "Maps", 2))
    january.arrive("18:15", "Cy")
    quorate = [
      proposed("18:20", "Carried", 3),
      proposed("18:20", "Lost", 1, 2),
      uncounted(proposed("18:20", "Uncounted", 0)),
    ].map(proposal => january.move(proposal))

    (february, submitted, approved) =
      (board.sit_four("2027-02-01"), board.sit_four("2027-02-08"), board.sit_four("2027-02-15"))
    submitted.submit()
    approved.approve()
    too_early = [copy january, board.sit_four("2027-01-04"), board.sit_four("2027-01-03")]
    book = board.sam.send(Server.meetings.list())

    for other_id in quorate {
      expect bring_back(january, other_id, february) fails e
        and e.message == "Only a motion that had no quorum can be brought back."
    }

    for meeting in too_early {
      expect bring_back(january, id, meeting) fails e
        and e.message == "Choose a meeting that's after 4 January 2027."
    }

    expect bring_back(january, id, submitted) fails e and e.message.contains("waiting for approval")
    expect bring_back(january, id, approved) fails e and e.message.contains("have been approved")
    expect board.ann.post_call(january.bringing_back(id, february)).status() == 403
    expect anonymous().post_call(january.bringing_back(id, february)).status() == 401
    expect board.sam.send(Server.meetings.list()) == book

    _ = board.admin.send(january.bringing_back(id, board.sit_four("2027-01-05")))
  })
}

test "changing or removing either motion leaves the other alone" {
  play(() => {
    board = Board()
    (january, february, maps) =
      (thin_january(board), board.sit_four("2027-02-01"), proposed("18:10", "Maps", 2))
    old_id = january.move(maps)
    as_it_was = january.minutes()
    first_id = bring_back(january, old_id, february)
    february.change(first_id, it => Proposal { ..it, text: "That we make fewer." })
    board.sam.send(Server.motions.remove(february.id, first_id, Seen.of(february.saved(first_id))))
    expect january.minutes() == as_it_was and february.outcomes().is_empty()

    id = bring_back(january, old_id, february)
    january.change(old_id, it => Proposal { ..it, text: "That we make more." })
    expect february.saved(id) == uncounted(maps)
    board.sam.send(Server.meetings.remove(january.id, january.seen()))
    expect february.saved(id) == uncounted(maps)
  })
}

test "a draft that's submitted as a motion is brought back to it takes only one of the two" {
  play(() => {
    board = Board()
    (january, february) = (thin_january(board), board.sit_four("2027-02-01"))
    (id, seen, starts) =
      (january.move(proposed("18:10", "Maps", 2)), february.seen(), start_times(2))
    simulate(only: [], () => {
      replies = tasks.map_index(2, i => {
        wait(starts[i])
        if i == 0 {
          board.admin.post_call(january.bringing_back(id, february))
        } else {
          board.sam.post_call(Server.approval.submit(february.id, seen))
        }
      })

      expect replies.count(reply => reply.status() == 200) == 1
      expect replies.all(reply => reply.status() < 500)
      if clear_leader(starts) is some(i) { expect replies[i].status() == 200 }
      minutes = february.minutes()
      expect (minutes.motions.size, minutes.stage)
        == if replies[0].status() == 200 { (1, Stage.draft) } else { (0, Stage.submitted) }
    })
  })
}

// ## Words that are kept from someone

// In January this leaves Ann to vote alone.
fn about_bo(board: Board, title: Title = "Complaint about Bo") -> Proposal {
  board.complaint("Bo", at: "18:10", title: title, in_favour: 1)
}

test "closed business stays hidden from whoever stood aside, however often it's brought back" {
  play(() => {
    board = Board()
    (january, thin, february) =
      (thin_january(board), board.meet("2027-01-18"), board.sit_four("2027-02-01"))
    again = bring_back(january, january.move(about_bo(board)), thin)
    thin.change(again, it => Proposal { ..it, stood_aside: board.ids_of("Ed") })
    if each(false, true) { re_elect("Bo", board.ids_of("Bo")[0]) }
    id = bring_back(thin, again, february)
    expect february.saved(id) == Proposal { ..uncounted(about_bo(board)), stood_aside: [] }
    expect february.minutes().motions[0].voters.size == 4

    carry(february, id)
    february.submit()
    expect may_review(february, board.ann) and not may_review(february, board.bo)
    board.ann.send(february.approval())
    for meeting in [thin, february] {
      expect meeting.titles_for(board.bo) == [none]
      expect meeting.titles_for(board.ann) == [some("Complaint about Bo")]
    }

    expect board.bo.send(Server.register.list()) == anonymous().send(Server.register.list())
  })
}

// This plays a scene twice, with another title, words and review day, and fails if any route then
// sends Bo something different. One of those review days is too early for March.
test "whoever stood aside learns nothing from its being brought back, even as a secretary" {
  set_time_limit(5m)
  is_secretary = each(false, true)
  two_worlds.run(play, worlds => {
    board = Board()
    Board { admin, sam, bo, .. } = board
    (january, february, march) =
      (thin_january(board), board.sit_four("2027-02-01"), board.meet("2027-03-15"))
    (first, second) = (
      dated(about_bo(board), review: "2027-02-16"),
      dated(about_bo(board, "Dismissal"), review: "2027-11-15"),
    )

    _ = worlds.secretly_either(
      owner: sam,
      outsiders: [bo, anonymous()],
      () => sam.post_call(Server.motions.add(january.id, first)),
      () => sam.post_call(Server.motions.add(january.id, second)),
    )

    old_id = january.first_motion_id()
    id = bring_back(january, old_id, february)
    if is_secretary {
      admin.send(Server.people.set_role(id_of(admin, "Bo"), :secretary))
    }

    expect bo.post_call(january.bringing_back(old_id, march)).status() == 403
    expect bo.post_call(february.bringing_back(id, march)).status() == 403
    try_to_write(february, [anonymous()])

    // The test can't make up these requests. The guess is right in one of the two scenes.
    guess = Proposal { ..uncounted(first), stood_aside: [] }
    Minutes { entries, notes: minuted, .. } = february.minutes()
    (note_id, note, cy) = (copy minuted[0].id, copy minuted[0].note, copy board.ids_of("Cy")[0])
    times = Attendance { stays: stays.of(entries, cy) }
    _ = bo.post_call(Server.motions.update(february.id, id, Edit.of(guess, guess)))
    _ = bo.post_call(Server.motions.remove(february.id, id, Seen.of(guess)))
    _ = bo.post_call(Server.attendance.correct(february.id, cy, :not_agreed, Edit.of(times, times)))
    _ = bo.post_call(Server.notes.update(february.id, note_id, Edit.of(note, note)))
    _ = bo.post_call(Server.notes.remove(february.id, note_id, Seen.of(note)))
    carry(february, id)
    february.submit()
    _ = bo.post_call(Server.approval.withdraw(february.id, february.seen()))
    if is_secretary { february.submit() }
    board.ann.send(february.approval())
  })
}

test "a term can't be removed while a motion that was brought back is kept from it" {
  play(() => {
    board = Board()
    (january, february) = (thin_january(board), board.sit("2027-02-01"))
    lease = board.complaint("Ed", at: "18:10", title: "Ed's lease", in_favour: 2)
    id = bring_back(january, january.move(lease), february)
    board.sam.send(Server.meetings.remove(january.id, january.seen()))
    removal = Server.roll.remove(board.ids_of("Ed")[0], Seen.of(since_2020("Ed")))
    expect board.sam.send(removal) fails e
      and e.message
        == "A motion of 1 February 2027 is kept from Ed, so they have to stay on the roll."
    board.sam.send(Server.motions.remove(february.id, id, Seen.of(february.saved(id))))
    board.sam.send(removal)
  })
}

test "wording that has since been withdrawn comes back closed, and other wording doesn't" {
  play(() => {
    board = Board()
    (january, february, later) =
      (thin_january(board), board.sit_four("2027-02-01"), board.sit_four("2027-02-15"))
    ids = ["Write to 4 Mill Lane", "Maps"].map(title => january.move(proposed("18:10", title, 2)))
    carry(february, bring_back(january, ids[0], february))
    february.approve()
    board.ann.send(Server.withdrawal.add(1, "Home address"))
    expect ids.map(id => later.saved(bring_back(january, id, later)).is_closed) == [true, false]
  })
}

// ## Through the page

fn choose(tab: BrowserTab, title: Str) {
  tab.click("Bring back {title}")
  tab.type("Time of the vote", "18:30")
}

test "the secretary chooses a later draft and a time, and is taken to that draft" with test_tabs {
  play(() => {
    board = Board()
    january = board.meet("2027-01-04")
    january.arrive("18:00", "Ann Bo Di")
    _ = january.move(Proposal {
      ..proposed("18:10", "Print the footpath atlas", 2),
      majority: :two_thirds,
      stood_aside: board.ids_of("Di"),
    })

    january.approve()
    _ = ["2027-02-15", "2027-01-04", "2027-01-03", "2027-01-25"].map(date => board.meet(date))
    board.sit("2027-01-11").submit()
    board.sit("2027-01-18").approve()
    (february, tab) = (board.sit_four("2027-02-01"), january.open_as(board.sam))
    as_it_read = tab.screen()

    choose(tab, "Print the footpath atlas")
    expect tab.texts(css("option")) == [
      "25 January 2027: Board meeting",
      "1 February 2027: Board meeting",
      "15 February 2027: Board meeting",
    ]

    tab.type("Meeting", "1 February 2027: Board meeting")
    tab.set_network(each(:ok, :lost_reply(1), :repeat(5s)))
    tab.click("Bring back")
    wait(45s)
    expect tab.address() == "/meetings/{february.id}" and tab.count(css("dialog[open]")) == 0
    expect tab.texts(css(".proceedings time")) == ["18:00", "18:30"]
    expect tab.texts(css(".motion h3, .outcome, .motion .wording, .motion dd")) == [
      "Print the footpath atlas",
      "Not counted yet",
      "That the board agrees: Print the footpath atlas.",
      "4: Ann, Bo, Cy and Di",
      "Two-thirds majority, quorum of 3",
    ]

    expect tab.is_disabled("Submit for approval")
    tab.visit("/meetings/{january.id}")
    expect tab.screen() == as_it_read
  })
}

test "only staff have the button, on a motion that had no quorum and that they may read"
    with test_tabs {
  play(() => {
    board = Board()
    january = thin_january(board)
    _ = [proposed("18:10", "Maps", 2), about_bo(board)].map(proposal => january.move(proposal))
    january.arrive("18:15", "Cy")
    _ = [proposed("18:20", "Carried", 3), proposed("18:20", "Lost", 1, 2)].map(
      it => january.move(it)
    )
    match each(Stage.all) {
      :draft => _ = january.move(uncounted(proposed("18:30", "Uncounted", 0)))
      :submitted => january.submit()
      :approved => january.approve()
    }

    board.admin.send(Server.people.set_role(id_of(board.admin, "Bo"), :secretary))
    for (reader, count) in [(board.sam, 2), (board.admin, 2), (board.bo, 1), (board.ann, 0)] {
      tab = january.open_as(reader)
      expect tab.count(css("button", text: "Bring back")) == count
      expect tab.is_visible("Bring back Maps") == (count > 0)
      expect tab.is_visible("Bring back Complaint about Bo") == (count == 2)
    }
  })
}

test "the secretary is told to add the meeting first, or why the motion is refused" with test_tabs {
  play(() => {
    board = Board()
    january = thin_january(board)
    _ = january.move(dated(proposed("18:10", "Winter hours", 2), last: "2027-01-31"))
    tab = january.open_as(board.sam)
    tab.click("Bring back Winter hours")
    expect tab.is_visible(
      "There's no draft of a meeting after 4 January 2027. Add the meeting first, and then bring this back to it."
    )
    tab.click("Cancel")

    february = board.sit_four("2027-02-01")
    choose(tab, "Winter hours")
    tab.click("Bring back")
    expect tab.is_visible(
      "The motion at 18:30 can't have its last day, 31 January 2027, before the meeting's date, 1 February 2027."
    )
    expect tab.address() == "/meetings/{january.id}" and february.outcomes().is_empty()
  })
}

test "the minutes say that closed business is still kept from someone" with test_tabs {
  play(() => {
    board = Board()
    (january, february) = (thin_january(board), board.sit_four("2027-02-01"))
    _ = bring_back(january, january.move(about_bo(board)), february)
    for (reader, title) in [(board.sam, "Complaint about Bo"), (board.bo, "Closed business")] {
      tab = february.open_as(reader)
      expect tab.texts(css(".motion h3")) == [title]
      expect tab.texts(css(".motion dt"))[..2] == ["Could vote", "Kept from"]
      expect tab.texts(css(".motion dd"))[..2]
        == ["4: Ann, Bo, Cy and Di", "Whoever stood aside from a motion that its wording came from"]
    }
  })
}

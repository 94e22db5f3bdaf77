// What a trustee who stood aside from closed business may read and approve. roll_changes.tests has
// what happens when their terms change.
import calls { Edit, Seen }
import test_tabs { css }
import server/scenarios { anonymous }
import server/two_worlds
import ../share/proceedings { clock }
import ../share/stays
import ../share/voting { Tally }
import ./approval
import ./attendance { Attendance }
import ./book { Stage }
import ./helpers/accounts { id_of, invited }
import ./helpers/board { Board, may_review, proposed, replacing }
import ./helpers/seating { re_elect, seated, since_2020 }
import ./main { play }
import ./minutes
import ./motions { Proposal }
import ./people
import ./register
import ./roll

with scenarios

test "Bo can't read or approve a complaint that he stood aside from" {
  play(() => {
    meeting = Board().sit_four("2027-02-01")
    _ = meeting.move(meeting.board.complaint("Bo", at: "18:10", title: "Complaint about Bo"))
    meeting.submit()
    bo = meeting.board.bo
    expect not bo.post_call(Server.minutes.get(meeting.id)).contains("Complaint")
    expect bo.send(meeting.approval()) fails e and e.kind is :forbidden
  })
}

// This plays a scene twice, with another title, words and votes, and fails if any route then sends
// Bo something different.
test "whoever stood aside learns nothing of a closed motion, at any stage or in any role" {
  set_time_limit(5m)
  (stage, since) = each(
    (Stage.draft, "nothing"),
    (Stage.draft, "made secretary"),
    (Stage.submitted, "nothing"),
    (Stage.approved, "nothing"),
    (Stage.approved, "re-elected"),
  )

  two_worlds.run(play, worlds => {
    meeting = Board().sit_four("2027-02-01")
    Board { admin, sam, bo, .. } = meeting.board
    complaint = meeting.board.complaint("Bo", at: "18:10")
    other = Proposal {
      ..meeting.board.complaint("Bo", at: "18:10", title: "Dismissal"),
      tally: Tally { in_favour: 2, against: 1, abstaining: 0 },
    }

    _ = worlds.secretly_either(
      owner: sam,
      outsiders: [bo],
      () => sam.post_call(Server.motions.add(meeting.id, complaint)),
      () => sam.post_call(Server.motions.add(meeting.id, other)),
    )

    // Open motions refer to it, at this meeting and the next.
    id = meeting.first_motion_id()
    _ = meeting.move(replacing(id, proposed("18:20", "An apology", 1, 3)))
    _ = meeting.board.sit("2027-02-01").move(replacing(id, proposed("20:00", "A new code", 3)))
    if stage is :submitted { meeting.submit() }
    if stage is :approved { meeting.approve() }
    if since == "re-elected" { re_elect("Bo", meeting.board.ids_of("Bo")[0]) }
    if since == "made secretary" {
      admin.send(Server.people.set_role(id_of(admin, "Bo"), :secretary))
    }

    // A right guess mustn't be answered differently from a wrong one.
    _ = bo.post_call(Server.motions.update(meeting.id, id, Edit.of(complaint, complaint)))
    _ = bo.post_call(Server.motions.remove(meeting.id, id, Seen.of(complaint)))

    // The test can't make up these requests.
    cy = copy meeting.board.ids_of("Cy")[0]
    times = Attendance { stays: stays.of(meeting.minutes().entries, cy) }
    for corrected in [Attendance { stays: [] }, copy times] {
      _ = bo.post_call(
        Server.attendance.correct(meeting.id, cy, :not_agreed, Edit.of(times, corrected))
      )
    }

    _ = bo.post_call(Server.approval.submit(meeting.id, meeting.seen()))
    _ = bo.post_call(meeting.approval())
    _ = bo.post_call(Server.approval.send_back(meeting.id, meeting.seen(), "No."))
    _ = bo.post_call(Server.approval.withdraw(meeting.id, meeting.seen()))
  })
}

// Where a trustee stands towards a meeting's closed business.
data Position { came: Bool, stood_aside: Bool, is_disabled: Bool }

fn Position.claim_to_review(self) -> Int {
  if @is_disabled { 0 } else { 1 + Int(@came) + 2 * Int(not @stood_aside) }
}

test "minutes go to those with no conflict first, and then to those who came" (
  positions: [Position; 3],
) {
  set_time_limit(2m)
  play(() => {
    meeting = Board().meet("2027-02-01")
    Board { admin, sam, ann, bo, .. } = meeting.board
    (flo, flo_id) = seated("Flo")
    (names, clients) = (["Ann", "Bo", "Flo"], [ann, bo, flo])
    ids = meeting.board.ids_of("Ann Bo") + [flo_id]
    meeting.arrive("18:00", "Cy")
    for i, position in positions {
      if position.came {
        sam.send(
          Server.attendance.record(meeting.id, [ids[i]], :arrived, clock("18:00"), :not_agreed)
        )
      }

      if position.is_disabled {
        admin.send(Server.people.set_disabled(id_of(admin, names[i]), true))
      }
    }

    // Everyone stands aside from an open motion, which makes no difference.
    uncounted = Proposal { ..proposed("17:00", "Maps", 0), tally: Tally(none) }
    _ = meeting.move(Proposal { ..uncounted, stood_aside: ids })
    for i, position in positions {
      stood_aside: List<Text> = if position.stood_aside { [ids[i]] } else { [] }
      _ = meeting.move(Proposal { ..uncounted, is_closed: true, stood_aside })
    }

    meeting.submit()
    best = positions.map(it => it.claim_to_review()).max()
    for i, position in positions {
      if position.is_disabled { continue }
      is_due = position.claim_to_review() == best
      expect clients[i].send(Server.approval.waiting()).size == Int(is_due)
      expect may_review(meeting, clients[i]) == is_due
    }
  })
}

test "standing aside from an open motion hides nothing" {
  play(() => {
    meeting = Board().sit_four("2027-02-01")
    _ = meeting.move(Proposal {
      ..meeting.board.complaint("Bo", at: "18:10", title: "Bo's van"),
      is_closed: false,
    })

    meeting.approve()
    Board { ann, bo, .. } = meeting.board
    expect bo.send(Server.minutes.get(meeting.id)) == ann.send(Server.minutes.get(meeting.id))
    expect bo.send(Server.register.list()) == ann.send(Server.register.list())
  })
}

test "a secretary who stood aside records the motion, and leaves any change to another" {
  play(() => {
    meeting = Board().sit_four("2027-02-01")
    Board { admin, sam, bo, .. } = meeting.board
    admin.send(Server.people.set_role(id_of(admin, "Bo"), :secretary))
    complaint = meeting.board.complaint("Bo", at: "18:10")
    open = Proposal { ..complaint, is_closed: false }
    id = bo.send(Server.motions.add(meeting.id, open))
    expect bo.send(Server.motions.update(meeting.id, id, Edit.of(open, complaint))) == complaint
    expect bo.send(Server.minutes.get(meeting.id)).motions[0].proposal is none

    reopening = Server.motions.update(meeting.id, id, Edit.of(complaint, open))
    expect bo.send(reopening) fails e and e.message.starts_with("You stood aside")
    expect sam.send(reopening) == open
  })
}

test "an absent trustee approves before any who stood aside, who then still can't read it" {
  play(() => {
    meeting = Board().meet("2027-02-01")
    Board { admin, ann, bo, .. } = meeting.board
    (di, account_id) = invited("Di")
    linking = Edit.of(since_2020("Di"), since_2020("Di", none, account_id))
    _ = admin.send(Server.roll.update(meeting.board.ids_of("Di")[0], linking))
    meeting.arrive("18:00", "Ann Bo Cy Ed")
    _ = meeting.move(meeting.board.complaint("Ann", at: "18:10", title: "Ann's lease"))
    _ = meeting.move(meeting.board.complaint("Bo", at: "18:20", title: "Bo's van"))
    meeting.submit()
    expect [di, ann, bo].map(client => may_review(meeting, client)) == [true, false, false]
    expect ann.send(meeting.approval()) fails e and e.message.starts_with("You stood aside")

    admin.send(Server.people.set_disabled(account_id, true))
    ann.send(meeting.approval())
    titles = ann.send(Server.minutes.get(meeting.id)).motions.map(it => it.proposal?.title)
    expect titles == [none, some("Bo's van")]
  })
}

// ## Through the page

test "Bo sees when he stood aside and what came of it, and reads the rest" with test_tabs {
  play(() => {
    meeting = Board().sit_four("2027-02-01")
    Board { ann, bo, .. } = meeting.board
    complaint =
      meeting.move(meeting.board.complaint("Bo", at: "18:10", title: "Complaint about Bo"))
    _ = meeting.move(Proposal { ..proposed("18:20", "Pay review", 4), is_closed: true })
    tab = meeting.open_as(bo)
    for stage in Stage.all {
      if stage is :submitted { meeting.submit() }
      if stage is :approved { ann.send(meeting.approval()) }
      tab.reload()
      expect tab.texts(css(".proceedings time")) == ["18:00", "18:10", "18:20"]
      expect tab.texts(css(".motion h3")) == ["Closed business", "Pay review"]
      expect tab.texts(css(".outcome")) == ["Carried", "Carried"]
      expect tab.texts(css(".votes")) == ["4 for, 0 against, 0 abstained"]
      expect tab.is_visible(
        "You stood aside from this, so its title, wording and votes aren't shown to you."
      )
      expect not tab.screen().contains("Complaint")
      expect not tab.is_visible("Approve the minutes") and not tab.is_visible("Send back")
    }

    hers = ann.open_tab("/?search=Complaint")
    expect hers.texts(css(".listing h3")) == ["Complaint about Bo"]
    tab.visit("/?search=Complaint")
    expect tab.is_visible("Nothing here matches that search.")

    later = meeting.board.sit("2027-02-01")
    _ = later.move(replacing(complaint, proposed("20:00", "A new code", 3)))
    later.submit()
    bo.send(later.approval())
    if each(false, true) { re_elect("Bo", meeting.board.ids_of("Bo")[0]) }
    tab.visit("/meetings/{later.id}")
    expect tab.texts(css(".motion dd"))[0] == "Decision 1: Closed business"
    tab.click("Decision 3")
    expect tab.texts(css(".lineage a, .lineage strong")) == ["Closed business", "A new code"]
    expect bo.send(Server.register.lineage(1))[0] == anonymous().send(Server.register.lineage(1))[0]
  })
}

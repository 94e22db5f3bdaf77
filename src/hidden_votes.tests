// What a secretary or an admin may do to a draft that has a motion hidden from them.
import calls { Edit, ExportCall }
import test_tabs
import server/scenarios { Reply, TestClient }
import ../share/proceedings { clock }
import ../share/voting { Outcome, Quorum, Tally }
import ./attendance { Recount }
import ./book { Heading }
import ./helpers/accounts { address_of, id_of }
import ./helpers/board { Board, Sitting }
import ./helpers/seating { since_2020 }
import ./main { play }
import ./meetings
import ./minutes { Minutes }
import ./motions { Proposal }
import ./people
import ./roll

with scenarios

const refusal = "That changes who could vote on a motion that's hidden from you, or its outcome, so another secretary or an admin has to do it."

const deletion_refusal = "These minutes have a motion that's hidden from you, so another secretary or an admin has to delete them."

// Sam is a trustee too, and has come with Ann, Bo and Cy.
fn sam_attends() -> Sitting {
  var board = Board()
  board.ids["Sam"] =
    board.admin.send(Server.roll.add(since_2020("Sam", none, id_of(board.admin, "Sam"))))
  meeting = board.meet("2027-01-04")
  meeting.arrive("18:00", "Ann Bo Cy Sam")
  meeting
}

fn complaint_about_sam() -> Sitting {
  meeting = sam_attends()
  _ = meeting.board.admin.send(Server.motions.add(meeting.id, meeting.board.complaint("Sam")))
  meeting
}

fn check_carried(meeting: Sitting) {
  motion = copy meeting.board.ann.send(Server.minutes.get(meeting.id)).motions[0]
  expect motion.outcome is :carried and motion.voters == Set.of(meeting.board.ids_of("Ann Bo Cy"))
  expect motion.proposal?.tally == Tally { in_favour: 3, against: 0, abstaining: 0 }
}

fn requiring(meeting: Sitting, quorum: Quorum) -> ExportCall<Heading> {
  heading = meeting.minutes().heading
  Server.meetings.update(meeting.id, Edit.of(heading, Heading { ..heading, quorum }))
}

fn deletion(meeting: Sitting) -> ExportCall<()> {
  Server.meetings.remove(meeting.id, meeting.seen())
}

test "a secretary can't overturn a complaint about himself, though an admin can correct it" {
  play(() => {
    meeting = complaint_about_sam()
    Board { admin, sam, .. } = meeting.board
    agreed = Recount.agreed(meeting.minutes().revision)
    for recount in [agreed, :not_agreed] {
      expect sam.send(meeting.movement("18:20", "Cy", :left, recount)) fails e
        and e.message == refusal
      expect sam.send(meeting.correction("Cy", [clock("18:40")], recount: recount)) fails e
        and e.message == refusal
      expect sam.send(meeting.movement("18:10", "Di", :arrived, recount)) fails e
        and e.message == refusal
    }

    expect sam.send(deletion(meeting)) fails e and e.message == deletion_refusal
    check_carried(meeting)
    if each(true, false) {
      meeting.leave("18:45", "Cy")
      meeting.submit()
      check_carried(meeting)
    } else {
      admin.send(meeting.movement("18:20", "Cy", :left, agreed))
      expect meeting.outcomes() == [:no_quorum]
    }
  })
}

test "as an admin he can't raise its quorum, and only deletes it if nobody else could" {
  play(() => {
    meeting = complaint_about_sam()
    Board { admin, sam, .. } = meeting.board
    admin.send(Server.people.set_role(id_of(admin, "Sam"), :admin))
    expect sam.send(requiring(meeting, 4)) fails e and e.message == refusal
    _ = sam.send(requiring(meeting, 2))
    check_carried(meeting)

    expect sam.send(deletion(meeting)) fails e and e.message == deletion_refusal
    sam.send(Server.people.set_disabled(id_of(sam, "admin"), true))
    sam.send(deletion(meeting))
    expect sam.send(Server.meetings.list()).meetings.is_empty()
  })
}

test "a secretary who hasn't accepted her invitation is waited for, until it's withdrawn" {
  play(() => {
    meeting = complaint_about_sam()
    Board { admin, sam, .. } = meeting.board
    admin.send(Server.people.invite("Tia", address_of("Tia"), :secretary))
    admin.send(Server.people.set_role(id_of(admin, "Sam"), :admin))
    sam.send(Server.people.set_disabled(id_of(sam, "admin"), true))
    expect sam.send(deletion(meeting)) fails e and e.message == deletion_refusal

    sam.send(Server.people.withdraw(id_of(sam, "Tia")))
    sam.send(deletion(meeting))
    expect sam.send(Server.meetings.list()).meetings.is_empty()
  })
}

test "the page tells him that another has to do it, and doesn't offer to clear the votes"
    with test_tabs {
  play(() => {
    meeting = complaint_about_sam()
    (tab, choice) = (meeting.open_as(meeting.board.sam), each(0..4))
    match choice {
      0 => {
        tab.type("Arriving or leaving at", "18:20")
        tab.click("Mark out Cy")
      }
      1 => {
        tab.click("Correct the times of Cy")
        tab.type("Arrival 1", "18:40")
        tab.click("Save")
      }
      2 => {
        tab.type("Arriving or leaving at", "18:10")
        tab.click("Mark in Di")
      }
      else => {
        tab.click("More")
        tab.click("Delete the meeting")
        tab.click("Delete")
      }
    }

    expect tab.screen().contains(if choice == 3 { deletion_refusal } else { refusal })
    expect not tab.is_visible("Clear those votes")
    check_carried(meeting)
  })
}

// ## Any change

type Name = ann | cy | di | sam
type Time = early | in_its_minute | late

type Change = marks(Name, Time) | moves_arrival(Name, Time) | sets_quorum(Figure)

type Figure = Int where 1 <= it <= 5

table Name.text(self) -> Str {
  :ann => "Ann"
  :cy  => "Cy"
  :di  => "Di"
  :sam => "Sam"
}

table Time.text(self) -> Str {
  :early         => "18:10"
  :in_its_minute => "18:30"
  :late          => "18:45"
}

fn attempt(meeting: Sitting, client: TestClient, change: Change) -> Reply {
  Minutes { revision, entries, .. } = meeting.minutes()
  match change {
    :marks(name, at) => {
      is_in = proceedings.in_room(entries).has(meeting.board.ids_of(name.text())[0])
      client.post_call(
        meeting.movement(
          at.text(),
          name.text(),
          if is_in { :left } else { :arrived },
          :agreed(revision),
        )
      )
    }
    :moves_arrival(name, at) => client.post_call(
      meeting.correction(name.text(), [clock(at.text())], recount: :agreed(revision))
    )
    :sets_quorum(quorum) => client.post_call(requiring(meeting, quorum))
  }
}

fn vote_as_ann_reads_it(meeting: Sitting) -> (Set<Text>, Tally?, Outcome) {
  motion = copy meeting.board.ann.send(Server.minutes.get(meeting.id)).motions[0]
  (motion.voters, motion.proposal?.tally, motion.outcome)
}

test "a change is left to another exactly when it would alter the hidden vote" (
  changes: [Change; 6],
  is_copy: Bool,
  is_counted: Bool,
) {
  set_time_limit(2m)
  play(() => {
    meeting = sam_attends()
    Board { admin, sam, .. } = meeting.board
    admin.send(Server.people.set_role(id_of(admin, "Sam"), :admin))
    complaint = meeting.board.complaint("Sam")
    uncounted = Proposal { ..complaint, tally: Tally(none) }
    if is_copy {
      thin = meeting.board.meet("2027-01-01")
      _ = admin.send(thin.bringing_back(thin.move(uncounted), meeting))
    } else {
      _ = meeting.move(if is_counted { complaint } else { uncounted })
    }

    for change in changes {
      (minutes, vote) = (meeting.minutes(), vote_as_ann_reads_it(meeting))
      reply = attempt(meeting, sam, change)
      expect vote_as_ann_reads_it(meeting) == vote
      if reply.status() == 200 { continue }

      // Whatever else he's refused, the admin is refused too.
      expect meeting.minutes() == minutes and reply.status() is 400 | 403
      expect attempt(meeting, admin, change).status()
        == if reply.status() == 403 { 200 } else { 400 }
      expect (vote_as_ann_reads_it(meeting) != vote) == (reply.status() == 403)
    }
  })
}

// Where another secretary or admin stands towards a draft.
type Colleague = free | disabled | has_a_motion_hidden | stood_aside_in_the_open

test "he may delete the draft exactly when no enabled secretary or admin reads all of it" {
  set_time_limit(2m)
  play(() => {
    meeting = complaint_about_sam()
    Board { admin, sam, .. } = meeting.board
    admin.send(Server.people.set_role(id_of(admin, "Sam"), :admin))
    sam.send(Server.people.set_disabled(id_of(sam, "admin"), true))
    (bo, colleague) = (id_of(sam, "Bo"), each(Colleague.all))
    sam.send(Server.people.set_role(bo, each(:secretary, :admin)))
    theirs = meeting.board.complaint("Bo")
    match colleague {
      :free => {}
      :disabled => sam.send(Server.people.set_disabled(bo, true))
      :has_a_motion_hidden => _ = meeting.move(theirs)
      :stood_aside_in_the_open => _ = meeting.move(Proposal { ..theirs, is_closed: false })
    }

    expect sam.post_call(deletion(meeting)).status()
      == if colleague is :disabled | :has_a_motion_hidden { 200 } else { 403 }
  })
}

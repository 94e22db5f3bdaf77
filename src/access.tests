import calls { Seen }
import server/access_test { Customer }
import server/scenarios { TestClient, anonymous }
import server/two_worlds
import ../share/proceedings { clock }
import ./account { address_of, signed_in }
import ./approval
import ./attendance
import ./board { Board, proposed, replacing }
import ./book { Heading }
import ./main { play }
import ./meetings
import ./minutes
import ./motions { Proposal }
import ./people { id_of, invited }
import ./register
import ./roll { day, seated }

// There's one board, so its people share every row. This finds each export by itself, and fails if
// one lets in a role that `set_up_users` says it should refuse.
test "each route refuses those whom it isn't for" with scenarios {
  set_time_limit(5m)
  access_test.run(play, set_up_users, [:shared("/*")])
}

test "only staff can tell what a trustee's email address is" with scenarios {
  set_time_limit(5m)
  two_worlds.run(play, worlds => {
    (admin, (bo, _)) = (signed_in("admin"), invited("bo"))
    _ = worlds.secretly_either(
      owner: admin,
      outsiders: [bo, anonymous()],
      () => admin.post_call(Server.people.invite("Ann", "ann@example.com", :trustee)),
      () => admin.post_call(Server.people.invite("Ann", "amy@example.com", :trustee)),
    )
  })
}

// This plays a scene twice, changing only the wording, and fails if any route then sends an
// outsider something different.
test "no outsider learns closed wording, even when it replaces a public decision" with scenarios {
  set_time_limit(5m)
  two_worlds.run(play, worlds => {
    meeting = Board().sit("2027-02-01")
    sam = meeting.board.sam
    (former, _) = seated(sam, "Flo", last_day: day("2027-02-15"))
    open = meeting.move(proposed("18:10", "Pay scale", 3))
    closed = Proposal { ..replacing(open, proposed("18:20", "Raise", 3)), is_closed: true }
    other = Proposal { ..closed, title: "Dismissal", text: "That the surveyor is dismissed." }
    _ = worlds.secretly_either(
      owner: sam,
      outsiders: [anonymous(), former],
      () => sam.post_call(Server.motions.add(meeting.id, closed)),
      () => sam.post_call(Server.motions.add(meeting.id, other)),
    )

    // A public decision replaces the closed one in its turn.
    _ = meeting.move(replacing(meeting.minutes().motions[1].id, proposed("18:30", "New scale", 3)))
    meeting.approve()
    expect anonymous().send(Server.register.lineage(2)).size == 3
  })
}

// List what a lower role may use after `except`, so that a route that's added later is refused too.
const only_for_admins = """
  /_calls/people/* except /_calls/people/list /_calls/people/invite /_calls/people/withdraw
  /_calls/people/set_disabled
  """

const only_for_staff = """
  /_calls/* except /_calls/account/* /_calls/reset/* /_calls/session /_calls/sign_out
  /_calls/register/*
  /_calls/roll/list /_calls/meetings/list /_calls/minutes/get
  /_calls/approval/approve /_calls/approval/send_back
  """

const only_for_insiders = """
  /_calls/* except /_calls/account/* /_calls/reset/* /_calls/session /_calls/sign_out
  /_calls/register/*
  """

// This is called for each of two trustees, on one server.
fn set_up_users(name: Str) -> Customer {
  admin = signed_in("admin")
  ((clerk, _), (off_the_roll, _)) = (invited("clerk-{name}", :secretary), invited("new-{name}"))
  (trustee, trustee_id) = seated(admin, name)
  make_a_decision(clerk, trustee, trustee_id)

  admin.send(Server.people.invite("unsure-{name}", address_of("unsure-{name}"), :trustee))
  admin.send(Server.people.withdraw(id_of(admin, "unsure-{name}")))
  (signed_out, _) = invited("old-{name}")
  expect signed_out.post("/_calls/sign_out", "").status() == 204
  (leaver, leaver_id) = invited("left-{name}", :secretary)
  Customer {
    people: [copy trustee],
    staff: [copy admin, copy clerk],
    staff_only: ["/_calls/people/*"],
    refused: [
      (signed_out, "/_calls/account/my_name"),
      (off_the_roll, only_for_insiders),
      (trustee, only_for_staff),
      (clerk, only_for_admins),
    ],
    leavers: [(leaver, admin.new_call(Server.people.set_disabled(leaver_id, true)))],
  }
}

// The test can't find its own way through all of these steps, so this shows it each request.
fn make_a_decision(clerk: TestClient, trustee: TestClient, trustee_id: Text) {
  heading = Heading { title: "Board meeting", date: day("2027-02-01"), place: "", quorum: 1 }
  id = clerk.send(Server.meetings.add(heading))
  clerk.send(Server.attendance.record(id, [trustee_id], :arrived, clock("18:00"), :not_agreed))
  _ = clerk.send(Server.motions.add(id, proposed("18:10", "Maps", 1)))
  revision = clerk.send(Server.minutes.get(id)).revision
  clerk.send(Server.approval.submit(id, Seen.of(revision)))
  trustee.send(Server.approval.approve(id, Seen.of(revision + 1)))
}

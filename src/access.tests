import calls { Seen }
import server/access_test { Customer }
import server/scenarios { Reply, TestClient, anonymous }
import server/two_worlds
import ../share/proceedings { clock }
import ./approval
import ./attendance
import ./helpers/accounts { address_of, id_of, invited, signed_in }
import ./helpers/board { Board, Sitting, occasion, proposed, replacing, set_quorum }
import ./helpers/outsiders { try_to_write }
import ./helpers/seating { day, seated, since_2020 }
import ./main { play }
import ./meetings
import ./minutes
import ./motions { Proposal }
import ./notes { Note }
import ./people
import ./register
import ./roll

// There's one board, so its people share every row. This finds each export by itself, and fails if
// one lets in a role that `set_up_users` says it should refuse.
test "each route refuses those whom it isn't for" with scenarios {
  set_time_limit(5m)
  access_test.run(play, set_up_users, [:shared("/*")])
}

test "only staff can tell what a trustee's email address is" with scenarios {
  set_time_limit(5m)
  two_worlds.run(play, worlds => {
    (admin, board) = (signed_in("admin"), Board())
    _ = worlds.secretly_either(
      owner: admin,
      outsiders: [board.bo, anonymous()],
      () => admin.post_call(Server.people.invite("Gil", "gil@example.com", :trustee)),
      () => admin.post_call(Server.people.invite("Gil", "guy@example.com", :trustee)),
    )

    meeting = board.sit("2027-02-01")
    _ = meeting.move(proposed("18:10", "Maps", 3))
    try_to_write(meeting, [board.bo, anonymous()])
    meeting.submit()
    board.bo.send(Server.approval.send_back(meeting.id, meeting.seen(), "Di came too."))
    meeting.submit()
    board.bo.send(meeting.approval())
  })
}

// This plays a scene twice, with other closed words, votes, notes and people, and fails if any
// route then sends an outsider something different.
test "no outsider learns closed business, even when it replaces a public decision" with scenarios {
  set_time_limit(5m)
  two_worlds.run(play, worlds => {
    meeting = Board().sit("2027-02-01")
    sam = meeting.board.sam
    (former, _) = seated("Flo", last_day: day("2027-02-15"))
    open = meeting.move(proposed("18:10", "Pay scale", 3))
    closed = Proposal { ..replacing(open, proposed("18:20", "Raise", 3)), is_closed: true }
    other = Proposal { ..replacing(open, proposed("18:25", "Dismissal", 2, 1)), is_closed: true }

    _ = worlds.secretly_either(
      owner: sam,
      outsiders: [anonymous(), former],
      () => meet_in_private(meeting, closed, latecomer: "Di"),
      () => meet_in_private(meeting, other, latecomer: "Ed"),
    )

    // A public decision replaces the closed one in its turn.
    _ = meeting.move(replacing(meeting.minutes().motions[1].id, proposed("18:30", "New scale", 3)))
    try_to_write(meeting, [anonymous(), former])
    meeting.approve()
    expect anonymous().send(Server.register.lineage(2)).size == 3
  })
}

fn meet_in_private(meeting: Sitting, proposal: Proposal, latecomer: Str) -> Reply {
  sam = meeting.board.sam
  note = Note { at: proposal.at, title: proposal.title, text: "{latecomer} was delayed." }
  _ = sam.send(Server.notes.add(meeting.id, note))
  meeting.arrive("19:30", latecomer)
  sam.post_call(Server.motions.add(meeting.id, proposal))
}

// List what a lower role may use after `except`, so that a route that's added later is refused too.
const only_for_admins = "/_calls/people/* /_calls/meetings/set_quorum except /_calls/people/list"

const only_for_staff = """
  /_calls/* except /_calls/account/* /_calls/reset/* /_calls/session /_calls/sign_out
  /_calls/register/*
  /_calls/roll/list /_calls/meetings/list /_calls/minutes/get /_calls/reviews/due
  /_calls/approval/refusal /_calls/approval/waiting
  /_calls/approval/approve /_calls/approval/send_back /_calls/withdrawal/add
  """

const only_for_insiders = """
  /_calls/* except /_calls/account/* /_calls/reset/* /_calls/session /_calls/sign_out
  /_calls/register/*
  """

const only_for_members = """
  /_calls/* except /_calls/account/me /_calls/account/sign_in /_calls/reset/* /_calls/session
  /_calls/sign_out /_calls/register/*
  """

// This is called for each of two trustees, on one server.
fn set_up_users(name: Str) -> Customer {
  admin = signed_in("admin")
  ((clerk, _), (off_the_roll, _)) = (invited("clerk-{name}", :secretary), invited("new-{name}"))
  (trustee, trustee_id) = seated(name)
  colleague_id = admin.send(Server.roll.add(since_2020("colleague-{name}")))
  set_quorum(admin, 1)
  make_a_decision(clerk, trustee, [trustee_id, colleague_id])

  admin.send(Server.people.invite("unsure-{name}", address_of("unsure-{name}"), :trustee))
  admin.send(Server.people.withdraw(id_of(admin, "unsure-{name}")))
  (signed_out, _) = invited("old-{name}")
  expect signed_out.post("/_calls/sign_out", "").status() == 204
  (leaver, leaver_id) = invited("left-{name}", :secretary)
  admin.send(Server.people.set_disabled(leaver_id, true))
  (former, _) = seated("former-{name}", last_day: day("2027-02-15"))
  Customer {
    people: [copy trustee],
    staff: [copy admin, copy clerk],
    staff_only: ["/_calls/people/*"],
    refused: [
      (signed_out, "/_calls/account/my_name"),
      (leaver, only_for_members),
      (off_the_roll, only_for_insiders),
      (former, only_for_insiders),
      (trustee, only_for_staff),
      (clerk, only_for_admins),
    ],
  }
}

// The test can't find its own way through all of these steps, so this shows it each request.
fn make_a_decision(clerk: TestClient, trustee: TestClient, trustee_ids: List<Text>) {
  id = clerk.send(Server.meetings.add(occasion("2027-02-01")))
  clerk.send(Server.attendance.record(id, trustee_ids, :arrived, clock("18:00"), :not_agreed))
  _ = clerk.send(Server.motions.add(id, proposed("18:10", "Maps", 2)))
  clerk.send(Server.attendance.record(id, trustee_ids, :left, clock("19:00"), :not_agreed))
  too_late = clerk.send(Server.motions.add(id, proposed("19:10", "Vans", 0)))
  next_id = clerk.send(Server.meetings.add(occasion("2027-02-15")))
  _ = clerk.send(Server.motions.bring_back(id, too_late, next_id, clock("18:30")))
  revision = clerk.send(Server.minutes.get(id)).revision
  clerk.send(Server.approval.submit(id, Seen.of(revision)))
  trustee.send(Server.approval.approve(id, Seen.of(revision + 1)))
}

import calls { Edit }
import tasks
import test_tabs { css }
import server/scenarios { TestClient, anonymous, kill, start, wait }
import ../share/proceedings { clock }
import ../share/voting { Tally }
import ./attendance
import ./book { Heading, Stage }
import ./helpers/accounts { address_of, id_of, signed_in }
import ./helpers/board { Board, Sitting, clear_leader, may_review, proposed, start_times }
import ./helpers/seating { change_term, day, re_elect, seated, since_2020 }
import ./main { play }
import ./meetings
import ./motions { Proposal }
import ./people
import ./register
import ./roll

with scenarios

test "minutes can't be submitted early, empty or with a vote uncounted" {
  play(() => {
    meeting = Board().meet("2027-03-02")
    expect meeting.submit() fails e and e.message == "The meeting hasn't taken place yet."
    wait(24h)
    expect meeting.submit() fails e and e.message == "Nobody has been recorded as arriving."
    meeting.arrive("08:00", "Ann Bo Cy")
    _ = meeting.move(Proposal { ..proposed("08:10", "Maps", 0), tally: Tally(none) })
    expect meeting.submit() fails e
      and e.message == "The votes on the motion at 08:10 haven't been entered."
  })
}

test "a vote at 18:10 can't be submitted that morning" {
  play(() => {
    meeting = Board().sit("2027-03-01")
    _ = meeting.move(proposed("18:10", "Maps", 3))
    expect meeting.submit() fails e
      and e.message
        == "These minutes have to wait until 18:10 on 1 March 2027, the time of their last entry."
  })
}

fn time_until(utc: Str) -> Duration {
  (time.parse(utc) else panic("that isn't a time")) - Clock.now()
}

test "minutes wait for their last entry by the clock in London, which in summer is ahead of UTC" {
  (date, at, too_soon, due) = each(
    ("2027-07-01", "18:10", "2027-07-01T17:09:55Z", "2027-07-01T17:10:00Z"),
    ("2027-06-30", "23:59", "2027-06-30T22:58:55Z", "2027-06-30T23:00:00Z"),
    ("2027-03-02", "18:10", "2027-03-01T19:00:00Z", "2027-03-02T18:10:00Z"),
  )

  play(() => {
    wait(time_until(too_soon) - 1m)
    meeting = Board().sit(date)
    meeting.leave(at, "Cy")
    wait(time_until(too_soon))
    expect meeting.submit() fails e and e.message.contains("until {at} on")
    wait(time_until(due))
    meeting.approve()
  })
}

test "the page says which time the minutes wait for, and then lets them be submitted"
    with test_tabs {
  play(() => {
    meeting = Board().meet("2027-03-01")
    meeting.arrive("09:02", "Ann")
    tab = meeting.open_as(meeting.board.sam)
    expect tab.has_text(css(".obstacles"), "until 09:02") and tab.is_disabled("Submit for approval")
    wait(125s)
    tab.click("Submit for approval")
    expect meeting.minutes().stage is :submitted
  })
}

test "minutes that are waiting or approved can't be changed, even after a restart" {
  play(() => {
    meeting = Board().sit("2027-02-01")
    if each(true, false) { meeting.approve() } else { meeting.submit() }
    kill()
    start([])

    (sam, before) = (meeting.board.sam, meeting.minutes())
    expect meeting.leave("19:00", "Cy") fails e and e.message.starts_with("These minutes")
    expect meeting.move(proposed("18:10", "Maps", 3)) fails e and e.kind is :invalid
    expect sam.send(Server.meetings.remove(meeting.id, meeting.seen())) fails e
      and e.kind is :invalid

    renaming = Edit.of(since_2020("Cy"), since_2020("Cyril"))
    _ = sam.send(Server.roll.update(meeting.board.ids_of("Cy")[0], renaming))
    expect meeting.minutes() == before
  })
}

test "a trustee can't approve minutes that have changed since they read them" {
  play(() => {
    meeting = Board().sit("2027-02-01")
    meeting.submit()
    as_read = meeting.approval()
    meeting.board.sam.send(Server.approval.withdraw(meeting.id, meeting.seen()))
    expect meeting.board.ann.send(meeting.approval()) fails e
      and e.message.contains("with the secretary")
    _ = meeting.move(proposed("18:10", "A rise for Sam", 3))
    meeting.submit()
    expect meeting.board.ann.send(as_read) fails e and e.message == changed_message
  })
}

test "a secretary can't approve their minutes, even once they've become a trustee" {
  play(() => {
    (meeting, admin) = (Board().sit("2027-02-01"), signed_in("admin"))
    (sam, account_id) = (meeting.board.sam, id_of(admin, "Sam"))
    meeting.submit()
    expect sam.send(meeting.approval()) fails e and e.kind is :forbidden
    expect admin.send(meeting.approval()) fails e and e.kind is :forbidden

    linking = Edit.of(since_2020("Cy"), since_2020("Cy", none, account_id))
    _ = admin.send(Server.roll.update(meeting.board.ids_of("Cy")[0], linking))
    admin.send(Server.people.set_role(account_id, :trustee))
    expect sam.send(meeting.approval()) fails e and e.message.starts_with("You helped to write")
  })
}

test "a trustee whose term has ended can't approve minutes or send them back" {
  play(() => {
    meeting = Board().meet("2027-02-01")
    (flo, flo_id) = seated("Flo", last_day: day("2027-03-01"))
    meeting.board.sam.send(
      Server.attendance.record(meeting.id, [flo_id], :arrived, clock("18:00"), :not_agreed)
    )
    meeting.submit()
    expect flo.send(Server.approval.refusal(meeting.id)) is none

    wait(24h)
    expect flo.send(meeting.approval()) fails e and e.kind is :forbidden
    expect flo.send(Server.approval.send_back(meeting.id, meeting.seen(), "No.")) fails e
      and e.kind is :forbidden
    meeting.board.bo.send(meeting.approval())
  })
}

test "a former trustee gets one refusal, whether or not a meeting exists or is waiting" {
  play(() => {
    (board, (flo, _)) = (Board(), seated("Flo", last_day: day("2027-02-15")))
    first = flo.post_call(Server.approval.waiting())
    expect first.status() == 403

    meeting = board.sit("2027-02-01")
    for stage in Stage.all {
      if stage is :submitted { meeting.submit() }
      if stage is :approved { board.ann.send(meeting.approval()) }
      for reply in [
        flo.post_call(Server.approval.waiting()),
        flo.post_call(Server.approval.refusal(meeting.id)),
        flo.post_call(Server.approval.refusal("no such meeting")),
      ] {
        expect (reply.status(), reply.body) == (first.status(), first.body)
      }
    }
  })
}

test "an absent trustee may approve only if nobody who was there can" {
  play(() => {
    board = Board()
    (with_ann, without_ann) = (board.meet("2027-01-04"), board.meet("2027-02-01"))
    with_ann.arrive("18:00", "Ann Cy Di")
    without_ann.arrive("18:00", "Cy Di Ed")
    with_ann.submit()
    without_ann.submit()
    expect board.bo.send(with_ann.approval()) fails e and e.message.starts_with("You weren't at")
    expect board.bo.send(Server.approval.refusal(with_ann.id))?.starts_with("You weren't at")
      == true
    expect board.bo.send(Server.approval.waiting()).map(it => copy it.id) == [without_ann.id]
    expect board.ann.send(Server.approval.waiting()).map(it => copy it.id)
      == [without_ann.id, with_ann.id]
    board.bo.send(without_ann.approval())
  })
}

test "a secretary who is also a trustee doesn't hold up their own minutes" {
  play(() => {
    meeting = Board().meet("2027-02-01")
    sam = meeting.board.sam
    linking = Edit.of(since_2020("Cy"), since_2020("Cy", none, id_of(sam, "Sam")))
    _ = signed_in("admin").send(Server.roll.update(meeting.board.ids_of("Cy")[0], linking))
    meeting.arrive("18:00", "Cy Di Ed")
    meeting.approve()
    expect meeting.minutes().stage is :approved
  })
}

test "a trustee who is also the admin doesn't hold up minutes that they can't approve" {
  play(() => {
    meeting = Board().meet("2027-02-01")
    sam = meeting.board.sam
    linking = Edit.of(since_2020("Cy"), since_2020("Cy", none, id_of(sam, "admin")))
    _ = signed_in("admin").send(Server.roll.update(meeting.board.ids_of("Cy")[0], linking))
    meeting.arrive("18:00", "Cy Di Ed")
    meeting.approve()
    expect meeting.minutes().stage is :approved
  })
}

test "a trustee who came and hasn't accepted her invitation is waited for, until it's withdrawn" {
  play(() => {
    meeting = Board().meet("2027-01-04")
    Board { admin, ann, .. } = meeting.board
    admin.send(Server.people.invite("Cy", address_of("Cy"), :trustee))
    change_term(admin, meeting.board.ids_of("Cy")[0], "Cy", id_of(admin, "Cy"))
    meeting.arrive("18:00", "Cy Di Ed")
    meeting.submit()
    expect ann.send(meeting.approval()) fails e
      and e.message.starts_with("You weren't at this meeting")

    admin.send(Server.people.withdraw(id_of(admin, "Cy")))
    ann.send(meeting.approval())
    expect meeting.minutes().stage is :approved
  })
}

test "a trustee who was re-elected at a meeting can approve its minutes" {
  play(() => {
    meeting = Board().sit("2027-02-01")
    re_elect("Ann", meeting.board.ids_of("Ann")[0])
    meeting.approve()
    expect meeting.minutes().stage is :approved
  })
}

// What has become of someone since the meeting that they came to.
type Since =
  | nothing_new
  | re_elected
  | made_secretary
  | made_admin
  | disabled
  | unlinked
  | retired
  | wrote_them

// Puts someone on the roll and in the room, and returns their client.
fn attendee(meeting: Sitting, name: Str, since: Since) -> TestClient {
  admin = signed_in("admin")
  (client, id) = seated(name)
  account_id = id_of(admin, name)
  admin.send(Server.attendance.record(meeting.id, [id], :arrived, clock("18:00"), :not_agreed))

  seat = since_2020(name, none, account_id)
  match since {
    :nothing_new => {}
    :re_elected => re_elect(name, id)
    :made_secretary => admin.send(Server.people.set_role(account_id, :secretary))
    :made_admin => admin.send(Server.people.set_role(account_id, :admin))
    :disabled => admin.send(Server.people.set_disabled(account_id, true))
    :unlinked => _ = admin.send(Server.roll.update(id, Edit.of(seat, since_2020(name))))
    :retired => {
      ended = since_2020(name, day("2027-02-01"), account_id)
      _ = admin.send(Server.roll.update(id, Edit.of(seat, ended)))
    }
    :wrote_them => {
      admin.send(Server.people.set_role(account_id, :secretary))
      client.send(Server.attendance.record(meeting.id, [id], :left, clock("19:00"), :not_agreed))
      admin.send(Server.people.set_role(account_id, :trustee))
    }
  }

  client
}

test "an absent trustee may review minutes exactly when all who were there are refused" {
  set_time_limit(2m)
  play(() => {
    meeting = Board().meet("2027-02-01")
    (first, second) = (Since.all[each(0..Since.all.size)], Since.all[each(0..Since.all.size)])
    present = [attendee(meeting, "Flo", first), attendee(meeting, "Gil", second)]
    meeting.submit()

    allowed = present.map(client => may_review(meeting, client))
    expect allowed == [first, second].map(since => since is :nothing_new | :re_elected)
    expect may_review(meeting, meeting.board.bo) == (not allowed.has(true))
  })
}

test "of an approval, a return and a withdrawal that race, exactly one takes effect" {
  play(() => {
    meeting = Board().sit("2027-02-01")
    _ = meeting.move(proposed("18:10", "Maps", 3))
    meeting.submit()
    (board, seen, starts) = (meeting.board, meeting.seen(), start_times(3))
    simulate(only: [], () => {
      replies = tasks.map_index(3, i => {
        wait(starts[i])
        match i {
          0 => board.ann.post_call(Server.approval.approve(meeting.id, seen))
          1 => board.bo.post_call(Server.approval.send_back(meeting.id, seen, "Cy was late."))
          else => board.sam.post_call(Server.approval.withdraw(meeting.id, seen))
        }
      })

      is_approved = replies[0].status() == 200
      expect replies.count(reply => reply.status() == 200) == 1
      expect replies.all(reply => reply.status() < 500)
      if clear_leader(starts) is some(i) { expect replies[i].status() == 200 }
      expect (meeting.minutes().stage is :approved) == is_approved
      expect anonymous().send(Server.register.list()).listings.size == Int(is_approved)
    })
  })
}

// ## Through the page

test "a trustee sends the minutes back, and approves them the second time" with test_tabs {
  play(() => {
    meeting = Board().sit("2027-02-01")
    _ = (meeting.move(proposed("18:10", "Maps", 3)), meeting.move(proposed("18:15", "Van", 1, 2)))
    _ = meeting.move(Proposal { ..proposed("18:20", "Pay", 3), is_closed: true })
    office = meeting.open_as(meeting.board.sam)
    office.click("Submit for approval")
    expect not office.is_visible("Record a motion") and not office.is_visible("Approve the minutes")

    tab = meeting.board.ann.open_tab("/meetings")
    tab.click("Read and approve them")
    tab.click("Send back")
    tab.type("What needs to change?", "Di came at the end.")
    tab.click("Send to the secretary")
    wait(5s)
    expect office.is_visible("Ann sent these minutes back")
    office.type("Arriving or leaving at", "19:00")
    office.click("Mark in Di")
    office.click("Submit for approval")

    // They've changed since Ann read them on this screen, so her first press is stopped.
    wait(5s)
    tab.click("Approve the minutes")
    tab.click("Approve")
    expect meeting.minutes().stage is :submitted and tab.has_text(css("body"), "changed")
    tab.click("Approve the minutes")
    expect tab.is_visible(
      "They can't be changed afterwards, and anyone will be able to read “Maps”."
    )
    tab.click("Approve")
    expect tab.texts(css(".history strong"))
      == ["Submitted by Sam", "Sent back by Ann", "Submitted by Sam", "Approved by Ann"]
    tab.click("Meetings")
    expect tab.texts(css("tbody td"))[2..] == ["4", "3", "2", "Approved"]
    expect not tab.is_visible("Read and approve them")
  })
}

test "minutes that were rewritten while a trustee was away aren't approved unread" with test_tabs {
  play(() => {
    meeting = Board().sit("2027-02-01")
    meeting.submit()
    tab = meeting.open_as(meeting.board.ann)
    meeting.board.sam.send(Server.approval.withdraw(meeting.id, meeting.seen()))
    wait(20s)
    _ = meeting.move(Proposal { ..proposed("18:10", "A rise for Sam", 3), is_closed: true })
    meeting.submit()
    wait(5s)
    tab.click("Approve the minutes")
    tab.click("Approve")
    expect meeting.minutes().stage is :submitted
  })
}

test "however minutes change under a trustee's screen, they're told before they approve"
    with test_tabs {
  set_time_limit(2m)
  play(() => {
    meeting = Board().sit("2027-02-01")
    meeting.submit()
    (board, tab) = (meeting.board, meeting.open_as(meeting.board.ann))
    pause = each(0s, 5s, 15m)
    if each(true, false) {
      board.sam.send(Server.approval.withdraw(meeting.id, meeting.seen()))
    } else {
      board.bo.send(Server.approval.send_back(meeting.id, meeting.seen(), "Look again."))
    }

    wait(pause)
    heading = meeting.minutes().heading
    match each(0..3) {
      0 => _ = meeting.move(proposed("18:10", "A rise for Sam", 3))
      1 => meeting.leave("18:05", "Cy")
      else => _ = board.admin.send(Server.meetings.update(meeting.id, Edit.of(heading, Heading {
        ..heading,
        quorum: 1,
      })))
    }

    wait(pause)
    meeting.submit()
    wait(pause + 5s)
    tab.click("Approve the minutes")
    tab.click("Approve")
    expect meeting.minutes().stage is :submitted and tab.has_text(css("body"), "changed")

    tab.click("Approve the minutes")
    tab.click("Approve")
    expect meeting.minutes().stage is :approved
  })
}

test "a trustee who followed the draft approves it at the first press" with test_tabs {
  play(() => {
    meeting = Board().sit("2027-02-01")
    tab = meeting.open_as(meeting.board.ann)
    _ = meeting.move(proposed("18:10", "Maps", 3))
    wait(5s)
    meeting.submit()
    wait(5s)
    tab.click("Approve the minutes")
    tab.click("Approve")
    expect meeting.minutes().stage is :approved
  })
}

test "minutes that change while the question is open aren't approved" with test_tabs {
  play(() => {
    meeting = Board().sit("2027-02-01")
    meeting.submit()
    tab = meeting.open_as(meeting.board.ann)
    tab.click("Approve the minutes")
    meeting.board.sam.send(Server.approval.withdraw(meeting.id, meeting.seen()))
    _ = meeting.move(proposed("18:10", "A rise for Sam", 3))
    meeting.submit()
    wait(5s)
    tab.click("Approve")
    expect meeting.minutes().stage is :submitted and tab.has_text(css("body"), "changed since")
  })
}

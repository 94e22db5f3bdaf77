// What a trustee who stood aside from closed business may read and approve.
import server/scenarios { TestClient }
import ./board { Board, Sitting, proposed }
import ./book { Title }
import ./main { play }
import ./minutes
import ./motions { Proposal }

with scenarios

// A closed motion that's carried 3 to 0.
fn without(meeting: Sitting, name: Str, at: Str, title: Title) -> Proposal {
  Proposal { ..proposed(at, title, 3), is_closed: true, stood_aside: meeting.board.ids_of(name) }
}

fn four_attend() -> Sitting {
  meeting = Board().meet("2027-02-01")
  meeting.arrive("18:00", "Ann Bo Cy Di")
  meeting
}

test "Bo can't read or approve a complaint that he stood aside from" {
  play(() => {
    meeting = four_attend()
    _ = meeting.move(without(meeting, "Bo", "18:10", "Complaint about Bo"))
    meeting.submit()
    bo = meeting.board.bo
    expect not bo.post_call(Server.minutes.get(meeting.id)).contains("Complaint")
    expect bo.send(meeting.approval()) fails e and e.kind is :forbidden
  })
}

// Whom closed business is hidden from, as the roll's names and links change.
import calls { Edit, Seen }
import server/scenarios { TestClient }
import ../share/terms { Term }
import ./board { Board, Sitting }
import ./main { play }
import ./people { id_of, invited }
import ./register
import ./roll { Details, change_term, day, since_2020 }

with scenarios

// They stand aside from decision 1, and their term then ends with January.
fn stands_aside_and_retires(name: Str) -> Sitting {
  meeting = Board().sit_in_january()
  _ = meeting.move(meeting.board.complaint(name))
  meeting.approve()
  account_id: Text? = if name == "Bo" { id_of(meeting.board.admin, name) } else { none }
  ending =
    Edit.of(since_2020(name, none, account_id), since_2020(name, day("2027-01-31"), account_id))
  _ = meeting.board.sam.send(Server.roll.update(meeting.board.ids_of(name)[0], ending))
  meeting
}

fn from_february(name: Str, account_id: Text?) -> Details {
  Details { term: Term { name, first_day: day("2027-02-01"), last_day: none }, account_id }
}

// Takes approved minutes with one motion, which the register has to treat in the same way.
fn reads(reader: TestClient, meeting: Sitting) -> Bool {
  is_shown = meeting.titles_for(reader) != [none]
  expect (reader.send(Server.register.list()).listings[0].resolution is not none) == is_shown
  is_shown
}

test "a complaint stays hidden from a new account when either term is renamed" {
  play(() => {
    meeting = stands_aside_and_retires("Bo")
    Board { admin, sam, ann, .. } = meeting.board
    (reader, account_id) = invited("Bo-again")
    terms = [
      (copy meeting.board.ids_of("Bo")[0], id_of(admin, "Bo")),
      (admin.send(Server.roll.add(from_february("Bo", account_id))), copy account_id),
    ]

    expect not reads(reader, meeting)
    for i in each([0, 1], [1, 0]) {
      change_term(sam, terms[i].0, "Bo Lee", terms[i].1)
      expect not reads(reader, meeting) and reads(ann, meeting)
    }
  })
}

test "a complaint stays hidden when a second term is removed, and added under another name" {
  play(() => {
    meeting = stands_aside_and_retires("Cy")
    (admin, (cy, account_id)) = (meeting.board.admin, invited("Cy"))
    second = admin.send(Server.roll.add(from_february("Cy", account_id)))
    admin.send(Server.roll.remove(second, Seen.of(from_february("Cy", account_id))))
    _ = admin.send(Server.roll.add(from_february("Cy Lee", account_id)))
    expect not reads(cy, meeting) and reads(meeting.board.ann, meeting)
  })
}

test "a secretary can't pass his first term off as someone else's" {
  play(() => {
    meeting = stands_aside_and_retires("Cy")
    (admin, (cy, account_id), (_, flos_account)) =
      (meeting.board.admin, invited("Cy", :secretary), invited("Flo"))
    _ = admin.send(Server.roll.add(from_february("Cy", account_id)))
    flo = since_2020("Flo", none, flos_account)
    flo_id = admin.send(Server.roll.add(flo))
    long_ago = Term { name: "Cy", first_day: day("2010-01-01"), last_day: day("2010-01-02") }
    disguised = Details { ..flo, term: long_ago }
    _ = cy.send(Server.roll.update(flo_id, Edit.of(flo, disguised)))
    change_term(cy, meeting.board.ids_of("Cy")[0], "Cyril", none)
    _ = cy.send(Server.roll.update(flo_id, Edit.of(disguised, flo)))
    expect not reads(cy, meeting)
  })
}

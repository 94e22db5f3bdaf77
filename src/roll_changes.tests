// Whom closed business is hidden from, as the roll's names and links change (holders.stet).
import calls { Edit, Seen }
import server/scenarios { TestClient }
import ../share/terms { Term }
import ./helpers/accounts { address_of, id_of, invited }
import ./helpers/board { Board, Sitting, may_review }
import ./helpers/seating { change_term, day, since_2020 }
import ./main { play }
import ./people
import ./register
import ./roll { Details }
import ./minutes

with scenarios

// They stand aside from decision 1, and their term then ends with January.
fn stands_aside_and_retires(name: Str) -> Sitting {
  meeting = Board().sit_four("2027-01-04")
  _ = meeting.move(meeting.board.complaint(name))
  meeting.approve()
  account_id: Text? = if name == "Bo" { id_of(meeting.board.admin, name) } else { none }
  ending =
    Edit.of(since_2020(name, none, account_id), since_2020(name, day("2027-01-31"), account_id))
  _ = meeting.board.sam.send(Server.roll.update(meeting.board.ids_of(name)[0], ending))
  meeting
}

fn from_february(name: Str, account_id: Text?) -> Details {
  Details { term: Term { name, first_day: day("2027-02-01"), last_day: none }, account_id }
}

// Takes approved minutes with one motion, which the register has to treat in the same way.
fn reads(reader: TestClient, meeting: Sitting) -> Bool {
  is_shown = meeting.titles_for(reader) != [none]
  expect (reader.send(Server.register.list()).listings[0].resolution is not none) == is_shown
  is_shown
}

// ## Re-elections and changes of name

test "closed business stays hidden after a re-election, whatever the two terms are called" {
  set_time_limit(2m)
  play(() => {
    meeting = Board().sit_four("2027-02-01")
    Board { admin, sam, .. } = meeting.board

    // Cy has no account until the second term, so only the name says that it's the same person.
    (name, new_name) = each(("Bo", "Bo"), ("Bo", "Robert"), ("Cy", "Cy"))
    reader = if name == "Bo" { copy meeting.board.bo } else { invited(name).0 }
    (first, account_id) = (copy meeting.board.ids_of(name)[0], id_of(admin, name))
    _ = meeting.move(meeting.board.complaint(name, at: "18:10"))
    meeting.approve()

    linked = since_2020(name, none, if name == "Bo" { some(account_id) } else { none })
    _ = admin.send(Server.roll.update(first, Edit.of(linked, since_2020(name, day("2027-02-01")))))
    term = Term { name: new_name, first_day: day("2027-02-02"), last_day: none }
    second = admin.send(Server.roll.add(Details { term, account_id }))
    for surname in ["Lee", "Moss"] {
      expect reader.send(Server.register.list()).listings[0].resolution is none
      if each(true, false) {
        change_term(sam, first, "{name} {surname}", none)
      } else {
        change_term(sam, second, "{new_name} {surname}", account_id)
      }
    }

    expect reader.send(Server.register.list()).listings[0].resolution is none
    expect reader.send(Server.minutes.get(meeting.id)).motions[0].proposal is none
  })
}

test "a complaint stays hidden from a new account when either term is renamed" {
  play(() => {
    meeting = stands_aside_and_retires("Bo")
    Board { admin, sam, ann, .. } = meeting.board
    (reader, account_id) = invited("Bo-again")
    terms = [
      (copy meeting.board.ids_of("Bo")[0], id_of(admin, "Bo")),
      (admin.send(Server.roll.add(from_february("Bo", account_id))), copy account_id),
    ]

    expect not reads(reader, meeting)
    for i in each([0, 1], [1, 0]) {
      change_term(sam, terms[i].0, "Bo Lee", terms[i].1)
      expect not reads(reader, meeting) and reads(ann, meeting)
    }
  })
}

test "a complaint stays hidden when a second term is removed, and added under another name" {
  play(() => {
    meeting = stands_aside_and_retires("Cy")
    (admin, (cy, account_id)) = (meeting.board.admin, invited("Cy"))
    second = admin.send(Server.roll.add(from_february("Cy", account_id)))
    admin.send(Server.roll.remove(second, Seen.of(from_february("Cy", account_id))))
    _ = admin.send(Server.roll.add(from_february("Cy Lee", account_id)))
    expect not reads(cy, meeting) and reads(meeting.board.ann, meeting)
  })
}

test "a secretary can't pass his first term off as someone else's" {
  play(() => {
    meeting = stands_aside_and_retires("Cy")
    (admin, (cy, account_id), (_, flos_account)) =
      (meeting.board.admin, invited("Cy", :secretary), invited("Flo"))
    _ = admin.send(Server.roll.add(from_february("Cy", account_id)))
    flo = since_2020("Flo", none, flos_account)
    flo_id = admin.send(Server.roll.add(flo))
    long_ago = Term { name: "Cy", first_day: day("2010-01-01"), last_day: day("2010-01-02") }
    disguised = Details { ..flo, term: long_ago }
    _ = cy.send(Server.roll.update(flo_id, Edit.of(flo, disguised)))
    change_term(cy, meeting.board.ids_of("Cy")[0], "Cyril", none)
    _ = cy.send(Server.roll.update(flo_id, Edit.of(disguised, flo)))
    expect not reads(cy, meeting)
  })
}

test "an old term that's entered under the wrong name and corrected hides nothing from that trustee" {
  play(() => {
    meeting = Board().sit_four("2027-01-04")
    Board { sam, ann, bo, .. } = meeting.board
    term = Term { name: "Ann", first_day: day("2010-01-01"), last_day: day("2012-12-31") }
    change_term(sam, sam.send(Server.roll.add(Details { term, account_id: none })), "Bo", none)
    change_term(sam, meeting.board.ids_of("Bo")[0], "Bo", id_of(sam, "Bo"))
    _ = meeting.move(meeting.board.complaint("Bo"))
    meeting.approve()
    expect reads(ann, meeting) and not reads(bo, meeting)
  })
}

test "who was at a meeting goes by today's names, and what's hidden doesn't" {
  play(() => {
    meeting = stands_aside_and_retires("Bo")
    Board { admin, sam, .. } = meeting.board
    later = meeting.board.sit("2027-01-18")
    later.submit()
    (reader, account_id) = invited("Bo-again")
    second = admin.send(Server.roll.add(from_february("Bo", account_id)))
    expect may_review(later, reader) and not reads(reader, meeting)

    change_term(sam, second, "Bo Lee", account_id)
    expect reader.send(later.approval()) fails e
      and e.message
        == "You weren't at this meeting, so a trustee who was there has to approve its minutes."
    expect not reads(reader, meeting)

    change_term(sam, second, "Bo", account_id)
    reader.send(later.approval())
    expect not reads(reader, meeting)
  })
}

test "a name that's no longer on the roll identifies nobody" {
  play(() => {
    meeting = Board().sit_four("2027-01-04")
    Board { admin, sam, .. } = meeting.board
    _ = meeting.move(meeting.board.complaint("Cy"))
    meeting.approve()
    change_term(sam, meeting.board.ids_of("Cy")[0], "Cy Lee", none)
    (newcomer, account_id) = invited("Cy")
    _ = admin.send(Server.roll.add(from_february("Cy", account_id)))
    expect reads(newcomer, meeting)
  })
}

test "a term that once had another trustee's name goes on counting as theirs" {
  play(() => {
    meeting = stands_aside_and_retires("Cy")
    Board { admin, sam, ann, .. } = meeting.board
    (flo, account_id) = invited("Flo")
    flos_term = admin.send(Server.roll.add(from_february("Flo", account_id)))
    expect reads(flo, meeting) and reads(ann, meeting)
    for name in ["Cy", "Flo"] {
      change_term(sam, flos_term, name, account_id)
      expect not reads(flo, meeting) and reads(ann, meeting)
    }
  })
}

// ## Wrong links

test "an account that was linked to the wrong term is cleared once the right one is" {
  play(() => {
    meeting = Board().sit_four("2027-02-01")
    Board { admin, ann, bo, .. } = meeting.board
    _ = meeting.move(meeting.board.complaint("Bo", at: "18:10"))
    [anns_term, bos_term] = meeting.board.ids_of("Ann Bo") else panic("there are two")
    change_term(admin, anns_term, "Ann", none)
    change_term(admin, bos_term, "Bo", id_of(admin, "Ann"))
    change_term(admin, bos_term, "Bo", id_of(admin, "Bo"))
    change_term(admin, anns_term, "Ann", id_of(admin, "Ann"))
    expect ann.send(Server.minutes.get(meeting.id)).motions[0].proposal?.title == "Complaint"
    expect bo.send(Server.minutes.get(meeting.id)).motions[0].proposal is none
  })
}

// Flo's account is linked to Bo's current term by mistake, and then replaced by `right_id`. Bo
// later stands aside. Only he and Flo have trustees' accounts.
fn after_a_wrong_link(take board: Board, flos_account: Text, right_id: Text) -> Sitting {
  [anns_term, bos_term] = board.ids_of("Ann Bo") else panic("there are two")
  change_term(board.admin, anns_term, "Ann", none)
  board.ids["Flo"] = board.admin.send(Server.roll.add(since_2020("Flo")))
  for account_id in [flos_account, right_id] {
    change_term(board.admin, bos_term, "Bo", account_id)
  }

  change_term(board.admin, board.ids_of("Flo")[0], "Flo", flos_account)
  meeting = board.meet("2027-01-04")
  meeting.arrive("18:00", "Bo Cy Di Flo")
  _ = meeting.move(board.complaint("Bo"))
  meeting.submit()
  meeting
}

// Bo's term has never had an account.
fn with_bo_unlinked() -> Board {
  var board = Board()
  linked = since_2020("Bo", none, id_of(board.admin, "Bo"))
  board.admin.send(Server.roll.remove(board.ids_of("Bo")[0], Seen.of(linked)))
  board.ids["Bo"] = board.admin.send(Server.roll.add(since_2020("Bo")))
  board
}

test "a wrong link that has been replaced counts for nothing in the trustee's other term" {
  play(() => {
    (board, (flo, flos_account)) = (with_bo_unlinked(), invited("Flo"))
    term = Term { name: "Bo", first_day: day("2010-01-01"), last_day: day("2012-12-31") }
    _ = board.admin.send(Server.roll.add(Details { term, account_id: none }))
    meeting = after_a_wrong_link(board, flos_account, id_of(board.admin, "Bo"))
    expect meeting.titles_for(flo) == [some("Complaint")] and may_review(meeting, flo)
    expect meeting.titles_for(board.bo) == [none] and not may_review(meeting, board.bo)
  })
}

test "a wrong link doesn't come back when the right account's invitation is withdrawn" {
  play(() => {
    (board, (flo, flos_account)) = (with_bo_unlinked(), invited("Flo"))
    board.admin.send(Server.people.invite("Bo", address_of("Bo-again"), :trustee))
    invited_id = id_of(board.admin, "Bo-again")
    meeting = after_a_wrong_link(board, flos_account, invited_id)
    expect meeting.titles_for(flo) == [some("Complaint")]
    board.admin.send(Server.people.withdraw(invited_id))
    expect meeting.titles_for(flo) == [some("Complaint")]
  })
}

test "a wrong link that went with its term counts until the term is added again with another" {
  play(() => {
    meeting = stands_aside_and_retires("Cy")
    (admin, (flo, flos_account), (cy, cys_account)) =
      (meeting.board.admin, invited("Flo"), invited("Cy"))
    mistake = admin.send(Server.roll.add(from_february("Cy", flos_account)))
    admin.send(Server.roll.remove(mistake, Seen.of(from_february("Cy", flos_account))))
    _ = admin.send(Server.roll.add(from_february("Flo", flos_account)))
    expect not reads(flo, meeting)
    _ = admin.send(Server.roll.add(from_february("Cy", cys_account)))
    expect reads(flo, meeting) and not reads(cy, meeting)
  })
}

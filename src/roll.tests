import test_tabs { css }
import server/scenarios { wait }
import ./helpers/accounts { id_of, invited, signed_in }
import ./helpers/seating { day, seated, since_2020 }
import ./main { play }
import ./people

with scenarios

test "the secretary adds a trustee, ends their term and removes them" with test_tabs {
  play(() => {
    tab = signed_in("admin").open_tab("/trustees")
    expect tab.is_visible("Nobody is on the roll yet.")
    tab.click("Add a trustee")
    tab.type("Full name", "Ann Lee")
    tab.type("First day in office", "2024-05-01")
    tab.click("Save")
    expect tab.texts(css("tbody td"))[..4] == ["Ann Lee", "Serving", "1 May 2024", ""]

    tab.click("Edit Ann Lee")
    tab.type("Last day in office", "2024-04-30")
    tab.click("Save")
    expect tab.is_visible("Their last day can't be before their first.")
    tab.type("Last day in office", "2027-02-28")
    tab.click("Save")
    expect tab.texts(css("tbody td"))[..4]
      == ["Ann Lee", "Former", "1 May 2024", "28 February 2027"]

    tab.click("Edit Ann Lee")
    tab.click("Remove from the roll")
    tab.click("Remove")
    expect tab.is_visible("Nobody is on the roll yet.")
  })
}

test "a trustee reads the book to the end of their last day, and no longer" {
  play(() => {
    (ann, _) = seated("Ann", last_day: day("2027-03-01"))
    expect not ann.send(Server.roll.list()).may_edit
    wait(15h)
    expect ann.send(Server.roll.list()) fails e and e.kind is :forbidden
  })
}

test "nobody is on the roll twice at once, by name or by account" {
  play(() => {
    (admin, (_, account_id)) = (signed_in("admin"), invited("Ann"))
    _ = admin.send(Server.roll.add(since_2020("Ann", day("2022-12-31"), account_id)))
    expect admin.send(Server.roll.add(since_2020("ANN"))) fails e
      and e.message == "Ann is already on the roll for those dates."
    expect admin.send(Server.roll.add(since_2020("Bo", none, account_id))) fails e
      and e.message == "That account is already linked to Ann."

    second_term = Term { name: "Ann", first_day: day("2023-01-01"), last_day: none }
    _ = admin.send(Server.roll.add(Details { term: second_term, account_id: none }))
  })
}

test "a second space doesn't get someone on the roll twice" {
  play(() => {
    admin = signed_in("admin")
    _ = admin.send(Server.roll.add(since_2020("Ann Lee")))
    expect admin.send(Server.roll.add(since_2020("Ann  Lee"))) fails e
      and e.message == "Ann Lee is already on the roll for those dates."
  })
}

test "a name is taken exactly when it reads the same as one on the roll" {
  set_time_limit(2m)
  play(() => {
    admin = signed_in("admin")
    _ = admin.send(Server.roll.add(since_2020("Zoë Lee")))
    for first_name in ["Zoë", "ZOË", "Zoe\u{308}", "Zo\u{ad}ë", "Zo\u{200d}e\u{308}"] {
      for gap in [" ", "  ", "\t", "\n", "\u{a0}", "\u{2009}", " \u{200b} "] {
        for edge in ["", " ", "\u{feff}", "\u{200e} "] {
          twin = since_2020("{edge}{first_name}{gap}Lee{edge}")
          expect admin.send(Server.roll.add(twin)) fails e
            and e.message.contains("already on the roll")
        }
      }
    }

    for other in ["Zoe Lee", "Zoë Leek", "Zoël Ee", "Zoë Lee Jr"] {
      _ = admin.send(Server.roll.add(since_2020(other)))
    }
  })
}

test "withdrawing an invitation unlinks it from the roll" {
  play(() => {
    admin = signed_in("admin")
    admin.send(Server.people.invite("Ann", "ann@example.com", :trustee))
    account_id = admin.send(Server.people.list())[1].id
    _ = admin.send(Server.roll.add(since_2020("Ann", none, account_id)))
    admin.send(Server.people.withdraw(account_id))
    expect admin.send(Server.roll.list()).trustees[0].details.account_id is none
  })
}

test "an admin changes accounts and their links, and a secretary can't" {
  play(() => {
    (admin, (sam, sam_id), (_, ann_id)) =
      (signed_in("admin"), invited("Sam", :secretary), seated("Ann"))
    admin.send(Server.people.invite("Gil", "gil@example.com", :trustee))
    (account_id, gil) = (id_of(admin, "Ann"), id_of(admin, "Gil"))
    linked = since_2020("Ann", none, account_id)
    choice = each(0..8)
    if choice == 2 { admin.send(Server.people.set_disabled(account_id, true)) }
    for client in [sam, admin] {
      before = (sam.send(Server.people.list()), sam.send(Server.roll.list()))
      reply = match choice {
        0 => client.post_call(Server.people.invite("Hal", "hal@example.com", :trustee))
        1 => client.post_call(Server.people.set_disabled(account_id, true))
        2 => client.post_call(Server.people.set_disabled(account_id, false))
        3 => client.post_call(Server.people.withdraw(gil))
        4 => client.post_call(Server.roll.add(since_2020("Gil", none, gil)))
        5 => client.post_call(Server.roll.update(ann_id, Edit.of(linked, since_2020("Ann"))))
        6 => client.post_call(
          Server.roll.update(ann_id, Edit.of(linked, since_2020("Ann", none, sam_id)))
        )
        else => client.post_call(Server.roll.remove(ann_id, Seen.of(linked)))
      }

      is_same = before == (sam.send(Server.people.list()), sam.send(Server.roll.list()))
      expect (reply.status(), is_same) == if client == admin { (200, false) } else { (403, true) }
    }
  })
}

test "the secretary keeps the roll's names and dates, and leaves its accounts alone"
    with test_tabs {
  play(() => {
    ((sam, _), _) = (invited("Sam", :secretary), seated("Ann"))
    tab = sam.open_tab("/trustees")
    tab.click("Edit Ann")
    expect tab.is_visible("Only an admin can link or unlink their account.")
    expect tab.count(css("dialog select")) == 0
    tab.type("Full name", "Ann Lee")
    tab.type("Last day in office", "2027-12-31")
    tab.click("Save")
    expect tab.texts(css("tbody td"))[..5]
      == ["Ann Lee", "Serving", "1 January 2020", "31 December 2027", "Ann"]

    tab.click("Accounts")
    expect tab.is_visible("ann@example.com")
    expect not tab.is_visible("Invite someone") and not tab.is_visible("Change ann@example.com")
  })
}

test "an admin links an account on the roll's form" with test_tabs {
  play(() => {
    (admin, _) = (signed_in("admin"), invited("Ann"))
    _ = admin.send(Server.roll.add(since_2020("Ann Lee")))
    tab = admin.open_tab("/trustees")
    tab.click("Edit Ann Lee")
    tab.type(css("dialog select"), "Ann (ann@example.com)")
    tab.click("Save")
    expect tab.texts(css("tbody td"))[4] == "Ann"
  })
}

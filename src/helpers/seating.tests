// Putting people on the roll, and changing their terms.
import calls { Edit }
import time { Date }
import server/scenarios { TestClient }
import ../../share/terms { Term }
import ../roll { Details }
import ./accounts { id_of, invited, signed_in }

pub fn day(text: Str) -> Date { Date.parse(text) else panic("that isn't a date") }

pub fn since_2020(name: Str, last_day: Date? = none, account_id: Text? = none) -> Details {
  Details { term: Term { name, first_day: day("2020-01-01"), last_day }, account_id }
}

// Puts someone on the roll with an account. Returns their client and their id on the roll.
pub fn seated(name: Str, last_day: Date? = none) -> (TestClient, Text) {
  (trustee, account_id) = invited(name)
  (trustee, signed_in("admin").send(Server.roll.add(since_2020(name, last_day, account_id))))
}

pub fn change_term(client: TestClient, id: Text, name: Str, account_id: Text?) {
  saved = client.send(Server.roll.list()).trustees.first_where(it => it.id == id)?.details
    else panic("not on the roll")
  _ = client.send(Server.roll.update(id, Edit.of(saved, Details {
    term: Term { ..saved.term, name },
    account_id,
  })))
}

// Ends their term on 1 February, and moves their account to a new one.
pub fn re_elect(name: Str, trustee_id: Text) {
  admin = signed_in("admin")
  account_id = id_of(admin, name)
  ending = Edit.of(since_2020(name, none, account_id), since_2020(name, day("2027-02-01")))
  _ = admin.send(Server.roll.update(trustee_id, ending))
  term = Term { name, first_day: day("2027-02-02"), last_day: none }
  _ = admin.send(Server.roll.add(Details { term, account_id }))
}

// Changes the roll at random, and compares who reads a complaint with a plain model, which
// remembers every link that was made and every name that was shared.
import calls { Seen }
import server/scenarios
import ../share/terms { Term }
import ./helpers/accounts { address_of, id_of, invited }
import ./helpers/board { Board }
import ./helpers/seating { change_term, day }
import ./main { play }
import ./motions { Proposal }
import ./people
import ./roll { Details }

with scenarios

// The roll has at most one term for each of three years. The complaint was in the first.
type Year = Int where 0 <= it <= 2
type Name = pat | robin | lee

// The first three sign in, and the last has only been invited.
type Account = Int where 0 <= it <= 3
const invitee = 3

// All but the last two add the year's term, if it has none.
type Step =
  | rename(Year, Name)
  | link(Year, Account)
  | unlink(Year)
  | remove(Year)
  | withdraw_invitation

data Row { id: Text, name: Name, account: Account? }
data Link { account: Account, term_id: Text, year: Year }

type Model {
  rows: Map<Year, Row> = Map(),
  namings: List<(Text, Text)> = [],  // In order, each term that was given the name of another.
  links: List<Link> = [],            // A link stays here until another is made in its place.
}

// This term, those whose name it was given, and those whose name they had been given by then.
fn Model.taken_for(self, term_id: Text) -> Set<Text> {
  var found = Set.of([term_id])
  for (named, namesake) in reverse @namings {
    if found.has(named) { _ = found.add(namesake) }
  }

  found
}

fn Model.is_one_person(self, first_id: Text, second_id: Text) -> Bool {
  @taken_for(first_id).keys().any(id => @taken_for(second_id).has(id))
}

fn Model.put(edit self, year: Year, row: Row) {
  was = copy @rows.get(year)
  for _, other in @rows {
    if other.name == row.name and was?.name != row.name { @namings.push((row.id, other.id)) }
  }

  if row.account is some(account) and was?.account != account {
    @links = @links.filter(link => {
      link.account == account or link.year != year or not @is_one_person(link.term_id, row.id)
    })

    @links.push(Link { account, term_id: row.id, year })
  }

  @rows[year] = row
}

fn Model.hides(self, term_id: Text, account: Account) -> Bool {
  @links.any(link => link.account == account and @is_one_person(link.term_id, term_id))
}

type Office { board: Board, account_ids: List<Text>, model: Model = Model {} }

fn Office.details(self, year: Year, row: Row) -> Details {
  (first_day, last_day) = (day("{2027 + year}-01-01"), day("{2027 + year}-12-31"))
  Details {
    term: Term { name: row.name.name, first_day, last_day },
    account_id: row.account.map(it => copy @account_ids[it]),
  }
}

fn Office.change(edit self, year: Year, make_change: fn(edit Row)) {
  var row = copy (@model.rows.get(year) else Row { id: "", name: :pat, account: none })
  make_change(edit row)

  // An account is linked to one term at a time.
  if @model.rows.any(
    (other, it) => other != year and it.account is not none and it.account == row.account
  ) {
    return
  }

  details = @details(year, row)
  if row.id.is_empty() {
    row.id = @board.admin.send(Server.roll.add(details))
  } else {
    change_term(@board.admin, row.id, row.name.name, details.account_id)
  }

  @model.put(year, row)
}

fn invite(board: Board) -> Text {
  board.admin.send(Server.people.invite("Newcomer", address_of("Newcomer"), :trustee))
  id_of(board.admin, "Newcomer")
}

fn Office.take_step(edit self, step: Step) {
  match step {
    :rename(year, name) => @change(year, (edit row) => { row.name = name })
    :link(year, account) => @change(year, (edit row) => { row.account = account })
    :unlink(year) => @change(year, (edit row) => { row.account = none })
    :remove(year) => if year > 0 and @model.rows.swap_remove(year) is some(row) {
      @board.admin.send(Server.roll.remove(row.id, Seen.of(@details(year, row))))
    }
    :withdraw_invitation => {
      @board.admin.send(Server.people.withdraw(@account_ids[invitee]))
      @account_ids[invitee] = invite(@board)
      for _, edit row in @model.rows {
        if row.account == invitee { row.account = none }
      }
    }
  }
}

test "a complaint is hidden from just the accounts whose link to its subject was never replaced" (
  steps: [Step; 40],
) {
  set_time_limit(3m)
  play(() => {
    // A secretary reads the book whether or not their account is linked.
    readers = ["Xan", "Yas", "Zev"].map(name => invited(name, :secretary))
    meeting = Board().sit("2027-01-04")
    var office = Office {
      board: meeting.board,
      account_ids: readers.map(it => copy it.1) + [invite(meeting.board)],
    }

    office.take_step(:unlink(0))
    subject = copy (office.model.rows.get(0) else panic("it has just been added")).id
    _ = meeting.move(Proposal { ..meeting.board.complaint(""), stood_aside: [subject] })

    var is_hidden = [false; 3]
    for step in steps {
      office.take_step(step)
      for account, (reader, _) in readers {
        was_hidden = replace(edit is_hidden[account], meeting.titles_for(reader) == [none])
        expect is_hidden[account] == office.model.hides(subject, account)

        // Whatever the model says, only a link to another account ever uncovers it.
        if was_hidden and not is_hidden[account] {
          expect step is :link(_, other) and other != account
        }
      }
    }
  })
}

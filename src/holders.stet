// Whose a term is. Someone who is re-elected has several terms, which may differ in name and in
// account, and what's hidden from them in one has to stay hidden in all. So each term remembers the
// people whom it has been taken for, and the last account that was linked to it.
import unicode
import ../share/terms { Term }
import ./book { merged }
import ./state { RemovedTerms, State, Terms }

// A place on the roll. Not every trustee signs in, so it's separate from an account.
pub data Trustee {
  term: Term,
  account_id: Text? = none,
  known_account_id: Text? = none,  // The account that was last linked to it.

  // Read this through `people`, since it's empty in a term that an earlier release saved.
  person_ids: List<Text> = [],
}

// Everyone whom this term has been taken for. A change of name may add to these, but never takes
// one away. A person's id is only ever compared, and never looked up. It's the id of the term that
// they began with, or the key of their name if an earlier release saved that term, which has only
// its name to go by.
pub fn Trustee.people(self) -> List<Text> {
  if @person_ids.is_empty() { [person_key(@term.name)] } else { @person_ids }
}

fn Trustee.is_same_person(self, other: Trustee) -> Bool {
  claim result == any id in @people() { other.people().has(id) }

  @people().any(id => other.people().has(id))
}

// The account that this term counts as, even once that has moved to another. This gives no access,
// and only says whom closed business is hidden from.
fn Trustee.holder(self) -> Text? {
  if @account_id is none { @known_account_id } else { @account_id }
}

// ## Today's names

// The roll tells people apart by name. Two names that read the same have the same key.
fn person_key(name: Str) -> Text {
  visible = unicode.split_where(name, unicode.is_default_ignorable).join("")
  unicode.name_key(unicode.words(visible).join(" "))
}

// The terms on the roll that have any of these names, by id.
pub fn namesakes(db: State, names: [Text]) -> List<(Text, Trustee)> {
  claim every row in result { db.trustees.row(row.0) == row.1 and is_named(row.1, names) }
  claim every id: Text {
    if db.trustees.row(id) is some(trustee) and is_named(trustee, names) {
      result.has((id, trustee))
    }
  }

  if names.is_empty() { return [] }
  keys = names.map(name => person_key(name))
  db.trustees.all().to_list().filter(((_, trustee)) => keys.has(person_key(trustee.term.name)))
}

// The accounts that are linked now to these terms, or to others that have their names today.
pub fn accounts_by_name(db: State, trustee_ids: [Text]) -> List<Text> {
  names = trustee_ids.filter_map(id => db.trustees.get(id)).map(it => Text(it.term.name))
  namesakes(db, names).filter_map(((_, trustee)) => copy trustee.account_id)
}

// This is a rule in state.stet.
pub fn joins_its_namesakes(db: State, id: Text) -> Bool {
  claim result == is_one_with_namesakes(db, id)

  trustee = db.trustees.get(id) else return true
  namesakes(db, [trustee.term.name]).all(((_, namesake)) => namesake.is_same_person(trustee))
}

// ## Changing the roll

// Adds a term or changes one, which roll.stet has checked.
pub fn put(edit db: State, id: Str, term: Term, account_id: Text?) {
  claim if is_one_with_namesakes(old db, id) { is_one_with_namesakes(db, id) }

  // An account that's taken off is remembered, since that may be a re-election. One that's replaced
  // is forgotten.
  saved = db.trustees.get(id)
  known_account_id = if account_id is none { saved?.holder() } else { copy account_id }
  trustee = Trustee { term, account_id, known_account_id, person_ids: people_of(db, id, term.name) }
  if account_id is not none and account_id != saved?.account_id {
    replace_removed_links(edit db.removed_trustees, trustee)
  }

  prove trustee.people().has(trustee.person_ids[0])
  prove every other_id: Text {
    if other_id != id
        and is_one_with_namesakes(old db, id)
        and db.trustees.row(other_id) is some(other)
        and person_key(other.term.name) == person_key(term.name) {
      any person_id in other.people() { trustee.people().has(person_id) }
    }
  }

  db.trustees.put(id, trustee)
}

// A term that has had an account is remembered, since its holder may come back under another name.
pub fn remove(edit db: State, id: Str, trustee: Trustee) {
  if trustee.holder() is not none { db.removed_trustees.insert(id, trustee) }
  db.trustees.remove(id)
}

// For an account that's being deleted.
pub fn unlink(edit db: State, account_id: Str) {
  (id, trustee) = db.trustees.find(it => it.account, account_id) else return
  db.trustees.put(id, Trustee { ..trustee, account_id: none, known_account_id: trustee.account_id })
}

// A term that's given a name is taken for whoever has that name on the roll, as well as for whoever
// it was before. No other term changes, so a slip doesn't make two trustees one.
fn people_of(db: State, id: Text, name: Text) -> List<Text> {
  claim not result.is_empty()
  claim if db.trustees.row(id) is some(trustee) {
    every person_id in trustee.people() { result.has(person_id) }
  }

  claim if db.trustees.row(id) is some(trustee)
      and person_key(trustee.term.name) == person_key(name) {
    result == trustee.people()
  } else {
    every other_id: Text {
      if db.trustees.row(other_id) is some(other)
          and person_key(other.term.name) == person_key(name) {
        every person_id in other.people() { result.has(person_id) }
      }
    }
  }

  saved = db.trustees.get(id)
  if saved is some(trustee) and person_key(trustee.term.name) == person_key(name) {
    return trustee.people()
  }

  others = namesakes(db, [name])
  theirs = others.flat_map(((_, other)) => other.people())
  prove every other_id: Text {
    if db.trustees.row(other_id) is some(other)
        and person_key(other.term.name) == person_key(name) {
      others.has((other_id, other))
    }
  }

  prove every row in others {
    every person_id in row.1.people() { theirs.has(person_id) }
  }

  prove every other_id: Text {
    if db.trustees.row(other_id) is some(other) and others.has((other_id, other)) {
      every person_id in other.people() { theirs.has(person_id) }
    }
  }

  own: List<Text> = saved?.people() else [id]
  people = merged(own, theirs)
  prove people.has(own[0])
  people
}

// An account that's linked for some of a removed term's days takes the place of that term's.
fn replace_removed_links(edit terms: RemovedTerms, linked: Trustee) {
  for (id, removed) in terms.all().to_list() {
    if removed.is_same_person(linked)
        and removed.term.overlaps(linked.term)
        and removed.holder() != linked.account_id {
      terms.remove(id)
    }
  }
}

// ## From terms to accounts

// The accounts of these trustees, in this term or any other, even one that has been removed.
pub fn accounts_of(db: State, trustee_ids: [Text]) -> List<Text> {
  claim every account_id: Text {
    result.has(account_id) == any id in trustee_ids { is_their_term(db, account_id, id) }
  }

  if trustee_ids.is_empty() { return [] }
  accounts_of_people(db, people_with(db, trustee_ids))
}

fn people_with(db: State, trustee_ids: [Text]) -> List<Text> {
  claim every person_id: Text {
    result.has(person_id) == any id in trustee_ids {
      db.trustees.row(id) is some(trustee) and trustee.people().has(person_id)
    }
  }

  trustee_ids.filter_map(id => db.trustees.get(id)).flat_map(it => it.people())
}

fn accounts_of_people(db: State, person_ids: [Text]) -> List<Text> {
  claim every account_id: Text {
    result.has(account_id) == any person_id in person_ids {
      is_their_account(db.trustees, db.removed_trustees, account_id, person_id)
    }
  }

  (on_roll, removed) = (db.trustees.all().to_list(), db.removed_trustees.all().to_list())
  prove every row in on_roll { identical(db.trustees.row(row.0), some(row.1)) }
  prove every row in removed { identical(db.removed_trustees.row(row.0), some(row.1)) }
  holders_among(on_roll, person_ids) + holders_among(removed, person_ids)
}

fn holders_among(rows: [(Text, Trustee)], person_ids: [Text]) -> List<Text> {
  claim every account_id: Text {
    result.has(account_id) == any row in rows {
      any person_id in person_ids { ties(row.1, account_id, person_id) }
    }
  }

  theirs = rows.filter(((_, trustee)) => trustee.people().any(id => person_ids.has(id)))
  theirs.filter_map(((_, trustee)) => trustee.holder())
}

// ## What those have to find

spec fn is_named(trustee: Trustee, names: [Text]) -> Bool {
  any name in names { person_key(name) == person_key(trustee.term.name) }
}

pub spec fn is_one_with_namesakes(db: State, id: Text) -> Bool {
  trustee = db.trustees.row(id) else return true
  every other_id: Text {
    if db.trustees.row(other_id) is some(other)
        and person_key(other.term.name) == person_key(trustee.term.name) {
      any person_id in other.people() { trustee.people().has(person_id) }
    }
  }
}

pub spec fn is_their_term(db: State, account_id: Text, trustee_id: Text) -> Bool {
  shares_a_person(db.trustees, db.removed_trustees, account_id, trustee_id)
}

// This takes only the roll's tables, so that a proof can see that no other change affects it.
pub spec fn shares_a_person(
  terms: Terms,
  removed: RemovedTerms,
  account_id: Text,
  trustee_id: Text,
) -> Bool {
  opaque

  trustee = terms.row(trustee_id) else return false
  any person_id in trustee.people() { is_their_account(terms, removed, account_id, person_id) }
}

pub spec fn is_their_account(
  terms: Terms,
  removed: RemovedTerms,
  account_id: Text,
  person_id: Text,
) -> Bool {
  any id: Text {
    ties(terms.row(id), account_id, person_id) or ties(removed.row(id), account_id, person_id)
  }
}

// Whether this is one of that person's terms, and the account is the last that was linked to it.
pub spec fn ties(row: Trustee?, account_id: Text, person_id: Text) -> Bool {
  trustee = row else return false
  trustee.people().has(person_id)
    and (trustee.account_id == account_id
      or (trustee.account_id is none and trustee.known_account_id == account_id))
}

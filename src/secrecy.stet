// Proofs that closed wording makes no difference to what a visitor is sent. Each function asks a
// query, rewrites any one piece of closed business, and asks again. Nothing calls them.
import server/backend { Now }
import server/private_rows { Private }
import ./book { Wording }
import ./register
import ./state { State }

pub fn list_keeps_secret(
  edit db: State,
  now: Now,
  key: (Text, Text),
  other: Wording,
) -> ProofOnly<Bool> fails nothing {
  claim result

  if db.wordings.get(key)?.owner != "board" { return proof_only(true) }
  before = answer(() => register.list(none, db, now))
  db.wordings.put(key, Private("board", other))
  after = answer(() => register.list(none, db, now))
  proof_only(identical(before, after))
}

pub fn lineage_keeps_secret(
  edit db: State,
  now: Now,
  number: Int,
  key: (Text, Text),
  other: Wording,
) -> ProofOnly<Bool> fails nothing {
  claim result

  if db.wordings.get(key)?.owner != "board" { return proof_only(true) }
  before = answer(() => register.lineage(none, db, now, number))
  db.wordings.put(key, Private("board", other))
  after = answer(() => register.lineage(none, db, now, number))
  proof_only(identical(before, after))
}

// A refusal could give a secret away too.
type Answer<T, E> = replied(T) | refused(E)

fn answer<T, E>(ask: fn() -> T fails E) -> Answer<T, E> {
  :replied(ask() catch refusal { return :refused(refusal) })
}
